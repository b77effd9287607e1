// Tries each option through the public `discover`, with values other than its default.

import discoverer { Interface, Options, Outcome, Report, Tally }
import sim
import tasks

// Every result is new, so there's always a new call to try and a longer recipe to make.
fn explore(options: Options) -> Report {
  var interface = Interface<Text>.new()
  interface.add_operation("wrap", ["text", "mark"], "text")
  interface.add_operation("pair", ["text", "text"], "text")
  interface.add_seeds("text", List.filled_by(100, n => "{n}"))
  interface.add_seeds("mark", List.filled_by(100, n => "#{n}"))
  discoverer.discover(interface, (_, arguments) => :returned("({arguments.join(" ")})"), options)
}

test "each turn makes one call" {
  turns = each(0, 1, 2, 300)
  expect explore(Options { turns }).tallies.values().sum(tally => tally.passed) == turns
}

test "recipes grow to max_length, and no further" {
  max_length = each(1, 2, 5, 15)
  tests = explore(Options { turns: 500, max_length, tests_per_operation: 500 }).tests
  expect tests.size == 500
  expect tests.map(saved => saved.recipe.steps.size).max() == max_length
}

fn hoard(_operation: Str, arguments: [Int]) -> Outcome<Int> {
  :returned(List.filled(1_000_000, arguments[0]).sum())
}

test "an operation gets no more turns after max_runaways" {
  max_runaways = each(1, 5)
  sim.allow_panics(max_runaways + 2)  // Two more runs confirm the first.
  var interface = Interface<Int>.new(tasks.Limits { memory: 1 << 20 })
  interface.add_operation("hoard", ["number"], "number")
  interface.add_seeds("number", List.filled_by(100, n => n))
  report = discoverer.discover(interface, hoard, Options { turns: 50, max_runaways })
  expect report.tallies["hoard"] == Tally { failed: max_runaways, runaways: max_runaways }
}

test "each operation ends tests_per_operation of the tests" {
  tests_per_operation = each(0, 1, 7, 50)
  tests = explore(Options { turns: 300, tests_per_operation }).tests
  ends = tests.map(saved => saved.recipe.steps[saved.results.size - 1].operation.name)
  for name in ["wrap", "pair"] { expect ends.count(end => end == name) == tests_per_operation }
}

test "each random_seed gives a search of its own, and the same one again" {
  reports = [-1, 0, 1, 2, 1 << 40].map(random_seed => explore(Options { turns: 50, random_seed }))
  for report in reports {
    expect reports.count(other => other.tests == report.tests) == 1
  }

  expect explore(Options { turns: 50, random_seed: 2 }) == reports[3]
}

test "the defaults are those in README.md" {
  expect Options {} == Options {
    turns: 10_000,
    max_length: 12,
    max_value_size: 16 * 1024,
    max_runaways: 3,
    tests_per_operation: 20,
    rejections_per_operation: 3,
    random_seed: 0,
  }
}
