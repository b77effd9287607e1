// Tries searches whose trimming meets faults that no turn does.

import discoverer { Fault, Interface, Options, Outcome, Report, Tally }
import sim

// There are so many seeds that a turn seldom draws any given one, and trimming tries them all.
fn numbers() -> Interface<Int> {
  var interface = Interface<Int>.new()
  interface.add_operation("add", ["number", "number"], "number")
  interface.add_seeds("number", List.filled_by(1000, n => n))
  interface
}

// Explores `add`, and a `label` that fails above 1,000 and otherwise does as it's told.
fn explore_labels(random_seed: Int, label: concurrent fn(Int) -> Outcome<Int>) -> Report {
  var interface = numbers()
  interface.add_operation("label", ["number"], "label")
  discoverer.discover(
    interface,
    (operation, arguments) => match operation {
      "add" => :returned(arguments.sum())
      else => if arguments[0] > 1000 { :failed("too wide") } else { label(arguments[0]) }
    },
    Options { turns: 200, random_seed },
  )
}

fn panic_on_zero(number: Int) -> Outcome<Int> {
  if number == 0 { panic("zero") }
  :returned(number)
}

// Each failure's operation, fault and number of steps.
fn summary(report: Report) -> List<(Text, Fault, Int)> {
  report.failures.map(
    failure => (copy failure.operation(), failure.fault, failure.recipe.steps.size)
  )
}

test "a panic that trimming meets is reported, beside the fault that was being trimmed" {
  sim.allow_panics(12)  // Trimming meets it, ten runs confirm it, and a turn may meet it too.
  random_seed = each(0..20)
  report = explore_labels(random_seed, panic_on_zero)
  expect summary(report) == [("label", :panicked, 1), ("label", :failed("too wide"), 2)]
  expect "{report.failures[0].recipe}" == "v0 = label(0)"
  if random_seed == 0 {
    expect report.tallies["add"] == Tally { passed: 89 }
    expect report.tallies["label"] == Tally { passed: 41, failed: 52 }
  }
}

test "a fault that trimming meets before the last step is blamed on that step" {
  sim.allow_panics(12)
  var interface = numbers()
  interface.add_operation("wrap", ["number"], "box")
  interface.add_operation("label", ["box"], "label")
  report = discoverer.discover(
    interface,
    (operation, arguments) => match operation {
      "add" => :returned(arguments.sum())
      "wrap" => panic_on_zero(arguments[0])
      else => if arguments[0] > 1000 { :failed("too wide") } else { :returned(arguments[0]) }
    },
    Options { turns: 200 },
  )

  expect summary(report) == [("wrap", :panicked, 1), ("label", :failed("too wide"), 3)]
  expect "{report.failures[0].recipe}" == "v0 = wrap(0)"
}

test "trimming adds ten reasons to an operation, and the turns' reasons are all kept" {
  report = explore_labels(0, n => if n < 100 { :failed("bad {n}") } else { :returned(n) })
  faults = report.failures.map(failure => failure.fault)
  expect faults.has(:failed("too wide"))

  // The turns meet these six.
  for n in [5, 22, 23, 32, 38, 67] { expect faults.has(:failed("bad {n}")) }
  expect 10 <= faults.size - 1 <= 16
}
