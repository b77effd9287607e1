// Tries searches whose trimming meets faults that no turn does.

import discoverer { Call, Fault, Interface, Options, Outcome, Report, Tally }
import random
import sim

// There are so many seeds that a turn seldom draws any given one, and trimming tries them all.
fn numbers() -> Interface<Int> {
  var interface = Interface<Int>.new()
  interface.add_operation("add", ["number", "number"], "number")
  interface.add_seeds("number", List.filled_by(1000, n => n))
  interface
}

// Explores `add`, and a `label` that fails above 1,000 and otherwise does as it's told.
fn explore_labels(random_seed: Int, label: concurrent fn(Int) -> Outcome<Int>) -> Report {
  var interface = numbers()
  interface.add_operation("label", ["number"], "label")
  discoverer.discover(
    interface,
    (operation, arguments) => match operation {
      "add" => :returned(arguments.sum())
      else => if arguments[0] > 1000 { :failed("too wide") } else { label(arguments[0]) }
    },
    Options { turns: 200, random_seed },
  )
}

fn panic_on_zero(number: Int) -> Outcome<Int> {
  if number == 0 { panic("zero") }
  :returned(number)
}

// Each failure's operation, fault and number of steps.
fn summary(report: Report) -> List<(Text, Fault, Int)> {
  report.failures.map(
    failure => (copy failure.operation(), failure.fault, failure.recipe.steps.size)
  )
}

test "a panic that trimming meets is reported, beside the fault that was being trimmed" {
  sim.allow_panics(12)  // Trimming meets it, ten runs confirm it, and a turn may meet it too.
  random_seed = each(0..20)
  report = explore_labels(random_seed, panic_on_zero)
  expect summary(report) == [("label", :panicked, 1), ("label", :failed("too wide"), 2)]
  expect "{report.failures[0].recipe}" == "v0 = label(0)"
  if random_seed == 0 {
    expect report.tallies["add"] == Tally { passed: 89 }
    expect report.tallies["label"] == Tally { passed: 41, failed: 52 }
  }
}

test "a fault that trimming meets before the last step is blamed on that step" {
  sim.allow_panics(12)
  var interface = numbers()
  interface.add_operation("wrap", ["number"], "box")
  interface.add_operation("label", ["box"], "label")
  report = discoverer.discover(
    interface,
    (operation, arguments) => match operation {
      "add" => :returned(arguments.sum())
      "wrap" => panic_on_zero(arguments[0])
      else => if arguments[0] > 1000 { :failed("too wide") } else { :returned(arguments[0]) }
    },
    Options { turns: 200 },
  )

  expect summary(report) == [("wrap", :panicked, 1), ("label", :failed("too wide"), 3)]
  expect "{report.failures[0].recipe}" == "v0 = wrap(0)"
}

test "trimming adds ten reasons to an operation, and the turns' reasons are all kept" {
  report = explore_labels(0, n => if n < 100 { :failed("bad {n}") } else { :returned(n) })
  faults = report.failures.map(failure => failure.fault)
  expect faults.has(:failed("too wide"))

  // The turns meet these six.
  for n in [5, 22, 23, 32, 38, 67] { expect faults.has(:failed("bad {n}")) }
  expect 10 <= faults.size - 1 <= 16
}

// Watches a search from the library's side.
port Witness {
  is_first_time(call: Int) -> Bool
  see(operation: Str, fault: Fault)
}

shared type Diary { calls: Set<Int> = Set(), faults: Set<(Text, Fault)> = Set() }

Diary is Witness {
  fn is_first_time(edit self, call: Int) -> Bool { @calls.put(call) }
  fn see(edit self, operation: Str, fault: Fault) { @faults.put((copy operation, copy fault)) }
}

// Each operation adds up its arguments, and fails above a limit that takes a few steps to reach.
// The salt scatters other faults over the calls, and some only strike once.
data Minefield { salt: u16, limit: Int, reasons: Int } where 60 <= limit <= 150, 1 <= reasons <= 40

fn Minefield.perform(self, operation: Str, arguments: [Int]) -> Outcome<Int> {
  var call = operation.size
  for argument in arguments { call = 1000 * call + argument }
  var rng = random.stream(@salt, call)
  outcome: Outcome<Int> = match rng.below(30) {
    _ if arguments.sum() > @limit => :failed("too large")
    0 => :rejected
    1 | 2 => :failed("reason {rng.below(@reasons)}")
    3 if Witness.is_first_time(call) => :failed("reason {rng.below(@reasons)}")
    4 => :returned(-1 - rng.below(checks))
    else => :returned(arguments.sum())
  }

  if outcome is :failed(reason) { Witness.see(operation, :failed(reason)) }
  if outcome is :returned(number) and number < 0 { Witness.see(operation, :check("{number}")) }
  outcome
}

// That's more than the limit on reasons, which checks don't have.
const checks = 15

fn avoids(call: Call<Int>, number: Int) -> Bool { call.result != number }

test "the report has the faults that the library had, apart from the limit on reasons" (
  library: Minefield,
) with Witness = Diary {} {
  var interface = Interface<Int>.new()
  interface.add_operation("add", ["number", "number"], "number")
  interface.add_operation("pack", ["number", "number"], "box")
  interface.add_operation("merge", ["box", "box"], "box")
  interface.add_seeds("number", List.filled_by(30, n => n))
  for n in 1..=checks { interface.add_check("{-n}", avoids(_, -n)) }
  report = discoverer.discover(
    interface,
    (operation, arguments) => library.perform(operation, arguments),
    Options { turns: 40, random_seed: library.salt, tests_per_operation: 0 },
  )

  var reported = Set.of(report.failures.map(failure => (copy failure.operation(), failure.fault)))
  expect reported.size == report.failures.size
  for flake in report.flakes {
    ([.., step], some(fault)) = (flake.recipe.steps, flake.fault) else panic("no result varies")
    reported.put((step.operation.name, fault))
  }

  expect Witness.faults.has_all(reported)
  for (operation, fault) in Witness.faults.keys() {
    reasons = reported.count(((name, other)) => name == operation and other is :failed(_))
    expect reported.has((operation, fault)) or (fault is :failed(_) and reasons >= 10)
  }
}
