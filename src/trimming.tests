// Tries searches whose trimming meets faults that no turn does.

import discoverer { Fault, Interface, Options, Outcome, Report, Tally }
import random
import sim

import ../support/arithmetic { avoids }

// There are so many seeds that a turn seldom draws any given one, and trimming tries them all.
fn numbers() -> Interface<Int> {
  var interface = Interface<Int>.new()
  interface.add_operation("add", ["number", "number"], "number")
  interface.add_seeds("number", List.filled_by(1000, n => n))
  interface
}

// Explores `add`, and a `label` that fails above 1,000 and otherwise does as it's told.
fn explore_labels(random_seed: Int, label: concurrent fn(Int) -> Outcome<Int>) -> Report {
  var interface = numbers()
  interface.add_operation("label", ["number"], "label")
  discoverer.discover(
    interface,
    (operation, arguments) => match operation {
      "add" => :returned(arguments.sum())
      else => if arguments[0] > 1000 { :failed("too wide") } else { label(arguments[0]) }
    },
    Options { turns: 200, random_seed },
  )
}

fn panic_on_zero(number: Int) -> Outcome<Int> {
  if number == 0 { panic("zero") }
  :returned(number)
}

// Each failure's operation, fault and number of steps.
fn summary(report: Report) -> List<(Text, Fault, Int)> {
  report.failures.map(
    failure => (copy failure.operation(), failure.fault, failure.recipe.steps.size)
  )
}

test "a panic that trimming meets is reported, beside the fault that was being trimmed" {
  sim.allow_panics(12)  // Trimming meets it, ten runs confirm it, and a turn may meet it too.
  random_seed = each(0..20)
  report = explore_labels(random_seed, panic_on_zero)
  expect summary(report) == [("label", :panicked, 1), ("label", :failed("too wide"), 2)]
  expect "{report.failures[0].recipe}" == "v0 = label(0)"
  if random_seed == 0 {
    expect report.tallies["add"] == Tally { passed: 89 }
    expect report.tallies["label"] == Tally { passed: 41, failed: 52 }
  }
}

test "a fault that trimming meets before the last step is blamed on that step" {
  sim.allow_panics(12)
  var interface = numbers()
  interface.add_operation("wrap", ["number"], "box")
  interface.add_operation("label", ["box"], "label")
  report = discoverer.discover(
    interface,
    (operation, arguments) => match operation {
      "add" => :returned(arguments.sum())
      "wrap" => panic_on_zero(arguments[0])
      else => if arguments[0] > 1000 { :failed("too wide") } else { :returned(arguments[0]) }
    },
    Options { turns: 200 },
  )

  expect summary(report) == [("wrap", :panicked, 1), ("label", :failed("too wide"), 3)]
  expect "{report.failures[0].recipe}" == "v0 = wrap(0)"
}

test "trimming adds ten reasons to an operation, and the turns' reasons are all kept" {
  report = explore_labels(0, n => if n < 100 { :failed("bad {n}") } else { :returned(n) })
  faults = report.failures.map(failure => failure.fault)
  expect faults.has(:failed("too wide"))

  // The turns meet these six.
  for n in [5, 22, 23, 32, 38, 67] { expect faults.has(:failed("bad {n}")) }
  expect 10 <= faults.size - 1 <= 16
}

test "a failure gives way to a shorter one that its own trimming meets at an earlier step" {
  var interface = Interface<Int>.new()
  interface.add_operation("move", ["number", "gear"], "number")
  interface.add_seeds("number", List.filled_by(1000, n => n))
  interface.add_seeds("gear", [1, 2])

  // Trimming starts at the last step, so these reasons can use up the limit first.
  other_reasons = each(0, 20)
  report = discoverer.discover(
    interface,
    (_, arguments) => match arguments {
      [0, 1] => :failed("stalled")
      [number, 2] if number < other_reasons => :failed("slow {number}")
      [number, 1] => :returned(number + 1000)
      else => if arguments[0] >= 2000 { :failed("stalled") } else { :rejected }
    },
    Options { turns: 30 },
  )

  expect "{report.failures[0].recipe}" == "v0 = move(0, 1)"
  expect report.failures.size == 1 + min(other_reasons, 10)
}

// Explores a `raise` whose results are all too large to `store`, so that trimming tries to store
// each seed, from 0 up. The few turns draw none of the low seeds.
fn explore_stores(store: concurrent fn(Int) -> Outcome<Int>) -> Report {
  var interface = Interface<Int>.new()
  interface.add_operation("raise", ["number"], "number")
  interface.add_operation("store", ["number"], "receipt")
  interface.add_seeds("number", List.filled_by(1000, n => n))
  for n in 1..=checks { interface.add_check("{-n}", avoids(_, -n)) }
  discoverer.discover(
    interface,
    (operation, arguments) => match operation {
      "raise" => :returned(arguments[0] + 1000)
      else => if arguments[0] >= 1000 { :failed("too large") } else { store(arguments[0]) }
    },
    Options { turns: 12 },
  )
}

test "the limit on reasons counts failures and flakes, and no other fault" with Witness = Diary {} {
  report = explore_stores(n => match n {
    0..=3 if Witness.is_first_time(n) => :failed("once {n}")
    4..=20 => :failed("bad {n}")
    21..=35 => :returned(20 - n)
    else => :rejected
  })

  expect report.flakes.map(flake => "{flake}")
    == List.filled_by(4, n => "this sometimes fails with \"once {n}\":\n  v0 = store({n})")
  expect report.failures.map(failure => failure.fault)
    == List.filled_by(6, n => Fault.failed("bad {n + 4}"))
      + List.filled_by(checks, n => Fault.check("{-1 - n}"))
      + [Fault.failed("too large")]
}

test "a known reason is still confirmed once the limit is reached" with Witness = Diary {} {
  report = explore_stores(n => match n {
    0..=20 if Witness.is_first_time(n) => :failed("bad {n}")
    21 => :failed("bad 0")
    22 => :failed("too large")
    else => :rejected
  })

  expect report.flakes.size == 10
  expect report.failures.map(failure => "{failure.recipe}") == ["v0 = store(22)", "v0 = store(21)"]
}

test "a fault is kept if it only shows in a later run of a shorter recipe" with Witness = Diary {} {
  report = explore_stores(n => match n {
    0 => if Witness.is_first_time(0) { :failed("too large") } else { :failed("worn out") }
    else => :rejected
  })

  expect summary(report) == [("store", :failed("worn out"), 1), ("store", :failed("too large"), 2)]
  expect report.flakes.map(flake => flake.fault) == [some(Fault.failed("too large"))]
}

// Watches a search from the library's side.
port Witness {
  is_first_time(call: Int) -> Bool
  see(operation: Str, fault: Fault)
}

shared type Diary { calls: Set<Int> = Set(), faults: Set<(Text, Fault)> = Set() }

Diary is Witness {
  fn is_first_time(edit self, call: Int) -> Bool { @calls.put(call) }
  fn see(edit self, operation: Str, fault: Fault) { @faults.put((copy operation, copy fault)) }
}

// Each operation adds up its arguments, and fails above a limit that takes a few steps to reach.
// The salt scatters other faults over the calls, and some only strike once.
data Minefield { salt: u16, limit: Int, reasons: Int } where 60 <= limit <= 150, 1 <= reasons <= 40

fn Minefield.perform(self, operation: Str, arguments: [Int]) -> Outcome<Int> {
  var call = operation.size
  for argument in arguments { call = 1000 * call + argument }
  var rng = random.stream(@salt, call)
  outcome: Outcome<Int> = match rng.below(30) {
    _ if arguments.sum() > @limit => :failed("too large")
    0 => :rejected
    1 | 2 => :failed("reason {rng.below(@reasons)}")
    3 if Witness.is_first_time(call) => :failed("reason {rng.below(@reasons)}")
    4 => :returned(-1 - rng.below(checks))
    else => :returned(arguments.sum())
  }

  if outcome is :failed(reason) { Witness.see(operation, :failed(reason)) }
  if outcome is :returned(number) and number < 0 { Witness.see(operation, :check("{number}")) }
  outcome
}

// That's more than the limit on reasons, which checks don't have.
const checks = 15

test "the report has the faults that the library had, apart from the limit on reasons" (
  library: Minefield,
) with Witness = Diary {} {
  var interface = Interface<Int>.new()
  interface.add_operation("add", ["number", "number"], "number")
  interface.add_operation("pack", ["number", "number"], "box")
  interface.add_operation("merge", ["box", "box"], "box")
  interface.add_seeds("number", List.filled_by(30, n => n))
  for n in 1..=checks { interface.add_check("{-n}", avoids(_, -n)) }
  report = discoverer.discover(
    interface,
    (operation, arguments) => library.perform(operation, arguments),
    Options { turns: 40, random_seed: library.salt, tests_per_operation: 0 },
  )

  var reported = Set.of(report.failures.map(failure => (copy failure.operation(), failure.fault)))
  expect reported.size == report.failures.size
  for flake in report.flakes {
    ([.., step], some(fault)) = (flake.recipe.steps, flake.fault) else panic("no result varies")
    reported.put((step.operation.name, fault))
  }

  expect Witness.faults.has_all(reported)
  for (operation, fault) in Witness.faults.keys() {
    reasons = reported.count(((name, other)) => name == operation and other is :failed(_))
    expect reported.has((operation, fault)) or (fault is :failed(_) and reasons >= 10)
  }
}
