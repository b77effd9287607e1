// Tries the rejection tests of a steady operation that takes the results of a flaky one.

import discoverer { Interface, Options, Outcome, Report, Suite }
import random
import sim
import tasks

import ../support/helpers { CallCounts, Calls, last_line }

port Salt {
  below(limit: Int) -> Int
  is_lapse() -> Bool
}

shared type Shaker { rng: random.Rng = random.new(0), calls: Int = 0 }

Shaker is Salt {
  fn below(edit self, limit: Int) -> Int { @rng.below(limit) }

  fn is_lapse(edit self) -> Bool {
    @calls += 1
    @calls % 2 == 0
  }
}

with Salt = Shaker {}

fn describe() -> Interface<Int> {
  var interface = Interface<Int>.new(tasks.Limits { memory: 1 << 20 })
  interface.add_seeds("key", [1, 2, 3, 4])
  interface.add_operation("empty", [], "cache")
  interface.add_operation("salted", ["key"], "cache")
  interface.add_operation("get", ["cache", "key"], "value")
  interface
}

fn perform(operation: Str, arguments: [Int], missing: Outcome<Int> = :rejected) -> Outcome<Int> {
  match operation {
    "empty" => :returned(0)
    "salted" => :returned(1 + Salt.below(1_000_000_000))
    else => if arguments[1] == 1 { :returned(7) } else { missing }
  }
}

fn listings(report: Report) -> List<Text> {
  report.rejection_tests.map(saved => "{saved.recipe}").sorted()
}

fn misses() -> List<Text> { [2, 3, 4].map(key => "v0 = empty()\nv1 = get(v0, {key})") }

test "a steady operation keeps its rejection tests beside a flaky one, and they catch a slip" {
  options = Options { random_seed: each(0..100) }
  report = discoverer.discover(describe(), (name, arguments) => perform(name, arguments), options)
  expect listings(report) == misses()

  checked = discoverer.recheck(
    describe(),
    (name, arguments) => perform(name, arguments, :returned(0)),
    Suite.from_report(report),
  )

  expect last_line(checked) == "2 passed, 3 changed" and not checked.is_clean()
  expect checked.entries.flat_map(rechecked => rechecked.blamed()) == ["get", "get", "get"]
}

type Lapse = varies | is_rejected | has_fault | runs_away

// `salted` lapses on every second call. `get` is steady, but it may have a sure fault on one
// salted cache in `rarity`, with the key 1.
data Library { lapse: Lapse, rarity: Int, is_get_sound: Bool } where 1 <= rarity <= 4

fn Library.perform(self, operation: Str, arguments: [Int]) -> Outcome<Int> {
  match (operation, arguments) {
    ("salted", [key]) if not Salt.is_lapse() => :returned(key)
    ("salted", _) => match @lapse {
      :varies => perform(operation, arguments)
      :is_rejected => :rejected
      :has_fault => :failed("no salt")
      :runs_away => :returned(List.filled(1 << 20, 0).size)
    }
    ("get", [cache, 1]) if cache > 0 and cache % @rarity == 0 and not @is_get_sound =>
      :failed("bad")
    else => perform(operation, arguments)
  }
}

test "however an operation is flaky, it costs a steady one no rejection test" (
  library: Library,
  random_seed: Int,
  has_tests: Bool,
) {
  sim.allow_panics(100)
  options = Options {
    turns: 1000,
    tests_per_operation: if has_tests { 20 } else { 0 },
    random_seed,
  }

  report =
    discoverer.discover(describe(), (name, arguments) => library.perform(name, arguments), options)
  expect listings(report).filter(listing => listing.contains("get(")) == misses()
}

test "a flake that another operation caused costs its last one only its regression tests"
    with Calls = CallCounts {} {
  var interface = Interface<Int>.new()
  interface.add_seeds("number", [0, 5])
  interface.add_operation("ticket", [], "number")
  interface.add_operation("check", ["number"], "answer")
  report = discoverer.discover(interface, (operation, arguments) => match arguments {
    [] => :returned(100 + Calls.count(operation))
    [0] => :rejected
    [101] => :failed("used")
    else => :returned(1)
  })

  expect report.failures.is_empty() and report.tests.is_empty()
  expect report.flakes.map(flake => "{flake}") == [
    "this sometimes fails with \"used\":\n  v0 = ticket()\n  v1 = check(v0)",
    "this varies from run to run:\n  v0 = ticket()",
  ]

  expect report.flakes[0].earlier_cause == "ticket" and report.flakes[1].earlier_cause is none
  expect listings(report) == ["v0 = check(0)"]
}
