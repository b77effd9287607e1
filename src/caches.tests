// Tries the rejection tests of a steady operation that takes the results of a flaky one.

import discoverer { Interface, Options, Outcome, Report, Suite }
import random

port Salt {
  below(limit: Int) -> Int
}

shared type Shaker { rng: random.Rng = random.new(0) }

Shaker is Salt {
  fn below(edit self, limit: Int) -> Int { @rng.below(limit) }
}

with Salt = Shaker {}

fn describe() -> Interface<Int> {
  var interface = Interface<Int>.new()
  interface.add_seeds("key", [1, 2, 3, 4])
  interface.add_operation("empty", [], "cache")
  interface.add_operation("salted", ["key"], "cache")
  interface.add_operation("get", ["cache", "key"], "value")
  interface
}

fn perform(operation: Str, arguments: [Int], missing: Outcome<Int> = :rejected) -> Outcome<Int> {
  match operation {
    "empty" => :returned(0)
    "salted" => :returned(1 + Salt.below(1_000_000_000))
    else => if arguments[1] == 1 { :returned(7) } else { missing }
  }
}

fn listings(report: Report) -> List<Text> {
  report.rejection_tests.map(saved => "{saved.recipe}").sorted()
}

fn misses() -> List<Text> { [2, 3, 4].map(key => "v0 = empty()\nv1 = get(v0, {key})") }

test "a steady operation keeps its rejection tests beside a flaky one, and they catch a slip" {
  options = Options { random_seed: each(0..100) }
  report = discoverer.discover(describe(), (name, arguments) => perform(name, arguments), options)
  expect listings(report) == misses()

  checked = discoverer.recheck(
    describe(),
    (name, arguments) => perform(name, arguments, :returned(0)),
    Suite.from_report(report),
  )

  expect "{checked}".ends_with("\n2 passed, 3 changed") and not checked.is_clean()
  expect checked.entries.flat_map(rechecked => rechecked.blamed()) == ["get", "get", "get"]
}
