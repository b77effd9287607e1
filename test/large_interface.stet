// Runs a long search of a wide interface, and rechecks its suite, to catch work that grows faster
// than the pool or the suite does.

import discoverer { Call, Interface, Options, Outcome, Suite }

import ../support/helpers { last_line, read_back }

const operation_count = 1000
const kind_count = 50

fn perform(operation: Str, arguments: [Int]) -> Outcome<Int> {
  number = operation.to_int() else panic("an operation's name is a number")
  :returned((arguments[0] * 31 + arguments[1] * 17 + number) % 1_000_003)
}

fn is_not_round(call: Call<Int>) -> Bool { call.result % 1000 != 0 }

// Changes every operation, and says whether accepting them all renews each entry that it should.
fn renews(interface: Interface<Int>, suite: Suite) -> Bool {
  checked = discoverer.recheck(interface, shifted, read_back(suite))
  accepted = checked.accept(List.filled_by(operation_count, n => "{n}"))
  again = discoverer.recheck(interface, shifted, accepted)
  Console.print(last_line(checked))

  renewed = checked.entries.count(rechecked => rechecked.verdict() is :changed | :fixed)
  renewed > suite.entries.size * 9 / 10
    and again.entries.size == suite.entries.size
    and again.entries.count(rechecked => rechecked.verdict() is :passed) == renewed
}

fn shifted(operation: Str, arguments: [Int]) -> Outcome<Int> {
  perform(operation, [arguments[0], arguments[1] + 1])
}

fn main() -> u8 {
  // Each kind is made from the one before it, and only the first has seeds.
  var interface = Interface<Int>.new()
  for n in 0..operation_count {
    interface.add_operation(
      "{n}",
      ["kind {n % kind_count}", "kind 0"],
      "kind {(n + 1) % kind_count}",
    )
  }

  interface.add_seeds("kind 0", List.filled_by(100, n => n))
  interface.add_check("not round", is_not_round)

  report = discoverer.discover(interface, perform, Options { turns: 200_000 })
  for saved in report.tests { discoverer.verify(interface, perform, saved) }
  Console.print("{report.failures.size} failures and {report.tests.size} tests")
  is_right = report.tests.size == 20 * operation_count
    and report.failures.size > 100
    and report.flakes.is_empty()
    and report.unsupplied.is_empty()
    and renews(interface, Suite.from_report(report))
  if is_right { 0 } else { 1 }
}
