// Limits on time and memory only work in a built program, so this script tries them on a library
// that hangs, hoards memory and panics.

import discoverer { Call, Interface, Options, Outcome, Report, Suite }
import tasks

import ../support/helpers { CallCounts, Calls, last_line, spin }

fn hoard(number: Int) -> Int {
  var blocks = List<List<Int>>()
  while blocks.size < 10_000 { blocks.push(List.filled(10_000, number)) }
  blocks.sum(block => block.sum())
}

fn perform(operation: Str, arguments: [Int]) -> Outcome<Int> {
  :returned(match (operation, arguments[0]) {
    ("next", number) => number + 1
    ("spin", number) if number >= 2 => spin(number)
    ("hoard", number) if number >= 1 => hoard(number)
    ("divide", number) => 6 / (number - 3)
    (_, number) => number
  })
}

fn settles(call: Call<Int>) -> Bool { call.operation != "echo" or spin(call.result) == call.result }

// Whether each failure is still failing, after one repeat if it ran away, and ten if it didn't.
fn rechecks_briefly(interface: Interface<Int>, suite: Suite) -> Bool {
  var meter = CallCounts {}
  checked = with Calls = edit meter {
    discoverer.recheck(interface, (operation, arguments) => {
      _ = Calls.count(operation)
      perform(operation, arguments)
    }, suite)
  }

  calls = ["echo", "hoard", "spin", "divide"].map(name => meter.counts[name])
  Console.print("{checked}\ncalls: {calls}")
  last_line(checked) == "4 still failing" and calls == [2, 2, 2, 11]
}

fn main() -> u8 {
  var interface = Interface<Int>.new(tasks.Limits { cpu: :total(300ms), memory: 8 << 20 })
  interface.add_operation("next", ["number"], "number")
  for name in ["spin", "hoard", "divide", "echo"] {
    interface.add_operation(name, ["number"], "answer")
  }

  interface.add_seeds("number", [0])
  interface.add_check("settles", settles)

  report = discoverer.discover(interface, perform, Options { turns: 1000, max_runaways: 2 })
  Console.print("{report}")
  found = report.failures.map(
    failure => (copy failure.operation(), failure.fault, failure.recipe.steps.size)
  )
  is_right = found == [
    ("echo", :runaway_check("settles"), 1),
    ("hoard", :out_of_memory, 2),
    ("spin", :out_of_time, 3),
    ("divide", :panicked, 4),
  ] and rechecks_briefly(interface, Suite.from_report(Report { ..report, tests: [] }))

  if is_right and report.tallies.map((_, tally) => tally.runaways) == [0, 2, 2, 0, 2] {
    0
  } else {
    1
  }
}
