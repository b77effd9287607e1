// Searches a library whose one result is an image of 64 MiB, which prints as five times that.

import discoverer { Interface, Outcome, Suite, Tally }

type Value = number(Int) | bytes(List<u8>)

fn perform(operation: Str, arguments: [Value]) -> Outcome<Value> {
  match (operation, arguments) {
    ("white", [:number(n)]) => :returned(:bytes(List.filled(n * n * 4, u8(255))))
    ("count", [:bytes(bytes)]) => :returned(:number(bytes.size))
    else => :failed("no such call")
  }
}

fn main() -> u8 {
  var interface = Interface<Value>.new()
  interface.add_operation("white", ["size"], "buffer")
  interface.add_operation("count", ["buffer"], "count")
  interface.add_seeds("size", [:number(4096)])

  report = discoverer.discover(interface, perform)
  checked = discoverer.recheck(interface, perform, Suite.from_report(report))
  Console.print("{report}\n{checked}")
  is_right = report.failures.is_empty()
    and report.flakes.is_empty()
    and report.unsupplied.is_empty()
    and report.tallies.values() == [Tally { passed: 1, oversized: 1 }, Tally { passed: 1 }]
    and "{checked}" == "1 passed"
  if is_right { 0 } else { 1 }
}
