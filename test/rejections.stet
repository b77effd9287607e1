// Runs long searches in which half of the calls are rejected, keeping a few of those and then
// nearly all, to catch work that grows faster than the rejection tests do.

import discoverer { Interface, Options, Outcome, Suite }

import ../support/helpers { read_back }

fn perform(_operation: Str, arguments: [Int]) -> Outcome<Int> {
  mixed = (arguments[0] * 7919 + arguments[1] * 31) % 1_000_003
  if mixed % 2 == 0 { :rejected } else { :returned(mixed) }
}

// Searches, and says how many rejection tests it gave, if they all pass once they're saved.
fn passing(turns: Size, rejections_per_operation: Size) -> Int? {
  var interface = Interface<Int>.new()
  interface.add_operation("mix", ["number", "number"], "number")
  interface.add_seeds("number", List.filled_by(100, n => n))

  report = discoverer.discover(interface, perform, Options { turns, rejections_per_operation })
  Console.print("{report}")
  suite = read_back(Suite.from_report(report))
  checked = discoverer.recheck(interface, perform, suite)
  if "{checked}" == "{suite.entries.size} passed" { report.rejection_tests.size } else { none }
}

fn main() -> u8 {
  is_right = passing(200_000, 3) == 3 and passing(50_000, 20_000) == 20_000
  if is_right { 0 } else { 1 }
}
