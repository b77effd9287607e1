// Time only passes during a computation in a built program, so this script tries a deadline on a
// search that has made its last call, and still has many turns left.

import discoverer { Interface, Interrupted, Options }
import tasks

fn main() -> u8 {
  var interface = Interface<Bool>.new()
  interface.add_operation("not", ["flag"], "flag")
  interface.add_seeds("flag", [true])

  // With no tests to confirm, nothing else is called after the last turn.
  options = Options { turns: 20_000_000, tests_per_operation: 0 }
  report = tasks.limit_waits(200ms, () => {
    discoverer.discover(interface, (_, arguments) => :returned(not arguments[0]), options)
  }) catch Interrupted(_) {
    return 0
  }

  Console.print("the search took every turn, long after its deadline:\n{report}")
  1
}
