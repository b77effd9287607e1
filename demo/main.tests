import sim
import system { FakeLog, FakeStdout }

test "the demo finds both bugs, and the operation that it can't supply" {
  sim.allow_panics(11)  // One is the search's, and ten confirm it.
  var stdout = FakeStdout.new()
  code = with Console = edit stdout, Log = FakeLog.new() { main() }
  expect code == 0

  printed = stdout.out.utf8_lossy()
  expect printed.starts_with("widest_gap panics:\n  v0 = empty()  // []\n  v1 = widest_gap(v0)\n")
  expect printed.contains("insert breaks the check \"inserting loses nothing\":\n")
  expect printed.contains("parse_span: never supplied, for lack of text\n")
}
