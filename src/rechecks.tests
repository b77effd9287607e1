import discoverer { Interface, Interrupted, Outcome, RegressionTest }
import tasks

import ./ratios { describe, original, read_back, search }
import ./verdicts { Verdict }

port Calls {
  // Counts a call, and says which of that operation's it is, starting from 1.
  count(operation: Str) -> Int
}

shared type CallCounts { counts: Map<Text, Int> = Map() }

CallCounts is Calls {
  fn count(edit self, operation: Str) -> Int {
    @counts.increment(operation)
    @counts[operation]
  }
}

with Calls = CallCounts {}

// Its entries end with double, square, next, join and invert, and the last is the failure.
fn saved(later_panics: Size = 0) -> Suite { read_back(Suite.from_report(search(later_panics))) }

// Some operations, each with the outcome that it now always has.
type Changes = List<(Text, Outcome<Int>)>

fn recheck_with(suite: Suite, changes: Changes, interface: Interface<Int> = describe()) -> Recheck {
  discoverer.recheck(interface, (operation, arguments) => {
    _ = Calls.count(operation)
    changes.first_where(change => change.0 == operation)?.1 else original(operation, arguments)
  }, suite)
}

fn Recheck.verdicts(self) -> List<Verdict> { @entries.map(rechecked => rechecked.verdict()) }

fn Recheck.blame(self) -> List<Text> { @entries.map(rechecked => rechecked.blamed().join(" ")) }

test "with no change, each test runs once, and the failure is still failing after ten repeats" {
  suite = saved(later_panics: 11)
  checked = recheck_with(suite, [])
  expect checked.verdicts() == [:passed, :passed, :passed, :passed, :still_failing]
  expect checked.is_clean()
  expect checked.entries.map(rechecked => rechecked.entry) == suite.entries
  expect Calls.counts["join"] == 1 and Calls.counts["invert"] == 11
}

test "a run goes on past a changed result, and a failure that it misses isn't fixed" {
  checked = recheck_with(saved(), [("double", :returned(6))])
  expect checked.verdicts() == [:changed, :passed, :changed, :changed, :changed]
  expect not checked.is_clean()
  expect checked.entries[4].results() == ["6", "7", "50"]
  expect Calls.counts["join"] == 11
}

test "a failure is fixed if its call now passes or is rejected" {
  checked = recheck_with(saved(), [("invert", each(Outcome<Int>.rejected, :returned(0)))])
  expect checked.verdicts() == [:passed, :passed, :passed, :passed, :fixed]
  expect checked.is_clean()
  expect Calls.counts["invert"] == 11
}

test "a run stops at a rejection" {
  checked = recheck_with(saved(), [("double", :rejected)])
  expect checked.verdicts() == [:changed, :passed, :changed, :changed, :changed]
  expect checked.entries[2].results().is_empty() and not Calls.counts.has("next")
}

test "a fault outranks a change" {
  checked = recheck_with(saved(), [("double", :returned(6)), ("next", :failed("bad"))])
  expect checked.verdicts() == [:changed, :passed, :broken, :changed, :broken]
}

test "a failure is broken if its last step has another fault, or an earlier step has its own" {
  suite = Suite { entries: saved(later_panics: 11).entries[4..] }
  checked = recheck_with(suite, [("invert", :failed("bad"))])
  expect checked.verdicts() == [:broken] and not checked.is_clean()

  early = discoverer.recheck(describe(), (operation, arguments) => {
    if operation == "next" { panic("next has a bug too") }
    original(operation, arguments)
  }, suite)

  expect early.verdicts() == [:broken]
}

test "a failure that has its fault is still failing, even after a step that differs" {
  checked =
    recheck_with(saved(later_panics: 11), [("double", :returned(6)), ("next", :returned(5))])
  expect checked.verdicts()[4] == :still_failing
}

// Rechecks with a square that returns 5, then 6, then 7, and so on.
fn recheck_drifting(suite: Suite) -> Recheck {
  discoverer.recheck(
    describe(),
    (operation, arguments) => match operation {
      "square" => :returned(4 + Calls.count(operation))
      else => original(operation, arguments)
    },
    suite,
  )
}

test "an entry whose runs disagree is flaky" {
  checked = recheck_drifting(saved(later_panics: 11))
  expect checked.verdicts() == [:passed, :flaky, :passed, :flaky, :still_failing]
  expect not checked.is_clean()
  expect checked.entries[1].results() == ["5"]
}

test "any of the ten repeats makes an entry flaky, whatever it does instead" {
  suite = Suite { entries: saved().entries[..1] }
  odd_call = each(2..=12)
  odd_outcome = each(Outcome<Int>.returned(4), :rejected, :failed("bad"))
  checked = discoverer.recheck(describe(), (operation, _) => {
    if Calls.count(operation) == odd_call { odd_outcome } else { :returned(6) }
  }, suite)

  expect checked.verdicts() == [if odd_call <= 11 { Verdict.flaky } else { :changed }]
  expect Calls.counts["double"] == min(odd_call, 11)
}

test "an outdated entry isn't run" {
  checked = recheck_with(saved(later_panics: 11), [], describe(without: ["square"]))
  expect checked.verdicts() == [:passed, :outdated, :passed, :outdated, :still_failing]
  expect not checked.is_clean()
  expect Calls.counts["double"] == 13 and not Calls.counts.has("square")
}

test "a step isn't blamed for a result that changed with its arguments" {
  suite = saved(later_panics: 11)
  expect recheck_with(suite, []).blame() == ["", "", "", "", "invert"]
  expect recheck_with(suite, [("double", :returned(6))]).blame()
    == ["double", "", "double", "double", "double invert"]

  both = recheck_with(suite, [("double", :returned(6)), ("square", :returned(5))])
  expect both.verdicts() == [:changed, :changed, :changed, :changed, :changed]
  expect both.blame() == ["double", "square", "double", "double square", "double invert"]
}

test "a step isn't blamed for rejecting new arguments, but is for a fault on them" {
  suite = saved()
  rejecting = recheck_with(suite, [("double", :returned(6)), ("next", :rejected)])
  expect rejecting.blame()[2] == "double"

  failing = recheck_with(suite, [("double", :returned(6)), ("next", :failed("bad"))])
  expect failing.blame() == ["double", "", "double next", "double", "double invert next"]
  expect failing.entries[4].faults() == [:failed("bad")]
}

test "a step is judged again once its arguments are back to what was recorded" {
  changes: Changes = [("double", :returned(6)), ("next", :returned(5)), ("invert", :returned(1))]
  failure = recheck_with(saved(), changes).entries[4]
  expect failure.verdict() == :changed

  recorded = RegressionTest { recipe: failure.entry.recipe(), results: ["4", "5", "0"] }
  expect recheck_with(Suite.from_tests([recorded]), changes).blame() == ["double invert"]
}

test "every outdated step is blamed, and not just the first" {
  expect recheck_with(saved(), [], describe(without: ["square", "double"])).blame()
    == ["double", "square", "double", "double square", "double invert"]
}

test "a flaky entry has the blame and the faults of both of its runs" {
  suite = Suite { entries: saved(later_panics: 1).entries[4..] }
  checked = discoverer.recheck(
    describe(),
    (operation, arguments) => match operation {
      "next" if Calls.count(operation) == 2 => :failed("bad")
      else => original(operation, arguments)
    },
    suite,
  )

  expect checked.verdicts() == [:flaky] and checked.blame() == ["invert next"]
  expect checked.entries[0].faults() == [:failed("bad"), :panicked]
}

data Offline {}

test "a recheck stops if perform fails" {
  expect discoverer.recheck(describe(), (_, _) => fail Offline {}, saved()) fails Offline {}
}

test "a recheck stops if its task is canceled, and doesn't blame the library" {
  suite = saved()
  expect tasks.limit_waits(
    1s,
    () => discoverer.recheck(describe(), (_, _) => {
      if tasks.sleep(1m) is :woke { :returned(4) } else { :failed("the wait was cut short") }
    }, suite),
  ) fails Interrupted { .. }
}
