import discoverer { Entry, Interface, Interrupted, Options, Outcome, RegressionTest, RejectionTest }
import json
import sim
import tasks

import ../support/arithmetic { arithmetic, avoids, calculate, is_below }
import ../support/helpers { CallCounts, Calls, Offline, last_line, read_back }
import ../support/ratios { all_operations, describe, original, search, search_panics }
import ./faults { Fault }
import ./recipes { recipe_of }
import ./verdicts { Verdict }

with Calls = CallCounts {}

// Its entries end with double, square, next, join and invert, and the last is the failure.
fn saved(later_panics: Size = 0) -> Suite {
  sim.allow_panics(search_panics + later_panics)
  read_back(Suite.from_report(search()))
}

// Some operations, each with the outcome that it now always has.
type Changes = List<(Text, Outcome<Int>)>

fn recheck_with(suite: Suite, changes: Changes, interface: Interface<Int> = describe()) -> Recheck {
  discoverer.recheck(interface, (operation, arguments) => {
    _ = Calls.count(operation)
    changes.first_where(change => change.0 == operation)?.1 else original(operation, arguments)
  }, suite)
}

fn Recheck.verdicts(self) -> List<Verdict> { @entries.map(rechecked => rechecked.verdict()) }

fn Recheck.blame(self) -> List<Text> { @entries.map(rechecked => rechecked.blamed().join(" ")) }

test "with no change, each test runs once, and the failure is still failing after ten repeats" {
  suite = saved(later_panics: 11)
  checked = recheck_with(suite, [])
  expect checked.verdicts() == [:passed, :passed, :passed, :passed, :still_failing]
  expect checked.is_clean()
  expect checked.entries.map(rechecked => rechecked.entry) == suite.entries
  expect Calls.counts["join"] == 1 and Calls.counts["invert"] == 11
}

test "a run goes on past a changed result, and a failure that it misses isn't fixed" {
  checked = recheck_with(saved(), [("double", :returned(6))])
  expect checked.verdicts() == [:changed, :passed, :changed, :changed, :changed]
  expect not checked.is_clean()
  expect checked.entries[4].results() == ["6", "7", "50"]
  expect Calls.counts["join"] == 11
}

test "a failure is fixed if its call now passes or is rejected" {
  checked = recheck_with(saved(), [("invert", each(Outcome<Int>.rejected, :returned(0)))])
  expect checked.verdicts() == [:passed, :passed, :passed, :passed, :fixed]
  expect checked.is_clean()
  expect Calls.counts["invert"] == 11
}

test "a run stops at a rejection" {
  checked = recheck_with(saved(), [("double", :rejected)])
  expect checked.verdicts() == [:changed, :passed, :changed, :changed, :changed]
  expect checked.entries[2].results().is_empty() and not Calls.counts.has("next")
}

test "a fault outranks a change" {
  checked = recheck_with(saved(), [("double", :returned(6)), ("next", :failed("bad"))])
  expect checked.verdicts() == [:changed, :passed, :broken, :changed, :broken]
}

test "a failure is broken if its last step has another fault, or an earlier step has its own" {
  suite = Suite { entries: saved(later_panics: 11).entries[4..] }
  checked = recheck_with(suite, [("invert", :failed("bad"))])
  expect checked.verdicts() == [:broken] and not checked.is_clean()

  early = discoverer.recheck(describe(), (operation, arguments) => {
    if operation == "next" { panic("next has a bug too") }
    original(operation, arguments)
  }, suite)

  expect early.verdicts() == [:broken]
}

test "a failure that has its fault is still failing, even after a step that differs" {
  checked =
    recheck_with(saved(later_panics: 11), [("double", :returned(6)), ("next", :returned(5))])
  expect checked.verdicts()[4] == :still_failing
  expect Recheck { entries: checked.entries[4..] }.is_clean()
}

// A suite of one failure, in which `add(2, 2)` had this fault.
fn failed_sum(fault: Fault) -> Suite {
  recipe = json.encode(recipe_of(["add 1 1", "add v0 v0"]))
  failure = `{"recipe":` + recipe + `,"results":["2"],"fault":` + json.encode(fault) + "}"
  json.decode<Suite>(`{"entries":[{"failure":` + failure + "}]}")
}

test "a failure that's still failing is clean, even with a second fault" {
  var interface = arithmetic([1])
  interface.add_check("small", is_below(_, 3))
  interface.add_check("not 4", avoids(_, 4))
  checked = discoverer.recheck(interface, calculate, failed_sum(:check("small")))
  expect checked.verdicts() == [:still_failing] and checked.is_clean()
  expect checked.entries[0].faults() == [:check("not 4"), :check("small")]
}

test "a failure is outdated just when its fault names a check that isn't listed" {
  var interface = arithmetic([1])
  interface.add_check("listed", is_below(_, 10))
  (fault, verdict) = each(
    (Fault.check("gone"), Verdict.outdated),
    (:runaway_check("gone"), :outdated),
    (:check("listed"), :fixed),
    (:runaway_check("listed"), :fixed),
    (:failed("gone"), :fixed),
  )

  checked = recheck_with(failed_sum(fault), [("add", :returned(2))], interface)
  expect checked.verdicts() == [verdict] and checked.blame() == ["add"]
  expect Calls.counts.is_empty() == (verdict is :outdated)
}

test "a recheck says that a failure's check has gone" {
  expect "{discoverer.recheck(arithmetic([1]), calculate, failed_sum(:check("small")))}" == """
    1 outdated, blaming add:
      v0 = add(1, 1)  // returned 2, and now isn't run
      v1 = add(v0, v0)  // had a fault (breaks the check "small"), and now isn't run
      the interface no longer lists that check
    1 outdated
    """
}

test "an entry can be outdated by both an operation and a check" {
  var interface = Interface<Int>.new()
  interface.add_seeds("number", [2])
  interface.add_operation("double", ["odd"], "even")
  var earlier = copy interface
  earlier.add_operation("next", ["number"], "odd")
  earlier.add_check("small", is_below(_, 5))
  report = discoverer.discover(earlier, (name, _) => :returned(if name == "next" { 3 } else { 6 }))

  checked = recheck_with(read_back(Suite.from_report(report)), [], interface)
  expect "{checked}" == """
    1 outdated, blaming next:
      v0 = next(2)  // returned 3, and now needs an operation or a seed that the interface lacks
    1 outdated, blaming double and next:
      v0 = next(2)  // returned 3, and now needs an operation or a seed that the interface lacks
      v1 = double(v0)  // had a fault (breaks the check "small"), and now isn't run
      the interface no longer lists that check
    2 outdated
    """

  expect checked.accept(["double"]).entries.size == 2
  expect checked.accept(["next"]).entries.size == 1
  expect checked.accept(["double", "next"]).entries.is_empty()
}

// Rechecks with a square that returns 5, then 6, then 7, and so on.
fn recheck_drifting(suite: Suite) -> Recheck {
  discoverer.recheck(
    describe(),
    (operation, arguments) => match operation {
      "square" => :returned(4 + Calls.count(operation))
      else => original(operation, arguments)
    },
    suite,
  )
}

test "an entry whose runs disagree is flaky" {
  checked = recheck_drifting(saved(later_panics: 11))
  expect checked.verdicts() == [:passed, :flaky, :passed, :flaky, :still_failing]
  expect not checked.is_clean()
  expect checked.entries[1].results() == ["5"]
}

test "any of the ten repeats makes an entry flaky, whatever it does instead" {
  suite = Suite { entries: saved().entries[..1] }
  odd_call = each(2..=12)
  odd_outcome = each(Outcome<Int>.returned(4), :rejected, :failed("bad"))
  checked = discoverer.recheck(describe(), (operation, _) => {
    if Calls.count(operation) == odd_call { odd_outcome } else { :returned(6) }
  }, suite)

  expect checked.verdicts() == [if odd_call <= 11 { Verdict.flaky } else { :changed }]
  expect Calls.counts["double"] == min(odd_call, 11)
}

test "an outdated entry isn't run" {
  checked = recheck_with(saved(later_panics: 11), [], describe(without: ["square"]))
  expect checked.verdicts() == [:passed, :outdated, :passed, :outdated, :still_failing]
  expect not checked.is_clean()
  expect Calls.counts["double"] == 13 and not Calls.counts.has("square")
}

test "a step isn't blamed for a result that changed with its arguments" {
  suite = saved(later_panics: 11)
  expect recheck_with(suite, []).blame() == ["", "", "", "", "invert"]
  expect recheck_with(suite, [("double", :returned(6))]).blame()
    == ["double", "", "double", "double", "double invert"]

  both = recheck_with(suite, [("double", :returned(6)), ("square", :returned(5))])
  expect both.verdicts() == [:changed, :changed, :changed, :changed, :changed]
  expect both.blame() == ["double", "square", "double", "double square", "double invert"]
}

test "a step isn't blamed for rejecting new arguments, but is for a fault on them" {
  suite = saved()
  rejecting = recheck_with(suite, [("double", :returned(6)), ("next", :rejected)])
  expect rejecting.blame()[2] == "double"

  failing = recheck_with(suite, [("double", :returned(6)), ("next", :failed("bad"))])
  expect failing.blame() == ["double", "", "double next", "double", "double invert next"]
  expect failing.entries[4].faults() == [:failed("bad")]
}

test "a step is judged again once its arguments are back to what was recorded" {
  changes: Changes = [("double", :returned(6)), ("next", :returned(5)), ("invert", :returned(1))]
  failure = recheck_with(saved(), changes).entries[4]
  expect failure.verdict() == :changed

  recorded = RegressionTest { recipe: failure.entry.recipe(), results: ["4", "5", "0"] }
  expect recheck_with(Suite.from_tests([recorded]), changes).blame() == ["double invert"]
}

test "every outdated step is blamed, and not just the first" {
  expect recheck_with(saved(), [], describe(without: ["square", "double"])).blame()
    == ["double", "square", "double", "double square", "double invert"]
}

test "a flaky entry has the blame and the faults of both of its runs" {
  suite = Suite { entries: saved(later_panics: 1).entries[4..] }
  checked = discoverer.recheck(
    describe(),
    (operation, arguments) => match operation {
      "next" if Calls.count(operation) == 2 => :failed("bad")
      else => original(operation, arguments)
    },
    suite,
  )

  expect checked.verdicts() == [:flaky] and checked.blame() == ["invert next"]
  expect checked.entries[0].faults() == [:failed("bad"), :panicked]
}

test "a recheck prints each group's shortest entry, with its old and new results" {
  expect "{recheck_with(saved(), [("double", :returned(6))])}" == """
    3 changed, blaming double:
      v0 = double(2)  // returned 4, and now returns 6
    1 changed, blaming double and invert:
      v0 = double(2)  // returned 4, and now returns 6
      v1 = next(v0)  // returned 5, and now returns 7
      v2 = invert(v1)  // had a fault (panics), and now returns 50
    1 passed, 4 changed
    """
}

test "a group shows its faults, and which steps are outdated or weren't run" {
  changes: Changes = [("next", :failed("bad"))]
  expect "{recheck_with(saved(), changes, describe(without: ["square"]))}" == """
    2 outdated, blaming square:
      v0 = square(2)  // returned 4, and now needs an operation or a seed that the interface lacks
    1 broken (fails with "bad"), blaming next:
      v0 = double(2)  // 4
      v1 = next(v0)  // returned 5, and now fails with "bad"
    1 broken (fails with "bad"), blaming invert and next:
      v0 = double(2)  // 4
      v1 = next(v0)  // returned 5, and now fails with "bad"
      v2 = invert(v1)  // had a fault (panics), and now isn't run
    1 passed, 2 broken, 2 outdated
    """
}

test "a flaky entry shows both of its runs" {
  expect "{recheck_drifting(saved(later_panics: 11))}" == """
    2 flaky, blaming square:
      v0 = square(2)  // returned 4, and now returns 5
      and in a later run:
      v0 = square(2)  // returned 4, and now returns 6
    1 still failing (panics), blaming invert:
      v0 = double(2)  // 4
      v1 = next(v0)  // 5
      v2 = invert(v1)  // panics, as before
    2 passed, 1 still failing, 2 flaky
    """
}

test "a recheck in which everything passes is one line" {
  sim.allow_panics(search_panics)
  saved_tests = json.encode(search().tests)
  suite = Suite.from_tests(json.decode<List<RegressionTest>>(saved_tests))
  expect "{recheck_with(suite, [])}" == "4 passed"

  empty = recheck_with(Suite { entries: [] }, [])
  expect "{empty}" == "0 passed" and empty.is_clean()
  expect "{recheck_with(Suite.from_tests([arithmetic_test([], [])]), [])}" == "1 passed"
}

fn arithmetic_test(lines: [Str], results: [Text]) -> RegressionTest {
  RegressionTest { recipe: recipe_of(lines), results }
}

test "a group is shown by the first of its shortest entries, whatever the order of their steps" {
  suite = Suite.from_tests([
    arithmetic_test(["negate 1", "add 1 1", "add 2 2"], ["0", "0", "0"]),
    arithmetic_test(["add 1 2", "negate 2"], ["0", "0"]),
    arithmetic_test(["negate 1", "add 1 1"], ["0", "0"]),
  ])

  expect "{discoverer.recheck(arithmetic([1, 2]), calculate, suite)}" == """
    3 changed, blaming add and negate:
      v0 = add(1, 2)  // returned 0, and now returns 3
      v1 = negate(2)  // returned 0, and now returns -2
    3 changed
    """
}

test "entries with different faults are in different groups" {
  var interface = arithmetic([1, 2])
  interface.add_check("small", is_below(_, 3))
  interface.add_check("not 4", avoids(_, 4))
  suite =
    Suite.from_tests([arithmetic_test(["add 1 2"], ["3"]), arithmetic_test(["add 2 2"], ["4"])])
  expect "{discoverer.recheck(interface, calculate, suite)}".lines().filter(line => line[0] != ' ')
    == [
      `1 broken (breaks the check "small"), blaming add:`,
      `1 broken (breaks the check "not 4" and breaks the check "small"), blaming add:`,
      "2 broken",
    ]
}

test "the last line counts the verdicts from passed down to outdated" {
  var interface = arithmetic([1, 2])
  interface.add_check("not 4", avoids(_, 4))
  failure = discoverer.discover(interface, calculate, Options { turns: 100 }).failures[0]
  fixed = json.decode<Entry>(json.encode(Entry.failure(failure)).replace(`"2"`, `"1"`))
  tests = Suite.from_tests([
    arithmetic_test(["add 7 7"], ["14"]),
    arithmetic_test(["negate 1"], ["-1"]),
    arithmetic_test(["add 2 2"], ["4"]),
    arithmetic_test(["add 1 2"], ["0"]),
    arithmetic_test(["add 1 1"], ["2"]),
  ])

  checked = discoverer.recheck(
    interface,
    (operation, arguments) => match operation {
      "negate" => :returned(Calls.count(operation))
      else => calculate(operation, arguments)
    },
    Suite { entries: tests.entries + [:failure(failure), fixed] },
  )

  expect last_line(checked)
    == "1 passed, 1 fixed, 1 changed, 1 broken, 1 still failing, 1 flaky, 1 outdated"
}

test "a test that ends with a rejection only passes while that step is rejected" {
  rejection = RejectionTest { recipe: recipe_of(["add 1 2", "halve v0"]), results: ["3"] }
  (sum, half, verdict, blame, last_step) = each(
    (3, Outcome<Int>.rejected, Verdict.passed, "", "is rejected, as before"),
    (3, :returned(1), :changed, "halve", "was rejected, and now returns 1"),
    (3, :failed("bad"), :broken, "halve", `was rejected, and now fails with "bad"`),
    (5, :rejected, :changed, "add", "is rejected, as before"),
    (4, :returned(2), :changed, "add", "was rejected, and now returns 2"),
  )

  changes: Changes = [("add", :returned(sum)), ("halve", half)]
  checked = recheck_with(Suite { entries: [:rejection(rejection)] }, changes, arithmetic([1, 2]))
  expect checked.verdicts() == [verdict] and checked.blame() == [copy blame]
  expect "{checked.entries[0]}".ends_with("v1 = halve(v0)  // {last_step}")
  expect Calls.counts["halve"] == if verdict is :passed { 1 } else { 11 }
}

// Accepts some operations, saves and reads back the new suite, and rechecks it with the same
// changes.
fn after_accepting(operations: [Text], suite: Suite, changes: Changes) -> Recheck {
  recheck_with(read_back(recheck_with(suite, changes).accept(operations)), changes)
}

test "with no change, accepting everything makes no calls and gives an equal suite" {
  suite = saved(later_panics: 11)
  checked = recheck_with(suite, [])
  expect last_line(checked) == "4 passed, 1 still failing"

  calls = copy Calls.counts
  expect checked.accept(all_operations) == suite
  expect Calls.counts == calls
}

test "a changed failure is only renewed if its own operation is named too" {
  suite = saved()
  changes: Changes = [("double", :returned(6))]
  checked = after_accepting(["double", "unheard of", "double"], suite, changes)
  expect last_line(checked) == "4 passed, 1 changed"
  expect checked.entries[2].entry.results() == ["6", "7"]
  expect checked.entries[4].entry == suite.entries[4]
  expect last_line(after_accepting(["double", "invert"], suite, changes)) == "5 passed"
  expect recheck_with(suite, changes).accept(["invert", "next"]) == suite
}

test "an entry isn't renewed while it blames an operation that wasn't named" {
  suite = saved()
  changes: Changes = [("double", :returned(6)), ("square", :returned(5))]
  expect last_line(recheck_with(suite, changes)) == "5 changed"

  checked = after_accepting(["double"], suite, changes)
  expect last_line(checked) == "2 passed, 3 changed"
  expect checked.entries[3].entry.results() == ["4", "4", "8"]
}

test "a fixed failure becomes a test, which breaks if the bug comes back" {
  suite = saved(later_panics: 11)
  changes: Changes = [("invert", each(Outcome<Int>.rejected, :returned(0)))]
  checked = recheck_with(suite, changes)
  expect last_line(checked) == "4 passed, 1 fixed"
  expect checked.accept([]) == suite

  renewed = read_back(checked.accept(["invert"]))
  expect last_line(recheck_with(renewed, changes)) == "5 passed"

  relapsed = recheck_with(renewed, [])
  expect last_line(relapsed) == "4 passed, 1 broken" and not relapsed.is_clean()
}

test "a renewed test ends at the step that was rejected" {
  suite = saved()
  changes: Changes = [("double", :rejected)]
  expect last_line(recheck_with(suite, changes)) == "1 passed, 4 changed"

  checked = after_accepting(["double"], suite, changes)
  expect last_line(checked) == "4 passed, 1 changed"
  expect checked.entries[2].entry is :rejection(test) and "{test.recipe}" == "v0 = double(2)"
}

test "a broken entry is never accepted" {
  suite = saved()
  changes: Changes = [("double", :returned(6)), ("next", :failed("bad"))]
  expect last_line(recheck_with(suite, changes)) == "1 passed, 2 changed, 2 broken"

  checked = after_accepting(all_operations, suite, changes)
  expect last_line(checked) == "3 passed, 2 broken"
  for at in [2, 4] { expect checked.entries[at].entry == suite.entries[at] }
}

test "a flaky entry is never accepted" {
  suite = saved(later_panics: 11)
  expect recheck_drifting(suite).accept(["square"]) == suite
}

test "an outdated entry is dropped once its operations are named" {
  suite = saved(later_panics: 22)
  interface = describe(without: ["square"])
  checked = recheck_with(suite, [], interface)
  expect last_line(checked) == "2 passed, 1 still failing, 2 outdated"
  expect checked.accept(["join"]) == suite

  rest = checked.accept(["square"])
  expect rest.entries == [suite.entries[0], suite.entries[2], suite.entries[4]]
  expect last_line(recheck_with(rest, [], interface)) == "2 passed, 1 still failing"
}

test "an outdated failure is only dropped if its own operation is named too" {
  checked = recheck_with(saved(), [], describe(without: ["next"]))
  expect checked.accept(["next"]).entries.size == 4
  expect checked.accept(["next", "invert"]).entries.size == 3
}

test "a recheck stops if perform fails" {
  expect discoverer.recheck(describe(), (_, _) => fail Offline {}, saved()) fails Offline {}
}

test "a recheck stops if its task is canceled, and doesn't blame the library" {
  suite = saved()
  expect tasks.limit_waits(
    1s,
    () => discoverer.recheck(describe(), (_, _) => {
      if tasks.sleep(1m) is :woke { :returned(4) } else { :failed("the wait was cut short") }
    }, suite),
  ) fails Interrupted { .. }
}
