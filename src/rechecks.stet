// What a whole suite does with the library as it is now.

import ./calls { Interrupted, Outcome }
import ./faults { Fault }
import ./interfaces { Interface }
import ./regressions { Change }
import ./suites { Suite }
import ./verdicts { Rechecked, Verdict, recheck_entry }

// There's one for each of the suite's entries, in order.
pub type Recheck { pub readonly entries: List<Rechecked> }

pub fn recheck<Value: Copy + Owned + Shown, E: Copy>(
  interface: Interface<Value>,
  suite: Suite,
  perform: concurrent fn(Str, [Value]) -> Outcome<Value> fails E,
) -> Recheck fails E | Interrupted {
  claim if succeeds { result.is_of(interface, suite) }

  var entries = List<Rechecked>()
  for entry in suite.entries { entries.push(recheck_entry(interface, entry, perform)) }
  Recheck { entries }
}

// Whether it has each of a suite's entries, in order, with what that was seen to do.
pub spec fn Recheck.is_of<Value: Copy + Owned + Shown>(
  self,
  interface: Interface<Value>,
  suite: Suite,
) -> Bool {
  @entries.size == suite.entries.size and every at, rechecked in @entries {
    rechecked.entry == suite.entries[at] and rechecked.was_observed(interface)
  }
}

// Whether every entry passed, is fixed or is still failing.
pub fn Recheck.is_clean(self) -> Bool {
  claim result
    == every rechecked in @entries { rechecked.verdict() is :passed | :fixed | :still_failing }

  @entries.all(rechecked => rechecked.verdict().is_clean)
}

// Returns a new suite, and makes no calls. If every operation that an entry blames is named, then a
// changed or fixed one becomes a test of what it did in this recheck, and an outdated one is
// dropped. The others stay as they were.
pub fn Recheck.accept(self, operations: [Text]) -> Suite {
  // Nothing is recorded that had a fault, or that differs in an operation that wasn't named.
  claim every entry in result.entries {
    any rechecked in @entries {
      entry == rechecked.entry or rechecked.is_renewed_as(entry, operations)
    }
  }

  // No entry is lost unless it's outdated.
  claim every rechecked in @entries {
    rechecked.runs.is_empty() or any entry in result.entries {
      entry == rechecked.entry or rechecked.is_renewed_as(entry, operations)
    }
  }

  names = Set.of(operations)
  Suite { entries: @entries.filter_map(rechecked => rechecked.accepted(names)) }
}

// What the entries in one group have in common.
data Heading { verdict: Verdict, faults: List<Fault>, blamed: List<Text> }

Heading is Shown {
  fn text(self) -> Text {
    trouble = if @faults.is_empty() { "" } else { " ({Change.faulty(@faults).in_words()})" }
    "{@verdict}{trouble}, blaming {@blamed.join(" and ")}"
  }
}

// Shows each group of entries that didn't pass by its shortest, and then counts the verdicts.
pub Recheck is Shown {
  fn text(self) -> Text {
    var groups = Map<Heading, List<Size>>()
    for at, rechecked in @entries {
      verdict = rechecked.verdict()
      if verdict is :passed { continue }

      heading = Heading { verdict, faults: rechecked.faults(), blamed: rechecked.blamed() }
      groups.get_or_insert(heading, []).push(at)
    }

    var lines = List<Text>()
    for heading, members in groups {
      shortest = members.min_by(at => @entries[at].entry.recipe().steps.size)
        else panic("a group has an entry")
      listing = "{@entries[shortest]}".replace("\n", "\n  ")
      lines.push("{members.size} {heading}:\n  {listing}")
    }

    lines.push(@counts())
    lines.join("\n")
  }
}

fn Recheck.counts(self) -> Text {
  if @entries.is_empty() { return "0 passed" }

  verdicts = @entries.map(rechecked => rechecked.verdict())
  var counts = List<Text>()
  for verdict in reverse Verdict.all {
    count = verdicts.count(other => other == verdict)
    if count > 0 { counts.push("{count} {verdict}") }
  }

  counts.join(", ")
}
