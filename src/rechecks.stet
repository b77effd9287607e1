// What a whole suite does with the library as it is now.

import ./calls { Interrupted, Outcome }
import ./comparisons
import ./interfaces { Interface }
import ./renewals { accepted }
import ./reruns { recheck_entry }
import ./suites { Suite }
import ./verdicts { Rechecked }

// There's one for each of the suite's entries, in order.
pub type Recheck { pub readonly entries: List<Rechecked> }

pub fn recheck<Value: Copy + Owned + Shown, E: Copy>(
  interface: Interface<Value>,
  suite: Suite,
  perform: concurrent fn(Str, [Value]) -> Outcome<Value> fails E,
) -> Recheck fails E | Interrupted {
  claim if succeeds { result.is_of(interface, suite) }

  var entries = List<Rechecked>()
  for entry in suite.entries { entries.push(recheck_entry(interface, entry, perform)) }
  Recheck { entries }
}

// Whether it has each of a suite's entries, in order, with what that was seen to do.
pub spec fn Recheck.is_of<Value: Copy + Owned + Shown>(
  self,
  interface: Interface<Value>,
  suite: Suite,
) -> Bool {
  @entries.size == suite.entries.size and every at, rechecked in @entries {
    rechecked.entry == suite.entries[at] and rechecked.was_observed(interface)
  }
}

// Whether every entry passed, is fixed or is still failing.
pub fn Recheck.is_clean(self) -> Bool {
  claim result
    == every rechecked in @entries { rechecked.verdict() is :passed | :fixed | :still_failing }

  @entries.all(rechecked => rechecked.verdict().is_clean)
}

// Returns a new suite, and makes no calls. If every operation that an entry blames is named, then a
// changed or fixed one becomes a test of what it did in this recheck, and an outdated one is
// dropped. The others stay as they were.
pub fn Recheck.accept(self, operations: [Text]) -> Suite {
  // Nothing is recorded that had a fault, or that differs in an operation that wasn't named.
  claim every entry in result.entries {
    any rechecked in @entries {
      entry == rechecked.entry or rechecked.is_renewed_as(entry, operations)
    }
  }

  // No entry is lost unless it's outdated.
  claim every rechecked in @entries {
    rechecked.runs.is_empty() or any entry in result.entries {
      entry == rechecked.entry or rechecked.is_renewed_as(entry, operations)
    }
  }

  names = Set.of(operations)
  Suite { entries: @entries.filter_map(rechecked => accepted(rechecked, names)) }
}

pub Recheck is Shown {
  fn text(self) -> Text { comparisons.of_suite(@entries) }
}
