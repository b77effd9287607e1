// What a whole suite does with the library as it is now.

import ./calls { Interrupted, Outcome }
import ./interfaces { Interface }
import ./suites { Suite }
import ./verdicts { Rechecked, recheck_entry }

// There's one for each of the suite's entries, in order.
pub type Recheck { pub readonly entries: List<Rechecked> }

pub fn recheck<Value: Copy + Owned + Shown, E: Copy>(
  interface: Interface<Value>,
  suite: Suite,
  perform: concurrent fn(Str, [Value]) -> Outcome<Value> fails E,
) -> Recheck fails E | Interrupted {
  var entries = List<Rechecked>()
  for entry in suite.entries { entries.push(recheck_entry(interface, entry, perform)) }
  Recheck { entries }
}

// Whether every entry passed, is fixed or is still failing.
pub fn Recheck.is_clean(self) -> Bool { @entries.all(rechecked => rechecked.verdict().is_clean) }
