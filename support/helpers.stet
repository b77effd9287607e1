// What the tests and the scripts share.

import discoverer { Recheck, Suite }
import json

pub port Calls {
  // Counts a call under a name, and says which of that name's it is, starting from 1.
  count(name: Str) -> Int
}

pub shared type CallCounts { pub counts: Map<Text, Int> = Map() }

pub CallCounts is Calls {
  fn count(edit self, name: Str) -> Int {
    @counts.increment(name)
    @counts[name]
  }
}

// A failure of the maintainer's own `perform`.
pub data Offline {}

// Never returns, in a way that the compiler can't see.
pub fn spin(start: Int) -> Int {
  var state = u64.wrap(start) | 1
  while state != 0 { state *%= 3 }  // It stays odd.
  start
}

pub fn read_back(suite: Suite) -> Suite { json.decode<Suite>(json.encode(suite)) }

pub fn last_line(checked: Recheck) -> Text {
  "{checked}".lines().last() else panic("a recheck ends with its counts")
}
