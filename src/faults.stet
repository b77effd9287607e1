// The ways in which a call can go wrong.

import json { Json }

import ./quoting { quoted }

// What's wrong with a call. The cases from `failed` on are checks that every interface has.
pub type Fault =
  | check(Text)
  | runaway_check(Text)
  | failed(Text)
  | panicked
  | out_of_time
  | out_of_memory
  | runaway_printing

pub Fault is Json

internal fn Fault.is_runaway(self) -> Bool {
  match self {
    :runaway_check(_) | :out_of_time | :out_of_memory | :runaway_printing => true
    :check(_) | :failed(_) | :panicked => false
  }
}

pub Fault is Shown {
  fn text(self) -> Text {
    match self {
      :check(name) => "breaks the check {quoted(name)}"
      :runaway_check(name) => "makes the check {quoted(name)} exceed the interface's limits"
      :failed(reason) => "fails with {quoted(reason)}"
      :panicked => "panics"
      :out_of_time => "runs out of time (the interface's limits.cpu)"
      :out_of_memory => "runs out of memory (the interface's limits.memory)"
      :runaway_printing => "gives a result whose printing runs out of time"
    }
  }
}
