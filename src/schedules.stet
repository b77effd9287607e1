// Decides which operation gets each turn of the search.

import random { Rng }

import ./calls { Attempt }
import ./options { Options }

// How an operation's calls ended. Runs for trimming and for confirming aren't counted.
pub data Tally {
  passed: Size = 0,
  rejected: Size = 0,
  failed: Size = 0,

  // Of those that passed, the ones whose results were over `Options.max_value_size`.
  oversized: Size = 0,

  // Of those that failed, the ones that count toward `Options.max_runaways`.
  runaways: Size = 0,

  // Of those that passed, the ones whose results couldn't be printed within the limits on that.
  // They count toward `Options.max_runaways` too, since each is as slow.
  unrecorded: Size = 0,
}

pub Tally is Shown {
  fn text(self) -> Text {
    var text = "{@passed} passed"
    if @oversized > 0 { text += " ({@oversized} over max_value_size)" }
    if @unrecorded > 0 { text += " ({@unrecorded} too large to record)" }
    text += ", {@rejected} rejected, {@failed} failed"
    if @runaways > 0 { text += " ({@runaways} toward max_runaways)" }
    text
  }
}

// `idle_turns` counts the turns since the operation last had arguments that it hadn't tried.
internal data Progress { tally: Tally = Tally {}, idle_turns: Size = 0 }

internal fn Progress.record<Value>(edit self, attempted: Attempt<Value>, options: Options) {
  @idle_turns = 0
  match attempted {
    :passed(product) => {
      @tally.passed += 1
      if product.text is none {
        @tally.unrecorded += 1
      } else if not product.prints_within(options.max_value_size) {
        @tally.oversized += 1
      }
    }
    :rejected => @tally.rejected += 1
    :faulty(faults) => {
      @tally.failed += 1
      if faults.any(fault => fault.is_runaway()) { @tally.runaways += 1 }
    }
  }
}

internal fn Progress.is_retired(self, options: Options) -> Bool {
  @tally.runaways + @tally.unrecorded >= options.max_runaways
}

// Idle turns count like successes. Otherwise an operation with no arguments, which can only succeed
// once, would be a favorite forever.
fn Progress.weight(self) -> F64 { 1.0 / F64(1 + @tally.passed + @idle_turns) }

// Picks one of the candidates, which are positions in `progress`. Half of the turns favor the
// operations that have rarely succeeded. The rest are shared evenly, so that one that can never
// succeed doesn't starve the others.
internal fn pick(candidates: [Size], progress: [Progress], edit rng: Rng) -> Size? {
  if rng.chance(0.5) { return rng.choice(candidates) }
  candidates[try rng.weighted(candidates.map(at => progress[at].weight()))]
}
