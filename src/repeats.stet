// How often a recipe is run again before what it did is believed.

import ./faults { Fault }

// A coin toss repeats this often in one try of 1,024. A search may meet a flaky fault thousands of
// times, so it takes that many to rule out luck.
const usual_repeats = 10

// A runaway is only met a few times, and each run of one is slow.
const runs_of_a_runaway = 2

// For a rejection test, and for each operation that the regression tests call.
internal const for_test = usual_repeats

// For a recipe in which a turn or trimming met this fault.
internal fn for_failure(fault: Fault) -> Int {
  if fault.is_runaway() { runs_of_a_runaway } else { usual_repeats }
}

// For an entry whose first run in a recheck had these faults, if any.
internal fn for_recheck(faults: [Fault]) -> Int {
  if faults.any(fault => fault.is_runaway()) { runs_of_a_runaway - 1 } else { usual_repeats }
}
