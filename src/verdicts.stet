// Rechecks one entry of a suite, and judges what it does now.

import ./calls { Fault, Interrupted, Outcome }
import ./interfaces { Interface }
import ./regressions { can_take }
import ./runs { Run, run }
import ./suites { Entry }

// An entry gets the first of these that fits.
pub table Verdict | is_clean: Bool {
  outdated        | false
  flaky           | false
  still_failing   | true
  broken          | false
  changed         | false
  fixed           | true
  passed          | true
}

pub type Rechecked {
  pub readonly entry: Entry,

  // The first run, and then a later one if that disagreed with it. An outdated entry has none.
  pub readonly runs: List<Run>,
  outdated_steps: List<Size> = [],
}

// A coin toss repeats ten times in one try of 1,024. Each run that runs away is slow.
fn repeats_to_confirm(first: Run) -> Int {
  if first.faults().any(fault => fault.is_runaway()) { 1 } else { 10 }
}

internal fn recheck_entry<Value: Copy + Owned + Shown, E: Copy>(
  interface: Interface<Value>,
  entry: Entry,
  perform: concurrent fn(Str, [Value]) -> Outcome<Value> fails E,
) -> Rechecked fails E | Interrupted {
  recipe = entry.recipe()
  var outdated_steps = List<Size>()
  for at, step in recipe.steps {
    if not can_take(interface, step) { outdated_steps.push(at) }
  }

  if not outdated_steps.is_empty() { return Rechecked { entry, runs: [], outdated_steps } }

  first = run(interface, recipe, perform)
  if entry is :failure(_) or first != entry.recorded() {
    for _ in 0..repeats_to_confirm(first) {
      repeat = run(interface, recipe, perform)
      if repeat != first { return Rechecked { entry, runs: [first, repeat] } }
    }
  }

  Rechecked { entry, runs: [first] }
}

pub fn Rechecked.verdict(self) -> Verdict {
  if @runs.is_empty() { return :outdated }
  [rerun] = @runs else return :flaky

  if @entry is :failure(failure)
      and rerun.results.size + 1 == failure.recipe.steps.size
      and rerun.faults().has(failure.fault) {
    return :still_failing
  }

  if rerun.ending is :faulty(_) { return :broken }
  if not differing_steps(@entry, rerun).is_empty() { return :changed }
  if @entry is :failure(_) { :fixed } else { :passed }
}

// Returns the result of each step that passed in the first run.
pub fn Rechecked.results(self) -> List<Text> {
  if @runs.first() is some(first) { first.results } else { [] }
}

// Returns the faults that its runs had, sorted by how they print.
pub fn Rechecked.faults(self) -> List<Fault> {
  Set.of(@runs.flat_map(rerun => rerun.faults())).into_list().sorted_by(fault => "{fault}")
}

// Returns the operation of each step that differs, is outdated or has a fault, and a failure's own.
// The names are sorted.
pub fn Rechecked.blamed(self) -> List<Text> {
  var positions = copy @outdated_steps
  for rerun in @runs {
    positions += differing_steps(@entry, rerun)
    if rerun.ending is :faulty(_) { positions.push(rerun.results.size) }
  }

  if @entry is :failure(failure) { positions.push(failure.results.size) }
  Set.of(positions.map(at => copy @entry.recipe().steps[at].operation.name)).into_list().sorted()
}

// Returns the positions of the steps whose arguments printed as recorded, and which gave another
// result all the same, or were rejected.
fn differing_steps(entry: Entry, rerun: Run) -> List<Size> {
  recorded = entry.results()
  var positions = List<Size>()
  for at, step in entry.recipe().steps {
    if at > rerun.results.size { break }

    has_same_arguments = step.arguments.all(source => match source {
      :seed(_) => true
      :result(earlier) => rerun.results[earlier] == recorded[earlier]
    })

    is_different = match (recorded.get(at), rerun.results.get(at)) {
      (some(before), some(now)) => now != before
      (some(_), none) => rerun.ending is :rejected
      (none, _) => false
    }

    if has_same_arguments and is_different { positions.push(at) }
  }

  positions
}
