// Judges what one entry of a suite did in a recheck, and which operations are to blame.

import ./comparisons
import ./faults { Fault }
import ./interfaces { Interface }
import ./products { may_lack_text, unrecorded_text }
import ./recipes { Recipe }
import ./regressions { is_listed }
import ./runs { Run, run }
import ./suites { Entry }

// An entry gets the first of these that fits.
pub table Verdict | is_clean: Bool {
  outdated        | false
  flaky           | false
  still_failing   | true
  broken          | false
  changed         | false
  fixed           | true
  passed          | true
}

pub Verdict is Shown {
  fn text(self) -> Text { @name.replace("_", " ") }
}

// What the interface no longer has: the operation or a seed of the step at some position, or the
// check that a failure's fault names.
internal type Lack = step(Size) | check

pub type Rechecked {
  pub readonly entry: Entry,

  // The first run, and then a later one if that disagreed with it. An outdated entry has none.
  pub readonly runs: List<Run>,

  // Why the entry is outdated, if it is.
  internal readonly lacks: List<Lack> = [],
}
  claim every rerun in @runs { is_run_of(rerun, @entry.recipe()) }

spec fn is_run_of(rerun: Run, recipe: Recipe) -> Bool {
  rerun.results.size <= recipe.steps.size
    and (rerun.ending is :passed) == (rerun.results.size == recipe.steps.size)
}

internal fn Rechecked.outdated(take entry: Entry, take lacks: List<Lack>) -> Rechecked {
  Rechecked { entry, runs: [], lacks }
}

internal fn Rechecked.of(take entry: Entry, take runs: List<Run>) -> Rechecked {
  proved require every rerun in runs { is_run_of(rerun, entry.recipe()) }

  Rechecked { entry, runs }
}

// Whether an entry's runs are real runs of its recipe, and it has none only if it's outdated.
pub spec fn Rechecked.was_observed<Value: Copy + Owned + Shown>(
  self,
  interface: Interface<Value>,
) -> Bool {
  @runs.is_empty() == is_outdated(interface, @entry) and every rerun in @runs {
    any run<Value>(_, recipe) returned seen { recipe == @entry.recipe() and seen == rerun }
  }
}

// Whether the interface lacks one of an entry's seeds or operations, or the check that it failed.
internal spec fn is_outdated<Value: Copy + Owned + Shown>(
  interface: Interface<Value>,
  entry: Entry,
) -> Bool {
  (any step in entry.recipe().steps { not is_listed(interface, step) })
    or (entry is :failure(failure)
      and failure.fault is :check(name) | :runaway_check(name)
      and every check in interface.checks { check.name != name })
}

// Whether a test records a run that no other disagreed with, and in which each step that differs is
// of a named operation. Such a run had no fault. A failure's own operation has to be named too.
pub spec fn Rechecked.is_renewed_as(self, renewed: Entry, names: [Text]) -> Bool {
  steps = @entry.recipe().steps
  @runs is [rerun]
    and passes(renewed, rerun)
    and (every at, step in renewed.recipe().steps { steps.get(at) == step })
    and (every at, step in steps {
      if differs(@entry, rerun, at) { names.has(step.operation.name) }
    })
    and if @entry is :failure(failure) { names.has(failure.operation()) }
}

// Whether an entry is a test, and a run did just what it records.
pub spec fn passes(entry: Entry, rerun: Run) -> Bool {
  match entry {
    :test(saved) => rerun.results == saved.results and rerun.ending is :passed
    :rejection(saved) => rerun.results == saved.results and rerun.ending is :rejected
    :failure(_) => false
  }
}

// Whether a run got to a failure's last step with every result as recorded, and had no fault.
spec fn fixes(entry: Entry, rerun: Run) -> Bool {
  entry is :failure(failure)
    and rerun.ending is not :faulty(_)
    and not failure.results.has(unrecorded_text)
    and every at, text in failure.results { rerun.results.get(at) == text }
}

spec fn still_fails(entry: Entry, rerun: Run) -> Bool {
  entry is :failure(failure)
    and rerun.results.size == failure.results.size
    and rerun.ending is :faulty(faults)
    and faults.has(failure.fault)
}

pub fn Rechecked.verdict(self) -> Verdict {
  claim (result is :outdated) == @runs.is_empty()
  claim (result is :flaky) == (@runs.size > 1)
  claim if @runs is [rerun] {
    (result is :passed) == passes(@entry, rerun)
      and (result is :fixed) == fixes(@entry, rerun)
      and (result is :still_failing) == still_fails(@entry, rerun)
      and (result is :broken | :still_failing) == (rerun.ending is :faulty(_))
  }

  // A rejection test is never clean unless its last call was made, and was still rejected.
  claim if @entry is :rejection(saved) and result.is_clean {
    @runs is [rerun]
      and rerun.results.size == saved.recipe.steps.size - 1
      and rerun.ending is :rejected
  }

  if @runs.is_empty() { return :outdated }
  [rerun] = @runs else return :flaky

  if @entry is :failure(failure)
      and rerun.results.size + 1 == failure.recipe.steps.size
      and rerun.faults().has(failure.fault) {
    return :still_failing
  }

  if rerun.ending is :faulty(_) { return :broken }
  if not differing_steps(@entry, rerun).is_empty() { return :changed }

  prove not differs(@entry, rerun, rerun.results.size)
  :failure(failure) = @entry else return :passed

  // A result that wasn't recorded may have changed, and then it wasn't the same call that passed.
  if may_lack_text(failure.results) { :changed } else { :fixed }
}

// Returns the result of each step that passed in the first run.
pub fn Rechecked.results(self) -> List<Text> {
  if @runs.first() is some(first) { first.results } else { [] }
}

// Returns the faults that its runs had, sorted by how they print.
pub fn Rechecked.faults(self) -> List<Fault> {
  Set.of(@runs.flat_map(rerun => rerun.faults())).into_list().sorted_by(fault => "{fault}")
}

// Returns the operation of each step that differs, is outdated or has a fault, and a failure's own.
// The names are sorted.
pub fn Rechecked.blamed(self) -> List<Text> {
  claim every rerun in @runs {
    every at, step in @entry.recipe().steps {
      if differs(@entry, rerun, at) { result.has(step.operation.name) }
    }
  }

  claim if @entry is :failure(failure) { result.has(failure.operation()) }

  var positions = @lacks.filter_map(lack => if lack is :step(at) { at } else { none })
  for done, rerun in @runs {
    invariant every earlier in @runs[..done] {
      every at: Size {
        if differs(@entry, earlier, at) { positions.has(at) }
      }
    }

    positions += differing_steps(@entry, rerun)
    if rerun.ending is :faulty(_) { positions.push(rerun.results.size) }
  }

  if @entry is :failure(failure) { positions.push(failure.results.size) }
  Set.of(positions.map(at => copy @entry.recipe().steps[at].operation.name)).into_list().sorted()
}

// Whether a step's arguments printed as recorded, and yet it gave another result, was newly
// rejected or was no longer rejected. A failure's last step never differs.
spec fn differs(entry: Entry, rerun: Run, at: Int) -> Bool {
  steps = entry.recipe().steps
  is_last = at == steps.size - 1
  was_rejected = is_last and entry is :rejection(_)
  is_rejected = at == rerun.results.size and rerun.ending is :rejected
  0 <= at < steps.size
    and not (is_last and entry is :failure(_))
    and (every source in steps[at].arguments {
      if source is :result(earlier) { rerun.results.get(earlier) == entry.results().get(earlier) }
    })
    and if rerun.results.get(at) is some(text) {
      entry.results().get(at) != text
    } else {
      is_rejected and not was_rejected
    }
}

fn differing_steps(entry: Entry, rerun: Run) -> List<Size> {
  claim every at: Size { result.has(at) == differs(entry, rerun, at) }

  // The first result to change has the recorded arguments, so no change goes without blame.
  claim if result.is_empty() {
    every at, text in entry.results() {
      if at < rerun.results.size { rerun.results[at] == text }
    }
  }

  recorded = entry.results()
  var positions = List<Size>()
  for at, step in entry.recipe().steps {
    if at > rerun.results.size { break }

    has_same_arguments = step.arguments.all(source => match source {
      :seed(_) => true
      :result(earlier) => rerun.results[earlier] == recorded[earlier]
    })

    is_different = match (recorded.get(at), rerun.results.get(at)) {
      (some(before), some(now)) => now != before
      (some(_), none) => rerun.ending is :rejected
      (none, some(_)) => entry is :rejection(_)
      (none, none) => false
    }

    if has_same_arguments and is_different { positions.push(at) }
  }

  positions
}

pub Rechecked is Shown {
  fn text(self) -> Text { comparisons.of_entry(self) }
}
