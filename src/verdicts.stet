// Rechecks one entry of a suite, and judges what it does now.

import ./calls { Fault, Interrupted, Outcome }
import ./interfaces { Interface }
import ./recipes { Recipe, legible }
import ./regressions { Change, RegressionTest, can_take }
import ./runs { Run, run }
import ./suites { Entry, RejectionTest }

// An entry gets the first of these that fits.
pub table Verdict | is_clean: Bool {
  outdated        | false
  flaky           | false
  still_failing   | true
  broken          | false
  changed         | false
  fixed           | true
  passed          | true
}

pub Verdict is Shown {
  fn text(self) -> Text { @name.replace("_", " ") }
}

pub type Rechecked {
  pub readonly entry: Entry,

  // The first run, and then a later one if that disagreed with it. An outdated entry has none.
  pub readonly runs: List<Run>,
  outdated_steps: List<Size> = [],
}

// A coin toss repeats ten times in one try of 1,024. Each run that runs away is slow.
fn repeats_to_confirm(first: Run) -> Int {
  if first.faults().any(fault => fault.is_runaway()) { 1 } else { 10 }
}

internal fn recheck_entry<Value: Copy + Owned + Shown, E: Copy>(
  interface: Interface<Value>,
  entry: Entry,
  perform: concurrent fn(Str, [Value]) -> Outcome<Value> fails E,
) -> Rechecked fails E | Interrupted {
  recipe = entry.recipe()
  var outdated_steps = List<Size>()
  for at, step in recipe.steps {
    if not can_take(interface, step) { outdated_steps.push(at) }
  }

  if not outdated_steps.is_empty() { return Rechecked { entry, runs: [], outdated_steps } }

  first = run(interface, recipe, perform)
  if entry is :failure(_) or first != entry.recorded() {
    for _ in 0..repeats_to_confirm(first) {
      repeat = run(interface, recipe, perform)
      if repeat != first { return Rechecked { entry, runs: [first, repeat] } }
    }
  }

  Rechecked { entry, runs: [first] }
}

pub fn Rechecked.verdict(self) -> Verdict {
  if @runs.is_empty() { return :outdated }
  [rerun] = @runs else return :flaky

  if @entry is :failure(failure)
      and rerun.results.size + 1 == failure.recipe.steps.size
      and rerun.faults().has(failure.fault) {
    return :still_failing
  }

  if rerun.ending is :faulty(_) { return :broken }
  if not differing_steps(@entry, rerun).is_empty() { return :changed }
  if @entry is :failure(_) { :fixed } else { :passed }
}

// Returns the result of each step that passed in the first run.
pub fn Rechecked.results(self) -> List<Text> {
  if @runs.first() is some(first) { first.results } else { [] }
}

// Returns the faults that its runs had, sorted by how they print.
pub fn Rechecked.faults(self) -> List<Fault> {
  Set.of(@runs.flat_map(rerun => rerun.faults())).into_list().sorted_by(fault => "{fault}")
}

// Returns the operation of each step that differs, is outdated or has a fault, and a failure's own.
// The names are sorted.
pub fn Rechecked.blamed(self) -> List<Text> {
  var positions = copy @outdated_steps
  for rerun in @runs {
    positions += differing_steps(@entry, rerun)
    if rerun.ending is :faulty(_) { positions.push(rerun.results.size) }
  }

  if @entry is :failure(failure) { positions.push(failure.results.size) }
  Set.of(positions.map(at => copy @entry.recipe().steps[at].operation.name)).into_list().sorted()
}

// Returns what an entry becomes once the changes to these operations are accepted, or none if it's
// dropped.
internal fn Rechecked.accepted(self, names: Set<Text>) -> Entry? {
  if not @blamed().all(name => names.has(name)) { return @entry }

  match @verdict() {
    :changed | :fixed => test_of(@entry.recipe(), @runs[0])
    :outdated => none
    :flaky | :still_failing | :broken | :passed => @entry
  }
}

// Makes a test of what a recipe did in a run.
fn test_of(recipe: Recipe, rerun: Run) -> Entry {
  results = rerun.results
  match rerun.ending {
    :passed => :test(RegressionTest { recipe, results })
    :rejected => :rejection(RejectionTest { recipe: recipe.first_steps(results.size + 1), results })
    :faulty(_) => panic("an entry with a fault is neither changed nor fixed")
  }
}

// Returns the positions of the steps whose arguments printed as recorded, and which gave another
// result all the same, were newly rejected or were no longer rejected.
fn differing_steps(entry: Entry, rerun: Run) -> List<Size> {
  recorded = entry.results()
  var positions = List<Size>()
  for at, step in entry.recipe().steps {
    if at > rerun.results.size { break }

    has_same_arguments = step.arguments.all(source => match source {
      :seed(_) => true
      :result(earlier) => rerun.results[earlier] == recorded[earlier]
    })

    is_different = match (recorded.get(at), rerun.results.get(at)) {
      (some(before), some(now)) => now != before
      (some(_), none) => rerun.ending is :rejected
      (none, some(_)) => entry is :rejection(_)
      (none, none) => false
    }

    if has_same_arguments and is_different { positions.push(at) }
  }

  positions
}

// Lists the steps with their old and new results. A flaky entry is listed for each of its runs.
pub Rechecked is Shown {
  fn text(self) -> Text {
    if @runs.is_empty() {
      return listing(@entry, at => if @outdated_steps.has(at) { :outdated } else { none })
    }

    @runs.map(rerun => listing(@entry, at => step_in(rerun, at))).join("\nand in a later run:\n")
  }
}

// What a step did in a run, or none if the run didn't get that far.
fn step_in(run: Run, at: Size) -> Change? {
  if run.results.get(at) is some(text) { return :returned(text) }
  if at > run.results.size { return none }

  match run.ending {
    :passed => none
    :rejected => :rejected
    :faulty(faults) => :faulty(faults)
  }
}

fn listing(entry: Entry, now_at: fn(Size) -> Change?) -> Text {
  recorded = entry.recorded()
  var lines = List<Text>()
  for at, step in entry.recipe().steps {
    before = step_in(recorded, at) else panic("an entry records each of its steps")
    lines.push("v{at} = {step}  // {comparison(before, now_at(at))}")
  }

  lines.join("\n")
}

fn comparison(before: Change, now: Change?) -> Text {
  if now == before {
    return if before is :returned(text) { legible(text) } else { "{before.in_words()}, as before" }
  }

  past = match before {
    :returned(text) => "returned {legible(text)}"
    :rejected => "was rejected"
    :faulty(_) | :outdated => "had a fault ({before.in_words()})"
  }

  present = if now is some(change) { change.in_words() } else { "isn't run" }
  "{past}, and now {present}"
}
