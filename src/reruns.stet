// Runs one entry of a suite again, as often as it takes to judge it.

import ./calls { Interrupted, Outcome }
import ./interfaces { Interface }
import ./regressions { can_take, is_listed }
import ./repeats
import ./runs { Run, run }
import ./suites { Entry }
import ./verdicts { Lack, Rechecked, is_outdated, passes }

internal fn recheck_entry<Value: Copy + Owned + Shown, E: Copy>(
  interface: Interface<Value>,
  entry: Entry,
  perform: concurrent fn(Str, [Value]) -> Outcome<Value> fails E,
) -> Rechecked fails E | Interrupted {
  claim if succeeds { result.entry == entry and result.was_observed(interface) }
  claim if succeeds and result.runs.is_empty() { run never called }

  // No run that disagreed is overlooked, and an entry is only flaky if one did.
  claim if succeeds {
    every run<Value> returned seen { result.runs.has(seen) }
  }

  claim if succeeds and result.runs.size > 1 { result.runs[0] != result.runs[1] }

  claim if succeeds and result.runs is [only] {
    run.calls.size == if passes(entry, only) { 1 } else if ran_away(only) { 2 } else { 11 }
  }

  lacks = find_lacks(interface, entry)
  if not lacks.is_empty() { return Rechecked.outdated(entry, lacks) }

  recipe = entry.recipe()
  first = run(interface, recipe, perform)
  if entry is :failure(_) or first != entry.recorded() {
    for _ in 0..repeats.for_recheck(first.faults()) {
      repeat = run(interface, recipe, perform)
      if repeat != first { return Rechecked.of(entry, [first, repeat]) }
    }
  }

  Rechecked.of(entry, [first])
}

fn find_lacks<Value: Copy + Owned + Shown>(
  interface: Interface<Value>,
  entry: Entry,
) -> List<Lack> {
  claim result.is_empty() != is_outdated(interface, entry)

  steps = entry.recipe().steps
  var lacks = List<Lack>()
  for at, step in steps {
    if not can_take(interface, step) { lacks.push(:step(at)) }
  }

  if entry is :failure(failure)
      and failure.fault is :check(name) | :runaway_check(name)
      and not interface.has_check(name) {
    lacks.push(:check)
  }

  lacks
}

spec fn ran_away(rerun: Run) -> Bool {
  rerun.ending is :faulty(faults) and any fault in faults {
    fault is :out_of_time | :out_of_memory | :runaway_check(_) | :runaway_printing
  }
}
