// Accepts what one entry of a suite did in a recheck.

import ./recipes { Recipe }
import ./regressions { RegressionTest }
import ./rejections { RejectionTest }
import ./runs { Run }
import ./suites { Entry }
import ./verdicts { Rechecked }

// Returns what an entry becomes once the changes to these operations are accepted, or none if it's
// dropped.
internal fn accepted(rechecked: Rechecked, names: Set<Text>) -> Entry? {
  claim if result is some(entry) {
    entry == rechecked.entry or rechecked.is_renewed_as(entry, names.keys())
  }

  claim if result is none { rechecked.runs.is_empty() }

  if not rechecked.blamed().all(name => names.has(name)) { return rechecked.entry }

  match rechecked.verdict() {
    :changed | :fixed => test_of(rechecked.entry.recipe(), rechecked.runs[0])
    :outdated => none
    :flaky | :still_failing | :broken | :passed => rechecked.entry
  }
}

// Makes a test of what a recipe did in a run.
fn test_of(recipe: Recipe, rerun: Run) -> Entry {
  results = rerun.results
  match rerun.ending {
    :passed => :test(RegressionTest { recipe, results })
    :rejected => :rejection(RejectionTest { recipe: recipe.first_steps(results.size + 1), results })
    :faulty(_) => panic("an entry with a fault is neither changed nor fixed")
  }
}
