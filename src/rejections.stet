// Rejection tests, which are recipes whose last calls were rejected.

import ./recipes { Recipe }
import ./runs { Run, run }

// A test that passes while its last step is rejected, and the steps before that give `results`.
pub data RejectionTest { recipe: Recipe, results: List<Text> }
  where results.size + 1 == recipe.steps.size, "needs one result for each step but the last"

// Whether a run of this test's recipe gave its recorded results, and then was rejected.
pub spec fn was_rejected<Value: Copy + Owned + Shown>(saved: RejectionTest) -> Bool {
  any run<Value>(_, recipe) returned rerun {
    recipe == saved.recipe and rerun.results == saved.results and rerun.ending is :rejected
  }
}

internal fn RejectionTest.passes(self, rerun: Run) -> Bool {
  rerun.results == @results and rerun.ending is :rejected
}
