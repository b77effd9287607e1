// Rejection tests, and the choice of which rejected calls become those.

import ./recipes { Recipe }
import ./runs { Run, run }

// A test that passes while its last step is rejected, and the steps before that give `results`.
pub data RejectionTest { recipe: Recipe, results: List<Text> }
  where results.size + 1 == recipe.steps.size, "needs one result for each step but the last"

// Whether a run of this test's recipe gave its recorded results, and then was rejected.
pub spec fn was_rejected<Value: Copy + Owned + Shown>(saved: RejectionTest) -> Bool {
  any run<Value>(_, recipe) returned rerun {
    recipe == saved.recipe and rerun.results == saved.results and rerun.ending is :rejected
  }
}

// Returns the position of the first step that did something else in a run, if any did.
internal fn RejectionTest.first_change(self, rerun: Run) -> Size? {
  if rerun.results == @results and rerun.ending is :rejected { return none }

  for at, text in @results {
    if rerun.results.get(at) != text { return at }
  }

  @results.size
}

// `arguments` is how the values that its last step was given print.
internal data Rejection { recorded: RejectionTest, arguments: List<Text> }

// One operation's rejected calls, shortest first, and then in the order that they were found.
internal type Rejections {
  capacity: Size,
  internal readonly candidates: List<Rejection> = [],

  // The length of the shortest recipe that has been on the list with these arguments.
  lengths: Map<List<Text>, Size> = Map(),
}

internal fn Rejections.new(capacity: Size) -> Rejections { Rejections { capacity } }

// Few calls are short enough for the list, so a call is only recorded if it is.
internal fn Rejections.offer(edit self, length: Size, record: fn() -> Rejection) {
  at = @candidates.partition_point(candidate => candidate.recorded.recipe.steps.size <= length)
  if at >= @capacity { return }

  rejection = record()
  if @lengths.get(rejection.arguments) is some(known) {
    if known <= length { return }
    @candidates.retain(candidate => candidate.arguments != rejection.arguments)
  }

  @lengths[rejection.arguments] = length
  @candidates.insert(at, rejection)
  @candidates.truncate(@capacity)
}
