// Regression tests, which are recipes with the results that they once gave.

import json { Json }

import ./calls { Interrupted, Outcome }
import ./faults { Fault }
import ./interfaces { Interface }
import ./quoting { legible }
import ./recipes { Recipe, Step }
import ./runs { Run, run }

pub data RegressionTest { recipe: Recipe, results: List<Text> }
  where results.size == recipe.steps.size, "needs one result for each step"

pub RegressionTest is Json

pub RegressionTest is Shown {
  fn text(self) -> Text { @recipe.listing(@results) }
}

// What a step does now. It's `outdated` if the interface no longer has one of its seeds, or its
// operation with the same kinds.
pub type Change = returned(Text) | rejected | faulty(List<Fault>) | outdated

internal fn Change.in_words(self) -> Text {
  match self {
    :returned(text) => "returns {legible(text)}"
    :rejected => "is rejected"
    :faulty(faults) => faults.map(fault => "{fault}").join(" and ")
    :outdated => "needs an operation or a seed that the interface lacks"
  }
}

// The first step of a test that didn't give its recorded result. `at` is its position.
pub data Regression { at: Size, step: Step, recorded: Text, change: Change }

pub Regression is Shown {
  fn text(self) -> Text {
    "v{@at} = {@step} returned {legible(@recorded)}, and now {@change.in_words()}"
  }
}

// Runs a test, and returns none if it passes.
pub fn find_regression<Value: Copy + Owned + Shown, E: Copy>(
  interface: Interface<Value>,
  saved: RegressionTest,
  perform: concurrent fn(Str, [Value]) -> Outcome<Value> fails E,
) -> Regression? fails E | Interrupted {
  claim if succeeds { (result is none) == was_confirmed<Value>(saved) }
  claim if succeeds and result is some(regression) {
    is_first_change<Value>(interface, saved, regression)
  }

  // A test that isn't outdated gets one run, and no second chance.
  claim run.calls.size <= 1

  if saved.recipe.steps.find_where(step => not can_take(interface, step)) is some(at) {
    return saved.regression(at, :outdated)
  }

  saved.first_change(run(interface, saved.recipe, perform))
}

// Whether a run of this test's recipe passed, and gave all of its recorded results.
pub spec fn was_confirmed<Value: Copy + Owned + Shown>(saved: RegressionTest) -> Bool {
  any run<Value>(_, recipe) returned rerun {
    recipe == saved.recipe and rerun.ending is :passed and rerun.results == saved.results
  }
}

// Whether a Regression names the first step that's outdated, or else the first one that a run of
// the test saw change, and says what that step did.
pub spec fn is_first_change<Value: Copy + Owned + Shown>(
  interface: Interface<Value>,
  saved: RegressionTest,
  regression: Regression,
) -> Bool {
  at = regression.at
  at < saved.results.size
    and regression.step == saved.recipe.steps[at]
    and regression.recorded == saved.results[at]
    and if regression.change is :outdated {
      not is_listed(interface, regression.step)
        and every step in saved.recipe.steps[..at] { is_listed(interface, step) }
    } else {
      any run<Value>(_, recipe) returned rerun {
        recipe == saved.recipe and departs(rerun, saved.results, regression)
      }
    }
}

internal spec fn is_listed<Value: Copy + Owned + Shown>(
  interface: Interface<Value>,
  step: Step,
) -> Bool {
  interface.operations.get(step.operation.name) == step.operation
    and every source in step.arguments {
      if source is :seed(seed) { interface.seeds.has(seed) }
    }
}

// Whether a run gave the recorded results up to a Regression's step, and then did what that says.
spec fn departs(rerun: Run, recorded: [Text], regression: Regression) -> Bool {
  at = regression.at
  at <= rerun.results.size
    and at < recorded.size
    and (every earlier in 0..at { rerun.results[earlier] == recorded[earlier] })
    and match regression.change {
      :returned(text) => rerun.results.get(at) == text and text != recorded[at]
      :rejected => at == rerun.results.size and rerun.ending is :rejected
      :faulty(faults) =>
        at == rerun.results.size and rerun.ending is :faulty(seen) and seen == faults
      :outdated => false
    }
}

internal fn can_take<Value: Copy + Owned + Shown>(interface: Interface<Value>, step: Step) -> Bool {
  claim result == is_listed(interface, step)

  interface.operations.get(step.operation.name) == step.operation
    and step.arguments.all(source => match source {
      :seed(seed) => interface.seeds.has(seed)
      :result(_) => true
    })
}

fn RegressionTest.first_change(self, rerun: Run) -> Regression? {
  for at, text in rerun.results {
    if text != @results[at] { return @regression(at, :returned(text)) }
  }

  match rerun.ending {
    :passed => none
    :rejected => @regression(rerun.results.size, :rejected)
    :faulty(faults) => @regression(rerun.results.size, :faulty(faults))
  }
}

fn RegressionTest.regression(self, at: Size, take change: Change) -> Regression {
  Regression { at, step: @recipe.steps[at], recorded: @results[at], change }
}
