// Regression tests, which are recipes with the results that they once gave.

import json { Json }

import ./calls { Fault, Interrupted, Outcome }
import ./interfaces { Interface }
import ./recipes { Recipe, Step }
import ./runs { Run, run }

pub data RegressionTest { recipe: Recipe, results: List<Text> }
  where results.size == recipe.steps.size, "needs one result for each step"

pub RegressionTest is Json

pub RegressionTest is Shown {
  fn text(self) -> Text { @recipe.listing(@results) }
}

// What a step does now. It's `outdated` if the interface no longer has one of its seeds, or its
// operation with the same kinds.
pub type Change = returned(Text) | rejected | faulty(List<Fault>) | outdated

// The first step of a test that didn't give its recorded result. `at` is its position.
pub data Regression { at: Size, step: Step, recorded: Text, change: Change }

pub Regression is Shown {
  fn text(self) -> Text {
    now = match @change {
      :returned(text) => "returns {text}"
      :rejected => "is rejected"
      :faulty(faults) => faults.map(fault => "{fault}").join(" and ")
      :outdated => "needs an operation or a seed that the interface lacks"
    }

    "v{@at} = {@step} returned {@recorded}, and now {now}"
  }
}

// Runs a test, and returns none if it passes.
pub fn find_regression<Value: Copy + Owned + Shown, E: Copy>(
  interface: Interface<Value>,
  saved: RegressionTest,
  perform: concurrent fn(Str, [Value]) -> Outcome<Value> fails E,
) -> Regression? fails E | Interrupted {
  // A test only passes if a run of its recipe has just given all of its recorded results.
  claim if succeeds and result is none {
    any run<Value>(_, recipe) returned rerun {
      recipe == saved.recipe and rerun.results == saved.results
    }
  }

  if saved.recipe.steps.find_where(step => not can_take(interface, step)) is some(at) {
    return saved.regression(at, :outdated)
  }

  saved.first_change(run(interface, saved.recipe, perform))
}

fn can_take<Value: Copy + Owned + Shown>(interface: Interface<Value>, step: Step) -> Bool {
  interface.operations.get(step.operation.name) == step.operation
    and step.arguments.all(source => match source {
      :seed(seed) => interface.seeds.has(seed)
      :result(_) => true
    })
}

fn RegressionTest.first_change(self, rerun: Run) -> Regression? {
  for at, text in rerun.results {
    if text != @results[at] { return @regression(at, :returned(text)) }
  }

  match rerun.ending {
    :passed => none
    :rejected => @regression(rerun.results.size, :rejected)
    :faulty(faults) => @regression(rerun.results.size, :faulty(faults))
  }
}

fn RegressionTest.regression(self, at: Size, take change: Change) -> Regression {
  Regression { at, step: @recipe.steps[at], recorded: @results[at], change }
}
