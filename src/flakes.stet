// Flakes, and the operations that they keep out of the tests.

import ./faults { Fault }
import ./recipes { Recipe }
import ./regressions { RegressionTest }
import ./runs { Run }

// A recipe that did something else when it was run again, and so is neither a failure nor a test.
// `fault` is what its last step had in one of the two runs, or none if it had none in either.
// `earlier_cause` names the operation whose step did something else first, if that's another one.
pub data Flake { recipe: Recipe, fault: Fault?, earlier_cause: Text? = none }

// Describes a rerun that didn't repeat a recipe's results and its fault, if it had one. A recipe
// with a fault is kept whole, to show that fault. Any other ends at the first step to change.
internal fn Flake.of(recipe: Recipe, results: [Text], rerun: Run, fault: Fault? = none) -> Flake {
  at = rerun.departure_from(results)
  step = recipe.steps[at]
  if fault is not none {
    cause = step.operation.name
    earlier_cause = if cause != recipe.last_operation() { some(copy cause) } else { none }
    return Flake { recipe, fault, earlier_cause }
  }

  new_fault = if at == rerun.results.size { rerun.faults().first() } else { none }
  Flake { recipe: recipe.leading_to(step), fault: new_fault }
}

internal fn Flake.ran_away(self) -> Bool { @fault is some(fault) and fault.is_runaway() }

// Whether a flake is evidence that an operation is flaky. One that ran away isn't, since a call
// that's near a limit may land on either side of it.
spec fn shows_flakiness(flake: Flake) -> Bool {
  flake.fault is not some(:out_of_time | :out_of_memory | :runaway_check(_) | :runaway_printing)
}

// Whether a recipe calls no operation that a flake ends with.
pub spec fn avoids_flakes(recipe: Recipe, flakes: [Flake]) -> Bool {
  every flake in flakes {
    if shows_flakiness(flake) {
      every step in recipe.steps {
        step.operation.name != flake.recipe.steps.last()?.operation.name
      }
    }
  }
}

spec fn cause_of(flake: Flake) -> Text? {
  flake.earlier_cause else flake.recipe.steps.last()?.operation.name
}

// Whether a recipe calls no operation that caused a flake.
pub spec fn avoids_causes(recipe: Recipe, flakes: [Flake]) -> Bool {
  every flake in flakes {
    if shows_flakiness(flake) {
      every step in recipe.steps { step.operation.name != cause_of(flake) }
    }
  }
}

internal type TestKind = regression | rejection

// Names the operation that a flake keeps out of one kind of test. A steady operation's sure fault
// looks flaky after a flaky step, and that mustn't cost it its rejection tests.
fn Flake.suspect(self, kind: TestKind) -> Text {
  match kind {
    :regression => @recipe.last_operation()
    :rejection => @earlier_cause else @recipe.last_operation()
  }
}

// Returns the operations that one kind of test mustn't call.
internal fn flaky_operations(flakes: [Flake], kind: TestKind) -> Set<Text> {
  claim every flake in flakes {
    if shows_flakiness(flake) {
      match kind {
        :regression => flake.recipe.steps.last() is some(step) and result.has(step.operation.name)
        :rejection => cause_of(flake) is some(name) and result.has(name)
      }
    }
  }

  var flaky = Set<Text>()
  for flake in flakes {
    if not flake.ran_away() { flaky.add(flake.suspect(kind)) }
  }

  flaky
}

// Leaves out the tests that call a flaky operation, since those may only have passed by luck.
internal fn without_flaky(
  take tests: List<RegressionTest>,
  flakes: [Flake],
) -> List<RegressionTest> {
  claim every saved in result {
    (old tests).has(saved) and avoids_flakes(saved.recipe, flakes)
  }

  flaky = flaky_operations(flakes, :regression)
  tests.retain(saved => not saved.recipe.calls_any(flaky))
  tests
}

pub Flake is Shown {
  fn text(self) -> Text {
    listing = "{@recipe}".replace("\n", "\n  ")
    trouble = if @fault is some(fault) { "sometimes {fault}" } else { "varies from run to run" }
    "this {trouble}:\n  {listing}"
  }
}
