// What a search found.

import ./failures { Failure }
import ./faults { Fault }
import ./interfaces { Interface }
import ./recipes { Kind, Operation, Recipe }
import ./regressions { RegressionTest }
import ./rejections { RejectionTest }
import ./schedules { Tally }

pub data Report {
  // One for each operation and fault, shortest first.
  failures: List<Failure>,
  tests: List<RegressionTest>,
  // In the interface's order of operations, and shortest first for each.
  rejection_tests: List<RejectionTest> = [],
  flakes: List<Flake>,
  unsupplied: List<Unsupplied>,
  // One for each operation, by its name.
  tallies: Map<Text, Tally>,
}

// A recipe that did something else when it was run again, and so is neither a failure nor a test.
// `fault` is what its last step had in one of the two runs, or none if it had none in either.
// `earlier_cause` names the operation whose step did something else first, if that's another one.
pub data Flake { recipe: Recipe, fault: Fault?, earlier_cause: Text? = none }

internal fn Flake.ran_away(self) -> Bool { @fault is some(fault) and fault.is_runaway() }

// A call that's near a limit may land on either side of it, so a flake that ran away doesn't count
// against any operation.
spec fn counts(flake: Flake) -> Bool {
  flake.fault is not some(:out_of_time | :out_of_memory | :runaway_check(_) | :runaway_printing)
}

// Whether a recipe calls no operation that a flake ends with.
pub spec fn avoids_flakes(recipe: Recipe, flakes: [Flake]) -> Bool {
  every flake in flakes {
    if counts(flake) {
      every step in recipe.steps {
        step.operation.name != flake.recipe.steps.last()?.operation.name
      }
    }
  }
}

spec fn cause_of(flake: Flake) -> Text? {
  flake.earlier_cause else flake.recipe.steps.last()?.operation.name
}

// Whether a recipe calls no operation that caused a flake.
pub spec fn avoids_causes(recipe: Recipe, flakes: [Flake]) -> Bool {
  every flake in flakes {
    if counts(flake) {
      every step in recipe.steps { step.operation.name != cause_of(flake) }
    }
  }
}

// Whether no test of either kind calls a flaky operation.
pub spec fn Report.avoids_its_flakes(self) -> Bool {
  (every saved in @tests { avoids_flakes(saved.recipe, @flakes) })
    and every saved in @rejection_tests { avoids_causes(saved.recipe, @flakes) }
}

// Leaves out the tests that call a flaky operation, since those may only have passed by luck.
internal fn without_flaky(
  take tests: List<RegressionTest>,
  flakes: [Flake],
) -> List<RegressionTest> {
  claim every saved in result {
    (old tests).has(saved) and avoids_flakes(saved.recipe, flakes)
  }

  flaky = flaky_operations(flakes)
  tests.retain(saved => not saved.recipe.calls_any(flaky))
  tests
}

fn flaky_operations(flakes: [Flake]) -> Set<Text> {
  var flaky = Set<Text>()
  for flake in flakes {
    if flake.ran_away() { continue }
    if flake.recipe.steps.last() is some(step) { flaky.add(step.operation.name) }
  }

  flaky
}

// A steady operation's sure fault looks flaky after a flaky step, and that mustn't cost it its
// rejection tests. So those only avoid these operations.
internal fn flake_causes(flakes: [Flake]) -> Set<Text> {
  claim every flake in flakes {
    if counts(flake) { cause_of(flake) is some(name) and result.has(name) }
  }

  var causes = Set<Text>()
  for flake in flakes {
    if not flake.ran_away() {
      causes.add(flake.earlier_cause else flake.recipe.last_operation())
    }
  }

  causes
}

// An operation that needs kinds of which there was no seed, and which no call that passed gave.
pub data Unsupplied { operation: Text, missing: List<Kind> }

// Whether the unsupplied operations are exactly those that lack a kind, each with the kinds it
// lacks.
pub spec fn Report.lists_unsupplied<Value: Copy + Owned + Shown>(
  self,
  interface: Interface<Value>,
) -> Bool {
  (every entry in @unsupplied {
    interface.operations.get(entry.operation) is some(operation)
      and not entry.missing.is_empty()
      and every kind: Kind {
        entry.missing.has(kind)
          == (operation.arguments.has(kind) and not @had_kind(interface, kind))
      }
  })
    and every name, operation in interface.operations {
      (every kind in operation.arguments { @had_kind(interface, kind) })
        or any entry in @unsupplied { entry.operation == name }
    }
}

// Whether a kind has a seed, or is the result of an operation whose tally has a call that passed.
pub spec fn Report.had_kind<Value: Copy + Owned + Shown>(
  self,
  interface: Interface<Value>,
  kind: Kind,
) -> Bool {
  (any seed, _ in interface.seeds { seed.kind == kind })
    or any name, operation in interface.operations {
      operation.result == kind and @tallies.get(name) is some(tally) and tally.passed > 0
    }
}

pub Report is Shown {
  fn text(self) -> Text {
    var lines = @failures.map(failure => "{failure}")
    for flake in @flakes { lines.push("{flake}") }
    for name, tally in @tallies {
      lines.push(
        if @unsupplied.first_where(entry => entry.operation == name) is some(entry) {
          "{entry}"
        } else {
          "{name}: {tally}"
        }
      )
    }

    lines.push(@tests.size.with_noun("regression test", "regression tests"))
    if not @rejection_tests.is_empty() {
      lines.push(@rejection_tests.size.with_noun("rejection test", "rejection tests"))
    }

    lines.join("\n")
  }
}

pub Flake is Shown {
  fn text(self) -> Text {
    listing = "{@recipe}".replace("\n", "\n  ")
    trouble = if @fault is some(fault) { "sometimes {fault}" } else { "varies from run to run" }
    "this {trouble}:\n  {listing}"
  }
}

pub Unsupplied is Shown {
  fn text(self) -> Text {
    "{@operation}: never supplied, for lack of {@missing.join(" and ")}"
  }
}
