// What a search found.

import ./calls { Fault }
import ./failures { Failure }
import ./recipes { Kind, Recipe }
import ./regressions { RegressionTest }
import ./schedules { Tally }

pub data Report {
  // One for each operation and fault, shortest first.
  failures: List<Failure>,
  tests: List<RegressionTest>,
  flakes: List<Flake>,
  unsupplied: List<Unsupplied>,
  // One for each operation, by its name.
  tallies: Map<Text, Tally>,
}

// A recipe that did something else when it was run again, and so is neither a failure nor a test.
// `fault` is what its last step had in one of the two runs, or none if it had none in either.
pub data Flake { recipe: Recipe, fault: Fault? }

// An operation that needs kinds of which there was no seed, and which no call that passed gave.
pub data Unsupplied { operation: Text, missing: List<Kind> }

pub Report is Shown {
  fn text(self) -> Text {
    var lines = @failures.map(failure => "{failure}")
    for flake in @flakes { lines.push("{flake}") }
    for name, tally in @tallies {
      lines.push(
        if @unsupplied.first_where(entry => entry.operation == name) is some(entry) {
          "{entry}"
        } else {
          "{name}: {tally}"
        }
      )
    }

    lines.push(@tests.size.with_noun("regression test", "regression tests"))
    lines.join("\n")
  }
}

pub Flake is Shown {
  fn text(self) -> Text {
    listing = "{@recipe}".replace("\n", "\n  ")
    trouble = if @fault is some(fault) { "sometimes {fault}" } else { "varies from run to run" }
    "this {trouble}:\n  {listing}"
  }
}

pub Unsupplied is Shown {
  fn text(self) -> Text {
    "{@operation}: never supplied, for lack of {@missing.join(" and ")}"
  }
}
