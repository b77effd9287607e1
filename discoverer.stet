// Builds tests for an interface that has no model, by feeding the results of successful calls into
// further calls.

pub module

import ./src/calls
import ./src/failures
import ./src/faults
import ./src/flakes
import ./src/interfaces
import ./src/options as search_options
import ./src/rechecks
import ./src/recipes
import ./src/regressions
import ./src/rejections
import ./src/reports
import ./src/runs
import ./src/schedules
import ./src/searches
import ./src/suites
import ./src/verdicts

pub type Call<Value: Copy + Owned + Shown> = interfaces.Call<Value>
pub type Duplicate = interfaces.Duplicate
pub type Interface<Value: Copy + Owned + Shown> = interfaces.Interface<Value>

pub type Failure = failures.Failure
pub type Fault = faults.Fault
pub type Interrupted = calls.Interrupted
pub type Outcome<Value> = calls.Outcome<Value>

pub type Operation = recipes.Operation
pub type Recipe = recipes.Recipe
pub type Seed = recipes.Seed
pub type Source = recipes.Source
pub type Step = recipes.Step

pub type Change = regressions.Change
pub type Regression = regressions.Regression
pub type RegressionTest = regressions.RegressionTest
pub type RejectionTest = rejections.RejectionTest

pub type Flake = flakes.Flake
pub type Options = search_options.Options
pub type Positive = search_options.Positive
pub type Report = reports.Report
pub type Tally = schedules.Tally
pub type Unsupplied = reports.Unsupplied

pub type Entry = suites.Entry
pub type Suite = suites.Suite

pub type Ending = runs.Ending
pub type Recheck = rechecks.Recheck
pub type Rechecked = verdicts.Rechecked
pub type Run = runs.Run
pub type Verdict = verdicts.Verdict

// Explores an interface. `perform` gets an operation's name and arguments, and makes that call. Its
// outcome should depend on those alone. If it panics or runs away, that's reported as a fault, but
// if it fails with an E, the search stops and passes that on.
pub fn discover<Value: Copy + Owned + Shown, E: Copy>(
  interface: Interface<Value>,
  perform: concurrent fn(Str, [Value]) -> Outcome<Value> fails E,
  options: Options = Options {},
) -> Report fails E | Interrupted uses tasks {
  // Every failure was seen in a run from its seeds, and was trimmed as far as it would go.
  claim if succeeds {
    every failure in result.failures {
      failures.was_seen<Value>(failure) and failures.was_trimmed(interface, failure)
    }
  }

  // Every test was seen to pass in a run from its seeds.
  claim if succeeds {
    every saved in result.tests { regressions.was_confirmed<Value>(saved) }
  }

  // Every rejection test was seen to give its results and then be rejected.
  claim if succeeds {
    every saved in result.rejection_tests { rejections.was_rejected<Value>(saved) }
  }

  claim if succeeds { result.avoids_its_flakes() }
  claim if succeeds { result.lists_unsupplied(interface) }

  calls.interruptibly(() => searches.discover(interface, options, perform))
}

// Runs a regression test, and fails with a Regression unless every step gives its recorded result
// and passes the interface's checks.
pub fn verify<Value: Copy + Owned + Shown, E: Copy>(
  interface: Interface<Value>,
  perform: concurrent fn(Str, [Value]) -> Outcome<Value> fails E,
  saved: RegressionTest,
) fails E | Interrupted | Regression uses tasks {
  // Unless it's interrupted, it succeeds exactly when its one run gives every recorded result.
  claim fails Interrupted(_) or succeeds == regressions.was_confirmed<Value>(saved)
  claim runs.run.calls.size <= 1

  claim if fails Regression(regression) {
    regressions.is_first_change<Value>(interface, saved, regression)
  }

  found = calls.interruptibly(() => regressions.find_regression(interface, saved, perform))
  if found is some(regression) { fail regression }
}

// Runs every entry of a suite against the library as it is now, and gives each a verdict.
pub fn recheck<Value: Copy + Owned + Shown, E: Copy>(
  interface: Interface<Value>,
  perform: concurrent fn(Str, [Value]) -> Outcome<Value> fails E,
  suite: Suite,
) -> Recheck fails E | Interrupted uses tasks {
  claim if succeeds { result.is_of(interface, suite) }

  calls.interruptibly(() => rechecks.recheck(interface, suite, perform))
}
