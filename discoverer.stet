// Builds tests for an interface that has no model, by feeding the results of successful calls into
// further calls.

pub module

import ./src/calls
import ./src/failures
import ./src/interfaces
import ./src/recipes
import ./src/regressions

pub type Call<Value: Copy + Owned + Shown> = interfaces.Call<Value>
pub type Duplicate = interfaces.Duplicate
pub type Interface<Value: Copy + Owned + Shown> = interfaces.Interface<Value>

pub type Failure = failures.Failure
pub type Fault = calls.Fault
pub type Interrupted = calls.Interrupted
pub type Outcome<Value> = calls.Outcome<Value>

pub type Operation = recipes.Operation
pub type Recipe = recipes.Recipe
pub type Seed = recipes.Seed
pub type Source = recipes.Source
pub type Step = recipes.Step

pub type Change = regressions.Change
pub type Regression = regressions.Regression
pub type RegressionTest = regressions.RegressionTest

// Runs a regression test, and fails with a Regression unless every step gives its recorded result
// and passes the interface's checks.
pub fn verify<Value: Copy + Owned + Shown, E: Copy>(
  interface: Interface<Value>,
  perform: concurrent fn(Str, [Value]) -> Outcome<Value> fails E,
  saved: RegressionTest,
) fails E | Interrupted | Regression uses tasks {
  regressions.verify(interface, saved, perform)
}
