// Builds tests for an interface that has no model, by feeding the results of successful calls into
// further calls.

pub module

import ./src/calls
import ./src/interfaces
import ./src/recipes

pub type Call<Value: Copy + Owned + Shown> = interfaces.Call<Value>
pub type Duplicate = interfaces.Duplicate
pub type Interface<Value: Copy + Owned + Shown> = interfaces.Interface<Value>

pub type Fault = calls.Fault
pub type Interrupted = calls.Interrupted
pub type Outcome<Value> = calls.Outcome<Value>

pub type Operation = recipes.Operation
pub type Recipe = recipes.Recipe
pub type Seed = recipes.Seed
pub type Source = recipes.Source
pub type Step = recipes.Step
