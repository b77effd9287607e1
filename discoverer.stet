// Builds tests for an interface that has no model, by feeding the results of successful calls into
// further calls.

pub module

import ./src/recipes

pub type Operation = recipes.Operation
pub type Recipe = recipes.Recipe
pub type Seed = recipes.Seed
pub type Source = recipes.Source
pub type Step = recipes.Step
