import ./recipes { recipe_of }

test "a flake rules out the tests that call its last operation, unless it ran away" {
  tests = [
    RegressionTest { recipe: recipe_of(["add 1 1"]), results: ["2"] },
    RegressionTest { recipe: recipe_of(["negate 1"]), results: ["-1"] },
    RegressionTest { recipe: recipe_of(["negate 1", "add v0 1"]), results: ["-1", "0"] },
  ]

  recipe = recipe_of(["add 2 2", "negate v0"])
  expect without_flaky(copy tests[..], [Flake { recipe, fault: none }]) == tests[..1]
  expect without_flaky(copy tests[..], [Flake { recipe, fault: :panicked }]) == tests[..1]
  expect without_flaky(copy tests[..], [Flake { recipe, fault: :out_of_time }]) == tests
}
