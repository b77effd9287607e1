fn one() -> Source { :seed(Frozen.of(Seed { kind: "number", text: "1" })) }

fn sum_of(take left: Source, take right: Source) -> Step {
  operation = Operation { name: "add", arguments: ["number", "number"], result: "number" }
  Step { operation, arguments: [left, right] }
}

fn sums() -> Recipe {
  var recipe = Recipe.new()
  recipe.push(sum_of(one(), one()))
  recipe.push(sum_of(:result(0), one()))
  recipe.push(sum_of(one(), :result(0)))
  recipe
}

test "a recipe is listed with the results that are known" {
  expect sums().listing(["2"]) == "v0 = add(1, 1)  // 2\nv1 = add(v0, 1)\nv2 = add(1, v0)"
}

test "a call's recipe has each step that it needs once, and no other" {
  recipe = sums().leading_to(sum_of(:result(2), :result(0)))
  expect "{recipe}" == "v0 = add(1, 1)\nv1 = add(1, v0)\nv2 = add(v1, v0)"
}

test "a call on seeds needs no other step" {
  expect "{sums().leading_to(sum_of(one(), one()))}" == "v0 = add(1, 1)"
}
