import ../support/arithmetic { arithmetic, avoids, calculate, is_below }
import ./recipes { recipe_of }

fn checked(seeds: [Int]) -> Interface<Int> {
  var interface = arithmetic(seeds)
  interface.add_check("small", is_below(_, 10))
  interface.add_check("lucky", avoids(_, 13))
  interface
}

fn trimmed(seeds: [Int], check: Str, lines: [Str]) -> Failure {
  interface = checked(seeds)
  failure = reproduce(interface, recipe_of(lines), :check(check), calculate).failure
  trim(interface, failure else panic("the test's recipe fails"), calculate, _ => {})
}

test "steps that cancel out are dropped together" {
  failure = trimmed([3], "small", ["add 3 3", "negate v0", "negate v1", "add v2 v0"])
  expect "{failure}" == """
    add breaks the check "small":
      v0 = add(3, 3)  // 6
      v1 = add(v0, v0)
    """
}

test "a seed stands in for the steps that led to a result" {
  failure = trimmed([2, 9], "small", ["add 2 2", "add v0 v0", "add v1 2"])
  expect failure.recipe == recipe_of(["add 9 2"])
}

test "trimming goes on after the first step that it drops" {
  failure = trimmed([1, 5], "small", ["add 1 1", "add v0 v0", "add 1 5", "add v1 v2"])
  expect failure.recipe == recipe_of(["add 5 5"])
}

test "a shorter recipe isn't kept if only another check fails" {
  lines = ["add 2 2", "add v0 9"]
  expect trimmed([2, 9], "small", lines).recipe == recipe_of(["add 2 9"])
  expect trimmed([2, 9], "lucky", lines).recipe == recipe_of(lines)
}

test "trimming passes on each other fault that it meets, and not the failure's own" {
  interface = checked([2, 9])
  recipe = recipe_of(["add 2 2", "add v0 9"])
  failure = reproduce(interface, recipe, :check("lucky"), calculate).failure else panic("it's 13")
  var met = List<Text>()
  _ = trim(interface, failure, calculate, seen => met.push("{seen.recipe} {seen.fault}"))
  expect met
    == [`v0 = add(2, 9) breaks the check "small"`, `v0 = add(9, 9) breaks the check "small"`]

  met.clear()
  other = reproduce(interface, recipe, :check("small"), calculate).failure else panic("it's 13")
  shorter = trim(interface, other, calculate, seen => met.push("{seen.recipe} {seen.fault}"))
  expect shorter.recipe == recipe_of(["add 2 9"]) and met.is_empty()
}

test "a recipe doesn't reproduce a fault by passing, being rejected or failing early" {
  lines = each(["add 1 1", "negate v0"], ["negate 1", "halve v0"], ["add 9 1", "negate v0"])
  expect reproduce(checked([1, 9]), recipe_of(lines), :check("small"), calculate).failure is none
}

test "a fault that trimming meets has the results of just the steps that it needs" {
  interface = checked([2, 3, 9])
  recipe = recipe_of(["negate 3", "add 2 2", "add 3 3", "add v2 v0", "add v1 v3", "add v4 v2"])
  failure = reproduce(interface, recipe, :check("lucky"), calculate).failure else panic("it's 13")
  var met = List<Failure>()
  _ = trim(interface, failure, calculate, seen => met.push(seen))
  expect met.any(seen => not seen.results.is_empty())
  expect met.all(seen => run(interface, seen.recipe, calculate).results == seen.results)
}
