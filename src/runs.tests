import ../support/arithmetic { arithmetic, avoids, calculate }
import ./recipes { recipe_of }

test "each result is fed to the steps that name it" {
  recipe = recipe_of(["add 1 2", "negate v0", "add v1 v1", "add v2 v0"])
  expect run(arithmetic([1, 2]), recipe, calculate)
    == Run { results: ["3", "-3", "-6", "-3"], ending: :passed }
}

test "a run ends at the first step that doesn't pass" {
  recipe = recipe_of(["add 1 2", "halve v0", "negate v0"])
  var interface = arithmetic([1, 2])
  expect run(interface, recipe, calculate) == Run { results: ["3"], ending: :rejected }

  interface.add_check("not 3", avoids(_, 3))
  expect run(interface, recipe, calculate)
    == Run { results: [], ending: :faulty([:check("not 3")]) }
}
