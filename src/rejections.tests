import ./arithmetic { recipe_of }

// Offers calls by their arguments and their recipes' lengths, and returns those that are kept.
fn kept(capacity: Size, offers: [(Str, Size)]) -> List<Text> {
  var rejections = Rejections.new(capacity)
  for (arguments, length) in offers {
    rejections.offer(length, () => Rejection {
      recorded: RejectionTest {
        recipe: recipe_of(List<Str>.filled(length, "halve 1")),
        results: List<Text>.filled(length - 1, "0"),
      },
      arguments: arguments.split(',').map(text => copy text),
    })
  }

  rejections.candidates.map(
    kept => "{kept.arguments.join(",")} in {kept.recorded.recipe.steps.size}"
  )
}

test "the shortest are kept, and the earliest of those on a tie" {
  expect kept(3, [("d", 3), ("c", 2), ("b", 2), ("z", 1), ("a", 2)])
    == ["z in 1", "c in 2", "b in 2"]
}

test "the same arguments are only kept once, with their shortest recipe" {
  expect kept(3, [("a", 3), ("b", 2), ("a", 2), ("a", 2), ("b", 3)]) == ["b in 2", "a in 2"]
}

test "a shorter recipe for the same arguments pushes no others off a full list" {
  expect kept(2, [("a", 2), ("b", 3), ("a", 1)]) == ["a in 1", "b in 3"]
}

test "arguments that were pushed off come back with a shorter recipe" {
  expect kept(1, [("a", 3), ("b", 2), ("a", 1)]) == ["a in 1"]
}

test "arguments are compared one by one" {
  expect kept(3, [("1,23", 1), ("12,3", 1), ("23,1", 1)]).size == 3
}

test "there can be no room at all" { expect kept(0, [("a", 1)]).is_empty() }
