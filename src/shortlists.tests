import ./recipes { recipe_of }

// Offers results with their recipes' lengths, and returns the results that are kept.
fn kept(capacity: Size, offers: [(Str, Size)]) -> List<Text> {
  var shortlist = Shortlist.new(capacity)
  recipe = recipe_of(["negate 1"])
  for (result, length) in offers {
    shortlist.offer(result, length, () => RegressionTest { recipe, results: [result] })
  }

  shortlist.candidates.map(candidate => candidate.recorded.results[0])
}

test "a rare result displaces a common one" {
  expect kept(2, [("no", 1), ("no", 2), ("no", 3), ("yes", 4)]) == ["no", "yes"]
}

test "a long recipe displaces one of many short ones" {
  expect kept(2, [("a", 1), ("b", 1), ("c", 1), ("d", 9)]) == ["a", "d"]
}

test "a shortlist can have no room at all" { expect kept(0, [("a", 1)]).is_empty() }
