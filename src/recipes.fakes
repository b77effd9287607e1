// A short way for the tests to write recipes of numbers.

import json

// Builds a recipe from lines such as "add v0 1". Reading it as JSON checks the recipe's rule.
pub fn recipe_of(lines: [Str]) -> Recipe {
  json.decode<Recipe>("\{\"steps\":{json.encode(lines.map(step_of))}}") catch _ {
    panic("a test's recipe only names earlier steps")
  }
}

pub fn step_of(line: Str) -> Step {
  words = line.words().list()
  arguments = words[1..].map(source_of)
  kinds = List<Text>.filled(arguments.size, "number")
  Step { operation: Operation { name: words[0], arguments: kinds, result: "number" }, arguments }
}

fn source_of(word: Str) -> Source {
  position =
    word.strip_prefix("v") else return :seed(Frozen.of(Seed { kind: "number", text: word }))
  :result(position.to_int() else panic("a number follows the v"))
}
