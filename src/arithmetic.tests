// A small library that the other tests explore.

import json

import ./calls { Outcome }
import ./interfaces { Call, Interface }
import ./recipes { Operation, Recipe, Seed, Source, Step }

pub fn arithmetic(seeds: [Int]) -> Interface<Int> {
  var interface = Interface<Int>.new()
  interface.add_operation("add", ["number", "number"], "number")
  interface.add_operation("negate", ["number"], "number")
  interface.add_operation("halve", ["number"], "number")
  interface.add_seeds("number", seeds)
  interface
}

pub fn calculate(operation: Str, arguments: [Int]) -> Outcome<Int> {
  match (operation, arguments) {
    ("add", [a, b]) => :returned(a + b)
    ("negate", [a]) => :returned(-a)
    ("halve", [a]) => if a % 2 == 0 { :returned(a / 2) } else { :rejected }
    else => :failed("no such call")
  }
}

pub fn is_below(call: Call<Int>, limit: Int) -> Bool { call.result < limit }
pub fn avoids(call: Call<Int>, number: Int) -> Bool { call.result != number }

// Builds a recipe from lines such as "add v0 1". Reading it as JSON checks the recipe's rule.
pub fn recipe_of(lines: [Str]) -> Recipe {
  json.decode<Recipe>("\{\"steps\":{json.encode(lines.map(step_of))}}") catch _ {
    panic("a test's recipe only names earlier steps")
  }
}

pub fn step_of(line: Str) -> Step {
  words = line.words().list()
  arguments = words[1..].map(source_of)
  kinds = List<Text>.filled(arguments.size, "number")
  Step { operation: Operation { name: words[0], arguments: kinds, result: "number" }, arguments }
}

fn source_of(word: Str) -> Source {
  position =
    word.strip_prefix("v") else return :seed(Frozen.of(Seed { kind: "number", text: word }))
  :result(position.to_int() else panic("a number follows the v"))
}
