import ./arithmetic { arithmetic, calculate, recipe_of }

fn perform(operation: Str, arguments: [Int]) -> Outcome<Int> {
  match (operation, arguments) {
    ("negate", [20 | 100]) => :failed("known")
    ("negate", [120]) => :failed("large")
    ("negate", [number]) if number < 20 => :failed("bad {number}")
    else => calculate(operation, arguments)
  }
}

test "a known failure gets a shorter recipe once the limit on reasons is reached" {
  var findings = Findings.new()
  recipe = recipe_of(["add 50 50", "negate v0"])
  findings.investigate(arithmetic([50]), recipe, :failed("known"), perform)
  expect findings.failures.values().map(failure => failure.recipe) == [recipe]

  interface = arithmetic(List.filled_by(61, n => n))
  findings.investigate(interface, recipe_of(["add 60 60", "negate v0"]), :failed("large"), perform)
  expect findings.failures.size == 2 + 10
  expect findings.failures.value_at(0).recipe == recipe_of(["negate 20"])
}
