import ../support/arithmetic { arithmetic, calculate }
import ./recipes { recipe_of }

fn perform(operation: Str, arguments: [Int]) -> Outcome<Int> {
  match (operation, arguments) {
    ("negate", [20 | 100]) => :failed("known")
    ("negate", [120]) => :failed("large")
    ("negate", [number]) if number < 20 => :failed("bad {number}")
    else => calculate(operation, arguments)
  }
}

test "a known failure gets a shorter recipe once the limit on reasons is reached" {
  var findings = Findings.new()
  recipe = recipe_of(["add 50 50", "negate v0"])
  findings.investigate(arithmetic([50]), Failure.of(recipe, ["100"], :failed("known")), perform)
  expect findings.failures.values().map(failure => failure.recipe) == [recipe]

  interface = arithmetic(List.filled_by(61, n => n))
  large = Failure.of(recipe_of(["add 60 60", "negate v0"]), ["120"], :failed("large"))
  findings.investigate(interface, large, perform)
  expect findings.failures.size == 2 + 10
  expect findings.failures.value_at(0).recipe == recipe_of(["negate 20"])
}

test "a flake names another operation that caused it, until the last one causes it too" {
  var findings = Findings.new()
  recipe = recipe_of(["add 30 30", "negate v0"])
  fault = Fault.failed("known")

  // The sum is 60 from now on, and negating that passes.
  findings.investigate(arithmetic([30]), Failure.of(recipe, ["100"], fault), perform)
  expect findings.flakes.values() == [Flake { recipe, fault, earlier_cause: "add" }]

  for sum in ["60", "100"] {
    findings.investigate(arithmetic([30]), Failure.of(recipe, [copy sum], fault), perform)
    expect findings.flakes.values() == [Flake { recipe, fault }]
  }
}
