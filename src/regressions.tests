import ../support/arithmetic { arithmetic, avoids, calculate }
import ./recipes { recipe_of }

fn recorded() -> RegressionTest {
  RegressionTest {
    recipe: recipe_of(["add 1 3", "halve v0", "negate v1"]),
    results: ["4", "2", "-2"],
  }
}

// Says how the test fares with a library whose halve gives this outcome.
fn verdict(interface: Interface<Int>, halved: Outcome<Int>) -> Text {
  found = find_regression(interface, recorded(), (operation, arguments) => {
    if operation == "halve" { halved } else { calculate(operation, arguments) }
  })

  if found is some(regression) { "{regression}" } else { "passes" }
}

test "a test passes on the same library, whatever the order of the seeds" {
  expect verdict(arithmetic([7, 3, 1]), :returned(2)) == "passes"
}

test "a test names the first step that changed" {
  var interface = arithmetic([1, 3])
  start = "v1 = halve(v0) returned 2, and now"
  expect verdict(interface, :returned(5)) == "{start} returns 5"
  expect verdict(interface, :rejected) == "{start} is rejected"
  expect verdict(interface, :failed("oops")) == "{start} fails with \"oops\""

  interface.add_check("not 2", avoids(_, 2))
  expect verdict(interface, :returned(2)) == "{start} breaks the check \"not 2\""
}

test "a change is noticed at any step of a long test, even if the later results stay the same" {
  saved = RegressionTest {
    recipe: recipe_of(["add 1 1", "add v0 1", "add v1 1", "add v2 1", "add v3 1", "add v4 1"]),
    results: ["2", "3", "4", "5", "6", "7"],
  }

  at = each(0..6)
  var results = copy saved.results
  results[at] = "0"
  expect find_regression(arithmetic([1]), RegressionTest { ..saved, results }, calculate)
    == Regression { at, step: saved.recipe.steps[at], recorded: "0", change: :returned("{at + 2}") }
}

test "a test is outdated once its seed has gone" {
  expect find_regression(arithmetic([1]), recorded(), calculate)
    is some(Regression { at: 0, change: :outdated, .. })
}

test "a test is outdated once its operation has gone or has other kinds" {
  var interface = Interface<Int>.new()
  interface.add_seeds("number", [1, 3])
  interface.add_operation("add", ["number", "number"], "number")
  (name, argument, result) = each(
    ("half", "number", "number"),
    ("halve", "even number", "number"),
    ("halve", "number", "fraction"),
  )

  interface.add_operation(name, [argument], result)
  expect find_regression(interface, recorded(), calculate)
    is some(Regression { at: 1, change: :outdated, .. })
}

test "a saved test reads back the same" {
  expect json.decode<RegressionTest>(json.encode(recorded())) == recorded()
}

test "a saved test is refused if it has been edited into nonsense" {
  (from, to) = each(
    (`"result":0`, `"result":1`),
    (`"result":0`, `"result":99`),
    (`"kind":"number"`, `"kind":"date"`),
    (`"result":"number"`, `"result":"date"`),
    (`["number","number"]`, `["number"]`),
    (`"4",`, ""),
  )

  saved = json.encode(recorded())
  expect saved.contains(from)
  expect json.try_decode<RegressionTest>(saved.replace(from, to)) is none
}
