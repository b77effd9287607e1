import tasks

import ../support/arithmetic { arithmetic, avoids, calculate, is_below }
import ../support/helpers { CallCounts, Calls, Offline }
import ./interfaces { Call }
import ./regressions { find_regression }
import ./reports { Unsupplied }
import ./schedules { Tally }

const brief = Options { turns: 500 }

test "a fault that takes several calls is found, and reported once" {
  var interface = arithmetic([1])
  interface.add_check("not 8", avoids(_, 8))
  failures = discover(interface, Options {}, calculate).failures
  expect failures.count(failure => failure.operation() == "add") == 1
  expect "{failures[0]}" == """
    add breaks the check "not 8":
      v0 = add(1, 1)  // 2
      v1 = add(v0, v0)  // 4
      v2 = add(v1, v1)
    """
}

test "a failure is trimmed to a recipe that the search was unlikely to draw" {
  var interface = Interface<Int>.new()
  interface.add_operation("raise", ["number"], "number")
  interface.add_operation("store", ["number"], "receipt")

  // Every raised number is too large to store, but only one seed in a thousand is.
  interface.add_seeds("number", List.filled_by(1000, n => n + 1))
  options = Options { turns: 30, random_seed: each(0..5) }
  report = discover(interface, options, (operation, arguments) => match operation {
    "store" if arguments[0] >= 1000 => :failed("too large")
    else => :returned(arguments[0] + 1000)
  })

  expect report.failures.map(failure => "{failure.recipe}") == ["v0 = store(1000)"]
}

test "each check that a call breaks gets a failure of its own" {
  var interface = arithmetic([5])
  interface.add_check("small", is_below(_, 10))
  interface.add_check("not 10", avoids(_, 10))
  failures = discover(interface, brief, calculate).failures
  expect failures[..2].map(failure => failure.fault) == [:check("small"), :check("not 10")]
}

test "an operation is unsupplied if the only way to its kind never passes" {
  var interface = Interface<Int>.new()
  interface.add_operation("join", ["file", "path", "mode", "file"], "file")
  interface.add_operation("open", ["path"], "file")
  interface.add_seeds("path", [1])
  interface.add_check("small", is_below(_, 10))
  outcome = each(Outcome<Int>.rejected, :failed("no disk"), :returned(10))
  report = discover(interface, brief, (_, _) => outcome)
  expect report.unsupplied == [Unsupplied { operation: "join", missing: ["file", "mode"] }]
  expect report.tallies.get("join") == Tally {}
}

test "a call that only passes during trimming isn't tallied, and supplies nothing" {
  var interface = Interface<Int>.new()
  interface.add_operation("raise", ["number"], "number")
  interface.add_operation("store", ["number"], "receipt")
  interface.add_operation("redeem", ["receipt"], "number")
  interface.add_seeds("number", List.filled_by(1000, n => n + 1))
  report = discover(interface, Options { turns: 30 }, (operation, arguments) => match operation {
    "store" if arguments[0] >= 1000 => :failed("too large")
    "store" if arguments[0] > 1 => :rejected
    else => :returned(arguments[0] + 1000)
  })

  // Trimming tried each seed in turn, and so saw store(1) pass.
  expect report.failures.map(failure => "{failure.recipe}") == ["v0 = store(1000)"]
  expect report.tallies["store"].passed == 0
  expect report.unsupplied == [Unsupplied { operation: "redeem", missing: ["receipt"] }]
}

test "a chain of kinds is followed to its end, even past the limit on length" {
  var interface = Interface<Int>.new()
  interface.add_operation("start", [], "kind 0")
  for n in 0..30 {
    interface.add_operation("step {n}", ["kind {n}", "kind {n}"], "kind {n + 1}")
  }

  report = discover(interface, brief, (_, _) => :returned(0))
  expect report.unsupplied.is_empty()
  expect report.tallies.all((_, tally) => tally == Tally { passed: 1 })
}

test "a fault within max_length is found when a call's arguments are made from one another" {
  var interface = Interface<Int>.new()
  interface.add_operation("config", [], "config")
  interface.add_operation("connect", ["config"], "connection")
  interface.add_operation("begin", ["connection"], "transaction")
  interface.add_operation("table", ["transaction"], "table")
  interface.add_operation("row", ["table"], "row")
  interface.add_operation("insert", ["transaction", "table", "row"], "transaction")
  report = discover(interface, brief, (operation, arguments) => match operation {
    "insert" => if arguments[0] == 0 { :returned(1) } else { :failed("second row") }
    else => :returned(0)
  })

  expect report.failures.map(failure => failure.recipe.steps.size) == [7]
}

test "a search with nothing to call ends at once" {
  endless = Options { turns: 1 << 50 }
  expect discover(Interface<Int>.new(), endless, calculate).tallies.is_empty()
  expect discover(arithmetic([]), endless, calculate).unsupplied.size == 3
}

// Two operations that never run out of new calls to try.
fn rivals() -> Interface<Int> {
  var interface = Interface<Int>.new()
  interface.add_operation("easy", ["number", "number"], "answer")
  interface.add_operation("hard", ["number", "number"], "answer")
  interface.add_seeds("number", List.filled_by(1000, n => n))
  interface
}

fn Tally.calls(self) -> Int { @passed + @rejected + @failed }

test "a search favors the operation that has rarely succeeded, and doesn't starve the other" {
  refusal = each(Outcome<Int>.rejected, :failed("no"))
  options = Options { turns: 2000, random_seed: each(0..3) }
  report = discover(rivals(), options, (operation, arguments) => {
    if operation == "easy" or arguments[0] < 5 { :returned(0) } else { refusal }
  })

  // That's half of the even turns and nearly all of the others. An even search would give it 1000.
  expect 1400 <= report.tallies["hard"].calls() <= 1560
  expect report.tallies["easy"].calls() + report.tallies["hard"].calls() == 2000
}

test "a search doesn't favor an operation that has no calls left to try" {
  var interface = rivals()
  interface.add_operation("constant", [], "answer")
  report = discover(interface, Options { turns: 3000 }, (_, _) => :returned(0))

  // It wastes a third of the turns. As a favorite, it would waste two thirds.
  expect report.tallies["constant"] == Tally { passed: 1 }
  expect 1900 <= report.tallies["easy"].calls() + report.tallies["hard"].calls() <= 2100
}

// With so many numbers, separate draws would hardly ever give a short search the same one twice.
fn sets() -> Interface<List<Int>> {
  var interface = Interface<List<Int>>.new()
  interface.add_operation("empty", [], "set")
  interface.add_operation("add", ["set", "number"], "set")
  interface.add_operation("remove", ["set", "number"], "set")
  interface.add_operation("compare", ["number", "number"], "order")
  interface.add_seeds("number", List.filled_by(20_000, n => List.filled(1, n)))
  interface
}

test "a fault is found that only shows when one value is used twice" {
  options = Options { turns: 300, max_length: 4, random_seed: each(0..3) }
  report = discover(sets(), options, (operation, arguments) => match (operation, arguments) {
    ("add", [set, number]) => :returned(set + number)
    ("remove", [set, number]) if set.has(number[0]) => :failed("removed a member")
    ("compare", [left, right]) if left == right => :failed("compared equals")
    else => :returned([])
  })

  expect report.failures.size == 2
  number = report.failures[0].recipe.steps[0].arguments[0]
  expect "{report.failures[0].recipe}" == "v0 = compare({number}, {number})"

  member = report.failures[1].recipe.steps[1].arguments[1]
  expect "{report.failures[1].recipe}"
    == "v0 = empty()\nv1 = add(v0, {member})\nv2 = remove(v1, {member})"

  // Most calls still get arguments that were drawn separately.
  expect report.tallies["compare"].passed > report.tallies["compare"].failed
}

with Calls = CallCounts {}

test "a fault that only one of two runs has is a flake, and not a failure" {
  var interface = Interface<Int>.new()
  interface.add_operation("connect", [], "connection")
  failing_call = each(1, 2)
  report = discover(interface, brief, (_, _) => if Calls.count("all") == failing_call {
    :failed("cold")
  } else {
    :returned(0)
  })

  expect report.failures.is_empty()
  expect report.flakes.map(flake => "{flake}")
    == ["this sometimes fails with \"cold\":\n  v0 = connect()"]
}

test "only the first flake is reported for an operation and fault" {
  var interface = Interface<Int>.new()
  interface.add_operation("connect", ["port"], "connection")
  interface.add_seeds("port", List.filled_by(100, n => n))

  // Each turn's call fails, and the run that should confirm it passes.
  reports = [1, 50].map(turns => discover(interface, Options { turns }, (_, _) => {
    if Calls.count("all") % 2 == 1 { :failed("cold") } else { :returned(0) }
  }))

  expect reports[1].tallies["connect"].failed == 50
  expect reports[0].flakes.size == 1 and reports[1].flakes == reports[0].flakes
}

test "a failure isn't traded for a recipe that only failed by chance" {
  var interface = Interface<Int>.new()
  interface.add_operation("add", ["number", "number"], "number")
  interface.add_operation("send", ["number"], "receipt")
  interface.add_seeds("number", List.filled_by(10, n => n + 1))
  options = Options { ..brief, random_seed: each(0..3) }
  report = discover(interface, options, (operation, arguments) => match operation {
    "add" => :returned(arguments.sum())
    else => if arguments[0] > 40 or Calls.count(operation) % 10 == 0 {
      :failed("lost")
    } else {
      :returned(0)
    }
  })

  [failure] = report.failures else panic("there's one fault")
  expect failure.results.last()?.to_int() is some(sent) and sent > 40
}

test "a search stops at whichever call fails or is canceled" {
  var interface = arithmetic([2])
  interface.add_check("small", is_below(_, 5))
  options = Options { turns: 30, tests_per_operation: 2 }

  // Count the calls of a whole search, which include those for trimming and confirming.
  report = discover(interface, options, (operation, arguments) => {
    _ = Calls.count("all")
    calculate(operation, arguments)
  })

  expect report.failures.any(failure => failure.results.size > 0) and report.tests.size > 0
  for nth in 1..=Calls.counts["all"] {
    Calls.counts.clear()
    expect discover(interface, options, (operation, arguments) => {
      if Calls.count("all") == nth { fail Offline {} }
      calculate(operation, arguments)
    }) fails Offline {}

    expect Calls.counts["all"] == nth
    Calls.counts.clear()
    expect tasks.limit_waits(1s, () => discover(interface, options, (operation, arguments) => {
      if Calls.count("all") == nth { _ = tasks.sleep(1h) }
      calculate(operation, arguments)
    })) fails Interrupted { is_out_of_memory: false }

    expect Calls.counts["all"] == nth
  }
}

test "no call is made twice, and each is in its operation's tally" {
  var interface = Interface<Int>.new()
  interface.add_operation("divide", ["number", "number"], "quotient")
  interface.add_seeds("number", [0, 1, 2, 12])
  interface.add_check("small", is_below(_, 10))
  interface.add_check("not 12", avoids(_, 12))
  report = discover(interface, Options { ..brief, tests_per_operation: 0 }, (_, arguments) => {
    _ = Calls.count("all")
    if arguments[1] == 0 { :rejected } else { :returned(arguments[0] / arguments[1]) }
  })

  // 12 / 1 is one failed call, and it's run ten more times for each of the two checks that it
  // breaks. So is each of the three rejection tests.
  expect report.tallies["divide"] == Tally { passed: 11, rejected: 4, failed: 1 }
  expect Calls.counts["all"] == 4 * 4 + 2 * 10 + 3 * 10
}

test "the regression tests include a rare result" {
  report = discover(rivals(), Options { turns: 1000, tests_per_operation: 3 }, (_, arguments) => {
    :returned(if arguments[0] < 20 { 1 } else { 0 })
  })

  expect report.tests.map(saved => saved.results[0]) == ["0", "0", "1", "0", "0", "1"]
}

test "the regression tests have recipes of different lengths" {
  var interface = Interface<Int>.new()
  interface.add_operation("add", ["number", "number"], "number")
  interface.add_seeds("number", List.filled_by(100, n => 1000 * n * n * n + 1))
  options = Options { ..brief, max_length: 6, tests_per_operation: 6 }
  tests = discover(interface, options, calculate).tests
  expect tests.map(saved => saved.results.size).sorted() == [1, 2, 3, 4, 5, 6]
}

test "the regression tests notice a change to any operation" {
  interface = arithmetic([1, 6])
  tests = discover(interface, brief, calculate).tests
  expect tests.size == 3 * 20
  expect tests.all(saved => find_regression(interface, saved, calculate) is none)

  changed = each("add", "negate", "halve")
  expect tests.any(
    saved => find_regression(interface, saved, (operation, arguments) => {
      if operation == changed and arguments[0] < 0 {
        :returned(0)
      } else {
        calculate(operation, arguments)
      }
    }) is not none
  )
}

test "an operation gets tests even if its results are never new" {
  tests = discover(arithmetic([1]), brief, (_, _) => :returned(1)).tests
  expect tests.map(saved => "{saved}")
    == ["v0 = add(1, 1)  // 1", "v0 = negate(1)  // 1", "v0 = halve(1)  // 1"]
}

test "a result that varies is a flake, and is in no test" {
  var interface = arithmetic([])
  interface.add_operation("now", [], "number")
  report = discover(interface, brief, (operation, arguments) => {
    if operation == "now" {
      :returned(Calls.count(operation))
    } else {
      calculate(operation, arguments)
    }
  })

  expect report.tests.is_empty()
  expect report.flakes.map(flake => "{flake}") == ["this varies from run to run:\n  v0 = now()"]
}

test "a result that varies is in no test, even after steps that don't" {
  var interface = Interface<Int>.new()
  interface.add_operation("open", [], "clock")
  interface.add_operation("read", ["clock"], "time")
  report = discover(interface, brief, (operation, _) => {
    :returned(if operation == "read" { Calls.count(operation) } else { 0 })
  })

  expect report.tests.map(saved => "{saved}") == ["v0 = open()  // 0"]
  expect report.flakes.map(flake => "{flake.recipe}") == ["v0 = open()\nv1 = read(v0)"]
}

test "a flaky operation is in no test, even one that passed twice" {
  var interface = Interface<Int>.new()
  interface.add_operation("either", ["number", "number"], "number")
  interface.add_operation("sign", ["number"], "sign")
  interface.add_seeds("number", [1, 2, 3, 4, 5])
  report = discover(interface, brief, (operation, arguments) => match operation {
    "either" => :returned(arguments[Calls.count(operation) % 2])
    else => :returned(1)
  })

  expect report.flakes.map(flake => flake.recipe.steps[0].operation.name) == ["either"]
  expect report.tests.map(saved => "{saved.recipe}").sorted()
    == List.filled_by(5, at => "v0 = sign({at + 1})")
}

test "a result that changes on its tenth repeat is a flake" {
  var interface = Interface<Int>.new()
  interface.add_operation("toss", [], "side")
  interface.add_operation("seven", [], "number")
  report = discover(interface, Options {}, (operation, _) => match operation {
    "toss" => :returned(if Calls.count(operation) <= 10 { 0 } else { 1 })
    else => :returned(7)
  })

  expect report.flakes.map(flake => "{flake}") == ["this varies from run to run:\n  v0 = toss()"]
  expect report.tests.map(saved => "{saved}") == ["v0 = seven()  // 7"]
}

test "a large result is in no test, and is only kept if it's the first of its kind" {
  var interface = Interface<Text>.new()
  interface.add_operation("word", [], "text")
  interface.add_operation("double", ["text"], "text")
  (max_value_size, doublings, tests) = each((16, 3, 3), (15, 2, 2), (0, 1, 0))
  report = discover(interface, Options { ..brief, max_value_size }, (_, arguments) => {
    :returned(if arguments is [text] { text + text } else { "word" })
  })

  expect report.tallies.get("double") == Tally { passed: doublings, oversized: 1 }
  expect report.tests.size == tests
}

test "a rerun that breaks two checks is a flake of the first" {
  var interface = Interface<Int>.new()
  interface.add_operation("read", [], "number")
  interface.add_check("small", is_below(_, 5))
  interface.add_check("odd", is_odd)
  report = discover(interface, Options {}, (operation, _) => {
    :returned(if Calls.count(operation) == 4 { 8 } else { 1 })
  })

  expect Calls.counts["read"] == 4
  expect report.failures.is_empty() and report.tests.is_empty()
  expect report.flakes.map(flake => "{flake}")
    == ["this sometimes breaks the check \"small\":\n  v0 = read()"]
}

fn is_odd(call: Call<Int>) -> Bool { call.result % 2 != 0 }
