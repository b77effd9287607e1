// Tries rejection tests on a small library, each of whose operations refuses something.

import discoverer { Call, Entry, Interface, Options, Outcome, Recheck, Report, Suite, Tally }

import ../support/helpers { CallCounts, Calls, last_line, read_back }

fn describe(seeds: [Int] = [-1, 0, 4]) -> Interface<Int> {
  var interface = Interface<Int>.new()
  interface.add_seeds("number", seeds)
  interface.add_operation("root", ["number"], "side")
  interface.add_operation("invert", ["side"], "ratio")
  interface
}

fn original(operation: Str, arguments: [Int]) -> Outcome<Int> {
  match (operation, arguments) {
    ("root", [number]) => if number < 0 { :rejected } else { :returned(number.isqrt()) }
    ("invert", [side]) => if side == 0 { :rejected } else { :returned(100 / side) }
    ("negate", [number]) => :returned(-number)
    else => :failed("no such call")
  }
}

fn listings(report: Report) -> List<Text> {
  report.rejection_tests.map(saved => saved.recipe.listing(saved.results))
}

const negative_root = "v0 = root(-1)"
const inverted_zero = "v0 = root(0)  // 0\nv1 = invert(v0)"

const plain_report = """
  root: 2 passed, 1 rejected, 0 failed
  invert: 1 passed, 1 rejected, 0 failed
  3 regression tests
  """

test "a report has a test of each rejected call, and ends by counting them" {
  report = discoverer.discover(describe(), original)
  expect "{report}" == "{plain_report}\n2 rejection tests"
  expect listings(report) == [negative_root, inverted_zero]
}

test "with the option at 0, a report says nothing of rejection tests" {
  report = discoverer.discover(describe(), original, Options { rejections_per_operation: 0 })
  expect "{report}" == plain_report and report.rejection_tests.is_empty()
}

test "an operation that's always rejected gets as many tests as the option allows" {
  (options, count, last_line) = each(
    (Options {}, 3, "3 rejection tests"),
    (Options { rejections_per_operation: 10 }, 5, "5 rejection tests"),
    (Options { rejections_per_operation: 1 }, 1, "1 rejection test"),
  )

  seeds = [-5, -4, -3, -2, -1]
  report = discoverer.discover(describe(seeds), original, options)
  expect "{report}".ends_with(
    "invert: never supplied, for lack of side\n0 regression tests\n{last_line}"
  )
  expect Set.of(listings(report)).size == count
  expect listings(report).all(listing => seeds.any(seed => listing == "v0 = root({seed})"))
}

test "rejection tests are in the order of their operations, and the shortest are preferred" {
  var interface = describe()
  interface.add_operation("negate", ["number"], "number")
  expect listings(discoverer.discover(interface, original))
    == [negative_root, "v0 = negate(4)  // -4\nv1 = root(v0)", inverted_zero]

  options = Options { turns: 500, rejections_per_operation: 1, random_seed: each(0..20) }
  expect listings(discoverer.discover(interface, original, options))
    == [negative_root, inverted_zero]
}

fn saved_suite(interface: Interface<Int>, options: Options = Options {}) -> Suite {
  read_back(Suite.from_report(discoverer.discover(interface, original, options)))
}

fn blame(checked: Recheck) -> List<Text> {
  checked.entries.flat_map(rechecked => rechecked.blamed())
}

test "a saved suite has the rejection tests after the others, and they pass" {
  report = discoverer.discover(describe(), original)
  suite = read_back(Suite.from_report(report))
  expect suite.entries[3..] == report.rejection_tests.map(saved => Entry.rejection(saved))
  expect last_line(discoverer.recheck(describe(), original, suite)) == "5 passed"

  plain = saved_suite(describe(), Options { rejections_per_operation: 0 })
  expect last_line(discoverer.recheck(describe(), original, plain)) == "3 passed"
}

fn lenient(operation: Str, arguments: [Int]) -> Outcome<Int> {
  if operation == "invert" and arguments == [0] {
    :returned(0)
  } else {
    original(operation, arguments)
  }
}

test "a recheck notices a call that's no longer rejected, until that's accepted" {
  checked = discoverer.recheck(describe(), lenient, saved_suite(describe()))
  expect last_line(checked) == "4 passed, 1 changed"
  expect blame(checked) == ["invert"] and not checked.is_clean()
  expect last_line(discoverer.recheck(describe(), lenient, checked.accept(["invert"])))
    == "5 passed"
}

fn is_small(call: Call<Int>) -> Bool { call.operation != "invert" or call.result < 50 }

test "failures come last in a suite, and accepting drops one whose check has gone" {
  var strict = describe()
  strict.add_check("ratios are under 50", is_small)
  suite = saved_suite(strict)
  expect suite.entries is [:test(_), :test(_), :rejection(_), :rejection(_), :failure(_)]
  expect last_line(discoverer.recheck(strict, original, suite)) == "4 passed, 1 still failing"

  checked = discoverer.recheck(describe(), original, suite)
  expect last_line(checked) == "4 passed, 1 outdated"
  expect blame(checked) == ["invert"] and not checked.is_clean()
  expect checked.accept(["root"]) == suite
  expect last_line(discoverer.recheck(describe(), original, checked.accept(["invert"])))
    == "4 passed"
}

with Calls = CallCounts {}

// Searches a library in which one call, such as "root(0)", does something else on one occasion.
fn search_with_lapse(lapsing: Str, occasion: Int, lapse: Outcome<Int>, options: Options) -> Report {
  discoverer.discover(describe(), (operation, arguments) => {
    call = "{operation}({arguments[0]})"
    if Calls.count(call) == occasion and call == lapsing {
      lapse
    } else {
      original(operation, arguments)
    }
  }, options)
}

test "a rejection has to repeat ten times, or it's a flake and its operation is in no test" {
  occasion = each(2..=12)
  (lapse, trouble) = each(
    (Outcome<Int>.returned(0), "varies from run to run"),
    (:failed("bad"), `sometimes fails with "bad"`),
  )

  report = search_with_lapse("invert(0)", occasion, lapse, Options { turns: 100 })
  expect report.tallies["invert"] == Tally { passed: 1, rejected: 1 }
  expect Calls.counts["invert(0)"] == min(occasion, 11)
  if occasion <= 11 {
    expect report.flakes.map(flake => "{flake}")
      == ["this {trouble}:\n  v0 = root(0)\n  v1 = invert(v0)"]
    expect listings(report) == [negative_root] and report.tests.size == 2
  } else {
    expect report.flakes.is_empty() and listings(report) == [negative_root, inverted_zero]
  }
}

test "a step before a rejection has to repeat too, and the flake ends with it" {
  (lapse, trouble) = each(
    (Outcome<Int>.returned(1), "varies from run to run"),
    (:rejected, "varies from run to run"),
    (:failed("bad"), `sometimes fails with "bad"`),
  )

  options = Options { turns: 100, tests_per_operation: 0 }
  report = search_with_lapse("root(0)", each(2, 11), lapse, options)
  expect report.flakes.map(flake => "{flake}") == ["this {trouble}:\n  v0 = root(0)"]
  expect report.rejection_tests.is_empty()
}

test "no rejection test calls an operation whose results vary on other arguments" {
  report = search_with_lapse("invert(2)", 2, :returned(0), Options { turns: 100 })
  expect report.flakes.size == 1 and listings(report) == [negative_root]
}

test "tests of either kind are told apart by all of their arguments, in order" {
  var interface = Interface<Text>.new()
  interface.add_seeds("text", ["a", "b"])
  interface.add_operation("join", ["text", "text"], "joined")
  report = discoverer.discover(interface, (_, texts) => {
    if texts[0] == texts[1] { :rejected } else { :returned(texts.join("")) }
  })

  expect "{report.tallies["join"]}" == "2 passed, 2 rejected, 0 failed"
  expect report.tests.map(saved => "{saved}").sorted()
    == ["v0 = join(a, b)  // ab", "v0 = join(b, a)  // ba"]
  expect listings(report).sorted() == ["v0 = join(a, a)", "v0 = join(b, b)"]
}
