// Tries the package on generated libraries, which are small enough for a plain model to make every
// call that's possible.

import json
import random

import ./support/helpers { CallCounts, Calls }

type Color = red | green | blue
type Bit = Int where 0 <= it <= 1

// A spoiled value is one that breaks a check, so it should never be an argument.
data Token { color: Color, bit: Bit, spoils: List<Text> = [] }
data Signature { arguments: List<Color>, result: Color } where arguments.size <= 2

// Operations are named by their positions, and the salt decides how each call ends.
data Library { signatures: [Signature; 5], seeds: List<(Color, Bit)>, salt: u16 }
  where seeds.size <= 3

fn Library.perform(self, operation: Str, arguments: [Token]) -> Outcome<Token> {
  at = operation.to_int() else panic("an operation's name is a number")
  signature = @signatures[at]
  if arguments.map(token => token.color) != signature.arguments {
    panic("an argument's kind is wrong")
  }

  if arguments.any(token => not token.spoils.is_empty()) { panic("a failed call was extended") }

  var call = at
  for token in arguments { call += 10 * (call + token.bit) }
  var rng = random.stream(@salt, call)
  token = Token { color: signature.result, bit: rng.below(2) }
  match rng.below(10) {
    0 => :rejected
    1 => :failed("broken")
    2 => :returned(Token { ..token, spoils: ["a"] })
    3 => :returned(Token { ..token, spoils: ["a", "b"] })
    else => :returned(token)
  }
}

fn Library.tokens(self) -> Set<Token> { Set.of(@seeds.map(((color, bit)) => Token { color, bit })) }

fn is_unspoiled(call: Call<Token>, check: Str) -> Bool { not call.result.spoils.has(check) }

fn Library.interface(self, unlisted: [Text] = []) -> Interface<Token> {
  var interface = Interface<Token>.new()
  for at, signature in @signatures {
    if unlisted.has("{at}") { continue }
    interface.add_operation(
      "{at}",
      signature.arguments.map(color => color.name),
      signature.result.name,
    )
  }

  for token in @tokens() { interface.add_seeds(token.color.name, [token]) }
  for check in ["a", "b"] {
    if not unlisted.has(check) { interface.add_check(check, is_unspoiled(_, check)) }
  }

  interface
}

// The default is enough turns to make every call that's possible.
fn Library.explore(self, turns: Size = 400) -> Report {
  options = Options { turns, max_length: 100, random_seed: @salt }
  discover(@interface(), (operation, arguments) => @perform(operation, arguments), options)
}

fn faults_of(outcome: Outcome<Token>) -> List<Fault> {
  match outcome {
    :returned(token) => token.spoils.map(check => Fault.check(check))
    :rejected => []
    :failed(reason) => [:failed(reason)]
  }
}

// The model. It returns every value and every fault that can be reached from the seeds.
fn Library.reachable(self) -> (Set<Token>, Set<(Text, Fault)>) {
  var tokens = @tokens(), faults = Set<(Text, Fault)>()
  loop {
    known = tokens.size
    for at, signature in @signatures {
      for arguments in combinations(signature.arguments, tokens.keys()) {
        outcome = @perform("{at}", arguments)
        for fault in faults_of(outcome) { faults.put(("{at}", fault)) }
        if outcome is :returned(token) and token.spoils.is_empty() { tokens.add(token) }
      }
    }

    if tokens.size == known { return (tokens, faults) }
  }
}

fn combinations(colors: [Color], tokens: [Token]) -> List<List<Token>> {
  var lists: List<List<Token>> = [[]]
  for color in colors {
    choices = tokens.filter(token => token.color == color)
    lists = lists.flat_map(start => choices.map(token => start + [token]))
  }

  lists
}

fn Library.token_of(self, seed: Seed) -> Token {
  @tokens().keys().filter(token => "{token}" == seed.text)[0]
}

// Follows a recipe by hand. Returns its results, and the faults of its last step.
fn Library.follow(self, recipe: Recipe) -> (List<Text>, List<Fault>) {
  var tokens = List<Token>(), faults = List<Fault>()
  for at, step in recipe.steps {
    expect tokens.size == at
    outcome = @perform(step.operation.name, step.arguments.map(source => match source {
      :seed(seed) => @token_of(seed)
      :result(earlier) => tokens[earlier]
    }))

    faults = faults_of(outcome)
    if outcome is :returned(token) and faults.is_empty() { tokens.push(token) }
  }

  (tokens.map(token => "{token}"), faults)
}

// Works out how one step ends if some results are given, and not made. It's rejected if a step that
// it needs doesn't pass.
fn Library.outcome_of(self, recipe: Recipe, at: Size, given: Map<Size, Token>) -> Outcome<Token> {
  if given.get(at) is some(token) { return :returned(token) }

  var arguments = List<Token>()
  for source in recipe.steps[at].arguments {
    match source {
      :seed(seed) => arguments.push(@token_of(seed))
      :result(earlier) => {
        :returned(token) = @outcome_of(recipe, earlier, given) else return :rejected
        if not token.spoils.is_empty() { return :rejected }
        arguments.push(token)
      }
    }
  }

  @perform(recipe.steps[at].operation.name, arguments)
}

// Whether a failure keeps its fault when a seed or an earlier result stands in for some step.
fn Library.can_trim(self, failure: Failure) -> Bool {
  last = failure.recipe.steps.size - 1
  var at_hand = @tokens()
  for gone in 0..last {
    :returned(made) = @outcome_of(failure.recipe, gone, Map()) else panic("an earlier step passes")
    for token in at_hand {
      if token.color != made.color { continue }
      outcome = @outcome_of(failure.recipe, last, Map.of_pairs([(gone, token)]))
      if faults_of(outcome).has(failure.fault) { return true }
    }

    at_hand.add(made)
  }

  false
}

test "each fault that can be reached is reported once, with a recipe that shows it" (
  library: Library,
) {
  (_, faults) = library.reachable()
  failures = library.explore().failures
  expect failures.size == faults.size
  expect Set.of(failures.map(failure => (copy failure.operation(), copy failure.fault))) == faults
  for failure in failures {
    (results, seen) = library.follow(failure.recipe)
    expect results == failure.results and seen.has(failure.fault)
  }
}

// A long search comes upon the shortest recipes by itself, so it's the brief ones that need
// trimming.
test "however brief the search, its failures are real, trimmed and shortest first" (
  library: Library,
) {
  for turns in [5, 10, 20, 40] {
    failures = library.explore(turns).failures
    expect failures.map(failure => failure.recipe.steps.size).is_sorted()
    for failure in failures {
      (results, seen) = library.follow(failure.recipe)
      expect results == failure.results and seen.has(failure.fault)
      expect not library.can_trim(failure)
    }
  }
}

port Luck {
  is_bad() -> Bool
}

shared type Dice { rng: random.Rng = random.new(0) }

Dice is Luck {
  fn is_bad(edit self) -> Bool { @rng.chance(0.1) }
}

test "a failure is real even if one call in ten fails by chance" (library: Library)
    with Luck = Dice {} {
  options = Options { turns: 100, random_seed: library.salt }
  report = discover(library.interface(), (operation, arguments) => {
    if Luck.is_bad() { :failed("broken") } else { library.perform(operation, arguments) }
  }, options)

  for failure in report.failures {
    (results, seen) = library.follow(failure.recipe)
    expect results == failure.results and seen.has(failure.fault)
  }
}

test "the unsupplied operations are those that need a kind that can't be reached" (
  library: Library,
) {
  (tokens, _) = library.reachable()
  var expected = List<Unsupplied>()
  for at, signature in library.signatures {
    var missing = List<Text>()
    for color in signature.arguments {
      if tokens.all(token => token.color != color) { missing.push_unique(color.name) }
    }

    if not missing.is_empty() { expected.push(Unsupplied { operation: "{at}", missing }) }
  }

  expect library.explore().unsupplied == expected
}

test "regression tests have the library's results, and pass once they're saved" (library: Library) {
  report = library.explore()
  expect report.flakes.is_empty()
  for saved in json.decode<List<RegressionTest>>(json.encode(report.tests)) {
    (results, _) = library.follow(saved.recipe)
    expect results == saved.results
    verify(
      library.interface(),
      (operation, arguments) => library.perform(operation, arguments),
      saved,
    )
    expect verify(library.interface(), (_, _) => :rejected, saved) fails Regression { at: 0, .. }
  }

  tested = report.tests.map(saved => saved.recipe.steps[saved.results.size - 1].operation.name)
  for name, tally in report.tallies { expect tested.has(name) == (tally.passed > 0) }
}

// Returns a search's tests, and how often it called each operation.
fn Library.metered(self, tests_per_operation: Size) -> (List<RegressionTest>, Map<Text, Int>) {
  var meter = CallCounts {}
  options = Options { turns: 100, tests_per_operation, random_seed: @salt }
  report = with Calls = edit meter {
    discover(@interface(), (operation, arguments) => {
      _ = Calls.count(operation)
      @perform(operation, arguments)
    }, options)
  }

  (report.tests, meter.counts)
}

test "each operation in the tests was repeated ten times, with no more runs than that takes" (
  library: Library,
) {
  // The calls that a search without tests doesn't make are those that confirm the tests.
  (_, searching) = library.metered(0)
  (tests, calls) = library.metered(each(1, 3, 20))
  names = tests.flat_map(saved => saved.recipe.steps.map(step => step.operation.name))
  var extra_runs = 0
  for name in Set.of(names) {
    expect calls[name] - searching[name] >= 10
    extra_runs += max(10 - names.count(other => other == name), 0)
  }

  longest = tests.map(saved => saved.results.size).max() else 0
  expect calls.values().sum() - searching.values().sum() <= names.size + extra_runs * longest
}

port Witness {
  see(call: Str)
}

shared type CallLog { calls: List<Text> = [] }

CallLog is Witness {
  fn see(edit self, call: Str) { @calls.push(call) }
}

// Returns a search's report, and its calls in order.
fn Library.logged(self, rejections_per_operation: Size) -> (Report, List<Text>) {
  var log = CallLog {}
  options = Options { turns: 60, rejections_per_operation, random_seed: @salt }
  report = with Witness = edit log {
    discover(@interface(), (operation, arguments) => {
      Witness.see("{operation}{arguments}")
      @perform(operation, arguments)
    }, options)
  }

  (report, log.calls)
}

test "rejection tests change nothing else, and only add their own ten runs after the other calls" (
  library: Library,
) {
  (plain, plain_calls) = library.logged(0)
  (report, calls) = library.logged(each(1, 3, 100))
  expect Report { ..report, rejection_tests: [] } == plain
  expect calls.first_items(plain_calls.size) == plain_calls
  expect calls.size - plain_calls.size
    == 10 * report.rejection_tests.sum(saved => saved.recipe.steps.size)

  tested =
    report.rejection_tests.map(saved => saved.recipe.steps[saved.results.size].operation.name)
  for name, tally in report.tallies { expect tested.has(name) == (tally.rejected > 0) }
}

// Finds the first step of a test for which this library doesn't give the recorded result.
fn Library.first_change(self, saved: RegressionTest) -> Regression? {
  for at, recorded in saved.results {
    outcome = @outcome_of(saved.recipe, at, Map())
    change: Change = match outcome {
      :returned(token) if "{token}" == recorded => continue
      :returned(token) if token.spoils.is_empty() => :returned("{token}")
      :returned(_) | :failed(_) => :faulty(faults_of(outcome))
      :rejected => :rejected
    }

    return Regression { at, step: saved.recipe.steps[at], recorded, change }
  }

  none
}

test "after a change to the library, a test fails at the first step that differs, if any does" (
  library: Library,
) {
  changed = Library { ..library, salt: library.salt +% 1 }
  interface = changed.interface()
  for saved in library.explore().tests {
    expected = changed.first_change(saved)
    verify(
      interface,
      (operation, arguments) => changed.perform(operation, arguments),
      saved,
    ) catch Regression(regression) {
      expect regression == expected
      continue
    }

    expect expected is none
  }
}

test "a test is outdated on an interface that has none of its operations" (library: Library) {
  for saved in library.explore(20).tests {
    expect verify(Interface<Token>.new(), (_, _) => :rejected, saved) fails Regression {
      at: 0,
      change: :outdated,
      ..,
    }
  }
}

test "a search gives the same report each time" (library: Library) {
  expect library.explore() == library.explore()
}

type Fate = kept | also_kept | rewritten | rejecting | unlisted

// A later version of a library, and the operations that its maintainer then accepts.
data Version {
  fates: [Fate; 5],
  salt: u16,
  loses_seed: Bool,
  loses_check: Bool,
  is_named: [Bool; 5],
}

data Changed { library: Library, version: Version }

fn Changed.perform(self, operation: Str, arguments: [Token]) -> Outcome<Token> {
  match @version.fates[operation.to_int() else panic("an operation's name is a number")] {
    :kept | :also_kept => @library.perform(operation, arguments)
    :rewritten => Library { ..@library, salt: @version.salt }.perform(operation, arguments)
    :rejecting => :rejected
    :unlisted => panic("an outdated entry was run")
  }
}

fn names_where(flags: [Bool]) -> List<Text> {
  var names = List<Text>()
  for at, flag in flags {
    if flag { names.push("{at}") }
  }

  names
}

// Only the check "b" is ever lost, since "a" still catches every spoiled value.
fn Changed.unlisted(self) -> List<Text> {
  operations = names_where(@version.fates.map(fate => fate is :unlisted))
  if @version.loses_check { operations + ["b"] } else { operations }
}

fn Changed.seeded(self) -> Library {
  if @version.loses_seed {
    Library { ..@library, seeds: @library.seeds.first_items(1) }
  } else {
    @library
  }
}

fn Changed.recheck(self, suite: Suite) -> Recheck {
  interface = @seeded().interface(@unlisted())
  recheck(interface, (operation, arguments) => @perform(operation, arguments), suite)
}

data Judgment { verdict: Verdict, blamed: Set<Text>, results: List<Text>, calls: Int }

// The model of a recheck, for a library whose runs always agree.
fn Changed.judge(self, entry: Entry) -> Judgment {
  steps = entry.recipe().steps
  recorded = entry.results()
  seeds = @seeded().tokens().keys().map(token => "{token}")
  outdated = steps.filter(
    step => @unlisted().has(step.operation.name)
      or step.arguments.any(source => source is :seed(seed) and not seeds.has(seed.text))
  )

  var blamed = Set.of(outdated.map(step => copy step.operation.name))
  if entry is :failure(failure) { blamed.add(failure.operation()) }
  lost_its_check =
    @version.loses_check and entry is :failure(failure) and failure.fault == :check("b")
  if lost_its_check or not outdated.is_empty() {
    return Judgment { verdict: :outdated, blamed, results: [], calls: 0 }
  }

  var tokens = List<Token>(), fitting = List<Verdict>(), calls = 0
  for at, step in steps {
    arguments = step.arguments.map(source => match source {
      :seed(seed) => @library.token_of(seed)
      :result(earlier) => tokens[earlier]
    })

    calls += 1
    outcome = @perform(step.operation.name, arguments)
    is_failing_step = entry is :failure(_) and at == steps.size - 1
    if not faults_of(outcome).is_empty() {
      is_known =
        is_failing_step and entry is :failure(failure) and faults_of(outcome).has(failure.fault)
      fitting.push(if is_known { :still_failing } else { :broken })
      blamed.add(step.operation.name)
      break
    }

    recorded_arguments = step.arguments.map(source => match source {
      :seed(seed) => copy seed.text
      :result(earlier) => copy recorded[earlier]
    })

    now = if outcome is :returned(token) { "{token}" } else { "rejected" }
    before = if at < recorded.size { copy recorded[at] } else { "rejected" }
    if is_failing_step {
      fitting.push(:fixed)
    } else if arguments.map(token => "{token}") == recorded_arguments and now != before {
      fitting.push(:changed)
      blamed.add(step.operation.name)
    }

    :returned(made) = outcome else break
    tokens.push(made)
  }

  verdict =
    [Verdict.still_failing, :broken, :changed, :fixed].first_where(v => fitting.has(v)) else :passed
  runs = if verdict is :passed { 1 } else { 11 }
  Judgment { verdict, blamed, results: tokens.map(token => "{token}"), calls: calls * runs }
}

// The second version is rechecked with a suite that accepting has changed.
test "rechecking and accepting agree with the model, from one version to the next" (
  library: Library,
  versions: [Version; 2],
) {
  var suite = Suite.from_report(library.explore(30))
  for version in versions {
    changed = Changed { library, version }
    var meter = CallCounts {}
    checked = with Calls = edit meter {
      recheck(changed.seeded().interface(changed.unlisted()), (operation, arguments) => {
        _ = Calls.count(operation)
        changed.perform(operation, arguments)
      }, suite)
    }

    judgments = suite.entries.map(entry => changed.judge(entry))
    expect checked.entries.size == judgments.size
    expect meter.counts.values().sum() == judgments.sum(judgment => judgment.calls)
    expect checked.is_clean()
      == judgments.all(judgment => judgment.verdict is :passed | :fixed | :still_failing)

    names = names_where(version.is_named)
    accepted = json.decode<Suite>(json.encode(checked.accept(names)))
    var kept = 0
    for at, judgment in judgments {
      rechecked = checked.entries[at]
      expect rechecked.verdict() == judgment.verdict and rechecked.results() == judgment.results
      expect rechecked.blamed() == judgment.blamed.keys().sorted()

      is_named = judgment.blamed.all(name => names.has(name))
      if is_named and judgment.verdict is :outdated { continue }

      entry = accepted.entries[kept]
      kept += 1
      if is_named and judgment.verdict is :changed | :fixed {
        expect entry.results() == judgment.results
        expect entry.recipe().steps
          == suite.entries[at].recipe().steps.first_items(judgment.results.size + 1)
        expect "{changed.recheck(Suite { entries: [entry] })}" == "1 passed"
      } else {
        expect entry == suite.entries[at]
      }
    }

    expect accepted.entries.size == kept
    suite = accepted
  }
}
