// Chooses which of the calls that turns saw rejected become rejection tests, and confirms those.

import ./calls { Interrupted, Outcome }
import ./findings { Findings }
import ./flakes { Flake, avoids_causes, flaky_operations }
import ./interfaces { Interface }
import ./options { Options }
import ./pools { Pool }
import ./recipes { Recipe, Step, is_supplied }
import ./rejections { RejectionTest, was_rejected }
import ./repeats
import ./runs { run }

// A call on values from the pool, with the length of its recipe.
data RejectedCall { step: Step, length: Size }

// They're all kept, since any of the shortest may turn out to call something flaky.
internal type RejectedCalls { by_operation: Map<Text, List<RejectedCall>> = Map() }

internal fn RejectedCalls.new() -> RejectedCalls { RejectedCalls {} }

internal spec fn RejectedCalls.are_supplied_by(self, history: Recipe) -> Bool {
  every _, calls in @by_operation {
    every call in calls { is_supplied(call.step, history.steps, history.steps.size) }
  }
}

// Keeps a call, unless it could never be a test.
internal fn RejectedCalls.add<Value: Owned>(edit self, take step: Step, pool: Pool<Value>) {
  proved require is_supplied(step, pool.history.steps, pool.history.steps.size)

  length = pool.recordable_length(step) else return
  @by_operation.get_or_insert(step.operation.name, []).push(RejectedCall { step, length })
}

// Lists an operation's calls, shortest first, and then in the order that they were found.
fn RejectedCalls.shortest_first(self, operation: Str) -> List<Step> {
  calls = @by_operation.get(operation) else return []
  calls.sorted_by(call => call.length).map(call => call.step)
}

// Chooses each operation's rejection tests. Running those may show that an operation is flaky after
// a test that calls it was chosen, and then they're chosen again.
internal fn RejectedCalls.choose_tests<Value: Copy + Owned + Shown, E: Copy>(
  self,
  pool: Pool<Value>,
  interface: Interface<Value>,
  options: Options,
  edit findings: Findings,
  perform: concurrent fn(Str, [Value]) -> Outcome<Value> fails E,
) -> List<RejectionTest> fails E | Interrupted {
  proved require @are_supplied_by(pool.history)

  claim if succeeds {
    every saved in result {
      was_rejected<Value>(saved) and avoids_causes(saved.recipe, findings.flakes.values())
    }
  }

  claim identical(findings.failures, old findings.failures)

  loop {
    var tests = List<RejectionTest>()
    for name, _ in interface.operations {
      invariant every saved in tests { was_rejected<Value>(saved) }

      tests += choose_among(@shortest_first(name), pool, interface, options, edit findings, perform)
    }

    flaky = flaky_operations(findings.flakes.values(), :rejection)
    if tests.all(saved => not saved.recipe.calls_any(flaky)) { return tests }
  }
}

// Returns tests of the first of these calls that call nothing flaky and keep being rejected, one
// for each set of arguments. The calls are all of one operation.
fn choose_among<Value: Copy + Owned + Shown, E: Copy>(
  calls: [Step],
  pool: Pool<Value>,
  interface: Interface<Value>,
  options: Options,
  edit findings: Findings,
  perform: concurrent fn(Str, [Value]) -> Outcome<Value> fails E,
) -> List<RejectionTest> fails E | Interrupted {
  proved require every step in calls {
    is_supplied(step, pool.history.steps, pool.history.steps.size)
  }

  claim if succeeds {
    every saved in result { was_rejected<Value>(saved) }
  }

  claim identical(findings.failures, old findings.failures)

  var tests = Map<List<Str>, RejectionTest>(), lapses = Map<Text, Int>()
  var avoided = flaky_operations(findings.flakes.values(), :rejection)
  for step in calls {
    if tests.size >= options.rejections_per_operation { break }

    recipe = pool.history.leading_to(step)
    if recipe.calls_any(avoided) { continue }

    arguments = argument_texts(step, pool)
    if tests.has(arguments) { continue }

    saved = RejectionTest { recipe, results: pool.results_before(step) }
    flake = find_flake(interface, saved, perform) else {
      tests[arguments] = saved
      continue
    }

    // Running away doesn't make an operation flaky, but it's too slow to go on meeting.
    name = copy flake.recipe.last_operation()
    lapses.increment(name)
    if not flake.ran_away() or lapses[name] >= options.max_runaways { avoided.add(name) }
    findings.note_flake(flake)
  }

  tests.values()
}

// The texts are borrowed, since each of an operation's tests may have the same large seed.
fn argument_texts<Value: Owned>(step: Step, pool: Pool<Value>) -> List<Str> {
  step.arguments.map(source => match source {
    :seed(seed) => seed.text[..]
    :result(at) => pool.text_at(at) else panic("only calls that can be recorded are kept")
  })
}

// Runs a rejection test, and returns a flake if any run doesn't pass. Each test has repeats of its
// own, since a call that's rejected by chance may be beside others that always are.
fn find_flake<Value: Copy + Owned + Shown, E: Copy>(
  interface: Interface<Value>,
  saved: RejectionTest,
  perform: concurrent fn(Str, [Value]) -> Outcome<Value> fails E,
) -> Flake? fails E | Interrupted {
  claim if succeeds and result is none { was_rejected<Value>(saved) }

  for done in 0..repeats.for_test {
    invariant done == 0 or was_rejected<Value>(saved)

    rerun = run(interface, saved.recipe, perform)
    if not saved.passes(rerun) { return Flake.of(saved.recipe, saved.results, rerun) }
  }

  none
}
