// Chooses which of an operation's successful calls become regression tests, and confirms those.

import ./calls { Interrupted, Outcome }
import ./findings { Findings }
import ./flakes { Flake }
import ./interfaces { Interface }
import ./pools { Pool }
import ./recipes { Step, is_supplied }
import ./regressions { RegressionTest, was_confirmed }
import ./repeats
import ./runs { run }

// `sameness` counts the earlier candidates with the same result, plus those whose recipes are as
// long. Keeping the lowest gives a mix of results, from both short recipes and long ones.
internal data Candidate { recorded: RegressionTest, sameness: Int }

internal type Shortlist {
  capacity: Size,
  internal readonly candidates: List<Candidate> = [],
  result_counts: Map<Text, Int> = Map(),
  length_counts: Map<Size, Int> = Map(),
}

internal fn Shortlist.new(capacity: Size) -> Shortlist { Shortlist { capacity } }

// Offers a call on values from the pool, with the text of its result.
internal fn Shortlist.offer_call<Value: Owned>(
  edit self,
  step: Step,
  text: Str,
  pool: Pool<Value>,
) {
  proved require is_supplied(step, pool.history.steps, pool.history.steps.size)

  length = pool.recordable_length(step) else return
  @offer(text, length, () => {
    var results = pool.results_before(step)
    results.push(text)
    RegressionTest { recipe: pool.history.leading_to(step), results }
  })
}

// Few calls get on the list, so a call's test is only made once it has.
fn Shortlist.offer(edit self, result: Str, length: Size, record: fn() -> RegressionTest) {
  sameness = (@result_counts.get(result) else 0) + (@length_counts.get(length) else 0)
  at = @candidates.partition_point(candidate => candidate.sameness <= sameness)
  if at >= @capacity { return }

  @result_counts.increment(result)
  @length_counts.increment(length)
  @candidates.insert(at, Candidate { recorded: record(), sameness })
  @candidates.truncate(@capacity)
}

// Runs each shortlisted test from its seeds, and again while any of its operations lacks repeats.
// Returns those that passed every time.
internal fn confirm_tests<Value: Copy + Owned + Shown, E: Copy>(
  shortlists: [Shortlist],
  interface: Interface<Value>,
  edit findings: Findings,
  perform: concurrent fn(Str, [Value]) -> Outcome<Value> fails E,
) -> List<RegressionTest> fails E | Interrupted {
  claim if succeeds {
    every saved in result { was_confirmed<Value>(saved) }
  }

  claim identical(findings.failures, old findings.failures)

  var tests = List<RegressionTest>(), repeated = Map<Text, Int>()
  for candidate in take shortlists.flat_map(shortlist => shortlist.candidates) {
    if passes(interface, candidate.recorded, edit repeated, edit findings, perform) {
      tests.push(candidate.recorded)
    }
  }

  // Going in rounds spreads an operation's repeats over its tests, and so over its arguments.
  for _ in 1..repeats.for_test {
    if repeated.all((_, count) => count >= repeats.for_test) { break }
    tests.retain(saved => {
      saved.recipe.steps.all(step => repeated[step.operation.name] >= repeats.for_test)
        or passes(interface, saved, edit repeated, edit findings, perform)
    })
  }

  tests
}

// Runs a test. If it passes, each step is a repeat of its operation. If not, it's noted as a flake.
fn passes<Value: Copy + Owned + Shown, E: Copy>(
  interface: Interface<Value>,
  saved: RegressionTest,
  edit repeated: Map<Text, Int>,
  edit findings: Findings,
  perform: concurrent fn(Str, [Value]) -> Outcome<Value> fails E,
) -> Bool fails E | Interrupted {
  rerun = run(interface, saved.recipe, perform)
  if rerun.results != saved.results {
    findings.note_flake(Flake.of(saved.recipe, saved.results, rerun))
    return false
  }

  for step in saved.recipe.steps { repeated.increment(step.operation.name) }
  true
}
