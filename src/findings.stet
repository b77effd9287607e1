// The failures and flakes that a search has found so far.

import ./calls { Interrupted, Outcome }
import ./failures { Failure, reproduce, trim, was_seen, was_trimmed }
import ./faults { Fault }
import ./flakes { Flake }
import ./interfaces { Interface }
import ./recipes { Recipe }

// A reason with a value in it may differ for each seed, and trimming tries them all.
const max_added_reasons = 10

// Failures, by their operations' names and their faults.
internal type Failures = Map<(Text, Fault), Failure>

internal type Findings {
  internal readonly failures: Failures = Map(),
  internal readonly flakes: Map<(Text, Fault?), Flake> = Map(),

  // How many `:failed` reasons trimming has added to each operation.
  added_reasons: Map<Text, Int> = Map(),
}

internal fn Findings.new() -> Findings { Findings {} }

internal spec fn is_reportable<Value: Copy + Owned + Shown>(
  interface: Interface<Value>,
  failure: Failure,
) -> Bool {
  was_seen<Value>(failure) and was_trimmed(interface, failure)
}

// Whether each failure is one that was stored before, or was seen and trimmed since.
internal spec fn Findings.adds_only_reportable<Value: Copy + Owned + Shown>(
  self,
  interface: Interface<Value>,
  before: Findings,
) -> Bool {
  every key, failure in @failures {
    before.failures.get(key) == failure or is_reportable(interface, failure)
  }
}

// Whether an operation's fault has a recipe of at most this length.
internal fn has_as_short(failures: Failures, key: (Text, Fault), length: Size) -> Bool {
  failures.get(key) is some(known) and known.recipe.steps.size <= length
}

// Confirms and trims a failure that has been seen once, and then does the same for the faults
// that trimming meets. Those are confirmed at once, so that only one recipe for each has to wait.
internal fn Findings.investigate<Value: Copy + Owned + Shown, E: Copy>(
  edit self,
  interface: Interface<Value>,
  sighting: Failure,
  perform: concurrent fn(Str, [Value]) -> Outcome<Value> fails E,
) fails E | Interrupted {
  claim if succeeds { @adds_only_reportable(interface, old self) }

  var untrimmed: Failures = Map()
  @confirm(interface, sighting, edit untrimmed, perform)
  while not untrimmed.is_empty() {
    invariant @adds_only_reportable(interface, old self)
    invariant every _, failure in untrimmed { was_seen<Value>(failure) }

    key = copy untrimmed.key_at(0)
    trimmed = trim(interface, copy untrimmed[key], perform, met => {
      if @admit(met.recipe, met.fault, untrimmed) {
        @confirm(interface, met, edit untrimmed, perform)
      }
    })

    // Trimming may have met this very fault at an earlier step, in a recipe that's shorter still.
    length = trimmed.recipe.steps.size
    untrimmed.retain((other, failure) => other != key or failure.recipe.steps.size < length)
    @failures[key] = trimmed
  }
}

// Decides whether a fault that trimming met is to be confirmed, and counts it if it's a new reason.
fn Findings.admit(edit self, recipe: Recipe, fault: Fault, untrimmed: Failures) -> Bool {
  key = (copy recipe.last_operation(), copy fault)
  length = recipe.steps.size
  if has_as_short(@failures, key, length) or has_as_short(untrimmed, key, length) { return false }

  is_known = @failures.has(key) or untrimmed.has(key) or @flakes.has((key.0, some(key.1)))
  if is_known or fault is not :failed(_) { return true }

  edit added = @added_reasons.get_or_insert(key.0, 0)
  if added >= max_added_reasons { return false }
  added += 1
  true
}

// Adds a recipe to `untrimmed` if it keeps having its fault, and otherwise notes a flake.
fn Findings.confirm<Value: Copy + Owned + Shown, E: Copy>(
  edit self,
  interface: Interface<Value>,
  sighting: Failure,
  edit untrimmed: Failures,
  perform: concurrent fn(Str, [Value]) -> Outcome<Value> fails E,
) fails E | Interrupted {
  (recipe, fault) = (sighting.recipe, sighting.fault)
  trial = reproduce(interface, recipe, fault, perform)
  if trial.failure is some(failure) {
    untrimmed[(copy failure.operation(), copy fault)] = failure
  } else {
    @note_flake(Flake.of(recipe, sighting.results, trial.last_run, fault))
  }
}

// Keeps the first flake for each operation and fault, or the first that the operation itself
// caused.
internal fn Findings.note_flake(edit self, take flake: Flake) {
  key = (copy flake.recipe.last_operation(), copy flake.fault)
  if @flakes.get(key) is some(known) {
    if known.earlier_cause is none or flake.earlier_cause is not none { return }
  }

  @flakes[key] = flake
}
