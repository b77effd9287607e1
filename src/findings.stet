// The failures and flakes that a search has found so far.

import ./calls { Fault, Interrupted, Outcome }
import ./failures { Failure, reproduce, trim, was_seen, was_trimmed }
import ./interfaces { Interface }
import ./recipes { Recipe }
import ./reports { Flake }

// The keys are an operation's name and a fault.
internal type Findings {
  internal readonly failures: Map<(Text, Fault), Failure> = Map(),
  internal readonly flakes: Map<(Text, Fault?), Flake> = Map(),
}

internal fn Findings.new() -> Findings { Findings {} }

internal spec fn is_reportable<Value: Copy + Owned + Shown>(
  interface: Interface<Value>,
  failure: Failure,
) -> Bool {
  was_seen<Value>(failure) and was_trimmed(interface, failure)
}

// Whether each failure is one that was stored before, or was seen and trimmed since.
internal spec fn Findings.adds_only_reportable<Value: Copy + Owned + Shown>(
  self,
  interface: Interface<Value>,
  before: Findings,
) -> Bool {
  every key, failure in @failures {
    before.failures.get(key) == failure or is_reportable(interface, failure)
  }
}

// Whether an operation's fault has a recipe of at most this length.
internal fn Findings.has_as_short(self, operation: Str, fault: Fault, length: Size) -> Bool {
  @failures.get((copy operation, copy fault)) is some(known) and known.recipe.steps.size <= length
}

// Confirms and trims a recipe whose last step had this fault.
internal fn Findings.investigate<Value: Copy + Owned + Shown, E: Copy>(
  edit self,
  interface: Interface<Value>,
  take recipe: Recipe,
  fault: Fault,
  perform: concurrent fn(Str, [Value]) -> Outcome<Value> fails E,
) fails E | Interrupted {
  claim if succeeds { @adds_only_reportable(interface, old self) }

  if reproduce(interface, recipe, fault, perform) is some(failure) {
    @failures[(copy failure.operation(), copy fault)] = trim(interface, failure, perform)
  } else {
    @note_flake(Flake { recipe, fault })
  }
}

// Keeps the first flake for each operation and fault.
internal fn Findings.note_flake(edit self, take flake: Flake) {
  step = flake.recipe.steps.last() else panic("a flake ends with the step that varied")
  key = (copy step.operation.name, copy flake.fault)
  if not @flakes.has(key) { @flakes[key] = flake }
}
