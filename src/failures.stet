// Failing recipes, and how they're trimmed.

import json { Json }

import ./calls { Interrupted, Outcome }
import ./faults { Fault }
import ./interfaces { Interface }
import ./recipes { Recipe, Seed, Source, gives }
import ./repeats
import ./runs { Run, run }

// A recipe whose last step has a fault. The steps before it passed, and gave `results`.
pub type Failure {
  pub readonly recipe: Recipe,
  pub readonly results: List<Text>,
  pub readonly fault: Fault,
} where results.size + 1 == recipe.steps.size, "needs one result for each step but the last"

Failure is Equal
pub Failure is Json

internal fn Failure.of(
  take recipe: Recipe,
  take results: List<Text>,
  take fault: Fault,
) -> Failure {
  require results.size + 1 == recipe.steps.size

  Failure { recipe, results, fault }
}

// Returns the name of the operation that's at fault.
pub fn Failure.operation(self) -> Str { @recipe.steps[@results.size].operation.name }

pub Failure is Shown {
  fn text(self) -> Text {
    listing = @recipe.listing(@results).replace("\n", "\n  ")
    "{@operation()} {@fault}:\n  {listing}"
  }
}

// `unconfirmed` has each fault that a run had, apart from the failure's own, with the position of
// its step, and gives the results before it.
internal data Trial {
  failure: Failure?,
  last_run: Run,
  unconfirmed: Map<(Size, Fault), List<Text>>,
}

// Runs a recipe several times. It's a Failure if every run gets to its last step and has the fault
// there.
internal fn reproduce<Value: Copy + Owned + Shown, E: Copy>(
  interface: Interface<Value>,
  recipe: Recipe,
  fault: Fault,
  perform: concurrent fn(Str, [Value]) -> Outcome<Value> fails E,
) -> Trial fails E | Interrupted {
  claim if succeeds and result.failure is some(failure) {
    failure.recipe == recipe and failure.fault == fault
  }

  claim if succeeds and result.failure is some(failure) { was_seen<Value>(failure) }
  claim if succeeds and result.failure is none { was_ruled_out<Value>(recipe, fault) }

  var runs_left = repeats.for_failure(fault), unconfirmed = Map<(Size, Fault), List<Text>>()
  loop {
    rerun = run(interface, recipe, perform)
    faults = rerun.faults()
    for met in faults { unconfirmed[(rerun.results.size, met)] = rerun.results }
    if rerun.results.size + 1 != recipe.steps.size or not faults.has(fault) {
      return Trial { failure: none, last_run: rerun, unconfirmed }
    }

    runs_left -= 1
    if runs_left <= 0 {
      _ = unconfirmed.swap_remove((rerun.results.size, copy fault))
      failure = Failure { recipe, results: rerun.results, fault }
      return Trial { failure, last_run: rerun, unconfirmed }
    }
  }
}

// Whether a run of this very recipe gave these results, and then had this fault.
pub spec fn was_seen<Value: Copy + Owned + Shown>(failure: Failure) -> Bool {
  any run<Value>(_, recipe) returned rerun {
    recipe == failure.recipe
      and rerun.results == failure.results
      and rerun.ending is :faulty(faults)
      and faults.has(failure.fault)
  }
}

// Whether a run of this very recipe didn't have this fault at its last step.
spec fn was_ruled_out<Value: Copy + Owned + Shown>(recipe: Recipe, fault: Fault) -> Bool {
  any run<Value>(_, tried) returned rerun {
    tried == recipe
      and not (rerun.results.size + 1 == recipe.steps.size
        and rerun.ending is :faulty(faults)
        and faults.has(fault))
  }
}

// Whether each way to replace one step's result with a seed or an earlier result was tried, and
// lost the fault.
pub spec fn was_trimmed<Value: Copy + Owned + Shown>(
  interface: Interface<Value>,
  failure: Failure,
) -> Bool {
  every gone in 0..failure.recipe.steps.size - 1 { is_needed(interface, failure, gone) }
}

spec fn is_needed<Value: Copy + Owned + Shown>(
  interface: Interface<Value>,
  failure: Failure,
  gone: Int,
) -> Bool {
  every substitute: Source {
    if can_replace(substitute, failure.recipe, gone, interface.seeds.keys()) {
      was_tried<Value>(failure, gone, substitute)
    }
  }
}

spec fn can_replace(substitute: Source, recipe: Recipe, gone: Int, seeds: [Seed]) -> Bool {
  0 <= gone < recipe.steps.size
    and gives(substitute, recipe.steps[gone].operation.result, recipe.steps, gone)
    and if substitute is :seed(seed) { seeds.has(seed) }
}

spec fn was_tried<Value: Copy + Owned + Shown>(
  failure: Failure,
  gone: Int,
  substitute: Source,
) -> Bool {
  any Recipe.without(recipe, at, source) returned candidate {
    recipe == failure.recipe
      and at == gone
      and source == substitute
      and was_ruled_out<Value>(candidate, failure.fault)
  }
}

// Shortens a failure until no step's result can be replaced by a seed or an earlier result.
// `notice` gets each other fault that's met on the way, with a recipe that ends where it struck.
// Those have only been seen once.
internal fn trim<Value: Copy + Owned + Shown, E: Copy>(
  interface: Interface<Value>,
  failure: Failure,
  perform: concurrent fn(Str, [Value]) -> Outcome<Value> fails E,
  notice: fn(Failure) fails E | Interrupted,
) -> Failure fails E | Interrupted {
  claim if succeeds {
    result == failure or (is_shorter_form(result, failure) and was_seen<Value>(result))
  }

  claim if succeeds { was_trimmed(interface, result) }

  var shortest = failure
  while drop_step(interface, shortest, perform, notice) is some(shorter) {
    decreases shortest.recipe.steps.size

    shortest = shorter
  }

  shortest
}

spec fn is_shorter_form(shorter: Failure, failure: Failure) -> Bool {
  shorter.fault == failure.fault
    and shorter.operation() == failure.operation()
    and shorter.recipe.steps.size < failure.recipe.steps.size
}

fn drop_step<Value: Copy + Owned + Shown, E: Copy>(
  interface: Interface<Value>,
  failure: Failure,
  perform: concurrent fn(Str, [Value]) -> Outcome<Value> fails E,
  notice: fn(Failure) fails E | Interrupted,
) -> Failure? fails E | Interrupted {
  claim if succeeds and result is some(shorter) {
    is_shorter_form(shorter, failure) and was_seen<Value>(shorter)
  }

  claim if succeeds and result is none { was_trimmed(interface, failure) }

  seeds = interface.seeds.keys()

  // Late steps come first, since dropping one of those often frees many others.
  for gone in reverse 0..failure.recipe.steps.size - 1 {
    sources = substitutes(failure.recipe, gone, seeds)
    for at, substitute in sources {
      invariant every source in sources[..at] { was_tried<Value>(failure, gone, source) }

      candidate = failure.recipe.without(gone, substitute)
      trial = reproduce(interface, candidate, failure.fault, perform)
      for (struck, fault), results in trial.unconfirmed {
        step = candidate.steps[struck]
        notice(Failure {
          recipe: candidate.leading_to(step),
          results: candidate.needed_by(step.arguments).map(earlier => results[earlier]),
          fault,
        })
      }

      if trial.failure is some(shorter) { return shorter }
    }
  }

  none
}

// Lists the seeds and earlier results that are of the same kind as a step's result.
fn substitutes(recipe: Recipe, gone: Size, seeds: [Seed]) -> List<Source> {
  require gone < recipe.steps.size
  claim every source in result {
    gives(source, recipe.steps[gone].operation.result, recipe.steps, gone)
  }

  claim every source: Source {
    if can_replace(source, recipe, gone, seeds) { result.has(source) }
  }

  kind = recipe.steps[gone].operation.result
  var sources = List<Source>()
  for seed in seeds {
    if seed.kind == kind { sources.push(:seed(Frozen.of(seed))) }
  }

  for at in 0..gone {
    if recipe.steps[at].operation.result == kind { sources.push(:result(at)) }
  }

  sources
}
