// Failing recipes, and how they're trimmed.

import ./calls { Fault, Interrupted, Outcome }
import ./interfaces { Interface }
import ./recipes { Recipe, Seed, Source, gives }
import ./runs { run }

// A recipe whose last step has a fault. The steps before it passed, and gave `results`.
pub type Failure {
  pub readonly recipe: Recipe,
  pub readonly results: List<Text>,
  pub readonly fault: Fault,
} where results.size + 1 == recipe.steps.size

Failure is Equal

// Returns the name of the operation that's at fault.
pub fn Failure.operation(self) -> Str { @recipe.steps[@results.size].operation.name }

pub Failure is Shown {
  fn text(self) -> Text {
    listing = @recipe.listing(@results).replace("\n", "\n  ")
    "{@operation()} {@fault}:\n  {listing}"
  }
}

// Runs a recipe, and returns it as a Failure if it gets to its last step and has the fault there.
internal fn reproduce<Value: Copy + Owned + Shown, E: Copy>(
  interface: Interface<Value>,
  recipe: Recipe,
  fault: Fault,
  perform: concurrent fn(Str, [Value]) -> Outcome<Value> fails E,
) -> Failure? fails E | Interrupted {
  claim if succeeds and result is some(failure) {
    failure.recipe == recipe and failure.fault == fault
  }

  claim if succeeds and result is some(failure) { was_seen<Value>(failure) }

  rerun = run(interface, recipe, perform)
  :faulty(faults) = rerun.ending else return none
  if rerun.results.size + 1 != recipe.steps.size or not faults.has(fault) { return none }
  Failure { recipe, results: rerun.results, fault }
}

// Whether a run of this very recipe gave these results, and then had this fault.
spec fn was_seen<Value: Copy + Owned + Shown>(failure: Failure) -> Bool {
  any run<Value>(_, recipe) returned rerun {
    recipe == failure.recipe
      and rerun.results == failure.results
      and rerun.ending is :faulty(faults)
      and faults.has(failure.fault)
  }
}

// Shortens a failure until no step's result can be replaced by a seed or an earlier result.
internal fn trim<Value: Copy + Owned + Shown, E: Copy>(
  interface: Interface<Value>,
  failure: Failure,
  perform: concurrent fn(Str, [Value]) -> Outcome<Value> fails E,
) -> Failure fails E | Interrupted {
  claim if succeeds {
    result == failure or (is_shorter_form(result, failure) and was_seen<Value>(result))
  }

  var shortest = failure
  while drop_step(interface, shortest, perform) is some(shorter) {
    decreases shortest.recipe.steps.size

    shortest = shorter
  }

  shortest
}

spec fn is_shorter_form(shorter: Failure, failure: Failure) -> Bool {
  shorter.fault == failure.fault
    and shorter.operation() == failure.operation()
    and shorter.recipe.steps.size < failure.recipe.steps.size
}

fn drop_step<Value: Copy + Owned + Shown, E: Copy>(
  interface: Interface<Value>,
  failure: Failure,
  perform: concurrent fn(Str, [Value]) -> Outcome<Value> fails E,
) -> Failure? fails E | Interrupted {
  claim if succeeds and result is some(shorter) {
    is_shorter_form(shorter, failure) and was_seen<Value>(shorter)
  }

  seeds = interface.seeds.keys()

  // Late steps come first, since dropping one of those often frees many others.
  for gone in reverse 0..failure.recipe.steps.size - 1 {
    for substitute in substitutes(failure.recipe, gone, seeds) {
      candidate = failure.recipe.without(gone, substitute)
      if reproduce(interface, candidate, failure.fault, perform) is some(shorter) { return shorter }
    }
  }

  none
}

// Lists the seeds and earlier results that are of the same kind as a step's result.
fn substitutes(recipe: Recipe, gone: Size, seeds: [Seed]) -> List<Source> {
  require gone < recipe.steps.size
  claim every source in result {
    gives(source, recipe.steps[gone].operation.result, recipe.steps, gone)
  }

  kind = recipe.steps[gone].operation.result
  var sources = List<Source>()
  for seed in seeds {
    if seed.kind == kind { sources.push(:seed(Frozen.of(seed))) }
  }

  for at in 0..gone {
    if recipe.steps[at].operation.result == kind { sources.push(:result(at)) }
  }

  sources
}
