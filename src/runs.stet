// Runs a recipe from its seeds.

import ./calls { Interrupted, Outcome, attempt }
import ./faults { Fault }
import ./interfaces { Interface }
import ./products { Product, as_recorded, unrecorded_text }
import ./recipes { Recipe }

pub type Ending = passed | rejected | faulty(List<Fault>)

// There's a result for each step that passed. If the run ended early, it was at the next step.
pub data Run { results: List<Text>, ending: Ending }

internal fn Run.faults(self) -> List<Fault> {
  if @ending is :faulty(faults) { faults } else { [] }
}

// Returns the position of the first step that didn't give these results, or of the one after them.
internal fn Run.departure_from(self, recorded: [Text]) -> Size {
  for at, text in recorded {
    if @results.get(at) != text { return at }
  }

  recorded.size
}

// The interface has to have the recipe's seeds.
internal fn run<Value: Copy + Owned + Shown, E: Copy>(
  interface: Interface<Value>,
  recipe: Recipe,
  perform: concurrent fn(Str, [Value]) -> Outcome<Value> fails E,
) -> Run fails E | Interrupted {
  // Nothing is called after a call that was rejected or failed.
  claim before attempt {
    every attempt<Value> returned earlier { earlier is :passed(_) }
  }

  // The calls are the recipe's steps, in order, and each gets the values that its step names.
  claim before attempt<Value>(_, operation, arguments) {
    recipe.steps.get(attempt.calls.size) is some(step)
      and operation == step.operation.name
      and interface.are_named_by(arguments, step, products<Value>().map(product => product.value))
  }

  // The run says just what those calls did.
  claim if succeeds {
    result.results == products<Value>().map(product => product.text else unrecorded_text)
  }

  claim if succeeds {
    match result.ending {
      :passed => attempt.calls.size == recipe.steps.size
      :rejected => last attempt<Value> returned :rejected
      :faulty(faults) => last attempt<Value> returned :faulty(seen) and seen == faults
    }
  }

  claim if succeeds { result.results.size <= recipe.steps.size }
  claim if succeeds {
    (result.ending is :passed) == (result.results.size == recipe.steps.size)
  }

  var values = List<Value>(), results = List<Text>()
  for step in recipe.steps {
    invariant identical(values, products<Value>().map(product => product.value))
    invariant results == products<Value>().map(product => product.text else unrecorded_text)

    match take attempt(
      interface,
      step.operation.name,
      interface.arguments_of(step, values),
      perform,
    ) {
      :passed(product) => {
        values.push(product.value)
        results.push(as_recorded(product.text))
      }
      :rejected => return Run { results, ending: :rejected }
      :faulty(faults) => return Run { results, ending: :faulty(faults) }
    }
  }

  Run { results, ending: :passed }
}

// What the calls that have passed so far gave, in order.
spec fn products<Value: Copy + Owned + Shown>() -> [Product<Value>] {
  attempt<Value>.calls.filter_map(call => if call.result is some(:passed(product)) {
    product
  } else {
    none
  })
}
