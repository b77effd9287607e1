// Runs a recipe from its seeds.

import ./calls { Fault, Interrupted, Outcome, attempt }
import ./interfaces { Interface }
import ./recipes { Recipe }

internal type Ending = passed | rejected | faulty(List<Fault>)

// There's a result for each step that passed. If the run ended early, it was at the next step.
internal data Run { results: List<Text>, ending: Ending }

// The interface has to have the recipe's seeds.
internal fn run<Value: Copy + Owned + Shown, E: Copy>(
  interface: Interface<Value>,
  recipe: Recipe,
  perform: concurrent fn(Str, [Value]) -> Outcome<Value> fails E,
) -> Run fails E | Interrupted {
  // Nothing is called after a call that was rejected or failed.
  claim before attempt {
    every attempt<Value> returned earlier { earlier is :passed(_) }
  }

  claim if succeeds { result.results.size <= recipe.steps.size }
  claim if succeeds {
    (result.ending is :passed) == (result.results.size == recipe.steps.size)
  }

  var values = List<Value>(), results = List<Text>()
  for step in recipe.steps {
    match take attempt(
      interface,
      step.operation.name,
      interface.arguments_of(step, values),
      perform,
    ) {
      :passed(product) => {
        values.push(product.value)
        results.push(product.text)
      }
      :rejected => return Run { results, ending: :rejected }
      :faulty(faults) => return Run { results, ending: :faulty(faults) }
    }
  }

  Run { results, ending: :passed }
}
