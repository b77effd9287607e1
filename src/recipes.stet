// Recipes are sequences of calls. They hold names and no values, so they can be saved, and run
// again on a later version of the library.

import json { Json }

import ./quoting { legible, legible_seed }

// A name for the values that can stand in for one another, such as "date" or "day count".
pub type Kind = Text

pub data Operation { name: Text, arguments: List<Kind>, result: Kind }

// Names a seed by how it prints, so that a saved recipe outlasts a change to the order of seeds.
pub data Seed { kind: Kind, text: Text }

// Where an argument comes from. A result is named by the position of its step, counting from 0.
// A seed is shared, since it may be a whole document that thousands of calls name.
pub type Source = seed(Frozen<Seed>) | result(Size)

pub data Step { operation: Operation, arguments: List<Source> }

pub type Recipe { pub readonly steps: List<Step> }
  // Every argument is a seed or the result of an earlier call, and is of the right kind.
  claim every at, step in @steps { is_supplied(step, @steps, at) }

Recipe is Equal
pub Source is Json
pub Step is Json
pub Recipe is Json

// Whether the seeds and the first `count` steps give a step all the arguments that it asks for.
pub spec fn is_supplied(step: Step, steps: [Step], count: Int) -> Bool {
  step.arguments.size == step.operation.arguments.size and every at, source in step.arguments {
    gives(source, step.operation.arguments[at], steps, count)
  }
}

pub spec fn gives(source: Source, kind: Str, steps: [Step], count: Int) -> Bool {
  match source {
    :seed(seed) => seed.kind == kind
    :result(at) => at < count and at < steps.size and steps[at].operation.result == kind
  }
}

internal fn Recipe.new() -> Recipe { Recipe { steps: [] } }

internal fn Recipe.push(edit self, take step: Step) {
  proved require is_supplied(step, @steps, @steps.size)
  claim @steps == old @steps + [old step]

  @steps.push(step)
}

internal fn Recipe.first_steps(self, count: Size) -> Recipe { Recipe { steps: @steps[..count] } }

internal fn Recipe.last_operation(self) -> Str { @steps[@steps.size - 1].operation.name }

internal fn Recipe.calls_any(self, operations: Set<Text>) -> Bool {
  @steps.any(step => operations.has(step.operation.name))
}

// Returns the positions of the steps that it takes to make these arguments, in order.
internal fn Recipe.needed_by(self, arguments: [Source]) -> List<Size> {
  claim result.size <= @steps.size

  var needed = Set.of(positions_in(arguments)), visited = 0
  while visited < needed.size {
    invariant every at in 0..visited { needed.key_at(at) < @steps.size }

    needed.extend(positions_in(@steps[needed.key_at(visited)].arguments))
    visited += 1
  }

  proof pigeonhole_in_range(needed.keys(), at => at, 0, @steps.size)
  needed.into_list().sorted()
}

// Returns a recipe of the steps that `last` depends on, and then `last` itself.
internal fn Recipe.leading_to(self, last: Step) -> Recipe {
  proved require is_supplied(last, @steps, @steps.size)
  claim result.steps.last()?.operation == last.operation
  claim result.steps.size <= @steps.size + 1

  var recipe = Recipe.new(), positions = Map<Size, Size>()
  for at in @needed_by(last.arguments) {
    invariant are_moved(positions, @steps, recipe.steps)

    recipe.push(@steps[at].renumbered(positions))
    positions[at] = recipe.steps.size - 1
  }

  recipe.push(last.renumbered(positions))
  recipe
}

spec fn are_moved(positions: Map<Size, Size>, before: [Step], after: [Step]) -> Bool {
  every from, to in positions {
    from < before.size and to < after.size and after[to].operation == before[from].operation
  }
}

// Returns the recipe without one step, whose result is replaced by `substitute` wherever it's used.
// Any other step that the last one then has no need of goes too.
internal fn Recipe.without(self, gone: Size, substitute: Source) -> Recipe {
  proved require gone < @steps.size - 1
  proved require gives(substitute, @steps[gone].operation.result, @steps, gone)
  claim 0 < result.steps.size < @steps.size
  claim result.steps.last()?.operation == @steps.last()?.operation

  var rest = Recipe { steps: @steps[..gone] }
  for at in gone + 1..@steps.size - 1 {
    invariant rest.steps.size == at - 1
    invariant every to, step in rest.steps {
      step.operation == @steps[if to < gone { to } else { to + 1 }].operation
    }

    rest.push(@steps[at].bypassing(gone, substitute))
  }

  rest.leading_to(@steps[@steps.size - 1].bypassing(gone, substitute))
}

fn Step.bypassing(self, gone: Size, substitute: Source) -> Step {
  arguments = @arguments.map(source => match source {
    :result(at) if at == gone => substitute
    :result(at) if at > gone => :result(at - 1)
    :result(_) | :seed(_) => source
  })

  Step { operation: @operation, arguments }
}

fn positions_in(arguments: [Source]) -> List<Size> {
  arguments.filter_map(source => if source is :result(at) { at } else { none })
}

fn Step.renumbered(self, positions: Map<Size, Size>) -> Step {
  arguments = @arguments.map(source => match source {
    :seed(_) => source
    :result(at) => :result(positions.get(at) else panic("a step's inputs are moved before it is"))
  })

  Step { operation: @operation, arguments }
}

pub Source is Shown {
  fn text(self) -> Text {
    match self {
      :seed(seed) => legible_seed(seed.text)
      :result(at) => "v{at}"
    }
  }
}

pub Step is Shown {
  fn text(self) -> Text {
    "{@operation.name}({@arguments.map(source => "{source}").join(", ")})"
  }
}

// Writes a line for each step, with its result if `results` reaches that far.
internal fn Recipe.listing(self, results: [Text]) -> Text {
  var lines = List<Text>()
  for at, step in @steps {
    comment = if results.get(at) is some(text) { "  // {legible(text)}" } else { "" }
    lines.push("v{at} = {step}{comment}")
  }

  lines.join("\n")
}

pub Recipe is Shown {
  fn text(self) -> Text { @listing([]) }
}
