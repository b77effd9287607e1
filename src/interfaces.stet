// The maintainer's description of a library: its operations, seed values and checks.

import tasks

import ./quoting { legible_seed, quoted }
import ./recipes { Operation, Seed, Step }

// A call that returned, as a check sees it.
pub data Call<Value: Copy + Owned + Shown> {
  operation: Str,
  arguments: [Value],
  result: read Value,
}

internal data Check<Value: Copy + Owned + Shown> { name: Text, holds: fn(Call<Value>) -> Bool }

// A Value is usually a variant with a case for each kind. Values are compared and recorded by how
// they print, so that they can hold floats, Maps and types that have no `==`.
pub type Interface<Value: Copy + Owned + Shown> {
  internal readonly operations: Map<Text, Operation> = Map(),
  internal readonly seeds: Map<Seed, Value> = Map(),
  internal readonly checks: List<Check<Value>> = [],
  internal readonly limits: tasks.Limits,
}
  claim every name, operation in @operations { operation.name == name }

// Reports and saved tests refer to these by name or by text, so a second one would be ambiguous.
pub type Duplicate = operation(Text) | seed(Seed) | check(Text)

pub Duplicate is Shown {
  fn text(self) -> Text {
    match self {
      :operation(name) => "two operations are named \"{name}\""
      :seed(seed) => "two seeds of kind \"{seed.kind}\" print as {legible_seed(seed.text)}"
      :check(name) => "two checks are named {quoted(name)}"
    }
  }
}

pub const default_limits = tasks.Limits { cpu: :total(1s), memory: 256 << 20 }

// The limits apply to each call and to each check, and stop one that runs away. One that isn't set
// keeps its default. To lift one, pass `cpu: :total(forever)` or `memory: Int.max_value()`.
pub fn Interface.new(limits: tasks.Limits = default_limits) -> Interface<Value> {
  unset = tasks.Limits {}
  cpu = if limits.cpu == unset.cpu { default_limits.cpu } else { limits.cpu }
  memory = if limits.memory == unset.memory { default_limits.memory } else { limits.memory }
  Interface { limits: tasks.Limits { ..limits, cpu, memory } }
}

// Lists an operation, with the kinds of its arguments and of its result.
pub fn Interface.add_operation(edit self, name: Str, arguments: [Str], result: Str)
    fails Duplicate {
  if @operations.has(name) { fail :operation(name) }
  @operations[name] = Operation { name, arguments: arguments.map(kind => copy kind), result }
}

// Adds values of one kind for the search to start from. If it fails, it adds none of them.
pub fn Interface.add_seeds(edit self, kind: Str, values: [Value]) fails Duplicate {
  var added = Map<Seed, Value>()
  for value in values {
    seed = Seed { kind, text: "{value}" }
    if @seeds.has(seed) or added.has(seed) { fail :seed(seed) }
    added[seed] = value
  }

  for seed, value in added { @seeds[seed] = value }
}

// Adds a check that has to hold for every call that returns, of any operation. So it should return
// true for a call that it has nothing to say about.
pub fn Interface.add_check(edit self, name: Str, take holds: fn(Call<Value>) -> Bool)
    fails Duplicate {
  if @has_check(name) { fail :check(name) }
  @checks.push(Check { name, holds })
}

internal fn Interface.has_check(self, name: Str) -> Bool {
  @checks.any(check => check.name == name)
}

// Whether these are the very seeds and earlier results that a step names, in its order.
pub spec fn Interface.are_named_by(self, arguments: [Value], step: Step, results: [Value]) -> Bool {
  arguments.size == step.arguments.size and every at, source in step.arguments {
    match source {
      :seed(seed) => @seeds.has(seed) and identical(arguments[at], @seeds[seed])
      :result(earlier) => earlier < results.size and identical(arguments[at], results[earlier])
    }
  }
}

// Looks up a step's arguments among the seeds and the results of the steps before it.
internal fn Interface.arguments_of(self, step: Step, results: [Value]) -> List<Value> {
  claim @are_named_by(result, step, results)

  step.arguments.map(source => match source {
    :seed(seed) => @seeds.get(seed) else panic("a recipe is only run if its seeds are listed")
    :result(at) => results[at]
  })
}
