// The values that the search can use as arguments, each with the recipe that made it.

import random { Rng }

import ./products { Product, as_recorded }
import ./recipes { Kind, Operation, Recipe, Seed, Source, Step, is_supplied }

// How often a call shares a value between its arguments, as remove(add(set, x), x) does. Separate
// draws from a large pool would almost never do that.
const sharing_chance = 0.25

// Names a value by its position among the seeds or the results. Unlike a Source, it's quick to hash
// however large a seed is.
internal type ValueId = seed(Size) | result(Size)

// A call, with the ids of its arguments.
internal data Draw { step: Step, ids: List<ValueId> }

// Whether these sources name the very values that have these ids.
internal spec fn stand_for(sources: [Source], ids: [ValueId], seeds: [Frozen<Seed>]) -> Bool {
  sources.size == ids.size and every position, id in ids {
    match id {
      :seed(at) => at < seeds.size and sources[position] == :seed(seeds[at])
      :result(at) => sources[position] == :result(at)
    }
  }
}

// The recipes share their steps in one history, which has only calls that passed. A value's own
// recipe is the part of the history that leads to it.
internal type Pool<Value: Owned> {
  internal readonly seeds: List<Frozen<Seed>>,
  internal readonly history: Recipe,
  internal readonly results: List<Value>,
  shelves: Map<Kind, Shelf>,

  // The arguments of each step in the history.
  argument_ids: List<List<ValueId>> = [],

  // Where each result's text is in its shelf's `by_text`, if its Product had one. A text may be too
  // large to keep twice.
  text_positions: List<Size?> = [],
}
  claim @results.size == @history.steps.size
  claim every kind, shelf in @shelves { shelf.holds_only(kind, @seeds, @history.steps) }

// The values of one kind, by the lengths of their shortest known recipes, and by their texts.
type Shelf { by_length: Map<Size, Set<ValueId>> = Map(), by_text: Map<Text, Shelved> = Map() }
type Shelved { id: ValueId, length: Size }

spec fn Shelf.has(self, id: ValueId) -> Bool {
  any _, ids in @by_length { ids.has(id) }
}

spec fn Shelf.holds_only(self, kind: Str, seeds: [Frozen<Seed>], steps: [Step]) -> Bool {
  every id: ValueId {
    if @has(id) { is_of_kind(id, kind, seeds, steps) }
  }
}

fn is_of_kind(id: ValueId, kind: Str, seeds: [Frozen<Seed>], steps: [Step]) -> Bool {
  match id {
    :seed(at) => at < seeds.size and seeds[at].kind == kind
    :result(at) => at < steps.size and steps[at].operation.result == kind
  }
}

// Returns the text's position in `by_text`, which never changes.
fn Shelf.add(edit self, id: ValueId, take text: Text, length: Size) -> Size {
  claim every other: ValueId {
    if @has(other) { other == id or (old self).has(other) }
  }

  known = @by_text.position(text)
  if known is some(at) { @remove(@by_text.value_at(at)) }
  @by_length.get_or_insert(length, Set()).add(id)
  @by_text[text] = Shelved { id, length }
  known else (@by_text.size - 1)
}

fn Shelf.remove(edit self, shelved: Shelved) {
  edit ids = @by_length.get(shelved.length) else panic("each value is shelved under its length")
  ids.swap_remove(shelved.id)
  if ids.is_empty() { _ = @by_length.swap_remove(shelved.length) }
}

fn Shelf.least_length(self) -> Size { @by_length.keys().min() else panic("no shelf is empty") }

// Draws a value whose recipe is shorter than `limit`, or else one of the shortest. Its length is
// drawn first, or the many long recipes would crowd out the seeds.
fn Shelf.draw(self, limit: Size, edit rng: Rng) -> Shelved {
  claim @has(result.id)

  length = rng.choice(@by_length.keys().filter(other => other < limit)) else @least_length()
  ids = @by_length.get(length) else panic("the length came from this shelf")
  Shelved { id: ids.key_at(rng.below(ids.size)), length }
}

internal fn Pool.new(seeds: [Seed]) -> Pool<Value> {
  claim every kind: Kind {
    result.has(kind) == any seed in seeds { seed.kind == kind }
  }

  claim result.seeds.size == seeds.size
    and every at, seed in seeds { result.seeds[at].value == seed }

  shared_seeds = seeds.map(seed => Frozen.of(seed))
  var shelves = Map<Kind, Shelf>()
  for at, seed in seeds {
    _ = shelves.get_or_insert(seed.kind, Shelf {}).add(:seed(at), seed.text, 0)
  }

  Pool { seeds: shared_seeds, history: Recipe.new(), results: [], shelves }
}

internal fn Pool.has(self, kind: Str) -> Bool { @shelves.has(kind) }

// Lists the kinds that an operation needs and the pool lacks, once each.
internal fn Pool.missing_kinds(self, operation: Operation) -> List<Kind> {
  claim every kind: Kind {
    result.has(kind) == (operation.arguments.has(kind) and not @has(kind))
  }

  Set.of(operation.arguments).into_list().filter(kind => not @has(kind))
}

// Keeps the result of a call that passed, if it's new for its kind. A shorter way to a known value
// takes the old way's place, which keeps later recipes short and leaves more room to extend them.
internal fn Pool.offer(edit self, take step: Step, ids: [ValueId], take product: Product<Value>) {
  proved require is_supplied(step, @history.steps, @history.steps.size)

  // A step is only ever kept beside its own result, and nothing that's kept is changed.
  claim identical((@history, @results), (old @history, old @results))
    or (@history.steps == old @history.steps + [old step]
      and identical(@results, old @results + [old product.value]))

  claim every kind: Kind {
    @has(kind) == ((old self).has(kind) or kind == old step.operation.result)
  }

  length = @length_of(step)
  has_text = product.text is not none
  text = as_recorded(take product.text)
  edit shelf = @shelves.get_or_insert(step.operation.result, Shelf {})
  if shelf.by_text.get(text) is some(known) and known.length <= length { return }

  position = shelf.add(:result(@results.size), text, length)
  @text_positions.push(if has_text { position } else { none })
  @history.push(step)
  @argument_ids.push(ids)
  @results.push(product.value)
}

// Returns the results of the earlier steps in a call's recipe, as a run would record them.
internal fn Pool.results_before(self, step: Step) -> List<Text> {
  @history.needed_by(step.arguments).map(at => as_recorded(@text_at(at)))
}

// Returns how a result prints, or none if it's too large to record.
internal fn Pool.text_at(self, at: Size) -> Str? {
  position = try @text_positions[at]
  @shelf(@history.steps[at].operation.result).by_text.key_at(position)
}

// Counts the steps in a call's recipe, unless an earlier result is too large to record. A test that
// couldn't see that one change would blame the wrong step.
internal fn Pool.recordable_length(self, step: Step) -> Size? {
  earlier = @history.needed_by(step.arguments)
  if earlier.any(at => @text_positions[at] is none) { none } else { earlier.size + 1 }
}

// Counts the steps in a call's recipe, including the call itself.
internal fn Pool.length_of(self, step: Step) -> Size { @history.needed_by(step.arguments).size + 1 }

// Draws the arguments for an operation whose kinds are all in the pool. It may be any call whose
// recipe fits in `max_length`, and is only longer if each argument is one of the shortest of its
// kind.
internal fn Pool.draw(self, operation: Operation, max_length: Size, edit rng: Rng) -> Draw {
  claim result.step.operation == operation and stand_for(result.step.arguments, result.ids, @seeds)
  claim is_supplied(result.step, @history.steps, @history.steps.size)

  var drawn = List<Shelved>()
  for done, kind in operation.arguments {
    invariant drawn.size == done and @are_of_kinds(drawn, operation.arguments)

    drawn.push(@shelf(kind).draw(max_length, edit rng))
  }

  // The arguments give way one by one, so the last keeps most of the room.
  var order = List.filled_by(drawn.size, at => at)
  rng.shuffle(edit order)
  for at in order {
    invariant drawn.size == operation.arguments.size and @are_of_kinds(drawn, operation.arguments)

    shelf = @shelf(operation.arguments[at])
    while drawn[at].length > shelf.least_length() and not @fits_length(drawn, max_length) {
      drawn[at] = shelf.draw(drawn[at].length, edit rng)
    }
  }

  var ids = drawn.map(shelved => shelved.id)
  if ids.size > 1 and rng.chance(sharing_chance) {
    at = rng.below(ids.size)
    related = @ingredients(ids[..at] + ids[at + 1..], operation.arguments[at])
    if not related.is_empty() { ids[at] = related[rng.below(related.size)] }
  }

  Draw { step: @step_of(operation, ids), ids }
}

spec fn Pool.are_of_kinds(self, drawn: [Shelved], kinds: [Kind]) -> Bool {
  every at, shelved in drawn {
    at < kinds.size and is_of_kind(shelved.id, kinds[at], @seeds, @history.steps)
  }
}

fn Pool.step_of(self, operation: Operation, ids: [ValueId]) -> Step {
  proved require ids.size == operation.arguments.size and every at, id in ids {
    is_of_kind(id, operation.arguments[at], @seeds, @history.steps)
  }

  claim result.operation == operation and stand_for(result.arguments, ids, @seeds)
  claim is_supplied(result, @history.steps, @history.steps.size)

  Step { operation, arguments: @sources_of(ids) }
}

fn Pool.sources_of(self, ids: [ValueId]) -> List<Source> {
  claim stand_for(result, ids, @seeds)

  ids.map(id => match id {
    :seed(at) => Source.seed(@seeds[at])
    :result(at) => :result(at)
  })
}

// Whether a call on these values fits. Their lengths can't be added up, since they may share steps.
fn Pool.fits_length(self, drawn: [Shelved], max_length: Size) -> Bool {
  @history.needed_by(@sources_of(drawn.map(shelved => shelved.id))).size < max_length
}

// Lists the values of one kind that are among these arguments, or went into making them.
fn Pool.ingredients(self, arguments: [ValueId], kind: Str) -> List<ValueId> {
  claim every id in result { is_of_kind(id, kind, @seeds, @history.steps) }

  earlier = @history.needed_by(@sources_of(arguments)).flat_map(at => @argument_ids[at])
  (arguments + earlier).filter(id => is_of_kind(id, kind, @seeds, @history.steps))
}

fn Pool.shelf(self, kind: Str) -> read Shelf {
  @shelves.get(kind) else panic("arguments are only drawn for an operation that can be supplied")
}
