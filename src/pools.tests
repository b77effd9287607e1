import ./recipes { step_of }

fn product(value: Int) -> Product<Int> { Product { value, text: "{value}" } }

// Offers a call and its result. These pools have at most one seed.
fn offer_call(edit pool: Pool<Int>, step: Step, value: Int) {
  ids = step.arguments.map(source => if source is :result(at) {
    ValueId.result(at)
  } else {
    :seed(0)
  })

  pool.offer(step, ids, product(value))
}

// Returns a pool of the numbers from 1 to `top`, each made by adding 1 to the one before.
fn counted_to(top: Int) -> Pool<Int> {
  var pool = Pool<Int>.new([Seed { kind: "number", text: "1" }])
  offer_call(edit pool, step_of("add 1 1"), 2)
  for number in 3..=top {
    offer_call(edit pool, step_of("add v{number - 3} 1"), number)
  }

  pool
}

test "a known value is only kept again by a shorter recipe" {
  var pool = counted_to(4)
  offer_call(edit pool, step_of("halve v0"), 1)
  offer_call(edit pool, step_of("add 1 v0"), 3)
  expect pool.results == [2, 3, 4]

  offer_call(edit pool, step_of("add v0 v0"), 4)
  expect pool.results == [2, 3, 4, 4]

  // The longer way to 4 is no longer drawn.
  var rng = random.new(1)
  for _ in 0..100 {
    expect pool.draw(step_of("negate 1").operation, 9, edit rng).step != step_of("negate v2")
  }
}

test "a value of another kind is new, even if it prints alike" {
  var pool = counted_to(2)
  expect not pool.has("index")
  operation = Operation { name: "start", arguments: [], result: "index" }
  pool.offer(Step { operation, arguments: [] }, [], product(1))
  expect pool.has("index") and pool.results == [2, 1]
}

test "draws reach every length up to the limit, and none beyond it" {
  pool = counted_to(20)
  var rng = random.new(1), lengths = Set<Size>()
  for _ in 0..200 {
    lengths.add(pool.length_of(pool.draw(step_of("add 1 1").operation, 5, edit rng).step))
  }

  expect lengths.keys().sorted() == [1, 2, 3, 4, 5]
}

test "the limit gives way to an argument that has no shorter recipe" {
  var pool = Pool<Int>.new([]), rng = random.new(each(0..10))
  offer_call(edit pool, step_of("one"), 1)
  offer_call(edit pool, step_of("negate v0"), -1)
  expect pool.draw(step_of("add 1 1").operation, 1, edit rng).step == step_of("add v0 v0")
}

type Limit = Int where 0 <= it <= 8

// Builds a pool with no seeds, in which each step adds two earlier results, or starts afresh.
fn tangled(pairs: [(u8, u8)]) -> Pool<Int> {
  var pool = Pool<Int>.new([])
  offer_call(edit pool, step_of("start"), 0)
  for at, (left, right) in pairs {
    line = if left % 4 == 3 { "start" } else { "add v{left % (at + 1)} v{right % (at + 1)}" }
    offer_call(edit pool, step_of(line), at + 1)
  }

  pool
}

test "every call whose recipe fits is drawn, and a longer one has only the shortest arguments" (
  pairs: [(u8, u8); 5],
  max_length: Limit,
) {
  pool = tangled(pairs)
  var expected = Set<Step>(), allowed = Set<Step>()
  for left in 0..pool.results.size {
    for right in 0..pool.results.size {
      step = step_of("add v{left} v{right}")
      if pool.history.leading_to(step).steps.size <= max_length { expected.add(step) }
      if [left, right].all(at => pool.history.steps[at].arguments.is_empty()) { allowed.add(step) }
    }
  }

  allowed.add_all(expected)
  var rng = random.new(1), drawn = Set<Step>(), draws = 0
  while draws < 200 or (draws < 5000 and not drawn.has_all(expected)) {
    drawn.add(pool.draw(step_of("add 1 1").operation, max_length, edit rng).step)
    draws += 1
  }

  expect expected.difference(drawn).map(step => "{step}") == []
  expect drawn.difference(allowed).map(step => "{step}") == []
}
