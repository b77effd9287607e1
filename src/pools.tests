import ./arithmetic { step_of }

fn product(value: Int) -> Product<Int> { Product { value, text: "{value}" } }

// Returns a pool of the numbers from 1 to `top`, each made by adding 1 to the one before.
fn counted_to(top: Int) -> Pool<Int> {
  var pool = Pool<Int>.new([Seed { kind: "number", text: "1" }])
  pool.offer(step_of("add 1 1"), product(2))
  for number in 3..=top { pool.offer(step_of("add v{number - 3} 1"), product(number)) }
  pool
}

test "a known value is only kept again by a shorter recipe" {
  var pool = counted_to(4)
  pool.offer(step_of("halve v0"), product(1))
  pool.offer(step_of("add 1 v0"), product(3))
  expect pool.results == [2, 3, 4]

  pool.offer(step_of("add v0 v0"), product(4))
  expect pool.results == [2, 3, 4, 4]

  // The longer way to 4 is no longer drawn.
  var rng = random.new(1)
  for _ in 0..100 {
    expect pool.draw(step_of("negate 1").operation, 9, edit rng) != step_of("negate v2")
  }
}

test "a value of another kind is new, even if it prints alike" {
  var pool = counted_to(2)
  expect not pool.has("index")
  operation = Operation { name: "start", arguments: [], result: "index" }
  pool.offer(Step { operation, arguments: [] }, product(1))
  expect pool.has("index") and pool.results == [2, 1]
}

test "draws reach every length up to the limit, and none beyond it" {
  pool = counted_to(20)
  var rng = random.new(1), lengths = Set<Size>()
  for _ in 0..200 {
    lengths.add(pool.length_of(pool.draw(step_of("add 1 1").operation, 5, edit rng)))
  }

  expect lengths.keys().sorted() == [1, 2, 3, 4, 5]
}

test "the limit gives way to an argument that has no shorter recipe" {
  var pool = Pool<Int>.new([]), rng = random.new(each(0..10))
  pool.offer(step_of("one"), product(1))
  pool.offer(step_of("negate v0"), product(-1))
  expect pool.draw(step_of("add 1 1").operation, 1, edit rng) == step_of("add v0 v0")
}
