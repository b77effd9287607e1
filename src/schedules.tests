// Returns the percentage of the turns that the first of two operations gets.
fn share(first: Progress, second: Progress) -> Int {
  var rng = random.new(1), turns = 0
  for _ in 0..10_000 {
    if pick([0, 1], [first, second], edit rng) == 0 { turns += 1 }
  }

  (turns + 50) / 100
}

fn passed(times: Size) -> Progress { Progress { tally: Tally { passed: times } } }

test "an operation that has rarely succeeded is favored, and doesn't starve the other" {
  expect 74 <= share(Progress { tally: Tally { rejected: 1000 } }, passed(1000)) <= 76
  expect 49 <= share(passed(5), passed(5)) <= 51
}

test "an operation with nothing new to try loses its favor until it has" {
  var idle = Progress { idle_turns: 1000 }
  expect 49 <= share(idle, passed(1000)) <= 51
  idle.record(Attempt<Int>.rejected, Options {})
  expect 74 <= share(idle, passed(1000)) <= 76
}

test "only a candidate is picked" {
  var rng = random.new(each(0..10))
  expect pick([], [passed(0)], edit rng) is none
  expect pick([1], [passed(0), passed(9)], edit rng) == 1
}
