// Supplies the values for a turn's arguments, without copying a seed each time.

import ./interfaces { Interface }
import ./pools { Pick }

// A call needs its arguments side by side, so they can't be borrowed. `spares` has the copies of
// each seed that earlier calls have finished with.
internal type Stock<Value: Copy + Owned + Shown> {
  internal readonly interface: read Interface<Value>,
  spares: List<List<Value>>,
}
  claim @spares.size == @interface.seeds.size and every at, copies in @spares {
    every value in copies { identical(value, @interface.seeds.value_at(at)) }
  }

internal fn Stock.new(interface: Interface<Value>) -> Stock<Value> {
  Stock { interface, spares: List.filled(interface.seeds.size, List<Value>()) }
}

// Whether this is the very seed or result that was picked.
internal spec fn Stock.is_picked(self, value: Value, pick: Pick, results: [Value]) -> Bool {
  match pick {
    :seed(at) => at < @interface.seeds.size and identical(value, @interface.seeds.value_at(at))
    :result(at) => at < results.size and identical(value, results[at])
  }
}

internal fn Stock.lend(edit self, picks: [Pick], results: [Value]) -> List<Value> {
  claim result.size == picks.size
    and every at, pick in picks { @is_picked(result[at], pick, results) }

  var arguments = List<Value>()
  for pick in picks {
    arguments.push(match pick {
      :seed(at) => @spares[at].pop() else @interface.seeds.value_at(at)
      :result(at) => results[at]
    })
  }

  arguments
}

internal fn Stock.take_back(edit self, picks: [Pick], take arguments: List<Value>) {
  proved require arguments.size == picks.size and every at, pick in picks {
    if pick is :seed(_) { @is_picked(arguments[at], pick, []) }
  }

  for position, value in take arguments {
    if picks[position] is :seed(at) { @spares[at].push(value) }
  }
}
