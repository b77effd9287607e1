// Supplies the values for a turn's arguments, without copying a seed each time.

import ./interfaces { Interface }
import ./pools { ValueId }

// A call needs its arguments side by side, so they can't be borrowed. `spares` has the copies of
// each seed that earlier calls have finished with.
internal type Stock<Value: Copy + Owned + Shown> {
  internal readonly interface: read Interface<Value>,
  spares: List<List<Value>>,
}
  claim @spares.size == @interface.seeds.size and every at, copies in @spares {
    every value in copies { identical(value, @interface.seeds.value_at(at)) }
  }

internal fn Stock.new(interface: Interface<Value>) -> Stock<Value> {
  Stock { interface, spares: List.filled(interface.seeds.size, List<Value>()) }
}

// Whether this is the very seed or result that has this id.
internal spec fn Stock.is_value_of(self, value: Value, id: ValueId, results: [Value]) -> Bool {
  match id {
    :seed(at) => at < @interface.seeds.size and identical(value, @interface.seeds.value_at(at))
    :result(at) => at < results.size and identical(value, results[at])
  }
}

internal fn Stock.lend(edit self, ids: [ValueId], results: [Value]) -> List<Value> {
  claim result.size == ids.size and every at, id in ids { @is_value_of(result[at], id, results) }

  var arguments = List<Value>()
  for id in ids {
    arguments.push(match id {
      :seed(at) => @spares[at].pop() else @interface.seeds.value_at(at)
      :result(at) => results[at]
    })
  }

  arguments
}

internal fn Stock.take_back(edit self, ids: [ValueId], take arguments: List<Value>) {
  proved require arguments.size == ids.size and every at, id in ids {
    if id is :seed(_) { @is_value_of(arguments[at], id, []) }
  }

  for position, value in take arguments {
    if ids[position] is :seed(at) { @spares[at].push(value) }
  }
}
