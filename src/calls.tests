import sim

import ../support/arithmetic { arithmetic, avoids, calculate, is_below }
import ../support/helpers { Offline }

test "a call passes only if it returns and every check holds" {
  var interface = arithmetic([])
  interface.add_check("small", is_below(_, 10))
  interface.add_check("lucky", avoids(_, 13))
  expect attempt(interface, "add", [1, 2], calculate) == :passed(Product { value: 3, text: "3" })
  expect attempt(interface, "add", [9, 2], calculate) == :faulty([:check("small")])
  expect attempt(interface, "add", [9, 4], calculate) == :faulty([:check("small"), :check("lucky")])
  expect attempt(interface, "halve", [3], calculate) == :rejected
  expect attempt(interface, "halve", [], calculate) == :faulty([:failed("no such call")])
}

test "a panic in the library is a fault" {
  sim.allow_panics(1)
  attempted = attempt(arithmetic([]), "invert", [0], (_, arguments) => :returned(1 / arguments[0]))
  expect attempted == :faulty([:panicked])
}

fn divides_twelve(call: Call<Int>) -> Bool { 12 % call.result == 0 }

test "a check that panics is broken" {
  sim.allow_panics(1)
  var interface = arithmetic([])
  interface.add_check("divides 12", divides_twelve)
  expect attempt(interface, "negate", [0], calculate) == :faulty([:check("divides 12")])
}

test "a failure of the maintainer's own function is passed on" {
  expect attempt(arithmetic([]), "negate", [1], (_, _) => fail Offline {}) fails Offline {}
}

test "a call that's canceled while it waits isn't blamed on the library" {
  interface = arithmetic([])
  expect tasks.limit_waits(1s, () => attempt(interface, "negate", [1], (_, _) => {
    _ = tasks.sleep(1h)
    :failed("gave up waiting")
  })) fails Interrupted { is_out_of_memory: false }
}
