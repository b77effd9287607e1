// A small library that the tests explore.

import discoverer { Call, Interface, Outcome }

pub fn arithmetic(seeds: [Int]) -> Interface<Int> {
  var interface = Interface<Int>.new()
  interface.add_operation("add", ["number", "number"], "number")
  interface.add_operation("negate", ["number"], "number")
  interface.add_operation("halve", ["number"], "number")
  interface.add_seeds("number", seeds)
  interface
}

pub fn calculate(operation: Str, arguments: [Int]) -> Outcome<Int> {
  match (operation, arguments) {
    ("add", [a, b]) => :returned(a + b)
    ("negate", [a]) => :returned(-a)
    ("halve", [a]) => if a % 2 == 0 { :returned(a / 2) } else { :rejected }
    else => :failed("no such call")
  }
}

pub fn is_below(call: Call<Int>, limit: Int) -> Bool { call.result < limit }
pub fn avoids(call: Call<Int>, number: Int) -> Bool { call.result != number }
