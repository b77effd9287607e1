// A small library with one bug, whose suite the tests recheck after they change it.

import discoverer { Interface, Outcome, Report }

pub const all_operations: List<Text> = ["double", "square", "next", "join", "invert"]

pub fn describe(without: [Str] = []) -> Interface<Int> {
  var interface = Interface<Int>.new()
  interface.add_seeds("number", [2])
  if not without.has("double") { interface.add_operation("double", ["number"], "even") }
  if not without.has("square") { interface.add_operation("square", ["number"], "area") }
  if not without.has("next") { interface.add_operation("next", ["even"], "odd") }
  interface.add_operation("join", ["even", "area"], "total")
  interface.add_operation("invert", ["odd"], "ratio")
  interface
}

pub fn original(operation: Str, arguments: [Int]) -> Outcome<Int> {
  :returned(match (operation, arguments) {
    ("double", [number]) => 2 * number
    ("square", [number]) => number * number
    ("next", [even]) => even + 1
    ("join", [even, area]) => even + area
    ("invert", [odd]) => 100 / (odd - 5)
    else => return :failed("no such call")
  })
}

// The search meets the panic once, and confirms it ten times.
pub const search_panics = 11

pub fn search() -> Report {
  discoverer.discover(describe(), original, discoverer.Options { turns: 100 })
}
