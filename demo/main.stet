// Explores the library in spans.stet, and prints what it finds.

import discoverer { Call, Interface, Outcome, RegressionTest }
import json

import ./spans { Span }

type Value = number(Int) | flag(Bool) | text(Text) | span(Span) | set(List<Span>)

// This is optional, and only makes recipes easier to read.
pub Value is Shown {
  fn text(self) -> Text {
    match self {
      :number(number) => "{number}"
      :flag(flag) => "{flag}"
      :text(text) => text
      :span(span) => "{span}"
      :set(set) => "{set}"
    }
  }
}

fn describe() -> Interface<Value> {
  var interface = Interface<Value>.new()
  interface.add_operation("empty", [], "set")
  interface.add_operation("span", ["number", "number"], "span")
  interface.add_operation("insert", ["set", "span"], "set")
  interface.add_operation("has", ["set", "number"], "flag")
  interface.add_operation("widest_gap", ["set"], "number")
  interface.add_operation("parse_span", ["text"], "span")
  interface.add_seeds("number", [:number(0), :number(1), :number(5), :number(9)])
  interface.add_check("inserting loses nothing", loses_nothing)
  interface
}

fn loses_nothing(call: Call<Value>) -> Bool {
  ("insert", [:set(before), :span(added)], :set(after)) =
    (call.operation, call.arguments, call.result) else return true
  (before + [added]).all(
    part => after.any(whole => whole.start <= part.start and part.end <= whole.end)
  )
}

fn perform(operation: Str, arguments: [Value]) -> Outcome<Value> {
  :returned(match (operation, arguments) {
    ("empty", []) => :set([])
    ("span", [:number(start), :number(end)]) => :span(spans.span(start, end) else return :rejected)
    ("insert", [:set(set), :span(span)]) => :set(spans.insert(set, span))
    ("has", [:set(set), :number(number)]) => :flag(spans.has(set, number))
    ("widest_gap", [:set(set)]) => :number(spans.widest_gap(set))
    ("parse_span", [:text(text)]) => :span(spans.parse_span(text) else return :rejected)
    else => return :failed("perform has no case for this call")
  })
}

fn main() {
  interface = describe()
  report = discoverer.discover(interface, perform)
  Console.print("{report}")

  // A real project would save this text in a file, and verify it after each change.
  saved = json.encode(report.tests)
  for recorded in json.decode<List<RegressionTest>>(saved) {
    discoverer.verify(interface, perform, recorded)
  }

  if report.tests.last() is some(recorded) {
    Console.print("\nThey all pass. Here is one:\n{recorded}")
  }
}
