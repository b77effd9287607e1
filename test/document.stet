// Searches with a seed of 10 MB, to catch work for each call that grows with a seed's size.

import discoverer { Interface, Outcome }
import tasks

type Value = number(Int) | text(Text)

fn byte_at(_operation: Str, arguments: [Value]) -> Outcome<Value> {
  [:text(text), :number(at)] = arguments else return :failed("no such call")
  :returned(:number(text[at]))
}

fn with_seeds(documents: Size) -> Interface<Value> {
  var interface = Interface<Value>.new()
  interface.add_seeds("document", List.filled_by(documents, n => {
    Value.text("abcdefghi ".repeat(1_000_000 - n))
  }))

  interface.add_seeds("number", List.filled_by(20_000, n => Value.number(n)))
  interface
}

// Copying the seed once for each of the 10,000 calls would take about twice this long.
const few_seconds = tasks.Limits { cpu: :total(4s) }

fn reads_bytes_quickly() -> Bool {
  var interface = with_seeds(1)
  interface.add_operation("byte_at", ["document", "number"], "byte")
  report = tasks.isolated(few_seconds, f: () => discoverer.discover(interface, byte_at))
  Console.print("{report}")
  "{report}" == "byte_at: 9996 passed, 0 rejected, 0 failed\n20 regression tests"
}

fn main() -> u8 {
  if reads_bytes_quickly() { 0 } else { 1 }
}
