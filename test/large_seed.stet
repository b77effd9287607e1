// Searches with a seed of 10 MB, to catch work for each call that grows with a seed's size.

import discoverer { Interface, Options, Outcome }
import tasks

type Value = number(Int) | text(Text)

fn byte_at(_operation: Str, arguments: [Value]) -> Outcome<Value> {
  [:text(text), :number(at)] = arguments else return :failed("no such call")
  :returned(:number(text[at]))
}

fn with_seeds(documents: Size) -> Interface<Value> {
  var interface = Interface<Value>.new()
  interface.add_seeds("document", List.filled_by(documents, n => {
    Value.text("abcdefghi ".repeat(1_000_000 - n))
  }))

  interface.add_seeds("number", List.filled_by(20_000, n => Value.number(n)))
  interface
}

// Copying the seed once for each of the 10,000 calls would take about twice this long.
const few_seconds = tasks.Limits { cpu: :total(4s) }

fn reads_bytes_quickly() -> Bool {
  var interface = with_seeds(1)
  interface.add_operation("byte_at", ["document", "number"], "byte")
  report = tasks.isolated(few_seconds, f: () => discoverer.discover(interface, byte_at))
  Console.print("{report}")
  "{report}" == "byte_at: 9996 passed, 0 rejected, 0 failed\n20 regression tests"
}

fn mix(arguments: [Value], rejects: Bool) -> Outcome<Value> {
  sum = arguments.sum(value => if value is :number(number) { number } else { 1 })
  if rejects and sum % 2 == 0 { :rejected } else { :returned(:number(sum % 1_000_003)) }
}

// Tries the other ways in which a turn can meet a large seed: one of several, twice in a call, in
// the recipe of an argument, and in a call that's rejected.
fn is_quick_every_way() -> Bool {
  shapes: List<List<Str>> = [["number", "document"], ["document", "number", "document"]]
  var is_quick = true
  for kinds in shapes {
    for (documents, result, rejects) in [
      (3, "sum", false),
      (1, "number", false),
      (1, "sum", true),
    ] {
      var interface = with_seeds(documents)
      interface.add_operation("mix", kinds, result)

      // Running a test again does still cost a copy of each seed.
      options = Options { tests_per_operation: 1, rejections_per_operation: 1 }
      _ = tasks.isolated(few_seconds, f: () => {
        discoverer.discover(interface, (_, arguments) => mix(arguments, rejects), options)
      }) catch tasks.StopReport(_) {
        Console.print("slow: {kinds} to {result}, with {documents} documents, rejects: {rejects}")
        is_quick = false
      }
    }
  }

  is_quick
}

fn main() -> u8 {
  if is_quick_every_way() and reads_bytes_quickly() { 0 } else { 1 }
}
