// Sets one of an interface's limits at a time, to see that the other still stops a runaway unless
// it's lifted too.

import discoverer { Fault, Interface, Options, Outcome }
import tasks

import ../support/helpers { spin }

fn perform(operation: Str, arguments: [Int]) -> Outcome<Int> {
  number = arguments[0]
  :returned(if operation == "spin" { spin(number) } else { List.filled(64 << 20, number).sum() })
}

fn faults_of(operation: Str, limits: tasks.Limits) -> List<Fault> {
  var interface = Interface<Int>.new(limits)
  interface.add_operation(operation, ["number"], "answer")
  interface.add_seeds("number", [2])
  report = discoverer.discover(interface, perform, Options { tests_per_operation: 0 })
  Console.print("{report}")
  report.failures.map(failure => failure.fault)
}

fn main() -> u8 {
  is_right = faults_of("spin", tasks.Limits { memory: 1 << 30 }) == [:out_of_time]
    and faults_of("fill", tasks.Limits { cpu: :total(5s) }) == [:out_of_memory]
    and faults_of("fill", tasks.Limits { cpu: :total(forever), memory: Int.max_value() }).is_empty()
  if is_right { 0 } else { 1 }
}
