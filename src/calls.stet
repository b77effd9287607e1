// Makes one call, and judges it. This is the only module that runs the library or its checks.

import tasks

import ./faults { Fault }
import ./interfaces { Call, Interface }
import ./products { Product }

// What the maintainer's function says about a call.
// - `rejected`: the library properly refused these arguments, which isn't a bug.
// - `failed`: the library failed in a way that it never should. Failures are told apart by their
//   reasons, so leave the arguments out of a reason.
pub type Outcome<Value> = returned(Value) | rejected | failed(Text)

// The caller's task was canceled, or the program is shutting down. Or else the memory ran out
// when the program, or a limit around the caller, left less than the interface allows a call.
pub data Interrupted { is_out_of_memory: Bool = false }

pub Interrupted is Shown {
  fn text(self) -> Text {
    cause = if @is_out_of_memory {
      ", because the program as a whole ran out of memory"
    } else {
      ""
    }

    "the calls were interrupted{cause}"
  }
}

// A call has passed only if it returned and every check held.
internal type Attempt<Value> = passed(Product<Value>) | rejected | faulty(List<Fault>)

internal fn attempt<Value: Copy + Owned + Shown, E: Copy>(
  interface: Interface<Value>,
  operation: Str,
  arguments: [Value],
  perform: concurrent fn(Str, [Value]) -> Outcome<Value> fails E,
) -> Attempt<Value> fails E | Interrupted {
  // A call only passes with a value that every check accepts.
  claim if succeeds and result is :passed(product) {
    every check in interface.checks {
      check.holds(Call { operation, arguments, result: product.value })
    }
  }

  claim if succeeds and result is :faulty(faults) { not faults.is_empty() }

  value = match take contain(interface.limits, () => perform(operation, arguments)) {
    :finished(:returned(value)) => value
    :finished(:rejected) => return :rejected
    :finished(:failed(reason)) => return :faulty([:failed(reason)])
    :stopped(fault) => return :faulty([fault])
  }

  product = match take print(interface.limits, value) {
    :text(text) => Product { value, text }
    :too_large => Product { value, text: none }
    :faulty(fault) => return :faulty([fault])
  }

  faults = broken_checks(interface, Call { operation, arguments, result: product.value })
  if faults.is_empty() { :passed(product) } else { :faulty(faults) }
}

type Printed = text(Text) | too_large | faulty(Fault)

// A text is often several times the size of its value, so printing gets more than a call does.
const printing_memory_factor = 2
const printing_time_factor = 10

// If a value and its text so far fit in this many bytes, its size isn't what makes it slow to
// print.
const small_value_memory = 1 << 20

// Printing may run the library's code too, but it's no part of the call, so it has its own limits.
fn print<Value: Copy + Owned + Shown>(limits: tasks.Limits, value: Value) -> Printed
    fails Interrupted {
  memory = limits.memory.saturating_mul(printing_memory_factor)
  var printed = contain(tasks.Limits { ..limits, memory }, () => "{value}")

  // Only a large value is given the longer time, so that an endless loop doesn't take it all.
  if printed is :stopped(:out_of_time) {
    cramped = tasks.Limits { ..limits, memory: small_value_memory }
    if contain(cramped, () => (copy value, "{value}")) is :stopped(:out_of_time) {
      return :faulty(:runaway_printing)
    }

    cpu = tasks.Cpu.total(limits.cpu.limit() * printing_time_factor)
    printed = contain(tasks.Limits { ..limits, cpu, memory }, () => "{value}")
  }

  match take printed {
    :finished(text) => :text(text)
    :stopped(fault) => if fault.is_runaway() { :too_large } else { :faulty(fault) }
  }
}

// Checks often call the library, so one that panics counts as broken.
fn broken_checks<Value: Copy + Owned + Shown>(
  interface: Interface<Value>,
  call: Call<Value>,
) -> List<Fault> {
  claim if succeeds and result.is_empty() {
    every check in interface.checks { check.holds(call) }
  }

  // Unless a check panics or runs away, the only ones to be blamed are those that said no.
  claim if succeeds and not contain<Bool> returned :stopped(_) {
    every fault in result {
      any check in interface.checks { fault == :check(check.name) and not check.holds(call) }
    }
  }

  var faults = List<Fault>()
  for check in interface.checks {
    match contain(interface.limits, () => check.holds(call)) {
      :finished(true) => {}
      :stopped(fault) if fault.is_runaway() => faults.push(:runaway_check(check.name))
      :finished(false) | :stopped(_) => faults.push(:check(check.name))
    }
  }

  faults
}

type Contained<T> = finished(T) | stopped(Fault)

fn contain<T: Copy + Owned, E: Copy>(
  limits: tasks.Limits,
  work: concurrent fn() -> T fails E,
) -> Contained<T> fails E | Interrupted {
  answer = tasks.isolated(limits, f: work) catch tasks.StopReport(report) {
    return :stopped(match report.reason {
      :panic => :panicked
      :cpu => :out_of_time
      :memory if not report.out_of_shared_memory and has_memory_for(limits.memory) => :out_of_memory
      :memory => fail Interrupted { is_out_of_memory: true }
      :canceled | :shutdown => fail Interrupted {}
    })
  }

  // Canceling makes the library's waits fail, and it mustn't get the blame for that.
  if tasks.is_canceled() { fail Interrupted {} }
  :finished(answer)
}

// Whether the program, and any limit around this task, leave room for this many bytes. A stop
// doesn't say whose limit it was, so this asks for them. They're never touched, so that's quick.
fn has_memory_for(bytes: Int) -> Bool fails Interrupted {
  if bytes > Size.max_items() { return false }

  // The room is returned, since the compiler leaves out a list that goes nowhere.
  _ = tasks.isolated(f: () => {
    var room = List<u8>()
    room.reserve(bytes)
    room
  }) catch tasks.StopReport(report) {
    if report.reason is :memory { return false }
    fail Interrupted {}
  }

  true
}

// Runs a whole search, recheck or verification. If the package's own needs are what fills the
// memory, this is the task that's stopped, and not the caller's.
pub fn interruptibly<T: Copy + Owned, E: Copy>(job: concurrent fn() -> T fails E) -> T
    fails E | Interrupted {
  tasks.isolated(f: job) catch tasks.StopReport(report) {
    if report.reason is :panic { panic("the package itself panicked") }
    fail Interrupted { is_out_of_memory: report.reason is :memory }
  }
}
