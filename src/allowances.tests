// Tries searches, rechecks and verifications inside a limit on memory.

import discoverer { Call, Interface, Interrupted, Options, Outcome, Regression, Suite }
import sim
import tasks

type Blocks = Int where 0 <= it <= 8
type Job = search | recheck | verify
type Answer = passed | blamed | interrupted

// A library whose call or check needs some blocks of memory, all at once or one by one.
data Library { need: Blocks, is_in_check: Bool, is_gradual: Bool }

const block = 1 << 20
const allowance = 4

// Half a block more keeps each limit clear of what's needed, and of the package's own small needs.
fn room_for(blocks: Int) -> tasks.Limits { tasks.Limits { memory: blocks * block + block / 2 } }

fn Library.work(self) -> Int {
  (count, size) = if @is_gradual { (@need, block) } else { (1, @need * block) }
  List.filled_by(count, _ => List.filled(size, u8(0))).size
}

fn holds(_call: Call<Int>, library: Library) -> Bool {
  not library.is_in_check or library.work() >= 0
}

fn Library.perform(self) -> Outcome<Int> {
  :returned(if @is_in_check { 0 } else { min(@work(), 0) })
}

fn Library.interface(self) -> Interface<Int> {
  var interface = Interface<Int>.new(tasks.Limits { memory: allowance * block + block / 4 })
  interface.add_operation("work", [], "number")
  interface.add_check("holds", holds(_, self))
  interface
}

fn Library.answer(self, job: Job) -> Answer {
  options = Options { turns: 1 }
  frugal = Library { ..self, need: 0 }
  tests = discoverer.discover(frugal.interface(), (_, _) => frugal.perform(), options).tests
  has_passed = match job {
    :search => discoverer.discover(@interface(), (_, _) => @perform(), options).tests == tests
    :recheck =>
      discoverer.recheck(@interface(), (_, _) => @perform(), Suite.from_tests(tests)).is_clean()
    :verify => {
      discoverer.verify(@interface(), (_, _) => @perform(), tests[0]) catch Regression(_) {
        return :blamed
      }

      true
    }
  }

  if has_passed { :passed } else { :blamed }
}

test "a call or a check is blamed for its memory just when it had its allowance, and needed more" (
  library: Library,
  left: Blocks,
  job: Job,
) {
  sim.allow_panics(10)
  answer = tasks.isolated(room_for(left), f: () => library.answer(job)) catch Interrupted(cause) {
    expect cause.is_out_of_memory
    Answer.interrupted
  }

  expect answer
    == if library.need <= min(left, allowance) {
      :passed
    } else if left >= allowance {
      :blamed
    } else {
      :interrupted
    }
}

type Padding = Int where 0 <= it <= 3000

test "a search that fills the memory is interrupted, whichever of its needs is the last straw" (
  padding: Padding,
) {
  sim.allow_panics(3)
  var interface = Interface<Text>.new()
  interface.add_operation("pair", ["text", "text"], "text")
  interface.add_seeds("text", List.filled_by(100, n => "{n}"))
  expect tasks.isolated(room_for(0), f: () => discoverer.discover(interface, (_, texts) => {
    :returned(texts.join(" ").last_bytes(20 + padding).pad_start(padding))
  })) fails Interrupted { is_out_of_memory: true }
}
