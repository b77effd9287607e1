// Tries the choice of rejection tests against a model that watches every call of a search.

import discoverer { Interface, Options, Outcome, Report, Suite }
import random

// A value knows which calls went into it, but doesn't print those, so the search can't tell.
type Traced { number: Int, calls: Set<Size> = Set(), is_steady: Bool = true }

Traced is Shown {
  fn text(self) -> Text { "{@number}" }
}

data Sighting {
  operation: Text,
  arguments: List<Text>,
  length: Int,
  is_rejected: Bool,
  // Whether its recipe calls nothing flaky.
  is_steady: Bool = true,
}

port Witness {
  // Returns the call's position among all that it has seen.
  see(sighting: Sighting) -> Size
}

shared type Diary { sightings: List<Sighting> = [] }

Diary is Witness {
  fn see(edit self, sighting: Sighting) -> Size {
    @sightings.push(sighting)
    @sightings.size - 1
  }
}

// Each operation takes as many numbers as its name says, and the salt decides how each call ends.
// A flaky operation never gives the same result twice.
data Library { salt: u16, numbers: Int, turns: Size, is_flaky: [Bool; 4] }
  where 2 <= numbers <= 30, turns <= 300

fn Library.is_steady(self, operation: Str) -> Bool {
  not @is_flaky[operation.to_int() else panic("an operation's name is a number")]
}

const operations: List<Text> = ["2", "0", "3", "1"]

fn describe() -> Interface<Traced> {
  var interface = Interface<Traced>.new()
  interface.add_seeds("number", [Traced { number: 0 }, Traced { number: 1 }])
  for name in operations {
    count = name.to_int() else panic("an operation's name is a number")
    interface.add_operation(name, List<Str>.filled(count, "number"), "number")
  }

  interface
}

fn Library.perform(self, operation: Str, arguments: [Traced]) -> Outcome<Traced> {
  var call = 1, calls = Set<Size>()
  for argument in arguments {
    call = 100 * call + argument.number
    calls.add_all(argument.calls)
  }

  var rng = random.stream(@salt, call)
  is_rejected = rng.chance(0.3)
  texts = arguments.map(argument => "{argument}")
  is_steady = @is_steady(operation) and arguments.all(argument => argument.is_steady)
  position = Witness.see(Sighting {
    operation,
    arguments: texts,
    length: calls.size + 1,
    is_rejected,
    is_steady,
  })

  if is_rejected { return :rejected }
  calls.add(position)

  // What comes of a flaky result has a number of its own, so that it hides no steady value.
  number = if is_steady {
    rng.below(@numbers)
  } else if @is_steady(operation) {
    100 + rng.below(@numbers)
  } else {
    200 + position
  }

  :returned(Traced { number, calls, is_steady })
}

// Returns a report and the search's calls. With no faults and no regression tests, the only calls
// after the turns' are those that confirm the rejection tests.
fn Library.explore(self, rejections_per_operation: Size) -> (Report, List<Sighting>) {
  var diary = Diary {}
  options = Options {
    turns: @turns,
    tests_per_operation: 0,
    rejections_per_operation,
    random_seed: @salt,
  }

  report = with Witness = edit diary {
    discoverer.discover(
      describe(),
      (operation, arguments) => @perform(operation, arguments),
      options,
    )
  }

  (report, diary.sightings)
}

// The model.
fn choose(turns: [Sighting], most: Size) -> List<Sighting> {
  var all = List<Sighting>()
  for name in operations {
    var chosen = List<Sighting>()
    for call in turns.sorted_by(call => call.length) {
      is_new = chosen.all(other => other.arguments != call.arguments)
      if call.operation == name and call.is_rejected and call.is_steady and is_new {
        chosen.push(call)
      }
    }

    all.extend(chosen.first_items(most))
  }

  all
}

fn Library.check_choice(self) {
  (_, turns) = @explore(0)
  for most in [1, 3, 10, 1000] {
    (report, _) = @explore(most)

    // A flaky operation's own rejections are steady, so they stay unless it's seen to vary.
    tests = report.rejection_tests.filter(saved => @is_steady(saved.recipe.last_operation()))
    expect choose(turns, most) == tests.map(saved => {
      last = saved.recipe.steps[saved.results.size]
      arguments = last.arguments.map(source => match source {
        :seed(seed) => copy seed.text
        :result(at) => copy saved.results[at]
      })

      Sighting {
        operation: last.operation.name,
        arguments,
        length: saved.recipe.steps.size,
        is_rejected: true,
      }
    })

    checked = discoverer.recheck(
      describe(),
      (operation, arguments) => @perform(operation, arguments),
      Suite.from_report(report),
    )
    expect "{checked}" == "{report.rejection_tests.size} passed"
  }
}

test "the rejection tests are each operation's shortest and earliest, with different arguments" (
  library: Library,
) with Witness = Diary {} {
  Library { ..library, is_flaky: [false; 4] }.check_choice()
}

test "beside flaky operations, they're chosen in that way from those that call nothing flaky" (
  library: Library,
) with Witness = Diary {} {
  library.check_choice()
}
