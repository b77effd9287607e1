// Tries results whose printing is large, slow or faulty.

import discoverer { Interface, Options, Outcome, Report, Suite, Tally }
import sim
import tasks

import ../support/helpers { CallCounts, Calls, last_line, read_back, spin }

const block = 1 << 20

type Blocks = Int where 0 <= it <= 12
type Manner = plain | panics | stalls | grows

// A result holds some blocks of memory, and prints as some others.
data Page { held: List<u8> = [], printed: Blocks = 0, manner: Manner = :plain }

Page is Shown {
  fn text(self) -> Text {
    var text = "x".repeat(@printed * block)
    if @manner is :stalls { text += "{spin(0)}" }
    while @manner is :grows { text += "x".repeat(block) }
    if @manner is :panics { panic("this page can't be printed") }
    text
  }
}

// A call may use a little over 4 blocks.
fn pages() -> Interface<Page> {
  var interface = Interface<Page>.new(tasks.Limits { cpu: :total(50ms), memory: 17 * block / 4 })
  interface.add_operation("make", ["number"], "page")
  interface.add_operation("use", ["page"], "nothing")
  interface.add_seeds("number", [Page {}])
  interface
}

fn making(page: Page, operation: Str) -> Outcome<Page> {
  :returned(if operation == "make" { page } else { Page {} })
}

fn search(page: Page) -> Report {
  sim.allow_panics(100)
  discoverer.discover(pages(), (operation, _) => making(page, operation), Options { turns: 20 })
}

test "a call is judged by what it takes itself, however long its result prints" (
  held: Blocks,
  printed: Blocks,
) {
  page = Page { held: List.filled(held * block, u8(0)), printed }
  report = search(page)
  checked = discoverer.recheck(
    pages(),
    (operation, _) => making(page, operation),
    Suite.from_report(report),
  )
  expect report.flakes.is_empty() and checked.is_clean()
  if held > 4 {
    expect report.failures.map(failure => failure.fault) == [:out_of_memory]
    return
  }

  expect report.failures.is_empty() and report.unsupplied.is_empty()
  expect report.tallies.all((_, tally) => tally.passed == 1)

  // A result is either in a test as it prints, or else the report says why not. Printing may use
  // twice a call's memory, and it holds a page's text twice.
  is_recorded = printed <= 4
  expect report.tests.any(saved => saved.results == ["{page}", ""]) == is_recorded
  expect report.tests.is_empty() != is_recorded
  expect "{report}".contains("make: 1 passed (1 too large to record)") != is_recorded
}

test "faulty printing is reported, and never as the call's own runaway" {
  (manner, first_line) = each(
    (Manner.panics, "make panics:"),
    (:stalls, "make gives a result whose printing runs out of time:"),
    (:grows, "make: 1 passed (1 too large to record), 0 rejected, 0 failed"),
  )

  expect "{search(Page { manner })}".lines()[0] == first_line
}

test "a large result that's slow to print blames no operation" {
  report = search(Page { held: List.filled(2 * block, u8(0)), manner: :stalls })
  expect report.failures.is_empty() and report.tallies["make"] == Tally { passed: 1, unrecorded: 1 }
}

fn endless_or(outcome: Outcome<Page>, operation: Str) -> Outcome<Page> {
  if operation == "make" { :returned(Page { manner: :grows }) } else { outcome }
}

test "a result that's too large to record is in no test, but a failure can go through it" {
  sim.allow_panics(100)
  (outcome, counts) =
    each((Outcome<Page>.rejected, "0 passed"), (:failed("bad"), "1 still failing"))

  report = discoverer.discover(
    pages(),
    (operation, _) => {
      if operation == "make" { :returned(Page { manner: :grows }) } else { outcome }
    },
    Options { turns: 20 },
  )

  expect report.failures.all(failure => failure.results == ["(too large to record)"])
  checked =
    discoverer.recheck(pages(), (name, _) => endless_or(outcome, name), Suite.from_report(report))

  expect last_line(checked) == counts
}

test "results that are too large to record count toward max_runaways" {
  sim.allow_panics(100)
  var interface = pages()
  interface.add_seeds("number", List.filled_by(4, n => Page { printed: n + 1 }))
  options = Options { turns: 50, max_runaways: 2 }
  report = discoverer.discover(
    interface,
    (operation, _) => making(Page { manner: :grows }, operation),
    options,
  )

  expect report.tallies["make"] == Tally { passed: 2, unrecorded: 2 }
}

test "a failure through a result that's too large to record is never called fixed" {
  sim.allow_panics(100)
  mended = Outcome<Page>.returned(Page {})
  report = discoverer.discover(pages(), (name, _) => endless_or(:failed("bad"), name), Options {
    turns: 20,
  })

  checked =
    discoverer.recheck(pages(), (name, _) => endless_or(mended, name), Suite.from_report(report))
  expect "{checked}".starts_with("1 changed, blaming use:")

  again =
    discoverer.recheck(pages(), (name, _) => endless_or(mended, name), checked.accept(["use"]))
  expect "{again}" == "1 passed"
}

test "printing that runs out of time only has to repeat once in a recheck"
    with Calls = CallCounts {} {
  sim.allow_panics(100)
  var interface = Interface<Page>.new(tasks.Limits { cpu: :total(100ms) })
  interface.add_operation("make", [], "page")
  report = discoverer.discover(interface, (_, _) => :returned(Page { manner: :stalls }))
  expect "{report}".lines()[0] == "make gives a result whose printing runs out of time:"

  checked = discoverer.recheck(interface, (operation, _) => {
    _ = Calls.count(operation)
    :returned(Page { manner: :stalls })
  }, read_back(Suite.from_report(report)))

  expect last_line(checked) == "1 still failing" and Calls.counts["make"] == 2
}

// A small value that can print at any length.
data Banner { word: Text = "x", times: Size = 1 }

Banner is Shown {
  fn text(self) -> Text { @word.repeat(@times) }
}

test "a tally tells a result over max_value_size from one that's too large to record" {
  sim.allow_panics(100)
  var interface = Interface<Banner>.new(tasks.Limits { memory: block })
  interface.add_operation("make", ["size"], "banner")
  interface.add_seeds("size", List.filled_by(3, times => Banner { times }))
  sizes: [Size; 3] = [16_384, 16_385, 10_000_000]
  report = discoverer.discover(interface, (_, arguments) => {
    :returned(Banner { times: sizes[arguments[0].times] })
  })

  expect "{report}" == """
    make: 3 passed (1 over max_value_size) (1 too large to record), 0 rejected, 0 failed
    1 regression test
    """
}

test "a search records a result that only says that it's too large to record" {
  word = "(too large to record)"
  var interface = Interface<Banner>.new()
  interface.add_operation("make", [], "banner")
  interface.add_operation("use", ["banner"], "copy")
  report = discoverer.discover(interface, (_, _) => :returned(Banner { word }))
  expect report.tallies.values() == [Tally { passed: 1 }, Tally { passed: 1 }]
  expect report.tests.map(saved => saved.results.count(text => text == word)) == [1, 2]
}
