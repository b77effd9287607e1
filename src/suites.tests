import json
import sim

import ../support/helpers { read_back }
import ../support/ratios { search, search_panics }
import ./faults { Fault }

test "a suite has a report's tests and then its failures, and reads back the same" {
  sim.allow_panics(search_panics)
  report = search()
  expect report.tests.map(saved => copy saved.recipe.last_operation())
    == ["double", "square", "next", "join"]
  expect report.failures.map(failure => "{failure.recipe}")
    == ["v0 = double(2)\nv1 = next(v0)\nv2 = invert(v1)"]

  suite = Suite.from_report(report)
  expect suite.entries.size == 5
  for at, saved in report.tests { expect suite.entries[at] == :test(saved) }
  expect suite.entries[4] == :failure(report.failures[0])
  expect read_back(suite) == suite
  expect Suite.from_tests(report.tests).entries == suite.entries[..4]
}

const recipe = `"recipe":{"steps":[`
  + `{"operation":{"name":"double","arguments":["number"],"result":"even"},`
  + `"arguments":[{"seed":{"kind":"number","text":"2"}}]},`
  + `{"operation":{"name":"next","arguments":["even"],"result":"odd"},`
  + `"arguments":[{"result":0}]}]}`

// People keep these files, so the form mustn't change.
fn saved_suite(fault: Str = `"panicked"`) -> Text {
  `{"entries":[`
    + (`{"test":{` + recipe + `,"results":["4","5"]}},`)
    + (`{"rejection":{` + recipe + `,"results":["6"]}},`)
    + (`{"failure":{` + recipe + `,"results":["4"],"fault":` + fault + `}}`)
    + `]}`
}

test "a suite's saved form has each kind of entry and fault" {
  (text, fault) = each(
    (`{"check":"small"}`, Fault.check("small")),
    (`{"runaway_check":"small"}`, :runaway_check("small")),
    (`{"failed":"bad"}`, :failed("bad")),
    (`"panicked"`, :panicked),
    (`"out_of_time"`, :out_of_time),
    (`"out_of_memory"`, :out_of_memory),
    (`"runaway_printing"`, :runaway_printing),
  )

  suite = json.decode<Suite>(saved_suite(text))
  expect suite.entries is [:test(_), :rejection(_), :failure(failure)] and failure.fault == fault
  expect json.encode(suite) == saved_suite(text)
}

test "a suite is refused if an entry is malformed" {
  (from, to) = each(
    (`"result":0`, `"result":1`),
    (`"kind":"number"`, `"kind":"date"`),
    (`["even"]`, `["even","even"]`),
    (`["4","5"]`, `["4"]`),
    (`["4"],"fault"`, `["4","5"],"fault"`),
    (`["6"]`, `["6","7"]`),
    (`["6"]`, `[]`),
    (`["4"],"fault"`, `[],"fault"`),
    (recipe + `,"results":["4"],"fault"`, `"recipe":{"steps":[]},"results":[],"fault"`),
    (`0}]}]},"results":["4"],"fault"`, `1}]}]},"results":["4"],"fault"`),
    (`,"fault":"panicked"`, ""),
    (`"panicked"`, `"sulked"`),
    (`"failure"`, `"test"`),
    (`"failure"`, `"flake"`),
    (`}},{"failure"`, `},"failure"`),
    (`"entries"`, `"tests"`),
  )

  expect json.decode<Suite>(saved_suite()) succeeds
  expect saved_suite().contains(from)
  expect json.decode<Suite>(saved_suite().replace(from, to)) fails json.Error { .. }
}
