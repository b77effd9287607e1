// Suites, which keep a search's tests and failures from one version of a library to the next.

import json { Json }

import ./failures { Failure }
import ./regressions { RegressionTest }
import ./reports { Report }

pub type Entry = test(RegressionTest) | failure(Failure)

pub data Suite { entries: List<Entry> }

pub Entry is Json
pub Suite is Json

// Makes a suite of a report's tests, and then its failures.
pub fn Suite.from_report(report: Report) -> Suite {
  failures = report.failures.map(failure => Entry.failure(failure))
  Suite { entries: Suite.from_tests(report.tests).entries + failures }
}

pub fn Suite.from_tests(tests: [RegressionTest]) -> Suite {
  Suite { entries: tests.map(saved => Entry.test(saved)) }
}
