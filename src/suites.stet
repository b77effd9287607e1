// Suites, which keep a search's tests and failures from one version of a library to the next.

import json { Json }

import ./failures { Failure }
import ./recipes { Recipe }
import ./regressions { RegressionTest }
import ./rejections { RejectionTest }
import ./reports { Report }
import ./runs { Run }

pub type Entry = test(RegressionTest) | rejection(RejectionTest) | failure(Failure)

pub data Suite { entries: List<Entry> }

pub Entry is Json
pub Suite is Json

// Makes a suite of a report's tests, then its rejection tests, and then its failures.
pub fn Suite.from_report(report: Report) -> Suite {
  rejections = report.rejection_tests.map(saved => Entry.rejection(saved))
  failures = report.failures.map(failure => Entry.failure(failure))
  Suite { entries: Suite.from_tests(report.tests).entries + rejections + failures }
}

pub fn Suite.from_tests(tests: [RegressionTest]) -> Suite {
  Suite { entries: tests.map(saved => Entry.test(saved)) }
}

pub fn Entry.recipe(self) -> read Recipe {
  match self {
    :test(saved) => saved.recipe
    :rejection(saved) => saved.recipe
    :failure(failure) => failure.recipe
  }
}

// Returns the recorded result of each step that passed.
pub fn Entry.results(self) -> [Text] {
  match self {
    :test(saved) => saved.results
    :rejection(saved) => saved.results
    :failure(failure) => failure.results
  }
}

// Returns the run that an entry records.
internal fn Entry.recorded(self) -> Run {
  match self {
    :test(saved) => Run { results: saved.results, ending: :passed }
    :rejection(saved) => Run { results: saved.results, ending: :rejected }
    :failure(failure) => Run { results: failure.results, ending: :faulty([failure.fault]) }
  }
}
