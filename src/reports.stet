// What a search found.

import ./failures { Failure }
import ./findings { Findings }
import ./flakes { Flake, avoids_causes, avoids_flakes, without_flaky }
import ./interfaces { Interface }
import ./pools { Pool }
import ./recipes { Kind }
import ./regressions { RegressionTest }
import ./rejections { RejectionTest }
import ./schedules { Progress, Tally }

pub data Report {
  // One for each operation and fault, shortest first.
  failures: List<Failure>,
  tests: List<RegressionTest>,
  // In the interface's order of operations, and shortest first for each.
  rejection_tests: List<RejectionTest> = [],
  flakes: List<Flake>,
  unsupplied: List<Unsupplied>,
  // One for each operation, by its name.
  tallies: Map<Text, Tally>,
}

// Builds the report of a search that has ended, from the tests that it confirmed.
internal fn Report.of<Value: Copy + Owned + Shown>(
  interface: Interface<Value>,
  pool: Pool<Value>,
  progress: [Progress],
  findings: Findings,
  take tests: List<RegressionTest>,
  take rejection_tests: List<RejectionTest>,
) -> Report {
  proved require every saved in rejection_tests {
    avoids_causes(saved.recipe, findings.flakes.values())
  }

  claim every failure in result.failures {
    any _, stored in findings.failures { stored == failure }
  }

  claim every saved in result.tests { (old tests).has(saved) }
  claim result.rejection_tests == old rejection_tests
  claim result.avoids_its_flakes()
  claim if has_tallied_kinds(interface, pool, progress) { result.lists_unsupplied(interface) }

  operations = interface.operations.values()
  var unsupplied = List<Unsupplied>(), tallies = Map<Text, Tally>()
  for at, operation in operations {
    invariant if has_tallied_kinds(interface, pool, progress) {
      every done in 0..at { tallies.get(operations[done].name) == progress[done].tally }
    }

    invariant every entry in unsupplied {
      not entry.missing.is_empty() and any other in operations {
        other.name == entry.operation and every kind: Kind {
          entry.missing.has(kind) == (other.arguments.has(kind) and not pool.has(kind))
        }
      }
    }

    invariant every done in operations[..at] {
      (every kind in done.arguments { pool.has(kind) })
        or any entry in unsupplied { entry.operation == done.name }
    }

    tallies[operation.name] = progress[at].tally
    missing = pool.missing_kinds(operation)
    if not missing.is_empty() {
      unsupplied.push(Unsupplied { operation: operation.name, missing })
    }
  }

  failures = findings.failures.values().sorted_by(failure => failure.recipe.steps.size)
  flakes = findings.flakes.values()
  Report {
    failures,
    tests: without_flaky(tests, flakes),
    rejection_tests,
    flakes,
    unsupplied,
    tallies,
  }
}

// Whether the pool has just the kinds of the seeds, and of the operations that have passed.
internal spec fn has_tallied_kinds<Value: Copy + Owned + Shown>(
  interface: Interface<Value>,
  pool: Pool<Value>,
  progress: [Progress],
) -> Bool {
  progress.size == interface.operations.size and every kind: Kind {
    pool.has(kind)
      == ((any seed, _ in interface.seeds { seed.kind == kind })
        or any at, operation in interface.operations.values() {
          operation.result == kind and progress[at].tally.passed > 0
        })
  }
}

// Whether no test of either kind calls a flaky operation.
pub spec fn Report.avoids_its_flakes(self) -> Bool {
  (every saved in @tests { avoids_flakes(saved.recipe, @flakes) })
    and every saved in @rejection_tests { avoids_causes(saved.recipe, @flakes) }
}

// An operation that needs kinds of which there was no seed, and which no call that passed gave.
pub data Unsupplied { operation: Text, missing: List<Kind> }

// Whether the unsupplied operations are exactly those that lack a kind, each with the kinds it
// lacks.
pub spec fn Report.lists_unsupplied<Value: Copy + Owned + Shown>(
  self,
  interface: Interface<Value>,
) -> Bool {
  (every entry in @unsupplied {
    interface.operations.get(entry.operation) is some(operation)
      and not entry.missing.is_empty()
      and every kind: Kind {
        entry.missing.has(kind)
          == (operation.arguments.has(kind) and not @had_kind(interface, kind))
      }
  })
    and every name, operation in interface.operations {
      (every kind in operation.arguments { @had_kind(interface, kind) })
        or any entry in @unsupplied { entry.operation == name }
    }
}

// Whether a kind has a seed, or is the result of an operation whose tally has a call that passed.
pub spec fn Report.had_kind<Value: Copy + Owned + Shown>(
  self,
  interface: Interface<Value>,
  kind: Kind,
) -> Bool {
  (any seed, _ in interface.seeds { seed.kind == kind })
    or any name, operation in interface.operations {
      operation.result == kind and @tallies.get(name) is some(tally) and tally.passed > 0
    }
}

pub Report is Shown {
  fn text(self) -> Text {
    var lines = @failures.map(failure => "{failure}")
    for flake in @flakes { lines.push("{flake}") }
    for name, tally in @tallies {
      lines.push(
        if @unsupplied.first_where(entry => entry.operation == name) is some(entry) {
          "{entry}"
        } else {
          "{name}: {tally}"
        }
      )
    }

    lines.push(@tests.size.with_noun("regression test", "regression tests"))
    if not @rejection_tests.is_empty() {
      lines.push(@rejection_tests.size.with_noun("rejection test", "rejection tests"))
    }

    lines.join("\n")
  }
}

pub Unsupplied is Shown {
  fn text(self) -> Text {
    "{@operation}: never supplied, for lack of {@missing.join(" and ")}"
  }
}
