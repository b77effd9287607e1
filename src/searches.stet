// The search, which takes turns at calling an operation on values from the pool.

import random { Rng }
import tasks

import ./calls { Interrupted, Outcome, attempt }
import ./failures { Failure }
import ./findings { Findings, has_as_short, is_reportable }
import ./interfaces { Interface }
import ./options { Options }
import ./pools { Draw, Pool, ValueId, stand_for }
import ./products { Product }
import ./recipes { Kind, Operation, Step, is_supplied }
import ./regressions { was_confirmed }
import ./rejection_choices { RejectedCalls }
import ./rejections { was_rejected }
import ./reports { Report, has_tallied_kinds }
import ./schedules { Progress, pick }
import ./shortlists { Shortlist, confirm_tests }
import ./stocks { Stock }

// Short recipes are drawn often and are soon used up, so one draw is often a call that was tried.
const draws_per_turn = 8

// `progress`, `shortlists`, `ready` and `tried` know an operation by its position in
// `operations`.
type Search<Value: Copy + Owned + Shown> {
  interface: read Interface<Value>,
  options: Options,
  operations: List<Operation>,
  progress: List<Progress>,
  shortlists: List<Shortlist>,
  pool: Pool<Value>,
  stock: Stock<Value>,
  rng: Rng,
  ready: List<Size> = [],
  tried: Set<(Size, List<ValueId>)> = Set(),
  rejected: RejectedCalls = RejectedCalls.new(),
  findings: Findings = Findings.new(),
}

pub fn discover<Value: Copy + Owned + Shown, E: Copy>(
  interface: Interface<Value>,
  options: Options,
  perform: concurrent fn(Str, [Value]) -> Outcome<Value> fails E,
) -> Report fails E | Interrupted {
  claim if succeeds {
    every failure in result.failures { is_reportable(interface, failure) }
  }

  claim if succeeds {
    every saved in result.tests { was_confirmed<Value>(saved) }
  }

  claim if succeeds {
    every saved in result.rejection_tests { was_rejected<Value>(saved) }
  }

  claim if succeeds { result.avoids_its_flakes() }
  claim if succeeds { result.lists_unsupplied(interface) }

  // The pool is only offered a call that has just passed, so no other is ever extended.
  claim before Pool<Value>.offer(pool, step, _, product) {
    last attempt<Value>(_, operation, arguments) returned :passed(made)
      and operation == step.operation.name
      and interface.are_named_by(arguments, step, pool.results)
      and identical(made, product)
  }

  var search = Search<Value> {
    interface,
    options,
    operations: interface.operations.values(),
    progress: List.filled(interface.operations.size, Progress {}),
    shortlists: List.filled(interface.operations.size, Shortlist.new(options.tests_per_operation)),
    pool: Pool<Value>.new(interface.seeds.keys()),
    stock: Stock<Value>.new(interface),
    rng: random.new(options.random_seed),
  }

  search.update_ready()
  for _ in 0..options.turns {
    invariant search.tracks_kinds() and search.has_its_seeds()
    invariant search.rejected.are_supplied_by(search.pool.history)
    invariant every _, failure in search.findings.failures { is_reportable(interface, failure) }

    chosen = pick(search.ready, search.progress, edit search.rng) else break
    search.take_turn(chosen, perform)
  }

  tests = confirm_tests(search.shortlists, interface, edit search.findings, perform)
  rejection_tests =
    search.rejected.choose_tests(search.pool, interface, options, edit search.findings, perform)
  Report.of(interface, search.pool, search.progress, search.findings, tests, rejection_tests)
}

spec fn Search.tracks_kinds(self) -> Bool {
  @operations == @interface.operations.values() and has_tallied_kinds(@interface, @pool, @progress)
}

// Whether a seed's position means the same to the pool, the stock and the interface.
spec fn Search.has_its_seeds(self) -> Bool {
  identical(@stock.interface, @interface)
    and @pool.seeds.size == @interface.seeds.size
    and every at, seed in @pool.seeds { seed.value == @interface.seeds.key_at(at) }
}

fn Search.take_turn<Value: Copy + Owned + Shown, E: Copy>(
  edit self,
  chosen: Size,
  perform: concurrent fn(Str, [Value]) -> Outcome<Value> fails E,
) fails E | Interrupted {
  proved require @has_its_seeds() and @rejected.are_supplied_by(@pool.history)
  claim @rejected.are_supplied_by(@pool.history)
  claim if succeeds { @findings.adds_only_reportable(@interface, old @findings) }
  claim identical(@interface, old @interface) and @has_its_seeds()
  claim if succeeds and (old self).tracks_kinds() { @tracks_kinds() }

  Draw { step, ids } = @draw_untried(chosen) else {
    @progress[chosen].idle_turns += 1

    // There's no call to notice a cancel, and there may never be another.
    if not tasks.yield_now() { fail Interrupted {} }
    return
  }

  arguments = @stock.lend(ids, @pool.results)
  prove @interface.are_named_by(arguments, step, @pool.results)
  attempted = attempt(@interface, step.operation.name, arguments, perform)
  @stock.take_back(ids, arguments)
  @progress[chosen].record(attempted, @options)
  match take attempted {
    :passed(product) => @keep(chosen, step, ids, product)
    :rejected => @rejected.add(step, @pool)
    :faulty(faults) => {
      for fault in faults {
        invariant @findings.adds_only_reportable(@interface, old @findings)

        key = (copy step.operation.name, copy fault)
        if has_as_short(@findings.failures, key, @pool.length_of(step)) { continue }

        sighting = Failure.of(@pool.history.leading_to(step), @pool.results_before(step), fault)
        @findings.investigate(@interface, sighting, perform)
      }
    }
  }

  if @progress[chosen].is_retired(@options) { @update_ready() }
}

// Offers a call that passed to its operation's shortlist, and to the pool.
fn Search.keep(
  edit self,
  chosen: Size,
  take step: Step,
  ids: [ValueId],
  take product: Product<Value>,
) {
  proved require is_supplied(step, @pool.history.steps, @pool.history.steps.size)

  claim every kind: Kind {
    @pool.has(kind) == ((old @pool).has(kind) or kind == old step.operation.result)
  }

  claim @progress.size == old @progress.size and every at, progress in @progress {
    progress.tally.passed == (old @progress)[at].tally.passed
  }

  is_new_kind = not @pool.has(step.operation.result)
  is_small = product.prints_within(@options.max_value_size)
  if is_small and product.text is some(text) { @shortlists[chosen].offer_call(step, text, @pool) }

  // A kind's first value is kept at any size, so that the limits leave no operation unsupplied.
  if not is_small and not is_new_kind { return }

  @pool.offer(step, ids, product)
  if is_new_kind { @update_ready() }
}

fn Search.draw_untried(edit self, chosen: Size) -> Draw? {
  claim if result is some(Draw { step, ids }) {
    step.operation == @operations[chosen]
      and stand_for(step.arguments, ids, @pool.seeds)
      and is_supplied(step, @pool.history.steps, @pool.history.steps.size)
  }

  for _ in 0..draws_per_turn {
    draw = @pool.draw(@operations[chosen], @options.max_length, edit @rng)
    if @tried.put((chosen, draw.ids)) { return draw }
  }

  none
}

fn Search.update_ready(edit self) {
  @ready.clear()
  for at, operation in @operations {
    if @pool.missing_kinds(operation).is_empty() and not @progress[at].is_retired(@options) {
      @ready.push(at)
    }
  }
}
