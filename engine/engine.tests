// What the engine's tests need from its insides: checks of its records and its work, and ways to
// change its settings. test_support/rig.tests makes these checks as it goes.

import random { Rng }
import ../test_support/model { Model }
import ../test_support/plain { Key, figure_at }

fn Engine.key_of(self, source: Source) -> Key {
  call = source.call() else return figure_at(@program, Int(u32(source)) / 2).1
  (@program.formulas[@calls.formula(call)].name, @calls.arguments(call))
}

// The engine holds just the calls that a fresh calculation makes, with the same outcomes and reads.
// So nothing that's only in a branch that isn't taken has a record that could trigger work.
pub fn expect_same_records(engine: Engine, model: Model) {
  expect engine.call_count() == model.fresh.records.size

  var readers = Map<Source, List<u32>>()
  for id, state in engine.states {
    if state.has(dropped) { continue }

    call = CallId(u32(id))
    var sources = List<Key>(), highest: Rank = 0
    engine.records.each(state.record, (_, source) => {
      is_repeat = sources.has(engine.key_of(source))
      sources.push(engine.key_of(source))
      readers.get_or_insert(source, []).push(u32(call))
      if source.call() is some(callee) {
        expect engine.state(callee).rank < state.rank or state.rank == top_rank
        if engine.reader_lists.oldest(engine.state(callee).readers) == call and not is_repeat {
          expect engine.state(callee).gate >= highest
            or state.has(gates_outdated)
            or engine.state(callee).has(watched)
        }

        highest = max(highest, engine.state(callee).rank)
      }
    })

    record = model.fresh.records.get(engine.key_of(Source.of_call(call)))
    expect record?.outcome == engine.outcome(call)
    expect record.map(found => found.reads.map(each => each.0)) == sources
    expect state.is_clean() and not state.has(active | confirmed | needed | tallied)
  }

  expect_readers(engine, readers)
  expect_sound_shortcuts(engine)

  // Anything left in these would be a cost or a surprise for every later amendment.
  expect engine.frames.is_empty() and engine.new_reads.is_empty() and engine.unread.is_empty()
  expect engine.frontier.is_empty() and engine.due.is_empty() and engine.changes.is_empty()
  expect engine.path.is_empty() and engine.confirmations.is_empty() and engine.rerankings.is_empty()
  expect engine.journal == Journal {} and engine.pass == Pass {}
  for figure, value in engine.figures {
    expect value == (model.fresh.figures.get(figure_at(engine.program, figure).1) else 0)
  }
}

// Each figure and call lists just the calls that have it in their records.
fn expect_readers(engine: Engine, expected: Map<Source, List<u32>>) {
  var lists = copy engine.reader_lists
  figures = List.filled_by(engine.figures.size, figure => Source.of_figure(figure))
  calls = List.filled_by(engine.states.size, id => Source.of_call(CallId(u32(id))))
  for source in figures + calls {
    var found = List<u32>()
    lists.each(engine.readers(source), reader => found.push(u32(reader)))
    found.sort()
    if expected.get(source) is some(readers) {
      expect found == readers
    } else {
      expect found.is_empty()
    }
  }
}

// A flag that's wrongly set only gives a wrong total after just the right amendments, so this looks
// at what each flag promises, and at whether each trace gives its call's amount.
fn expect_sound_shortcuts(engine: Engine) {
  var traces = copy engine.traces
  for id, state in engine.states {
    if state.has(dropped) { continue }
    if state.trace == no_trace {
      expect not state.has(small_sum | small_addends)
      continue
    }

    var values = List<Int>()
    engine.records.each(state.record, (_, source) => {
      values.push(value_of(source, engine.states, engine.figures))
    })

    amount = traces.run(
      state.trace,
      (edit inputs) => inputs[..values.size].copy_from(values),
      fact => fetch(fact, CallId(u32(id)), state.record, engine.calls, engine.records),
    )
    expect amount == state.amount and not state.has(faulted)
    if state.has(small_addends) { expect traces.had_small_addends(state.trace) }
    if state.has(small_sum) {
      expect values.size <= 32 and values.all(value => -(1 << 58) <= value < 1 << 58)
      expect traces.is_sum(state.trace) and values.sum() == state.amount
    }
  }
}

// The only calls that run are those that a fresh calculation makes, and that are new or read
// something different from what they read before.
pub fn expect_least_work(work: Work, before: Model, after: Model) {
  expect work.added == after.count_new(before)
  expect work.dropped == before.count_new(after)
  expect work.rerun == after.count_reruns(before)
}

// Only calls that depended on the figures are marked or checked, and their reads pay for any
// search. tests/visits.tests shows that far fewer of them usually are.
pub fn expect_local_work(engine: Engine, before: Model, after: Model, figures: [Key]) {
  (work, affected) = (engine.work, before.fresh.dependents(figures))
  expect work.marked <= affected.size and work.rerun + work.checked <= affected.size

  // With a step for each reader and none to spare, a search takes no more steps than there are
  // reads.
  var readers = before.fresh.reader_counts()
  reads = (affected.keys() + figures).sum(key => readers.get(key) else 0)
  spare = engine.spare_steps + engine.steps_per_mark * work.marked
  if engine.steps_per_reader <= 1 and spare == 0 { expect work.searched <= reads }

  // Whatever it's allowed, only a call's second and later readers earn steps of its own. That
  // includes those that it gains in this amendment.
  for key, record in after.fresh.records {
    for at, (source, _) in record.reads {
      was = before.fresh.records.get(key)?.reads.get(at)
      if not (was is some(earlier) and earlier.0 == source) { readers.increment(source) }
    }
  }

  later_readers = affected.keys().sum(key => max((readers.get(key) else 0) - 1, 0))
  expect work.searched <= engine.steps_per_reader * min(later_readers, reads) + spare
}

// A trial drops just the calls that it added. It reruns what the filing would, and each of those
// again to undo it. An affected call that the filing would drop may be rerun once, by the undo.
pub fn expect_trial_work(work: Work, before: Model, after: Model, figures: [Key]) {
  affected = before.fresh.dependents(figures)
  expect work.added == after.count_new(before) and work.dropped == work.added

  reruns = after.count_reruns(before)
  left_out = affected.count(key => not after.fresh.records.has(key))
  expect 2 * reruns <= work.rerun <= 2 * reruns + left_out
  expect work.marked <= 2 * affected.size + work.added
  expect work.rerun + work.checked <= 2 * affected.size
}

// No test makes enough detours for an engine with this patience to tidy itself.
const endless_patience: u16 = 60_000

// Random programs are small, so steps and ranks have to run out early. Half are never tidied, so
// that their calls get far out of order.
pub fn with_any_settings(take engine: Engine, edit rng: Rng) -> Engine {
  steps_per_reader = [0, 1, 1, 8][rng.below(4)]
  (spare_steps, steps_per_mark) = [(0, 0), (0, 1), (3, 1), (256, 1), (256, 1)][rng.below(5)]
  Engine {
    ..engine,
    steps_per_reader,
    steps_per_mark: u8(steps_per_mark),
    spare_steps,
    patience: [0, 1, endless_patience, endless_patience][rng.below(4)],
    last_rank: if rng.chance(0.15) { top_rank - u32(rng.below(30)) } else { 0 },
  }
}

// An engine otherwise only learns them from 20,000 calls up.
pub fn learn_footprints(edit engine: Engine) { engine.footprints.grow(20_000) }
