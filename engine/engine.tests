// Runs random amendments on random programs, and compares each with a fresh calculation.

import random { Rng }
import ../language/compiler { compile }
import ../test_support/drivers {
  amend_or_watch, amend_something, any_filing, any_limit, any_rig, any_value, watch_one_or_many,
  watch_something,
}
import ../test_support/generated
import ../test_support/groups { any_group, any_group_filing }
import ../test_support/model { Model }
import ../test_support/plain { Key, figure_at }
import ../test_support/programs { any_program, arity_in, generated_program, varied_program }
import ../test_support/rig { Rig, generous_engine, generous_limit, watch_by_name }
import ../test_support/scenarios { chain_formulas }

fn Engine.key_of(self, source: Source) -> Key {
  call = source.call() else return figure_at(@program, Int(u32(source)) / 2).1
  (@program.formulas[@calls.formula(call)].name, @calls.arguments(call))
}

// The engine holds just the calls that a fresh calculation makes, with the same outcomes and reads.
// So nothing that's only in a branch that isn't taken has a record that could trigger work.
pub fn expect_same_records(engine: Engine, model: Model) {
  expect engine.call_count() == model.fresh.records.size

  var readers = Map<Source, List<u32>>()
  for id, state in engine.states {
    if state.has(dropped) { continue }

    call = CallId(u32(id))
    var sources = List<Key>(), highest: Rank = 0
    engine.records.each(state.record, (_, source) => {
      is_repeat = sources.has(engine.key_of(source))
      sources.push(engine.key_of(source))
      readers.get_or_insert(source, []).push(u32(call))
      if source.call() is some(callee) {
        expect engine.state(callee).rank < state.rank or state.rank == top_rank
        if engine.reader_lists.oldest(engine.state(callee).readers) == call and not is_repeat {
          expect engine.state(callee).gate >= highest
            or state.has(gates_outdated)
            or engine.state(callee).has(watched)
        }

        highest = max(highest, engine.state(callee).rank)
      }
    })

    record = model.fresh.records.get(engine.key_of(Source.of_call(call)))
    expect record?.outcome == engine.outcome(call)
    expect record.map(found => found.reads.map(each => each.0)) == sources
    expect state.is_clean() and not state.has(active | confirmed | needed | tallied)
  }

  expect_readers(engine, readers)
  expect_sound_shortcuts(engine)

  // Anything left in these would be a cost or a surprise for every later amendment.
  expect engine.frames.is_empty() and engine.new_reads.is_empty() and engine.unread.is_empty()
  expect engine.frontier.is_empty() and engine.due.is_empty() and engine.changes.is_empty()
  expect engine.path.is_empty() and engine.confirmations.is_empty()
  expect engine.journal == Journal {}
  for figure, value in engine.figures {
    expect value == (model.fresh.figures.get(figure_at(engine.program, figure).1) else 0)
  }
}

// Each figure and call lists just the calls that have it in their records.
fn expect_readers(engine: Engine, expected: Map<Source, List<u32>>) {
  var lists = copy engine.reader_lists
  figures = List.filled_by(engine.figures.size, figure => Source.of_figure(figure))
  calls = List.filled_by(engine.states.size, id => Source.of_call(CallId(u32(id))))
  for source in figures + calls {
    var found = List<u32>()
    lists.each(engine.readers(source), reader => found.push(u32(reader)))
    found.sort()
    if expected.get(source) is some(readers) {
      expect found == readers
    } else {
      expect found.is_empty()
    }
  }
}

// A flag that's wrongly set only gives a wrong total after just the right amendments, so this looks
// at what each flag promises, and at whether each trace gives its call's amount.
fn expect_sound_shortcuts(engine: Engine) {
  var traces = copy engine.traces
  for id, state in engine.states {
    if state.has(dropped) { continue }
    if state.trace == no_trace {
      expect not state.has(small_sum | small_addends)
      continue
    }

    var values = List<Int>()
    engine.records.each(state.record, (_, source) => {
      values.push(value_of(source, engine.states, engine.figures))
    })

    amount = traces.run(
      state.trace,
      (edit inputs) => inputs[..values.size].copy_from(values),
      fact => fetch(fact, CallId(u32(id)), state.record, engine.calls, engine.records),
    )
    expect amount == state.amount and not state.has(faulted)
    if state.has(small_addends) { expect traces.had_small_addends(state.trace) }
    if state.has(small_sum) {
      expect values.size <= 32 and values.all(value => -(1 << 58) <= value < 1 << 58)
      expect traces.is_sum(state.trace) and values.sum() == state.amount
    }
  }
}

// The only calls that run are those that a fresh calculation makes, and that are new or read
// something different from what they read before.
pub fn expect_least_work(work: Work, before: Model, after: Model) {
  expect work.added == after.count_new(before)
  expect work.dropped == before.count_new(after)
  expect work.rerun == after.count_reruns(before)
}

// Only calls that depended on the figures are marked or checked, and their reads pay for any
// search. tests/visits.tests shows that far fewer of them usually are.
pub fn expect_local_work(engine: Engine, before: Model, after: Model, figures: [Key]) {
  (work, affected) = (engine.work, before.fresh.dependents(figures))
  expect work.marked <= affected.size and work.rerun + work.checked <= affected.size

  // With a step for each reader and none to spare, a search takes no more steps than there are
  // reads.
  var readers = before.fresh.reader_counts()
  reads = (affected.keys() + figures).sum(key => readers.get(key) else 0)
  spare = engine.spare_steps + engine.steps_per_mark * work.marked
  if engine.steps_per_reader <= 1 and spare == 0 { expect work.searched <= reads }

  // Whatever it's allowed, only a call's second and later readers earn steps of its own. That
  // includes those that it gains in this amendment.
  for key, record in after.fresh.records {
    for at, (source, _) in record.reads {
      was = before.fresh.records.get(key)?.reads.get(at)
      if not (was is some(earlier) and earlier.0 == source) { readers.increment(source) }
    }
  }

  later_readers = affected.keys().sum(key => max((readers.get(key) else 0) - 1, 0))
  expect work.searched <= engine.steps_per_reader * min(later_readers, reads) + spare
}

// A trial drops just the calls that it added. It reruns what the filing would, and each of those
// again to undo it. An affected call that the filing would drop may be rerun once, by the undo.
pub fn expect_trial_work(work: Work, before: Model, after: Model, figures: [Key]) {
  affected = before.fresh.dependents(figures)
  expect work.added == after.count_new(before) and work.dropped == work.added

  reruns = after.count_reruns(before)
  left_out = affected.count(key => not after.fresh.records.has(key))
  expect 2 * reruns <= work.rerun <= 2 * reruns + left_out
  expect work.marked <= 2 * affected.size + work.added
  expect work.rerun + work.checked <= 2 * affected.size
}

test "a machine may search 8 steps for each later reader and one for each mark, with 256 to spare" {
  engine = Engine(Program([], []), 0, 0)
  expect engine.steps_per_reader == 8 and engine.steps_per_mark == 1 and engine.spare_steps == 256
}

// No test makes enough detours for an engine with this patience to tidy itself.
const endless_patience: u16 = 60_000

// Random programs are small, so steps and ranks have to run out early. Half are never tidied, so
// that their calls get far out of order.
pub fn with_any_settings(take engine: Engine, edit rng: Rng) -> Engine {
  steps_per_reader = [0, 1, 1, 8][rng.below(4)]
  (spare_steps, steps_per_mark) = [(0, 0), (0, 1), (3, 1), (256, 1), (256, 1)][rng.below(5)]
  Engine {
    ..engine,
    steps_per_reader,
    steps_per_mark: u8(steps_per_mark),
    spare_steps,
    patience: [0, 1, endless_patience, endless_patience][rng.below(4)],
    last_rank: if rng.chance(0.15) { top_rank - u32(rng.below(30)) } else { 0 },
  }
}

// An engine otherwise only learns them from 20,000 calls up.
pub fn learn_footprints(edit engine: Engine) { engine.footprints.grow(20_000) }

fn amend_a_generated_program(edit rng: Rng) {
  var rig = any_rig(generated_program(edit rng), edit rng)
  watch_one_or_many(edit rig, edit rng)
  for _ in 0..30 { amend_or_watch(edit rig, edit rng) }
}

fn amend_a_varied_program(edit rng: Rng) {
  var rig = any_rig(varied_program(edit rng), edit rng)

  // Half of them learn footprints, which is otherwise only done from 20,000 calls up.
  if rng.chance(0.5) { learn_footprints(edit rig.engine) }
  for _ in 0..[0, 8][rng.below(2)] { amend_something(edit rig, edit rng) }
  watch_one_or_many(edit rig, edit rng, many: 8)
  for _ in 0..40 {
    rig.engine.max_new_calls = any_limit(edit rng, low: 20)
    rig.engine.max_new_reads = any_limit(edit rng, low: 60)
    amend_or_watch(edit rig, edit rng)
  }
}

test "every amendment matches a fresh calculation, and runs no more than it must" (seed: u64) {
  var rng = random.new(seed)
  amend_a_generated_program(edit rng)
}

// Some orders of events only come up once in thousands of programs.
test "so do the amendments of many more programs" {
  set_time_limit(120s)
  var rng = random.new(each(0..4))
  for _ in 0..1500 { amend_a_generated_program(edit rng) }
}

test "so do those of programs with sums, tables, large arguments and refusals" (seed: u64) {
  var rng = random.new(seed)
  amend_a_varied_program(edit rng)
}

test "and those of many more such programs" {
  set_time_limit(120s)
  var rng = random.new(each(0..4))
  for _ in 0..100 { amend_a_varied_program(edit rng) }
}

// Mixes filings and trials with the other operations, on either kind of program.
fn mix_every_operation(edit rng: Rng) {
  var rig = any_rig(any_program(edit rng, chance_of_varied: 0.1), edit rng)
  if rng.chance(0.5) { learn_footprints(edit rig.engine) }
  rig.try_filing(any_filing(rig.engine, edit rng))
  rig.file(any_filing(rig.engine, edit rng))
  watch_one_or_many(edit rig, edit rng)
  for _ in 0..30 {
    rig.engine.max_new_calls = any_limit(edit rng, low: 8)
    rig.engine.max_new_reads = any_limit(edit rng, low: 30)
    while rng.chance(0.5) { rig.try_filing(any_filing(rig.engine, edit rng)) }

    rig.file(any_filing(rig.engine, edit rng))
    rig.expect_same_records()
    if rng.chance(0.3) { amend_or_watch(edit rig, edit rng) }
  }
}

test "every filing and trial matches a fresh calculation, and runs no more than it must" (
  seed: u64,
) {
  var rng = random.new(seed)
  mix_every_operation(edit rng)
}

test "so do the filings and trials of many more programs" {
  set_time_limit(120s)
  var rng = random.new(each(0..4))
  for _ in 0..400 { mix_every_operation(edit rng) }
}

// Returns each call's rank, its gate and its readers from the oldest.
fn Engine.order(self) -> Map<Key, (Rank, Rank, List<Key>)> {
  var order = Map<Key, (Rank, Rank, List<Key>)>(), lists = copy @reader_lists
  for id, state in @states {
    if state.has(dropped) { continue }

    var readers = List<Key>()
    lists.each(state.readers, reader => readers.push(@key_of(Source.of_call(reader))))
    order[@key_of(Source.of_call(CallId(u32(id))))] = (state.rank, state.gate, readers)
  }

  order
}

test "tidying gives the calls just the order that a new machine would" (seed: u64) {
  var rng = random.new(seed)
  var rig = any_rig(any_program(edit rng, chance_of_varied: 0.2), edit rng)
  for _ in 0..3 { watch_something(edit rig, edit rng) }
  for _ in 0..20 { amend_or_watch(edit rig, edit rng) }
  rig.engine.tidy()
  rig.expect_same_records()

  engine = rig.engine
  var fresh = generous_engine(engine.program)
  for figure, value in engine.figures { _ = fresh.amend(0, figure, value) }
  for total in engine.totals {
    _ = fresh.watch(engine.calls.formula(total), engine.calls.arguments(total))
  }

  expect engine.order() == fresh.order() and engine.last_rank == fresh.last_rank
  expect engine.records.pooled_reads == fresh.records.pooled_reads
}

// Returns the id, the rank and the owner of each call.
fn Engine.places(self) -> List<(Int, Rank, CallId?)> {
  List
    .filled_by(
      @states.size,
      id => (id, @states[id].rank, @reader_lists.oldest(@states[id].readers)),
    )
    .filter(place => not @states[place.0].has(dropped))
}

// Makes an attempt by hand, so that its work can be told from its undoing's, even if it's refused.
fn check_undoing(edit engine: Engine, take values: Map<Size, Int>) {
  (places, patience) = (engine.places(), replace(edit engine.patience, endless_patience))
  engine.work = Work {}
  engine.exchange(edit values)
  engine.propagate(no_next) catch _ {}
  attempt = replace(edit engine.work, Work {})
  engine.undo(values)
  engine.patience = patience

  // It goes back over calls that the attempt visited, and has nothing to search for. Calls that
  // share the top rank have no order to go by, and expect_trial_work bounds those.
  if places.all(place => place.1 < top_rank) {
    expect engine.work.rerun + engine.work.checked <= attempt.marked
    expect engine.work.marked <= attempt.marked and engine.work.searched == 0
  }

  expect engine.work.reordered <= attempt.reordered

  // Ranks and owners decide what later operations cost.
  expect engine.places() == places
}

fn undo_in_a_program(edit rng: Rng) {
  var rig = any_rig(any_program(edit rng, chance_of_varied: 0.1), edit rng)
  watch_one_or_many(edit rig, edit rng)
  for _ in 0..20 {
    rig.engine.max_new_calls = any_limit(edit rng, low: 8, chance_of_low: 0.2)
    check_undoing(edit rig.engine, any_filing(rig.engine, edit rng))
    rig.expect_same_records()
    if rng.chance(0.5) { amend_something(edit rig, edit rng) }
  }
}

test "undoing visits no more than the attempt did, and leaves each call its rank and its owner" {
  set_time_limit(120s)
  var rng = random.new(each(0..4))
  for _ in 0..200 { undo_in_a_program(edit rng) }
}

test "so does undoing where hundreds of calls share a rate, or are handed it" {
  set_time_limit(120s)
  var rng = random.new(each(0..40))
  var engine = generous_engine(compile(any_group(edit rng)))
  _ = watch_by_name(edit engine, "total", [])
  for _ in 0..20 {
    values = any_group_filing(edit rng)
    engine.max_new_calls = any_limit(edit rng, low: 300, chance_of_low: 0.3)
    check_undoing(edit engine, values)
    if rng.chance(0.3) {
      _ = engine.file(values) catch _ { [] }
    }
  }
}

// Only these programs have long lists of readers whose owners keep changing.
test "filings and trials of such a group match a fresh calculation, whenever it's tidied" {
  set_time_limit(120s)
  var rng = random.new(each(0..4))
  var rig = Rig.watching_total(any_group(edit rng))
  rig.engine.patience = u16(rng.below(2))
  for _ in 0..6 {
    values = any_group_filing(edit rng)
    rig.try_filing(values)
    rig.file(values)
    rig.expect_same_records()
  }
}

// Returns whether a climb from any call would find every gate on its way below that call, once
// those that are out of date have been worked out.
fn has_open_gates(take engine: Engine) -> Bool {
  var highest = Map<CallId, Rank>()
  for (id, rank, owner) in reverse engine.places().sorted_by(place => place.1) {
    call = CallId(u32(id))
    highest[call] = if not engine.state(call).has(watched) and owner is some(above) {
      max(highest[above], engine.state(call).gate)
    } else {
      0
    }

    if highest[call] >= rank { return false }
    if engine.state(call).has(gates_outdated) { engine.set_gates(call) }
  }

  true
}

test "trials and refusals leave a tidy machine with no gate in the way of a later amendment" {
  set_time_limit(120s)
  var rng = random.new(each(0..4))
  for _ in 0..200 {
    var rig = any_rig(generated_program(edit rng), edit rng)
    for _ in 0..5 { amend_something(edit rig, edit rng) }
    for _ in 0..[1, 1, 3][rng.below(3)] { watch_something(edit rig, edit rng) }
    rig.engine.tidy()
    for _ in 0..20 {
      _ = rig.engine.try_filing(any_filing(rig.engine, edit rng)) catch _ { [] }
      expect has_open_gates(copy rig.engine)
    }
  }
}

// More sums are stale at once here than there are tallies.
const wide_program = """
  figure x[5]
  formula item(i) = if (x[i % 5] + i) % 7 == 0 then 0 else x[(i + 1) % 5] * i + x[0]
  formula share(i) = scale(item(i), 2, 3, half_up)
  formula part(i) = item(i) + share(i) + item((i + 1) % 150)
  formula total() = sum(i in 0..150, share(i)) + sum(i in 0..x[4] % 4 * 50, part(i) * 2)
  """

test "so do amendments that make hundreds of calls stale at once" {
  var rng = random.new(each(0..2))
  var rig = Rig.watching_total(wide_program)
  for _ in 0..25 {
    amend_something(edit rig, edit rng)
    rig.expect_same_records()
  }
}

test "so do amendments that change which calls a long formula is the first to use" {
  terms = List.filled_by(60, c => if c < 40 { "tax({c})" } else { "relief({c - 40})" })
  source = """
    figure x[3]
    formula relief(c) = x[2] % 2 + c
    formula tax(c) = if (x[c % 2] + c) % 3 == 0 then 0 else relief(c + x[0] % 2) / 9
    formula total() = {terms.join(" + ")}
    """
  var rng = random.new(each(0..3)), rig = Rig.watching_total(source)
  for _ in 0..40 {
    amend_something(edit rig, edit rng)
    rig.expect_same_records()
  }
}

// Ranks have to be raised a long way here, and often, so calls are given room.
const growing_program = """
  figure x[4]
  formula entry(n) = x[3] % 2
  formula balance(n) = if n <= 0 then 0 else balance(n - 1) + entry(n)
  formula rate() = balance(x[0]) % 2
  formula forward(n) = (if n <= 0 then rate() else forward(n - 1)) + (if n == x[1] then tax(-n) else 0)
  formula tax(c) = if c < 0 then balance(x[2]) / 50 else rate()
  formula total() = forward(40 + x[2] % 50) + sum(c in 0..70, tax(c))
  """

test "so do amendments that keep making the calculation deeper" {
  var rng = random.new(each(0..3))
  var rig = Rig.watching_total(growing_program)
  for _ in 0..40 {
    figure = rng.below(4)
    rig.amend(figure, rig.engine.figures[figure] + rng.between(-5, 25))
    rig.expect_same_records()
  }
}

test "so do filings and trials that make hundreds of calls stale at once, or the calculation deeper" {
  source = each(wide_program, growing_program)
  var rng = random.new(each(0..2))
  var rig = Rig.watching_total(source)
  for _ in 0..20 {
    var values = Map<Size, Int>()
    for figure, value in rig.engine.figures {
      if rng.chance(0.6) { values[figure] = value + rng.between(-5, 25) }
    }

    if rng.chance(0.5) { rig.try_filing(values) }
    rig.file(values)
    rig.expect_same_records()
  }
}

// The first has too many branches for a Path, the second has too many reads for a trace, and the
// third takes more paths than one formula may have traces for.
fn untraceable_formulas() -> List<Text> {
  [
    List.filled_by(70, n => "(if x[{n % 5}] % 2 then {n} else x[a])").join(" + "),
    List.filled_by(300, n => "x[{n % 5}]").join(" + "),
    List.filled_by(10, n => "(if (x[{n % 5}] % 4 + a / {1 << n}) % 2 then {n} else 0)").join(" + "),
  ]
}

test "so do amendments to calls that can't be given a trace" {
  kind = each(0..3)
  (body, count) = (untraceable_formulas()[kind], [5, 5, 600][kind])
  source = "figure x[5] formula total() = sum(a in 0..{count}, g(a)) formula g(a) = {body}"
  var rng = random.new(1), rig = Rig.watching_total(source)
  expect rig.engine.states.count(state => not state.has(dropped) and state.trace == no_trace) > 3
  for _ in 0..10 {
    amend_something(edit rig, edit rng)
    rig.expect_same_records()
  }
}

test "an amendment that's stopped partway by the limit changes nothing" (seed: u64) {
  var rng = random.new(seed)
  var rig = any_rig(generated_program(edit rng), edit rng)
  for _ in 0..2 { watch_something(edit rig, edit rng) }
  for _ in 0..20 {
    var limited = copy rig.engine
    limited.max_new_calls = rng.below(3)
    _ = limited.amend(0, rng.below(generated.figure_count), rng.below(4)) catch _ {
      rig.engine = limited
      rig.engine.max_new_calls = generous_limit
      rig.expect_same_records()
      []
    }

    amend_something(edit rig, edit rng)
  }
}

// `attempt` is made with some limit that's too low, then with one read too few, and then with just
// enough, which has to lead to `after`.
fn expect_exact_read_limit(
  edit rig: Rig,
  take after: Model,
  edit rng: Rng,
  attempt: fn(edit Engine) fails Runaway,
) {
  reads = after.count_new_reads(rig.model)
  if reads > 0 {
    for limit in [rng.below(reads), reads - 1] {
      rig.engine.max_new_reads = limit
      expect attempt(edit rig.engine) fails Runaway.too_many_reads(limit)
      rig.expect_same_records()
    }
  }

  rig.engine.max_new_reads = reads
  expect attempt(edit rig.engine) succeeds
  expect_least_work(rig.engine.work, rig.model, after)
  rig.model = after
  rig.expect_same_records()
}

test "an operation's new calls may make just max_new_reads, and one more changes nothing" (
  seed: u64,
) {
  var rng = random.new(seed)
  program = any_program(edit rng, chance_of_varied: 0.5)
  var rig = any_rig(program, edit rng)
  for formula in ["f0", "f1"] {
    arguments = List.filled(arity_in(program), rng.below(3))
    after = rig.model.after_watching(program, (formula, arguments)) else continue
    expect_exact_read_limit(edit rig, after, edit rng, (edit engine) => {
      _ = watch_by_name(edit engine, formula, arguments)
    })
  }

  for _ in 0..20 {
    (figure, value): (Size, Int) = (rng.below(program.figure_count), any_value(edit rng))
    after = rig.model.after_setting(program, Map.of_pairs([(figure, value)])) else continue
    expect_exact_read_limit(edit rig, after, edit rng, (edit engine) => {
      _ = engine.amend(figure_at(program, figure).0, figure, value)
    })
  }

  for _ in 0..10 {
    values = any_filing(rig.engine, edit rng)
    after = rig.model.after_setting(program, values) else continue
    reads = after.count_new_reads(rig.model)
    for limit in [reads - 1, reads] {
      rig.engine.max_new_reads = max(limit, 0)
      rig.try_filing(values)
    }

    expect_exact_read_limit(edit rig, after, edit rng, (edit engine) => _ = engine.file(values))
  }
}

// A machine takes minutes to use up all of its ranks, so this one starts with few left.
test "amendments aren't left slower by a chain that has turned until the ranks ran out" {
  program = compile(chain_formulas(300, 300))
  var engine = Engine { ..generous_engine(program), last_rank: top_rank - 10_000 }
  _ = watch_by_name(edit engine, "total", [])
  is_trial = each(true, false)
  for n in 0..100 {
    _ = if is_trial {
      engine.try_filing(Map.of_pairs([(0, 1)]))
    } else {
      engine.amend(0, 0, 1 - n % 2)
    }
  }

  var searched = 0
  for company in 0..300 {
    expect engine.amend(1, 1 + company, 1000).size == 1
    searched += engine.work.searched
  }

  expect searched < 3 * engine.call_count()
  expect engine.states.all(state => state.rank < top_rank)
}

// Among calls that share the top rank, one that's being searched for can be overtaken by another.
test "a search keeps to its steps when the ranks have run out" {
  var rng = random.new(each(430..440))  // That happens with 436.
  engine = Engine {
    ..generous_engine(varied_program(edit rng)),
    steps_per_reader: 1,
    steps_per_mark: 0,
    spare_steps: 0,
    patience: endless_patience,
    last_rank: top_rank,
  }

  var rig = Rig { engine }
  for _ in 0..3 { watch_something(edit rig, edit rng) }
  for _ in 0..30 { amend_something(edit rig, edit rng) }
}
