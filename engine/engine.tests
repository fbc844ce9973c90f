// Runs random amendments on random programs, and compares each with a fresh calculation.

import random { Rng }
import ../language/compiler
import ../test_support/generated
import ../test_support/groups { any_group }
import ../test_support/model { Model, calculate }
import ../test_support/plain { Key, figure_at }
import ../test_support/programs { any_program, generated_program, varied_program }
import ../test_support/scenarios { chain_formulas }
import ../test_support/varied

fn Engine.key_of(self, source: Source) -> Key {
  call = source.call() else return figure_at(@program, Int(u32(source)) / 2).1
  (@program.formulas[@calls.formula(call)].name, @calls.arguments(call))
}

// The engine holds just the calls that a fresh calculation makes, with the same outcomes and reads.
// So nothing that's only in a branch that isn't taken has a record that could trigger work.
fn expect_same_records(engine: Engine, model: Model) {
  expect engine.call_count() == model.fresh.records.size

  var readers = Map<Source, List<u32>>()
  for id, state in engine.states {
    if state.has(dropped) { continue }

    call = CallId(u32(id))
    var sources = List<Key>(), highest: Rank = 0
    engine.records.each(state.record, (_, source) => {
      is_repeat = sources.has(engine.key_of(source))
      sources.push(engine.key_of(source))
      readers.get_or_insert(source, []).push(u32(call))
      if source.call() is some(callee) {
        expect engine.state(callee).rank < state.rank or state.rank == top_rank
        if engine.reader_lists.oldest(engine.state(callee).readers) == call and not is_repeat {
          expect engine.state(callee).gate >= highest
            or state.has(gates_outdated)
            or engine.state(callee).has(watched)
        }

        highest = max(highest, engine.state(callee).rank)
      }
    })

    record = model.fresh.records.get(engine.key_of(Source.of_call(call)))
    expect record?.outcome == engine.outcome(call)
    expect record.map(found => found.reads.map(each => each.0)) == sources
    expect state.is_clean() and not state.has(active | confirmed | needed | tallied)
  }

  expect_readers(engine, readers)
  expect_sound_shortcuts(engine)

  // Anything left in these would be a cost or a surprise for every later amendment.
  expect engine.frames.is_empty() and engine.new_reads.is_empty() and engine.unread.is_empty()
  expect engine.frontier.is_empty() and engine.due.is_empty() and engine.changes.is_empty()
  expect engine.path.is_empty() and engine.confirmations.is_empty()
  expect engine.journal == Journal {}
  for figure, value in engine.figures {
    expect value == (model.fresh.figures.get(figure_at(engine.program, figure).1) else 0)
  }
}

// Each figure and call lists just the calls that have it in their records.
fn expect_readers(engine: Engine, expected: Map<Source, List<u32>>) {
  var lists = copy engine.reader_lists
  figures = List.filled_by(engine.figures.size, figure => Source.of_figure(figure))
  calls = List.filled_by(engine.states.size, id => Source.of_call(CallId(u32(id))))
  for source in figures + calls {
    var found = List<u32>()
    lists.each(engine.readers(source), reader => found.push(u32(reader)))
    found.sort()
    if expected.get(source) is some(readers) {
      expect found == readers
    } else {
      expect found.is_empty()
    }
  }
}

// A flag that's wrongly set only gives a wrong total after just the right amendments, so this looks
// at what each flag promises, and at whether each trace gives its call's amount.
fn expect_sound_shortcuts(engine: Engine) {
  var traces = copy engine.traces
  for id, state in engine.states {
    if state.has(dropped) { continue }
    if state.trace == no_trace {
      expect not state.has(small_sum | small_addends)
      continue
    }

    var values = List<Int>()
    engine.records.each(state.record, (_, source) => {
      values.push(value_of(source, engine.states, engine.figures))
    })

    amount = traces.run(
      state.trace,
      (edit inputs) => inputs[..values.size].copy_from(values),
      fact => fetch(fact, CallId(u32(id)), state.record, engine.calls, engine.records),
    )
    expect amount == state.amount and not state.has(faulted)
    if state.has(small_addends) { expect traces.had_small_addends(state.trace) }
    if state.has(small_sum) {
      expect values.size <= 32 and values.all(value => -(1 << 58) <= value < 1 << 58)
      expect traces.is_sum(state.trace) and values.sum() == state.amount
    }
  }
}

// The only calls that run are those that a fresh calculation makes, and that are new or read
// something different from what they read before.
fn expect_least_work(work: Work, before: Model, after: Model) {
  expect work.added == after.count_new(before)
  expect work.dropped == before.count_new(after)
  expect work.rerun == after.count_reruns(before)
}

// Only calls that depended on the figures are marked or checked, and their reads pay for any
// search. tests/visits.tests shows that far fewer of them usually are.
fn expect_local_work(engine: Engine, before: Model, after: Model, figures: [Key]) {
  (work, affected) = (engine.work, before.fresh.dependents(figures))
  expect work.marked <= affected.size and work.rerun + work.checked <= affected.size

  // With a step for each reader and none to spare, a search takes no more steps than there are
  // reads.
  var readers = before.fresh.reader_counts()
  reads = (affected.keys() + figures).sum(key => readers.get(key) else 0)
  spare = engine.spare_steps + engine.steps_per_mark * work.marked
  if engine.steps_per_reader <= 1 and spare == 0 { expect work.searched <= reads }

  // Whatever it's allowed, only a call's second and later readers earn steps of its own. That
  // includes those that it gains in this amendment.
  for key, record in after.fresh.records {
    for at, (source, _) in record.reads {
      was = before.fresh.records.get(key)?.reads.get(at)
      if not (was is some(earlier) and earlier.0 == source) { readers.increment(source) }
    }
  }

  later_readers = affected.keys().sum(key => max((readers.get(key) else 0) - 1, 0))
  expect work.searched <= engine.steps_per_reader * min(later_readers, reads) + spare
}

test "a machine may search 8 steps for each later reader and one for each mark, with 256 to spare" {
  engine = Engine(Program([], []), 0, 0)
  expect engine.steps_per_reader == 8 and engine.steps_per_mark == 1 and engine.spare_steps == 256
}

// A few are large enough that some sums of them overflow.
fn any_value(edit rng: Rng) -> Int {
  if rng.chance(0.9) { return rng.below(4) }
  [(1 << 58) - 1, 1 << 58, 1 << 62, Int.max_value(), Int.min_value()][rng.below(5)]
}

// No calculation here needs this many calls or reads.
const generous_limit = 1_000_000

fn Engine.limits(self) -> (Size, Size) { (@max_new_calls, @max_new_reads) }

// Expects an operation to be refused for the right reason, if it has to be. Returns the model that
// it should lead to, or none if it was refused.
fn unless_refused(
  take after: Model?,
  before: Model,
  limits: (Size, Size),
  attempt: fn() fails Runaway,
) -> Model? {
  (max_calls, max_reads) = limits

  // If there's a cycle, a low limit may be met before it.
  (is_over_calls, is_over_reads) = if after is some(ended) {
    (ended.count_new(before) > max_calls, ended.count_new_reads(before) > max_reads)
  } else {
    (max_calls != generous_limit, max_reads != generous_limit)
  }

  if after is not none and not is_over_calls and not is_over_reads { return after }

  attempt() catch refusal {
    match refusal {
      :circular(_) => expect after is none
      :too_many_calls(limit) => expect is_over_calls and limit == max_calls
      :too_many_reads(limit) => expect is_over_reads and limit == max_reads
    }

    return none
  }

  panic("it should have been refused")
}

fn try_amendment(edit engine: Engine, edit model: Model, edit rng: Rng) {
  (figure, value) = (rng.below(engine.figures.size), any_value(edit rng))
  check_amendment(edit engine, edit model, figure, value)
}

fn check_amendment(edit engine: Engine, edit model: Model, figure: Size, value: Int) {
  (table_number, key) = figure_at(engine.program, figure)
  var figures = copy model.fresh.figures
  figures[key] = value
  (fresh, limits) = (calculate(engine.program, figures, model.totals), engine.limits())
  after = unless_refused(fresh, model, limits, () => _ = engine.amend(table_number, figure, value))
    else return

  expect engine.amend(table_number, figure, value) == after.changes_since(model)
  expect_least_work(engine.work, model, after)
  expect_local_work(engine, model, after, [key])
  model = after
}

// Most are short, and a few set nearly every figure.
fn any_filing(engine: Engine, edit rng: Rng) -> Map<Size, Int> {
  var values = Map<Size, Int>()
  for _ in 0..[0, 1, 2, 2, 2, 3, 3, 5, 30][rng.below(9)] {
    values[rng.below(engine.figures.size)] = any_value(edit rng)
  }

  values
}

fn changed_by(engine: Engine, values: Map<Size, Int>) -> List<Key> {
  values.filter_map((figure, value) => {
    if engine.figures[figure] == value { none } else { figure_at(engine.program, figure).1 }
  })
}

fn check_filing(edit engine: Engine, edit model: Model, values: Map<Size, Int>) {
  (fresh, limits) = (model.after_setting(engine.program, values), engine.limits())
  after = unless_refused(fresh, model, limits, () => _ = engine.file(values)) else return

  changed = changed_by(engine, values)
  expect engine.file(values) == after.changes_since(model)
  expect_least_work(engine.work, model, after)
  expect_local_work(engine, model, after, changed)
  model = after
}

// A trial has to be refused just when its filing would be, and leave every record as it was.
fn check_trial(edit engine: Engine, model: Model, values: Map<Size, Int>) {
  (fresh, limits) = (model.after_setting(engine.program, values), engine.limits())
  if unless_refused(fresh, model, limits, () => _ = engine.try_filing(values)) is some(after) {
    changed = changed_by(engine, values)
    expect engine.try_filing(values) == after.changes_since(model)
    expect_trial_work(engine, model, after, changed)
  }

  expect_same_records(engine, model)
}

// A trial drops just the calls that it added. It reruns what the filing would, and each of those
// again to undo it. An affected call that the filing would drop may be rerun once, by the undo.
fn expect_trial_work(engine: Engine, before: Model, after: Model, figures: [Key]) {
  (work, affected) = (engine.work, before.fresh.dependents(figures))
  expect work.added == after.count_new(before) and work.dropped == work.added

  reruns = after.count_reruns(before)
  left_out = affected.count(key => not after.fresh.records.has(key))
  expect 2 * reruns <= work.rerun <= 2 * reruns + left_out
  expect work.marked <= 2 * affected.size + work.added
  expect work.rerun + work.checked <= 2 * affected.size
}

fn try_watching(edit engine: Engine, edit model: Model, edit rng: Rng) {
  formula_count = engine.program.formulas.count(each => not each.name.contains("sum"))
  formula = u32(rng.below(1 + 2 * model.totals.size) % formula_count)
  var arguments: List<Int> = [rng.below(3)]
  if engine.program.formulas[formula].arity == 2 {
    arguments.push(varied.amounts[rng.below(varied.amounts.size)])
  }

  key: Key = ("f{formula}", arguments)
  var totals = copy model.totals
  totals.push_unique(key)
  (fresh, limits) = (calculate(engine.program, model.fresh.figures, totals), engine.limits())
  after =
    unless_refused(fresh, model, limits, () => _ = engine.watch(formula, arguments)) else return

  expect engine.watch(formula, arguments) == after.totals.find(key)
  expect_least_work(engine.work, model, after)
  model = after
}

fn random_engine(take program: Program, edit rng: Rng) -> (Engine, Model) {
  // These programs are small, so steps and ranks have to run out early. Half are never tidied, so
  // that their calls get far out of order.
  steps_per_reader = [0, 1, 1, 8][rng.below(4)]
  (spare_steps, steps_per_mark) = [(0, 0), (0, 1), (3, 1), (256, 1), (256, 1)][rng.below(5)]
  engine = Engine {
    ..Engine(program, generous_limit, generous_limit),
    steps_per_reader,
    steps_per_mark: u8(steps_per_mark),
    spare_steps,
    patience: u16([0, 1, 60_000, 60_000][rng.below(4)]),
    last_rank: if rng.chance(0.15) { top_rank - u32(rng.below(30)) } else { 0 },
  }

  (engine, Model {})
}

fn try_a_step(edit engine: Engine, edit model: Model, edit rng: Rng) {
  if rng.chance(0.05) {
    try_watching(edit engine, edit model, edit rng)
  } else {
    try_amendment(edit engine, edit model, edit rng)
  }

  expect_same_records(engine, model)
}

fn try_a_program(edit rng: Rng) {
  var (engine, model) = random_engine(generated_program(edit rng), edit rng)

  // With one total, most calls can be dropped. With many, the order among totals gets tested.
  for _ in 0..[1, 1, 3, 12][rng.below(4)] { try_watching(edit engine, edit model, edit rng) }
  for _ in 0..30 { try_a_step(edit engine, edit model, edit rng) }
}

fn try_a_varied_program(edit rng: Rng) {
  var (engine, model) = random_engine(varied_program(edit rng), edit rng)

  // Half of them learn footprints, which is otherwise only done from 20,000 calls up.
  if rng.chance(0.5) { engine.footprints.grow(20_000) }
  for _ in 0..[0, 8][rng.below(2)] { try_amendment(edit engine, edit model, edit rng) }
  for _ in 0..[1, 1, 3, 8][rng.below(4)] { try_watching(edit engine, edit model, edit rng) }
  for _ in 0..40 {
    engine.max_new_calls = if rng.chance(0.15) { rng.below(20) } else { generous_limit }
    engine.max_new_reads = if rng.chance(0.15) { rng.below(60) } else { generous_limit }
    try_a_step(edit engine, edit model, edit rng)
  }
}

test "every amendment matches a fresh calculation, and runs no more than it must" (seed: u64) {
  var rng = random.new(seed)
  try_a_program(edit rng)
}

// Some orders of events only come up once in thousands of programs.
test "so do the amendments of many more programs" {
  set_time_limit(120s)
  var rng = random.new(each(0..4))
  for _ in 0..1500 { try_a_program(edit rng) }
}

test "so do those of programs with sums, tables, large arguments and refusals" (seed: u64) {
  var rng = random.new(seed)
  try_a_varied_program(edit rng)
}

test "and those of many more such programs" {
  set_time_limit(120s)
  var rng = random.new(each(0..4))
  for _ in 0..100 { try_a_varied_program(edit rng) }
}

// Mixes filings and trials with the other operations, on either kind of program.
fn try_filings(edit rng: Rng) {
  var (engine, model) = random_engine(any_program(edit rng, chance_of_varied: 0.1), edit rng)
  if rng.chance(0.5) { engine.footprints.grow(20_000) }
  check_trial(edit engine, model, any_filing(engine, edit rng))
  check_filing(edit engine, edit model, any_filing(engine, edit rng))
  for _ in 0..[1, 1, 3, 12][rng.below(4)] { try_watching(edit engine, edit model, edit rng) }
  for _ in 0..30 {
    engine.max_new_calls = if rng.chance(0.15) { rng.below(8) } else { generous_limit }
    engine.max_new_reads = if rng.chance(0.15) { rng.below(30) } else { generous_limit }
    while rng.chance(0.5) {
      check_trial(edit engine, model, any_filing(engine, edit rng))
    }

    check_filing(edit engine, edit model, any_filing(engine, edit rng))
    expect_same_records(engine, model)
    if rng.chance(0.3) { try_a_step(edit engine, edit model, edit rng) }
  }
}

test "every filing and trial matches a fresh calculation, and runs no more than it must" (
  seed: u64,
) {
  var rng = random.new(seed)
  try_filings(edit rng)
}

test "so do the filings and trials of many more programs" {
  set_time_limit(120s)
  var rng = random.new(each(0..4))
  for _ in 0..400 { try_filings(edit rng) }
}

// Returns each call's rank, its gate and its readers from the oldest.
fn Engine.order(self) -> Map<Key, (Rank, Rank, List<Key>)> {
  var order = Map<Key, (Rank, Rank, List<Key>)>(), lists = copy @reader_lists
  for id, state in @states {
    if state.has(dropped) { continue }

    var readers = List<Key>()
    lists.each(state.readers, reader => readers.push(@key_of(Source.of_call(reader))))
    order[@key_of(Source.of_call(CallId(u32(id))))] = (state.rank, state.gate, readers)
  }

  order
}

test "tidying gives the calls just the order that a new machine would" (seed: u64) {
  var rng = random.new(seed)
  var (engine, model) = random_engine(any_program(edit rng, chance_of_varied: 0.2), edit rng)
  for _ in 0..3 { try_watching(edit engine, edit model, edit rng) }
  for _ in 0..20 { try_a_step(edit engine, edit model, edit rng) }
  engine.tidy()
  expect_same_records(engine, model)

  var fresh = Engine(engine.program, generous_limit, generous_limit)
  for figure, value in engine.figures { _ = fresh.amend(0, figure, value) }
  for total in engine.totals {
    _ = fresh.watch(engine.calls.formula(total), engine.calls.arguments(total))
  }

  expect engine.order() == fresh.order() and engine.last_rank == fresh.last_rank
  expect engine.records.pooled_reads == fresh.records.pooled_reads
}

// Returns the id, the rank and the owner of each call.
fn Engine.places(self) -> List<(Int, Rank, CallId?)> {
  List
    .filled_by(
      @states.size,
      id => (id, @states[id].rank, @reader_lists.oldest(@states[id].readers)),
    )
    .filter(place => not @states[place.0].has(dropped))
}

// Makes an attempt by hand, so that its work can be told from its undoing's, even if it's refused.
fn check_undoing(edit engine: Engine, take values: Map<Size, Int>) {
  (places, patience) = (engine.places(), replace(edit engine.patience, 60_000))
  engine.work = Work {}
  engine.exchange(edit values)
  engine.propagate(no_next) catch _ {}
  attempt = replace(edit engine.work, Work {})
  engine.undo(values)
  engine.patience = patience

  // It goes back over calls that the attempt visited, and has nothing to search for. Calls that
  // share the top rank have no order to go by, and expect_trial_work bounds those.
  if places.all(place => place.1 < top_rank) {
    expect engine.work.rerun + engine.work.checked <= attempt.marked
    expect engine.work.marked <= attempt.marked and engine.work.searched == 0
  }

  expect engine.work.reordered <= attempt.reordered

  // Ranks and owners decide what later operations cost.
  expect engine.places() == places
}

fn undo_in_a_program(edit rng: Rng) {
  var (engine, model) = random_engine(any_program(edit rng, chance_of_varied: 0.1), edit rng)
  for _ in 0..[1, 1, 3, 12][rng.below(4)] { try_watching(edit engine, edit model, edit rng) }
  for _ in 0..20 {
    engine.max_new_calls = if rng.chance(0.2) { rng.below(8) } else { generous_limit }
    check_undoing(edit engine, any_filing(engine, edit rng))
    expect_same_records(engine, model)
    if rng.chance(0.5) { try_amendment(edit engine, edit model, edit rng) }
  }
}

test "undoing visits no more than the attempt did, and leaves each call its rank and its owner" {
  set_time_limit(120s)
  var rng = random.new(each(0..4))
  for _ in 0..200 { undo_in_a_program(edit rng) }
}

test "so does undoing where hundreds of calls share a rate, or are handed it" {
  set_time_limit(120s)
  var rng = random.new(each(0..40))
  var engine = Engine(compiler.compile(any_group(edit rng)), generous_limit, generous_limit)
  _ = engine.watch(u32(engine.program.formula_number("total") else panic("it's declared")), [])
  for _ in 0..20 {
    // The switches come first, and then the profits.
    var values = Map<Size, Int>()
    for _ in 0..rng.between(1, 3) { values[rng.below(7)] = rng.below(4) }
    engine.max_new_calls = if rng.chance(0.3) { rng.below(300) } else { generous_limit }
    check_undoing(edit engine, values)
    if rng.chance(0.3) {
      _ = engine.file(values) catch _ { [] }
    }
  }
}

// Only these programs have long lists of readers whose owners keep changing.
test "filings and trials of such a group match a fresh calculation, whenever it's tidied" {
  set_time_limit(120s)
  var rng = random.new(each(0..4))
  program = compiler.compile(any_group(edit rng))
  var engine = Engine {
    ..Engine(program, generous_limit, generous_limit),
    patience: u16(rng.below(2)),
  }

  var model = calculate(program, Map(), [("total", [])]) else panic("it has no cycle yet")
  _ = engine.watch(u32(program.formula_number("total") else panic("it's declared")), [])
  for _ in 0..6 {
    var values = Map<Size, Int>()
    for _ in 0..rng.between(1, 3) { values[rng.below(7)] = rng.below(4) }
    check_trial(edit engine, model, values)
    check_filing(edit engine, edit model, values)
    expect_same_records(engine, model)
  }
}

// Returns whether a climb from any call would find every gate on its way below that call, once
// those that are out of date have been worked out.
fn has_open_gates(take engine: Engine) -> Bool {
  var highest = Map<CallId, Rank>()
  for (id, rank, owner) in reverse engine.places().sorted_by(place => place.1) {
    call = CallId(u32(id))
    highest[call] = if not engine.state(call).has(watched) and owner is some(above) {
      max(highest[above], engine.state(call).gate)
    } else {
      0
    }

    if highest[call] >= rank { return false }
    if engine.state(call).has(gates_outdated) { engine.set_gates(call) }
  }

  true
}

test "trials and refusals leave a tidy machine with no gate in the way of a later amendment" {
  set_time_limit(120s)
  var rng = random.new(each(0..4))
  for _ in 0..200 {
    var (engine, model) = random_engine(generated_program(edit rng), edit rng)
    for _ in 0..5 { try_amendment(edit engine, edit model, edit rng) }
    for _ in 0..[1, 1, 3][rng.below(3)] { try_watching(edit engine, edit model, edit rng) }
    engine.tidy()
    for _ in 0..20 {
      _ = engine.try_filing(any_filing(engine, edit rng)) catch _ { [] }
      expect has_open_gates(copy engine)
    }
  }
}

// More sums are stale at once here than there are tallies.
const wide_program = """
  figure x[5]
  formula item(i) = if (x[i % 5] + i) % 7 == 0 then 0 else x[(i + 1) % 5] * i + x[0]
  formula share(i) = scale(item(i), 2, 3, half_up)
  formula part(i) = item(i) + share(i) + item((i + 1) % 150)
  formula f0(a) = sum(i in 0..150, share(i)) + sum(i in 0..x[4] % 4 * 50, part(i) * 2)
  """

test "so do amendments that make hundreds of calls stale at once" {
  var rng = random.new(each(0..2))
  var engine = Engine(compiler.compile(wide_program), 10_000, generous_limit)
  var model = calculate(engine.program, Map(), [("f0", [0])]) else panic("it has no cycle")
  _ = engine.watch(3, [0])
  for _ in 0..25 {
    try_amendment(edit engine, edit model, edit rng)
    expect_same_records(engine, model)
  }
}

test "so do amendments that change which calls a long formula is the first to use" {
  terms = List.filled_by(60, c => if c < 40 { "tax({c})" } else { "relief({c - 40})" })
  source = """
    figure x[3]
    formula relief(c) = x[2] % 2 + c
    formula tax(c) = if (x[c % 2] + c) % 3 == 0 then 0 else relief(c + x[0] % 2) / 9
    formula f0() = {terms.join(" + ")}
    """
  var rng = random.new(each(0..3)), engine = Engine(compiler.compile(source), 1000, generous_limit)
  var model = calculate(engine.program, Map(), [("f0", [])]) else panic("it has no cycle")
  _ = engine.watch(2, [])
  for _ in 0..40 {
    try_amendment(edit engine, edit model, edit rng)
    expect_same_records(engine, model)
  }
}

// Ranks have to be raised a long way here, and often, so calls are given room.
const growing_program = """
  figure x[4]
  formula entry(n) = x[3] % 2
  formula balance(n) = if n <= 0 then 0 else balance(n - 1) + entry(n)
  formula rate() = balance(x[0]) % 2
  formula forward(n) = (if n <= 0 then rate() else forward(n - 1)) + (if n == x[1] then tax(-n) else 0)
  formula tax(c) = if c < 0 then balance(x[2]) / 50 else rate()
  formula f0(a) = forward(40 + x[2] % 50) + sum(c in 0..70, tax(c))
  """

test "so do amendments that keep making the calculation deeper" {
  var rng = random.new(each(0..3))
  var engine = Engine(compiler.compile(growing_program), 10_000, generous_limit)
  var model = calculate(engine.program, Map(), [("f0", [0])]) else panic("it has no cycle")
  _ = engine.watch(5, [0])
  for _ in 0..40 {
    figure = rng.below(4)
    check_amendment(edit engine, edit model, figure, engine.figures[figure] + rng.between(-5, 25))
    expect_same_records(engine, model)
  }
}

test "so do filings and trials that make hundreds of calls stale at once, or the calculation deeper" {
  (source, formula) = each((wide_program, 3), (growing_program, 5))
  var rng = random.new(each(0..2))
  var engine = Engine(compiler.compile(source), 10_000, generous_limit)
  var model = calculate(engine.program, Map(), [("f0", [0])]) else panic("it has no cycle")
  _ = engine.watch(u32(formula), [0])
  for _ in 0..20 {
    var values = Map<Size, Int>()
    for figure, value in engine.figures {
      if rng.chance(0.6) { values[figure] = value + rng.between(-5, 25) }
    }

    if rng.chance(0.5) { check_trial(edit engine, model, values) }
    check_filing(edit engine, edit model, values)
    expect_same_records(engine, model)
  }
}

// The first has too many branches for a Path, the second has too many reads for a trace, and the
// third takes more paths than one formula may have traces for.
fn untraceable_formulas() -> List<Text> {
  [
    List.filled_by(70, n => "(if x[{n % 5}] % 2 then {n} else x[a])").join(" + "),
    List.filled_by(300, n => "x[{n % 5}]").join(" + "),
    List.filled_by(10, n => "(if (x[{n % 5}] % 4 + a / {1 << n}) % 2 then {n} else 0)").join(" + "),
  ]
}

test "so do amendments to calls that can't be given a trace" {
  kind = each(0..3)
  (body, count) = (untraceable_formulas()[kind], [5, 5, 600][kind])
  source = "figure x[5] formula f0() = sum(a in 0..{count}, g(a)) formula g(a) = {body}"
  var rng = random.new(1), engine = Engine(compiler.compile(source), generous_limit, generous_limit)
  var model = calculate(engine.program, Map(), [("f0", [])]) else panic("it has no cycle")
  _ = engine.watch(0, [])
  expect engine.states.count(state => not state.has(dropped) and state.trace == no_trace) > 3
  for _ in 0..10 {
    try_amendment(edit engine, edit model, edit rng)
    expect_same_records(engine, model)
  }
}

test "an amendment that's stopped partway by the limit changes nothing" (seed: u64) {
  var rng = random.new(seed)
  var (engine, model) = random_engine(generated_program(edit rng), edit rng)
  for _ in 0..2 { try_watching(edit engine, edit model, edit rng) }
  for _ in 0..20 {
    var limited = copy engine
    limited.max_new_calls = rng.below(3)
    _ = limited.amend(0, rng.below(generated.figure_count), rng.below(4)) catch _ {
      engine = Engine { ..limited, max_new_calls: generous_limit }
      expect_same_records(engine, model)
      []
    }

    try_amendment(edit engine, edit model, edit rng)
  }
}

// `attempt` is tried on the engine with some limit that's too low, then with one read too few, and
// then with just enough.
fn expect_exact_read_limit(
  edit engine: Engine,
  before: Model,
  after: Model,
  edit rng: Rng,
  attempt: fn(edit Engine) fails Runaway,
) {
  reads = after.count_new_reads(before)
  if reads > 0 {
    for limit in [rng.below(reads), reads - 1] {
      engine.max_new_reads = limit
      expect attempt(edit engine) fails Runaway.too_many_reads(limit)
      expect_same_records(engine, before)
    }
  }

  engine.max_new_reads = reads
  expect attempt(edit engine) succeeds
  expect_least_work(engine.work, before, after)
  expect_same_records(engine, after)
}

test "an operation's new calls may make just max_new_reads, and one more changes nothing" (
  seed: u64,
) {
  var rng = random.new(seed)
  var (engine, model) = random_engine(any_program(edit rng, chance_of_varied: 0.5), edit rng)
  for formula in 0..2 {
    arguments = List.filled(engine.program.formulas[formula].arity, rng.below(3))
    total: Key = ("f{formula}", arguments)
    after = calculate(engine.program, Map(), model.totals + [total]) else continue
    expect_exact_read_limit(edit engine, model, after, edit rng, (edit limited) => {
      _ = limited.watch(u32(formula), arguments)
    })

    model = after
  }

  for _ in 0..20 {
    (figure, value) = (rng.below(engine.figures.size), any_value(edit rng))
    (table_number, key) = figure_at(engine.program, figure)
    var figures = copy model.fresh.figures
    figures[key] = value
    after = calculate(engine.program, figures, model.totals) else continue
    expect_exact_read_limit(edit engine, model, after, edit rng, (edit limited) => {
      _ = limited.amend(table_number, figure, value)
    })

    model = after
  }

  for _ in 0..10 {
    values = any_filing(engine, edit rng)
    after = model.after_setting(engine.program, values) else continue
    for limit in [after.count_new_reads(model) - 1, after.count_new_reads(model)] {
      engine.max_new_reads = max(limit, 0)
      check_trial(edit engine, model, values)
    }

    expect_exact_read_limit(edit engine, model, after, edit rng, (edit limited) => {
      _ = limited.file(values)
    })

    model = after
  }
}

// A machine takes minutes to use up all of its ranks, so this one starts with few left.
test "amendments aren't left slower by a chain that has turned until the ranks ran out" {
  program = compiler.compile(chain_formulas(300, 300))
  var engine = Engine { ..Engine(program, 10_000, generous_limit), last_rank: top_rank - 10_000 }
  _ = engine.watch(u32(program.formula_number("total") else panic("it's declared")), [])
  is_trial = each(true, false)
  for n in 0..100 {
    _ = if is_trial {
      engine.try_filing(Map.of_pairs([(0, 1)]))
    } else {
      engine.amend(0, 0, 1 - n % 2)
    }
  }

  var searched = 0
  for company in 0..300 {
    expect engine.amend(1, 1 + company, 1000).size == 1
    searched += engine.work.searched
  }

  expect searched < 3 * engine.call_count()
  expect engine.states.all(state => state.rank < top_rank)
}

// Among calls that share the top rank, one that's being searched for can be overtaken by another.
test "a search keeps to its steps when the ranks have run out" {
  var rng = random.new(each(430..440))  // That happens with 436.
  program = varied_program(edit rng)
  var model = Model {}
  var engine = Engine {
    ..Engine(program, generous_limit, generous_limit),
    steps_per_reader: 1,
    steps_per_mark: 0,
    spare_steps: 0,
    patience: 60_000,
    last_rank: top_rank,
  }

  for _ in 0..3 { try_watching(edit engine, edit model, edit rng) }
  for _ in 0..30 { try_amendment(edit engine, edit model, edit rng) }
}
