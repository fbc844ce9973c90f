// An engine and its model, side by side. Each operation is given to both, and has to be refused
// just when it should be, report the right changes and do no more work than it must.

import recalc { Program, Runaway, compile }
import ../engine/engine {
  Engine, expect_least_work, expect_local_work, expect_same_records, expect_trial_work,
}
import ./model { Model }
import ./plain { Key, figure_at }

// No calculation that's given to a rig needs this many calls or reads.
pub const generous_limit = 1_000_000

pub data Rig { engine: Engine, model: Model = Model {} }

pub fn generous_engine(take program: Program) -> Engine {
  Engine(program, generous_limit, generous_limit)
}

pub fn watch_by_name(edit engine: Engine, formula: Str, arguments: [Int]) -> Size fails Runaway {
  number = engine.program.formula_number(formula) else panic("there's no formula {formula}")
  engine.watch(u32(number), arguments)
}

// Returns a rig whose only total is total(). `source` is a Text so that --thorough won't damage it,
// since the model can't stop a calculation that's huge or endless.
pub fn Rig.watching_total(source: Text) -> Rig {
  var rig = Rig { engine: generous_engine(compile(source)) }
  rig.watch("total", [])
  expect rig.engine.totals.size == 1
  rig
}

pub fn Rig.expect_same_records(self) { expect_same_records(@engine, @model) }

pub fn Rig.watch(edit self, formula: Str, arguments: [Int]) {
  total: Key = (formula, arguments)
  fresh = @model.after_watching(@engine.program, total)
  after = @unless_refused(
    fresh,
    (edit engine) => _ = watch_by_name(edit engine, formula, arguments),
  ) else return

  expect watch_by_name(edit @engine, formula, arguments) == after.totals.find(total)
  expect_least_work(@engine.work, @model, after)
  @model = after
}

pub fn Rig.amend(edit self, figure: Size, value: Int) {
  (table_number, key) = figure_at(@engine.program, figure)
  fresh = @model.after_setting(@engine.program, Map.of_pairs([(figure, value)]))
  after = @unless_refused(fresh, (edit engine) => _ = engine.amend(table_number, figure, value))
    else return

  expect @engine.amend(table_number, figure, value) == after.changes_since(@model)
  @move_on(after, [key])
}

pub fn Rig.file(edit self, values: Map<Size, Int>) {
  fresh = @model.after_setting(@engine.program, values)
  after = @unless_refused(fresh, (edit engine) => _ = engine.file(values)) else return

  changed = @changed_by(values)
  expect @engine.file(values) == after.changes_since(@model)
  @move_on(after, changed)
}

// A trial has to be refused just when its filing would be, and leave every record as it was.
pub fn Rig.try_filing(edit self, values: Map<Size, Int>) {
  fresh = @model.after_setting(@engine.program, values)
  if @unless_refused(fresh, (edit engine) => _ = engine.try_filing(values)) is some(after) {
    changed = @changed_by(values)
    expect @engine.try_filing(values) == after.changes_since(@model)
    expect_trial_work(@engine.work, @model, after, changed)
  }

  @expect_same_records()
}

// Checks the work of changing these figures, and keeps the model that it led to.
fn Rig.move_on(edit self, take after: Model, changed: [Key]) {
  expect_least_work(@engine.work, @model, after)
  expect_local_work(@engine, @model, after, changed)
  @model = after
}

fn Rig.changed_by(self, values: Map<Size, Int>) -> List<Key> {
  values.filter_map((figure, value) => {
    if @engine.figures[figure] == value { none } else { figure_at(@engine.program, figure).1 }
  })
}

// Expects an operation to be refused for the right reason, if it has to be. Returns the model that
// it should lead to, or none if it was refused.
fn Rig.unless_refused(
  edit self,
  take after: Model?,
  attempt: fn(edit Engine) fails Runaway,
) -> Model? {
  (max_calls, max_reads) = (@engine.max_new_calls, @engine.max_new_reads)

  // If there's a cycle, a low limit may be met before it.
  (is_over_calls, is_over_reads) = if after is some(ended) {
    (ended.count_new(@model) > max_calls, ended.count_new_reads(@model) > max_reads)
  } else {
    (max_calls != generous_limit, max_reads != generous_limit)
  }

  if after is not none and not is_over_calls and not is_over_reads { return after }

  attempt(edit @engine) catch refusal {
    match refusal {
      :circular(_) => expect after is none
      :too_many_calls(limit) => expect is_over_calls and limit == max_calls
      :too_many_reads(limit) => expect is_over_reads and limit == max_reads
    }

    return none
  }

  panic("it should have been refused")
}
