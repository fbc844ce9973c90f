// What a machine should hold and report, worked out afresh by the plain evaluator.

import recalc { Change, Outcome, Program }
import ./helpers { changes_between }
import ./plain { Calculation, Key, figure_at }

// A fresh calculation of these totals.
pub data Model { totals: List<Key> = [], fresh: Calculation = Calculation {} }

// This and the next two return none if the calculation never ends.
pub fn calculate(program: Program, take figures: Map<Key, Int>, take totals: List<Key>) -> Model? {
  var fresh = Calculation { figures }
  for total in totals {
    _ = fresh.call(program, total) catch _ { return none }
  }

  Model { totals, fresh }
}

pub fn Model.after_watching(self, program: Program, take total: Key) -> Model? {
  var totals = copy @totals
  totals.push_unique(total)
  calculate(program, @fresh.figures, totals)
}

// `values` has the figures by their positions.
pub fn Model.after_setting(self, program: Program, values: Map<Size, Int>) -> Model? {
  var figures = copy @fresh.figures
  for figure, value in values { figures[figure_at(program, figure).1] = value }
  calculate(program, figures, @totals)
}

pub fn Model.changes_since(self, before: Model) -> List<Change> {
  changes_between(before.outcomes(), @outcomes())
}

fn Model.outcomes(self) -> List<Outcome> {
  @totals.map(total => @fresh.records.get(total)?.outcome else panic("each total was calculated"))
}

pub fn Model.count_new(self, before: Model) -> Int {
  @fresh.records.count((key, _) => not before.fresh.records.has(key))
}

pub fn Model.count_reruns(self, before: Model) -> Int {
  @fresh.records.count((key, record) => {
    before.fresh.records.get(key) is some(earlier) and earlier.reads != record.reads
  })
}

pub fn Model.count_new_reads(self, before: Model) -> Int {
  @fresh.records
    .map((key, record) => if before.fresh.records.has(key) { 0 } else { record.reads.size })
    .sum()
}
