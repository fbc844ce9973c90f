// Gives a rig random operations.

import random { Rng }
import recalc { Program }
import ../engine/engine { Engine, with_any_settings }
import ./rig { Rig, generous_engine, generous_limit }
import ./varied

pub fn any_rig(take program: Program, edit rng: Rng) -> Rig {
  Rig { engine: with_any_settings(generous_engine(program), edit rng) }
}

// A few are large enough that some sums of them overflow.
pub fn any_value(edit rng: Rng) -> Int {
  if rng.chance(0.9) { return rng.below(4) }
  [(1 << 58) - 1, 1 << 58, 1 << 62, Int.max_value(), Int.min_value()][rng.below(5)]
}

// Most are short, and a few set nearly every figure.
pub fn any_filing(engine: Engine, edit rng: Rng) -> Map<Size, Int> {
  var values = Map<Size, Int>()
  for _ in 0..[0, 1, 2, 2, 2, 3, 3, 5, 30][rng.below(9)] {
    values[rng.below(engine.figures.size)] = any_value(edit rng)
  }

  values
}

// Returns a limit that's either less than `low`, or generous.
pub fn any_limit(edit rng: Rng, low: Size, chance_of_low: F64 = 0.15) -> Size {
  if rng.chance(chance_of_low) { rng.below(low) } else { generous_limit }
}

// The rig's program has to be a generated or a varied one.
pub fn watch_something(edit rig: Rig, edit rng: Rng) {
  formula_count = rig.engine.program.formulas.count(each => not each.name.contains("sum"))
  formula = rng.below(1 + 2 * rig.model.totals.size) % formula_count
  var arguments: List<Int> = [rng.below(3)]
  if rig.engine.program.formulas[formula].arity == 2 {
    arguments.push(varied.amounts[rng.below(varied.amounts.size)])
  }

  rig.watch("f{formula}", arguments)
}

// With one total, most calls can be dropped. With many, the order among totals gets tested.
pub fn watch_one_or_many(edit rig: Rig, edit rng: Rng, many: Size = 12) {
  for _ in 0..[1, 1, 3, many][rng.below(4)] { watch_something(edit rig, edit rng) }
}

pub fn amend_something(edit rig: Rig, edit rng: Rng) {
  (figure, value) = (rng.below(rig.engine.figures.size), any_value(edit rng))
  rig.amend(figure, value)
}

// This also compares every record with the model's.
pub fn amend_or_watch(edit rig: Rig, edit rng: Rng) {
  if rng.chance(0.05) {
    watch_something(edit rig, edit rng)
  } else {
    amend_something(edit rig, edit rng)
  }

  rig.expect_same_records()
}
