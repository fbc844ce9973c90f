// Checks that lowered instructions stay within a call's stack, its code and the figures. The
// interpreter's proof rests on this alone, so it doesn't depend on how they were lowered.

import ./lowering { Instruction, Operand }
import ./program { Formula, max_figures }

pub data Bounds { slot_count: Size, figure_count: Size }

pub fn Bounds.hold(self, code: [Instruction], formulas: [Formula]) -> Bool {
  code.last() is some(:finish(_))
    and every at in 0..code.size { @hold_at(code[at], at, code.size, formulas) }
}

fn Bounds.hold_at(
  self,
  instruction: Instruction,
  at: Size,
  end: Size,
  formulas: [Formula],
) -> Bool {
  match instruction {
    :move(target, from) => target < @slot_count and @has(from)
    :apply(target, _, a, b) => target < @slot_count and @has(a) and @has(b)
    :scale(target, _, operands) => target < @slot_count and operands.all(each => @has(each))
    :figure(target, start, indexes) => target < @slot_count
      and indexes.all(each => @has(each.0))
      and count_positions(indexes) is some(count)
      and start + count <= @figure_count
    :call(target, formula, first, arguments) => target < @slot_count
      and formula < formulas.size
      and arguments.size == formulas[formula].arity
      and first + arguments.size <= @slot_count
      and arguments.all(each => @has(each))
    :jump(target) => at < target < end
    :jump_if_zero(target, condition) => at < target < end and @has(condition)
    :finish(value) => @has(value)
  }
}

fn Bounds.has(self, operand: Operand) -> Bool {
  if operand is :slot(slot) { slot < @slot_count } else { true }
}

// Returns none if there would be more than max_figures on the way.
fn count_positions(indexes: [(Operand, Size)]) -> Size? {
  claim if result is some(count) {
    count == span(indexes, indexes.size)
      and every n in 0..=indexes.size { span(indexes, n) <= max_figures }
  }

  var count: Size = 1
  for (_, limit) in indexes {
    product = try count.checked_mul(limit)
    if product > max_figures { return none }
    count = product
  }

  count
}

// How many positions the first n of these indexes can choose between.
pub spec fn span(indexes: [(Operand, Size)], n: Int) -> Int {
  if n <= 0 or n > indexes.size { 1 } else { span(indexes, n - 1) * indexes[n - 1].1 }
}
