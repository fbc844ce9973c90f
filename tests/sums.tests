// A sum is usually updated by the change in one term. These go to the edges of that shortcut, where
// it has to give way to adding the terms in order.

import recalc { Machine, Outcome, compile }

const largest_small = (1 << 58) - 1
const overflow: Outcome = :fault(:overflow)

fn watching(formula: Str) -> Machine {
  var machine = Machine(compile("figure x[64] formula total() = {formula}"))
  _ = machine.watch("total", [])
  machine
}

fn written_out(count: Size) -> Text { List.filled_by(count, at => "x[{at}]").join(" + ") }

fn after_setting(edit machine: Machine, at: Int, value: Int) -> Outcome {
  _ = machine.amend("x", [at], value)
  machine.outcome(0)
}

test "a subtotal that overflows is a fault, even if the whole would fit" {
  var machine = watching(each("x[0] * 1 + x[1] * 1 + x[2] * 1 + x[3] * 1", written_out(4)))
  expect after_setting(edit machine, 3, -10) == :value(-10)
  expect after_setting(edit machine, 0, Int.max_value()) == :value(Int.max_value() - 10)
  expect after_setting(edit machine, 1, 5) == overflow
  expect after_setting(edit machine, 1, 0) == :value(Int.max_value() - 10)
}

test "small terms can add up to an overflow, and back" {
  term = each(largest_small, -largest_small - 1)
  var machine =
    watching(each("sum(i in 0..64, x[i])", "sum(i in 0..64, x[i] * 1)", written_out(33)))
  for at in 0..32 {
    expect after_setting(edit machine, at, term) == :value(term * (at + 1))
  }

  expect after_setting(edit machine, 32, term) == overflow
  expect after_setting(edit machine, 0, 0) == :value(term * 32)
}

test "a term can swing from one extreme to the other" {
  var machine = watching(each("sum(i in 0..64, x[i])", "sum(i in 0..64, x[i] * 1)"))
  for value in [1, Int.min_value(), Int.max_value(), largest_small, -largest_small - 1, 0] {
    expect after_setting(edit machine, 9, value) == :value(value)
  }
}
