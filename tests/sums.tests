// A sum is a tree of calls, and is usually updated by the change in one term. These go to the edges
// of that, where the tree shows, or the shortcut has to give way to adding the terms in order.

import recalc { Change, Machine, Outcome, compile }

const largest_small = (1 << 58) - 1
const overflow: Outcome = :fault(:overflow)

fn watching(formula: Str) -> Machine {
  var machine = Machine(compile("figure x[64] formula total() = {formula}"))
  _ = machine.watch("total", [])
  machine
}

fn written_out(count: Size) -> Text { List.filled_by(count, at => "x[{at}]").join(" + ") }

fn after_setting(edit machine: Machine, at: Int, value: Int) -> Outcome {
  _ = machine.amend("x", [at], value)
  machine.outcome(0)
}

test "a subtotal that overflows is a fault, even if the whole would fit" {
  var machine = watching(each("x[0] * 1 + x[1] * 1 + x[2] * 1 + x[3] * 1", written_out(4)))
  expect after_setting(edit machine, 3, -10) == :value(-10)
  expect after_setting(edit machine, 0, Int.max_value()) == :value(Int.max_value() - 10)
  expect after_setting(edit machine, 1, 5) == overflow
  expect after_setting(edit machine, 1, 0) == :value(Int.max_value() - 10)
}

test "small terms can add up to an overflow, and back" {
  term = each(largest_small, -largest_small - 1)
  var machine =
    watching(each("sum(i in 0..64, x[i])", "sum(i in 0..64, x[i] * 1)", written_out(33)))
  for at in 0..32 {
    expect after_setting(edit machine, at, term) == :value(term * (at + 1))
  }

  expect after_setting(edit machine, 32, term) == overflow
  expect after_setting(edit machine, 0, 0) == :value(term * 32)
}

test "a term can swing from one extreme to the other" {
  var machine = watching(each("sum(i in 0..64, x[i])", "sum(i in 0..64, x[i] * 1)"))
  for value in [1, Int.min_value(), Int.max_value(), largest_small, -largest_small - 1, 0] {
    expect after_setting(edit machine, 9, value) == :value(value)
  }
}

test "a sum adds in groups, so it can overflow where the same terms written out don't" {
  var machine = Machine(compile("""
    figure t[3]
    formula grouped() = sum(i in 0..3, t[i])
    formula written() = t[0] + t[1] + t[2]
    """))
  _ = machine.amend("t", [0], -1)
  _ = machine.amend("t", [1], 1)
  (grouped, written) = (machine.watch("grouped", []), machine.watch("written", []))
  expect machine.outcome(grouped) == :value(0) and machine.outcome(written) == :value(0)

  _ = machine.amend("t", [2], Int.max_value())
  expect machine.outcome(grouped) == overflow
  expect machine.outcome(written) == :value(Int.max_value())

  _ = machine.amend("t", [2], Int.max_value() - 1)
  for total in [grouped, written] { expect machine.outcome(total) == :value(Int.max_value() - 1) }
}

test "a sum of 2^63 terms is a fault, and not a runaway" {
  var machine = Machine(compile("figure last formula count() = sum(i in -1..last, 1)"))
  total = machine.watch("count", [])
  expect machine.amend("last", [], Int.max_value())
    == [Change { total, before: :value(1), after: overflow }]
  expect machine.amend("last", [], 4) == [Change { total, before: overflow, after: :value(5) }]
}

test "a fault can begin in one of a sum's own calls" {
  var machine = Machine(compile("""
    figure staff[20]
    formula pay(k) = sum(i in 0..20, k / (staff[i] + 1))
    """))
  total = machine.watch("pay", [60])
  expect machine.amend("staff", [17], -1)
    == [Change { total, before: :value(1200), after: :fault(:division_by_zero) }]
  expect machine.fault_origin(total) == "pay.sum@38(16, 20, 60)"

  expect machine.amend("staff", [9], -1).is_empty()
  expect machine.fault_origin(total) == "pay.sum@38(8, 16, 60)"
}

test "a sum's index may repeat an outer name that its term never reads" {
  var machine = Machine(compile("formula twice(i) = sum(i in 0..i, 2)"))
  expect machine.outcome(machine.watch("twice", [5])) == :value(10)
}
