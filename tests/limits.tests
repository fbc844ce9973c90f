// A mistake that turns totals into faults drops most of their calls, so putting it right can pass a
// limit. The limits can be changed for that.

import random
import recalc { Change, Machine, Outcome, Runaway, compile }
import ../test_support/generated
import ../test_support/helpers { change, entry, outcomes }

const monthly_formulas = """
  figure shares
  figure sales[12, 100]
  formula part(m, i) = sales[m, i] / shares
  formula month(m) = sum(i in 0..100, part(m, i))
  """

const fault = Outcome.fault(:division_by_zero)

fn watching_months(max_new_calls: Size, max_new_reads: Size) -> Machine {
  var machine = Machine(compile(monthly_formulas), max_new_calls, max_new_reads)
  _ = machine.file([entry("shares", [], 1), entry("sales", [3, 7], 600)])
  for month in 0..12 { _ = machine.watch("month", [month]) }
  expect outcomes(machine) == months(600)
  machine
}

// Every month is 0 but month(3).
fn months(third: Int) -> List<Outcome> {
  List.filled_by(12, month => Outcome.value(if month == 3 { third } else { 0 }))
}

fn faulting(third: Int) -> List<Change> {
  List.filled_by(12, total => Change { total, before: months(third)[total], after: fault })
}

fn clearing(third: Int) -> List<Change> {
  List.filled_by(12, total => Change { total, before: fault, after: months(third)[total] })
}

test "raising the limit on calls lets a mistake be taken back" {
  var machine = watching_months(1000, 100_000_000)
  expect machine.amend("shares", [], 0) == faulting(600)
  expect machine.amend("shares", [], 2) fails Runaway.too_many_calls(1000)

  machine.set_max_new_calls(2000)
  expect outcomes(machine) == List.filled(12, fault) and machine.figure("shares", []) == 0
  expect machine.amend("shares", [], 2) == clearing(300)

  machine.set_max_new_calls(0)
  expect machine.amend("sales", [3, 7], 800) == [change(3, 300, 400)]
  expect machine.try_filing([entry("shares", [], 0)]) == faulting(400)
  expect outcomes(machine) == months(400)
  expect machine.amend("shares", [], 0) == faulting(400)
  expect machine.amend("shares", [], 2) fails Runaway.too_many_calls(0)
}

test "so does raising the limit on reads" {
  var machine = watching_months(2000, 1000)
  expect machine.amend("shares", [], 0) == faulting(600)
  expect machine.amend("shares", [], 1) fails Runaway.too_many_reads(1000)

  machine.set_max_new_reads(10_000)
  expect machine.amend("shares", [], 1) == clearing(600)
}

test "changing one limit leaves the other, and the latest operation's work" {
  var machine = watching_months(2000, 1000)
  _ = machine.amend("shares", [], 0)
  (work, call_count) = (machine.work(), machine.call_count())
  machine.set_max_new_calls(5000)
  expect machine.work() == work and machine.call_count() == call_count
  expect machine.amend("shares", [], 1) fails Runaway.too_many_reads(1000)

  machine.set_max_new_calls(20)
  machine.set_max_new_reads(10_000)
  expect machine.try_filing([entry("shares", [], 1)]) fails Runaway.too_many_calls(20)
  machine.set_max_new_reads(0)
  expect machine.watch("part", [0, 99]) fails Runaway.too_many_reads(0)
}

test "whatever was accepted under low limits can be taken back under higher ones" (seed: u64) {
  var rng = random.new(seed), machine = Machine(compile(generated.program_text(edit rng)))
  for formula in 0..3 {
    _ = machine.watch("f{formula}", [1]) catch Runaway(_) { 0 }
  }

  for _ in 0..30 {
    machine.set_max_new_calls(rng.below(4))
    machine.set_max_new_reads(rng.below(12))
    figure = rng.below(generated.figure_count)
    (before, call_count) = (machine.figure("x", [figure]), machine.call_count())
    changes = machine.amend("x", [figure], rng.below(4)) catch Runaway(_) { continue }
    if rng.chance(0.5) { continue }

    machine.set_max_new_calls(1000)
    machine.set_max_new_reads(10_000)
    expect machine.amend("x", [figure], before)
      == changes.map(each => Change { ..each, before: each.after, after: each.before })
    expect machine.call_count() == call_count
  }
}
