// The limits on the calls that an operation may add, and on their reads. test/runaway.stet reaches
// the default for reads.

import random
import recalc { Change, Machine, Outcome, Runaway, compile }
import ../test_support/generated
import ../test_support/helpers { change, entry, outcomes }
import ../test_support/small_machines { fibonacci }

test "a calculation that never ends is refused, and leaves nothing behind" {
  source = """
    {fibonacci}
    formula ring(n) = fib(n + 5) + ring((n + 1) % 3)
    formula climb(n) = fib(8) + climb(n + 1)
    """
  var machine = Machine(compile(source), max_new_calls: 100)
  _ = machine.watch("fib", [3])
  expect machine.watch("ring", [0]) fails Runaway.circular("ring(0)")
  expect machine.watch("climb", [0]) fails Runaway.too_many_calls(100)
  expect machine.total_count() == 1 and machine.call_count() == 4
  expect machine.outcome(machine.watch("fib", [10])) == :value(55)
}

test "max_new_calls allows exactly that many" {
  var machine = Machine(compile(fibonacci), max_new_calls: 10)
  expect machine.watch("fib", [10]) fails Runaway.too_many_calls(10)
  expect machine.watch("fib", [9]) succeeds
}

test "watching a call that's already held adds none, so no limit refuses it" {
  var machine = Machine(compile(fibonacci))
  _ = machine.watch("fib", [10])
  machine.set_max_new_calls(0)
  expect machine.watch("fib", [7]) == 1 and machine.outcome(1) == :value(13)
  expect machine.watch("fib", [11]) fails Runaway.too_many_calls(0)

  machine.set_max_new_calls(1)
  expect machine.watch("fib", [11]) == 2 and machine.outcome(2) == :value(89)
  expect machine.call_count() == 12
}

// Watching top() takes 11 reads: 2 of its own, and 3 each for f(3), f(2) and f(1).
fn countdown(max_new_reads: Size) -> Machine {
  source = """
    figure n
    figure a
    formula f(k) = if k == 0 then 0 else a + a + f(k - 1)
    formula top() = f(n)
    """
  var machine = Machine(compile(source), max_new_reads: max_new_reads)
  _ = machine.amend("a", [], 5)
  _ = machine.amend("n", [], 3)
  machine
}

test "max_new_reads allows exactly that many" {
  var enough = countdown(11), short = countdown(10)
  expect enough.outcome(enough.watch("top", [])) == :value(30)
  expect short.watch("top", []) fails Runaway.too_many_reads(10)
  expect short.total_count() == 0 and short.call_count() == 0
}

test "each amendment counts from 0, and only the reads of the calls that it adds" {
  var machine = countdown(11)
  _ = machine.watch("top", [])
  expect machine.amend("n", [], 7) fails Runaway.too_many_reads(11)
  expect machine.figure("n", []) == 3 and machine.outcome(0) == :value(30)
  expect machine.call_count() == 5

  expect machine.amend("n", [], 6) == [change(0, 30, 60)]
  expect machine.amend("a", [], 1) == [change(0, 60, 12)]
}

test "a sum's own calls count" {
  // t() reads the whole sum, that reads its two halves, and they read 16 figures.
  program = compile("figure x[16] formula t() = sum(i in 0..16, x[i])")
  var enough = Machine(program, 100, 19), short = Machine(program, 100, 18)
  expect enough.watch("t", []) succeeds
  expect short.watch("t", []) fails Runaway.too_many_reads(18)
}

test "a runaway is refused for its reads, although none of its calls has finished" {
  terms = List.filled_by(each(0, 300), at => "x[{at}] + ").join("")
  source = """
    figure on
    figure x[300]
    formula f(n) = {terms}f(n + 1)
    formula top() = if on then f(0) else 7
    """
  var machine = Machine(compile(source), max_new_calls: 2000, max_new_reads: 1000)
  _ = machine.watch("top", [])
  expect machine.amend("on", [], 1) fails Runaway.too_many_reads(1000)
  expect machine.figure("on", []) == 0 and machine.outcome(0) == :value(7)
  expect machine.call_count() == 1
}

// A mistake that turns totals into faults drops most of their calls, so putting it right can pass a
// limit. The limits can be changed for that.
const monthly_formulas = """
  figure shares
  figure sales[12, 100]
  formula part(m, i) = sales[m, i] / shares
  formula month(m) = sum(i in 0..100, part(m, i))
  """

const fault = Outcome.fault(:division_by_zero)

fn watching_months(max_new_calls: Size, max_new_reads: Size) -> Machine {
  var machine = Machine(compile(monthly_formulas), max_new_calls, max_new_reads)
  _ = machine.file([entry("shares", [], 1), entry("sales", [3, 7], 600)])
  for month in 0..12 { _ = machine.watch("month", [month]) }
  expect outcomes(machine) == months(600)
  machine
}

// Every month is 0 but month(3).
fn months(third: Int) -> List<Outcome> {
  List.filled_by(12, month => Outcome.value(if month == 3 { third } else { 0 }))
}

fn faulting(third: Int) -> List<Change> {
  List.filled_by(12, total => Change { total, before: months(third)[total], after: fault })
}

fn clearing(third: Int) -> List<Change> {
  List.filled_by(12, total => Change { total, before: fault, after: months(third)[total] })
}

test "raising the limit on calls lets a mistake be taken back" {
  var machine = watching_months(1000, 100_000_000)
  expect machine.amend("shares", [], 0) == faulting(600)
  expect machine.amend("shares", [], 2) fails Runaway.too_many_calls(1000)

  machine.set_max_new_calls(2000)
  expect outcomes(machine) == List.filled(12, fault) and machine.figure("shares", []) == 0
  expect machine.amend("shares", [], 2) == clearing(300)

  machine.set_max_new_calls(0)
  expect machine.amend("sales", [3, 7], 800) == [change(3, 300, 400)]
  expect machine.try_filing([entry("shares", [], 0)]) == faulting(400)
  expect outcomes(machine) == months(400)
  expect machine.amend("shares", [], 0) == faulting(400)
  expect machine.amend("shares", [], 2) fails Runaway.too_many_calls(0)
}

test "raising the limit on reads lets a mistake be taken back" {
  var machine = watching_months(2000, 1000)
  expect machine.amend("shares", [], 0) == faulting(600)
  expect machine.amend("shares", [], 1) fails Runaway.too_many_reads(1000)

  machine.set_max_new_reads(10_000)
  expect machine.amend("shares", [], 1) == clearing(600)
}

test "changing one limit leaves the other, and the latest operation's work" {
  var machine = watching_months(2000, 1000)
  _ = machine.amend("shares", [], 0)
  (work, call_count) = (machine.work(), machine.call_count())
  machine.set_max_new_calls(5000)
  expect machine.work() == work and machine.call_count() == call_count
  expect machine.amend("shares", [], 1) fails Runaway.too_many_reads(1000)

  machine.set_max_new_calls(20)
  machine.set_max_new_reads(10_000)
  expect machine.try_filing([entry("shares", [], 1)]) fails Runaway.too_many_calls(20)
  machine.set_max_new_reads(0)
  expect machine.watch("part", [0, 99]) fails Runaway.too_many_reads(0)
}

test "whatever was accepted under low limits can be taken back under higher ones" (seed: u64) {
  var rng = random.new(seed), machine = Machine(compile(generated.program_text(edit rng)))
  for formula in 0..3 {
    _ = machine.watch("f{formula}", [1]) catch Runaway(_) { 0 }
  }

  for _ in 0..30 {
    machine.set_max_new_calls(rng.below(4))
    machine.set_max_new_reads(rng.below(12))
    figure = rng.below(generated.figure_count)
    (before, call_count) = (machine.figure("x", [figure]), machine.call_count())
    changes = machine.amend("x", [figure], rng.below(4)) catch Runaway(_) { continue }
    if rng.chance(0.5) { continue }

    machine.set_max_new_calls(1000)
    machine.set_max_new_reads(10_000)
    expect machine.amend("x", [figure], before)
      == changes.map(each => Change { ..each, before: each.after, after: each.before })
    expect machine.call_count() == call_count
  }
}
