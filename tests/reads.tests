// The limit on reads. test/runaway.stet reaches its default.

import recalc { Change, Machine, Runaway, compile }
import ../test_support/helpers { change }

// Watching top() takes 11 reads: 2 of its own, and 3 each for f(3), f(2) and f(1).
fn countdown(max_new_reads: Size) -> Machine {
  source = """
    figure n
    figure a
    formula f(k) = if k == 0 then 0 else a + a + f(k - 1)
    formula top() = f(n)
    """
  var machine = Machine(compile(source), max_new_reads: max_new_reads)
  _ = machine.amend("a", [], 5)
  _ = machine.amend("n", [], 3)
  machine
}

test "max_new_reads allows exactly that many" {
  var enough = countdown(11), short = countdown(10)
  expect enough.outcome(enough.watch("top", [])) == :value(30)
  expect short.watch("top", []) fails Runaway.too_many_reads(10)
  expect short.total_count() == 0 and short.call_count() == 0
}

test "each amendment counts from 0, and only the reads of the calls that it adds" {
  var machine = countdown(11)
  _ = machine.watch("top", [])
  expect machine.amend("n", [], 7) fails Runaway.too_many_reads(11)
  expect machine.figure("n", []) == 3 and machine.outcome(0) == :value(30)
  expect machine.call_count() == 5

  expect machine.amend("n", [], 6) == [change(0, 30, 60)]
  expect machine.amend("a", [], 1) == [change(0, 60, 12)]
}

test "a sum's own calls count" {
  // t() reads the whole sum, that reads its two halves, and they read 16 figures.
  program = compile("figure x[16] formula t() = sum(i in 0..16, x[i])")
  var enough = Machine(program, 100, 19), short = Machine(program, 100, 18)
  expect enough.watch("t", []) succeeds
  expect short.watch("t", []) fails Runaway.too_many_reads(18)
}

test "a runaway is refused for its reads, although none of its calls has finished" {
  terms = List.filled_by(each(0, 300), at => "x[{at}] + ").join("")
  source = """
    figure on
    figure x[300]
    formula f(n) = {terms}f(n + 1)
    formula top() = if on then f(0) else 7
    """
  var machine = Machine(compile(source), max_new_calls: 2000, max_new_reads: 1000)
  _ = machine.watch("top", [])
  expect machine.amend("on", [], 1) fails Runaway.too_many_reads(1000)
  expect machine.figure("on", []) == 0 and machine.outcome(0) == :value(7)
  expect machine.call_count() == 1
}
