import recalc { Change, Entry, Machine, Runaway, Work, compile }
import ../test_support/helpers { change, entry, has_totals, parent, profit }
import ../test_support/small_machines { depths, shares, taxes }

test "a trial reports what its filing would, and the next amendment is none the wiser" {
  var machine = taxes([1000, 2000, 3000])
  _ = machine.file([profit(1, 1000), profit(0, 2000)])
  expect machine.try_filing([entry("threshold", [], 6000), profit(2, 2900)])
    == [change(0, 500, 380), change(1, 250, 190), change(2, 750, 551)]
  expect machine.work().rerun == 2 * 5
  expect machine.figure("threshold", []) == 5500 and machine.figure("profit", [2]) == 3000
  expect has_totals(machine, [500, 250, 750])

  expect machine.amend("profit", [2], 3100) == [change(2, 750, 775)] and machine.work().rerun == 3
}

test "a trial takes the last entry for a figure, and puts back the value from before the first" {
  var machine = taxes([2000, 1000, 3100])
  expect machine.try_filing([profit(0, 9), profit(0, 2400)]) == [change(0, 500, 600)]
  expect machine.figure("profit", [0]) == 2000
  expect machine.try_filing([profit(0, 9), profit(0, 2000)]).is_empty()
  expect machine.work() == Work {}
}

test "a trial of an unknown figure is refused in the same words as its filing" {
  var machine = taxes([2000, 1000, 3100])
  entries = [profit(0, 5), profit(3, 1), entry("wages", [], 1)]
  refusal = "{machine.try_filing(entries)}" catch e { "{e}" }
  expect refusal == "there's no figure profit at [3]" and machine.figure("profit", [0]) == 2000
}

test "a trial loads no figures while nothing is watched" {
  var machine = Machine(compile("figure profit[3]"))
  expect machine.try_filing([profit(1, 5)]).is_empty() and machine.figure("profit", [1]) == 0
}

test "a trial of a cycle is refused" {
  var machine = depths([-1, 0, 1])
  _ = machine.file([parent(0, 1), parent(1, -1)])
  expect machine.try_filing([parent(2, 0), parent(1, 2)]) fails Runaway.circular(_)
  expect List.filled_by(3, c => machine.figure("parent", [c])) == [1, -1, 1]
  expect has_totals(machine, [1, 0, 1])
}

test "putting things back after a trial doesn't count toward a limit" {
  var machine = shares()
  too_many = [entry("d", [], 2), entry("n", [], 10)]
  expect machine.try_filing(too_many) fails Runaway.too_many_calls(6)
  expect machine.file(too_many) fails Runaway.too_many_calls(6)
  expect machine.file([entry("d", [], 2), entry("n", [], 9)]) == [change(0, 3, 4)]

  expect machine.try_filing([entry("on", [], 0)]) == [change(0, 4, 7)]
  expect machine.call_count() == 12
  expect machine.try_filing([entry("d", [], 0)])
    == [Change { total: 0, before: :value(4), after: :fault(:division_by_zero) }]
  expect has_totals(machine, [4]) and machine.fault_origin(0) is none

  expect machine.amend("d", [], 3) == [change(0, 4, 3)]
  expect machine.work() is Work { rerun: 2, added: 0, .. }
}

test "calls that a trial added aren't left to help a later filing past a limit" {
  var machine = shares()
  expect machine.try_filing([entry("n", [], 9)]) == [change(0, 3, 9)]
  expect machine.work() is Work { added: 6, dropped: 6, .. } and machine.call_count() == 6
  expect machine.file([entry("n", [], 10)]) fails Runaway.too_many_calls(6)
}

test "a trial that would move a fault, or clear it, leaves it where it began" {
  var machine = Machine(compile("""
    figure staff[2]
    formula each_of(c) = 60 / staff[c]
    formula total() = each_of(0) + each_of(1)
    """))
  _ = machine.watch("total", [])
  expect machine.try_filing([entry("staff", [0], 1)]).is_empty()
  expect machine.fault_origin(0) == "each_of(0)"
  expect machine.try_filing([entry("staff", [0], 1), entry("staff", [1], 2)])
    == [Change { total: 0, before: :fault(:division_by_zero), after: :value(90) }]
  expect machine.fault_origin(0) == "each_of(0)" and machine.call_count() == 2
}
