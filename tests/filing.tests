import recalc { Entry, Machine, Runaway, Unknown, Work, compile }
import ../test_support/helpers { change, entry, has_totals, parent, profit }
import ../test_support/small_machines { depths, shares, taxes }

test "a transfer within the group doesn't take it under its threshold on the way" {
  var machine = taxes([1000, 2000, 3000])
  expect has_totals(machine, [250, 500, 750])
  expect machine.file([profit(1, 1000), profit(0, 2000)])
    == [change(0, 250, 500), change(1, 500, 250)]
  expect machine.work().rerun == 3
}

test "the last entry for a figure wins, and a figure that ends as it began causes no work" {
  var machine = taxes([2000, 1000, 3100])
  expect machine.file([]).is_empty() and machine.work() == Work {}
  expect machine.file([profit(0, 9), profit(0, 2000)]).is_empty() and machine.work() == Work {}
  expect machine.file([profit(0, 9), profit(0, 2400)]) == [change(0, 500, 600)]
  expect machine.work().rerun == 3 and machine.figure("profit", [0]) == 2400
}

test "the first entry for an unknown figure refuses the whole filing" {
  var machine = taxes([2000, 1000, 3100])
  refusal = "{machine.file([profit(0, 5), profit(3, 1), entry("wages", [], 1)])}" catch e { "{e}" }
  expect refusal == "there's no figure profit at [3]"
  expect machine.figure("profit", [0]) == 2000 and has_totals(machine, [500, 250, 775])
}

test "an unknown figure comes before a cycle, and is refused even while nothing is watched" {
  var machine = if each(true, false) {
    depths([-1, 0, 1])
  } else {
    Machine(compile("figure parent[3]"))
  }

  before = machine.figure("parent", [0])
  expect machine.file([parent(0, 1), entry("parent", [], 1)]) fails Unknown.figure("parent", [])
  expect machine.figure("parent", [0]) == before
}

test "a parent and its subsidiary can swap, although half of that is a cycle" {
  var machine = depths([-1, 0, 1])
  expect has_totals(machine, [0, 1, 2])
  expect machine.file([parent(0, 1)]) fails Runaway.circular(_)

  entries: List<Entry> = [parent(0, 1), parent(1, -1)]
  expect machine.file(if each(true, false) { entries } else { entries.reversed() })
    == [change(0, 0, 1), change(1, 1, 0), change(2, 2, 1)]
  expect machine.work().rerun == 3

  expect machine.file([parent(2, 0), parent(1, 2)]) fails Runaway.circular(_)
  expect List.filled_by(3, c => machine.figure("parent", [c])) == [1, -1, 1]
  expect has_totals(machine, [1, 0, 1])
}

test "a branch that one entry turns off isn't evaluated for another" {
  var machine = shares()
  expect machine.file([entry("n", [], -1), entry("d", [], 0), entry("on", [], 0)])
    == [change(0, 3, 7)]
  expect machine.work() is Work { added: 0, rerun: 1, dropped: 5, .. }
}

test "a filing is refused if it passes a limit, and none of its entries is kept" {
  var machine = shares()
  expect machine.file([entry("d", [], 2), entry("n", [], 10)]) fails Runaway.too_many_calls(6)
  expect machine.figure("d", []) == 1 and machine.figure("n", []) == 3
  expect machine.call_count() == 6

  expect machine.file([entry("d", [], 2), entry("n", [], 9)]) == [change(0, 3, 4)]
  expect machine.call_count() == 12
}

test "entries that each fit a limit may pass it together" {
  source = """
    figure n[2]
    formula f(c, k) = if k == 0 then 0 else f(c, k - 1) + 1
    formula top(c) = f(c, n[c])
    """
  (max_calls, max_reads, refusal) =
    each((5, 100, Runaway.too_many_calls(5)), (100, 5, Runaway.too_many_reads(5)))
  var machine = Machine(compile(source), max_calls, max_reads)
  for c in 0..2 { _ = machine.watch("top", [c]) }
  entries = [entry("n", [0], 3), entry("n", [1], 3)]
  expect machine.file(entries) fails Runaway(found) and found == refusal
  for c in 0..2 { expect machine.file([entries[c]]) == [change(c, 0, 3)] }
}

test "an overflow that only some of the entries would cause has no effect" {
  var machine = Machine(compile("figure x[100] formula all() = sum(i in 0..100, x[i])"))
  largest = 9_223_372_036_854_775_807
  _ = machine.amend("x", [0], largest)
  _ = machine.watch("all", [])
  expect machine.file([entry("x", [1], largest), entry("x", [0], 0)]).is_empty()
  expect has_totals(machine, [largest])
}
