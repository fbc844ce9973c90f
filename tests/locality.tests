// An amendment's work is counted in calls, so these tests don't depend on the machine's speed.

import recalc { Machine, compile }
import ../test_support/helpers { effort }

const long_sum = """
  figure count
  figure extra
  figure x[20_000]
  formula total() = let unused = extra in sum(i in 0..count, x[i] + 1)
  """

fn watching_long_sum() -> Machine {
  var machine = Machine(compile(long_sum))
  _ = machine.amend("count", [], 10_000)
  _ = machine.watch("total", [])
  machine
}

test "amending one term of a long sum reruns one path through it" {
  var machine = watching_long_sum()
  _ = machine.amend("x", [4321], 5)
  expect machine.outcome(0) == :value(10_005) and machine.work().rerun == 13
  expect effort(machine) < 30
}

test "moving the end of a long sum keeps the rest of it" {
  var machine = watching_long_sum()
  _ = machine.amend("count", [], 10_002)
  expect machine.outcome(0) == :value(10_002) and effort(machine) < 30
}

test "a sum doesn't depend on a local that its term doesn't use" {
  var machine = watching_long_sum()
  expect machine.amend("extra", [], 1).is_empty() and effort(machine) == 2
}

test "other totals cost an amendment nothing" {
  var machine = Machine(compile("figure x[5000] formula double(i) = x[i] * 2"))
  for i in 0..5000 { _ = machine.watch("double", [i]) }
  expect machine.amend("x", [4000], 1).size == 1 and effort(machine) == 2
}

test "a call that gives the same result costs nothing, however much depends on it" {
  var machine = Machine(compile("""
    figure loss
    formula has_loss() = loss > 0
    formula brought_forward(year) = if year == 0 then has_loss() else brought_forward(year - 1) + 1
    """))
  _ = machine.amend("loss", [], 1)
  _ = machine.watch("brought_forward", [10_000])
  expect machine.amend("loss", [], 2).is_empty() and effort(machine) == 2
}

test "a call that gives the same result costs little, even if it needs another call each time" {
  var machine = Machine(compile("""
    figure entries
    figure years
    formula balance(n) = if n == 0 then 0 else balance(n - 1) + 1
    formula has_loss() = balance(entries) < 0
    formula brought_forward(year) = if year == 0 then has_loss() else brought_forward(year - 1) + 1
    formula closing() = brought_forward(years)
    """))
  _ = machine.watch("closing", [])
  _ = machine.amend("years", [], 10_000)

  var spent = 0
  for entries in 1..=200 {
    expect machine.amend("entries", [], entries).is_empty()
    spent += effort(machine)
  }

  // The years may be visited a few times, but not for every entry.
  expect spent < 100_000
}

test "changes that cancel out cost only a bounded search, however much depends on them" {
  var machine = Machine(compile("""
    figure loan
    formula owed() = loan
    formula lent() = loan * 1
    formula net() = lent() - owed()
    formula brought_forward(year) = if year == 0 then net() else brought_forward(year - 1) + 1
    """))
  _ = machine.watch("brought_forward", [each(1000, 10_000)])
  expect machine.amend("loan", [], 2).is_empty()
  expect machine.work() == recalc.Work { rerun: 3, marked: 3, searched: 258 }
}

// Each company's sales go into its own tax, and also into a rate that every company uses.
const shared_rate = """
  figure sales[3000]
  formula turnover() = sum(c in 0..3000, sales[c])
  formula rate() = if turnover() > 1000 then 25 else 19
  formula tax_on(c, amount) = (amount + 1) * rate() + c
  formula tax(c) = if sales[c] < 0 then 0 else tax_on(c, sales[c])
  formula group() = sum(c in 0..3000, tax(c))
  formula unrelated() = sum(c in 0..3000, c)
  """

test "a rate that's handed down a tree costs nothing while it stays the same" {
  var machine = Machine(compile("""
    figure sales[3000]
    formula rate(c) =
      if c > 0 then rate((c - 1) / 2) else if sum(i in 0..3000, sales[i]) > 1000 then 25 else 19
    formula tax(c) = if sales[c] < 0 then 0 else sales[c] * rate(c)
    formula group() = sum(c in 0..3000, tax(c))
    """))
  _ = machine.watch("group", [])

  // The rate's first use moves from company 0 to 1 and then 2, and back to 0.
  for (company, amount) in [(1500, 5), (0, 7), (0, -1), (1, 3), (1, -1), (9, 2), (0, 1), (9, 1)] {
    expect not machine.amend("sales", [company], amount).is_empty()
    expect effort(machine) < 200
  }
}

test "a rate that stays the same costs nothing for the calls that use it" {
  var machine = Machine(compile(shared_rate))
  _ = machine.watch("unrelated", [])
  if each(true, false) { _ = machine.watch("group", []) }
  for c in 0..each(0, 3000) { _ = machine.watch("tax", [c]) }
  _ = machine.watch("group", [])

  // A negative amount drops the branch that uses the rate, even in the company that used it first.
  for (company, amount) in [(1500, 5), (0, 7), (1, -1), (0, -1), (2999, 3), (2, -1), (0, 1)] {
    expect not machine.amend("sales", [company], amount).is_empty()
    expect effort(machine) < 200
  }

  _ = machine.amend("sales", [5], 2000)
  expect machine.work().rerun > 5900
}

test "a search that can't succeed doesn't spoil the rest of an amendment" {
  var machine = Machine(compile("""
    figure sales[2, 3000]
    formula rate(year, c) =
      if c > 0 then rate(year, (c - 1) / 2) else sum(i in 0..3000, sales[year, i]) > -9
    formula tax(year, c) = if sales[year, c] < 0 then 0 else sales[year, c] * rate(year, c)
    formula bill(c) = tax(0, c) + tax(1, c)
    """))

  // Year 0's rate is ranked after year 1's, and then comes to be read before it.
  _ = machine.amend("sales", [0, 0], -1)
  for c in 0..3000 { _ = machine.watch("bill", [c]) }
  _ = machine.amend("sales", [1, 0], -1)
  expect machine.amend("sales", [1, 2000], 5).size == 1 and effort(machine) < 200
}
