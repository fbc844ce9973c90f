import recalc { Change, Machine, Runaway, Unknown, Work, compile }
import ../test_support/helpers { change, entry }

// Returns a machine whose only total is total().
fn watching(source: Str) -> Machine {
  var machine = Machine(compile(source), max_new_calls: 100)
  _ = machine.watch("total", [])
  machine
}

test "only the totals that changed are returned, in order" {
  var machine = Machine(compile("""
    figure profit[2]
    formula tax(company) = profit[company] / 5
    formula group() = tax(0) + tax(1)
    """))
  _ = machine.amend("profit", [0], 100)
  _ = machine.watch("group", [])
  for company in 0..2 { _ = machine.watch("tax", [company]) }

  expect machine.amend("profit", [1], 50) == [change(0, 20, 30), change(2, 0, 10)]
  expect machine.work().rerun == 2 and machine.figure("profit", [1]) == 50
  expect machine.amend("profit", [1], 50).is_empty() and machine.work() == Work {}
}

test "a call that gives the same result doesn't rerun its callers" {
  var machine = watching("""
    figure profit
    formula band() = profit / 1000
    formula rate() = 19 + band()
    formula total() = rate() * 2
    """)
  expect machine.amend("profit", [], 999).is_empty() and machine.work().rerun == 1
  expect machine.amend("profit", [], 1000) == [change(0, 38, 40)] and machine.work().rerun == 3
}

test "a branch that's no longer taken isn't evaluated, and its inputs go quiet" {
  var machine = watching("""
    figure staff
    figure payroll
    formula has_staff() = staff > 0
    formula average() = payroll / staff
    formula total() = if has_staff() then average() else -1
    """)
  _ = machine.amend("payroll", [], 900)
  expect machine.amend("staff", [], 3) == [change(0, -1, 300)]

  // average() read this figure too, but only has_staff() and total() run.
  expect machine.amend("staff", [], 0) == [change(0, 300, -1)]
  expect machine.work() is Work { rerun: 2, added: 0, dropped: 1, .. }
  expect machine.amend("payroll", [], 1000).is_empty() and machine.work() == Work {}
}

test "a sum of totals isn't evaluated if only a branch that's no longer taken uses it" {
  var machine = Machine(compile("""
    figure exempt
    formula relief() = exempt * 5
    formula subtotal() = relief() + 0
    formula total() = if exempt then 0 else subtotal()
    """))
  for name in ["total", "relief"] { _ = machine.watch(name, []) }
  expect machine.amend("exempt", [], 1) == [change(1, 0, 5)]
  expect machine.work() is Work { rerun: 2, dropped: 1, .. }
}

test "a call that moves from one caller to another isn't run again" {
  var machine = watching("""
    figure late
    formula relief() = 7
    formula first() = if late then 0 else relief()
    formula second() = if late then relief() * 2 else 0
    formula total() = first() + second()
    """)
  expect machine.amend("late", [], 1) == [change(0, 7, 14)]
  expect machine.work() is Work { rerun: 3, added: 0, dropped: 0, .. }
}

test "an amendment can cause a fault, and the next can clear it" {
  var machine = watching("figure n formula share() = 60 / (n + 1) formula total() = share() + 1")
  faulted: recalc.Outcome = :fault(:division_by_zero)
  expect machine.amend("n", [], -1) == [Change { total: 0, before: :value(61), after: faulted }]
  expect machine.amend("n", [], 2) == [Change { total: 0, before: faulted, after: :value(21) }]
}

test "two calls can swap which depends on which" {
  var machine = watching("""
    figure swapped
    formula a() = if swapped then 1 else b() + 10
    formula b() = if swapped then a() + 100 else 2
    formula total() = a() * 1000 + b()
    """)
  expect machine.amend("swapped", [], 1) == [change(0, 12_002, 1101)]
  expect machine.amend("swapped", [], 0) == [change(0, 1101, 12_002)]
}

test "no total is missed when earlier ones start to use later ones" {
  var machine = Machine(compile("""
    figure x
    formula first() = if x then third() else 0
    formula second() = if x then fifth() else 0
    formula third() = 3
    formula fourth() = x
    formula fifth() = 5
    """))
  for name in ["first", "second", "third", "fourth", "fifth"] { _ = machine.watch(name, []) }
  expect machine.amend("x", [], 1) == [change(0, 0, 3), change(1, 0, 5), change(3, 0, 1)]
}

test "an amendment that makes the calculation endless is undone" {
  var machine = watching("""
    figure step
    formula walk(n) = if n == 10 then 0 else walk(n + 1 - step) + 1
    formula before() = step * 5
    formula total() = before() + walk(0)
    """)
  _ = machine.watch("before", [])
  expect machine.amend("step", [], 1) fails Runaway.circular("walk(0)")
  expect machine.amend("step", [], 2) fails Runaway.too_many_calls(100)
  expect machine.figure("step", []) == 0 and machine.call_count() == 13
  expect machine.outcome(0) == :value(10) and machine.outcome(1) == :value(0)
  expect machine.amend("step", [], -1) == [change(0, 10, 0), change(1, 0, -5)]
}

test "undoing doesn't evaluate a branch that only the refused amendment took" {
  var machine = watching("""
    figure x
    formula endless() = endless()
    formula later() = 1
    formula only_safe_with_x() = if x then later() else endless()
    formula total() = if x then only_safe_with_x() + endless() else 0
    """)
  _ = machine.watch("later", [])
  expect machine.amend("x", [], 1) fails Runaway.circular("endless()")
  expect machine.outcome(0) == :value(0) and machine.call_count() == 2
}

// The abandoned call is ranked above the total here, so it's the last one that the undo comes to.
// Being the only marked call left doesn't make it needed, since no record leads to it.
test "undoing doesn't evaluate a refused branch that's the last thing left to undo" {
  var machine = Machine(compile("""
    figure x
    formula endless() = endless()
    formula deep(n) = if n == 0 then 0 else deep(n - 1)
    formula only_safe_with_x() = if x then deep(100) else endless()
    formula total() = if x then only_safe_with_x() + endless() else 0
    """))
  _ = machine.watch("total", [])
  expect machine.amend("x", [], 1) fails Runaway.circular("endless()")
  expect machine.outcome(0) == :value(0) and machine.call_count() == 1
}

test "an unknown figure is refused" {
  var machine = watching("figure sales[2] formula total() = 0")
  expect machine.amend("sales", [2], 1) fails Unknown.figure("sales", [2])
  expect machine.amend("sales", [], 1) fails Unknown.figure("sales", [])
  expect machine.figure("total", []) fails Unknown.figure("total", [])
}

// Takes a total from one fault to another, and then to a value of 15.
fn after_two_faults() -> Machine {
  var machine = Machine(compile("figure pick figure staff[2] formula share() = 60 / staff[pick]"))
  total = machine.watch("share", [])
  expect machine.amend("pick", [], 2)
    == [Change { total, before: :fault(:division_by_zero), after: :fault(:no_such_figure) }]
  expect machine.amend("staff", [0], 4).is_empty() and machine.work().rerun == 0
  expect machine.amend("pick", [], 0)
    == [Change { total, before: :fault(:no_such_figure), after: :value(15) }]
  machine
}

test "a change from one fault to another is reported" {
  expect after_two_faults().work().rerun == 1
}

test "refusing an unknown figure leaves the latest operation's work" {
  var machine = after_two_faults()
  work = machine.work()
  expect machine.amend("staff", [2], 1) fails Unknown.figure("staff", [2])
  expect machine.work() == work and machine.outcome(0) == :value(15)

  entries = [entry("staff", [0], 5), entry("wages", [], 1)]
  expect machine.file(entries) fails Unknown.figure("wages", [])
  expect machine.work() == work and machine.outcome(0) == :value(15)
  expect machine.try_filing(entries) fails Unknown.figure("wages", [])
  expect machine.work() == work and machine.outcome(0) == :value(15)
}
