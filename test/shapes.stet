// Tries calculations of about a million calls whose shapes are awkward: one that's very deep, one
// whose calls are replaced all the time, one that a filing turns around, and one that never ends.

import random
import recalc { Machine }
import ../test_support/checking { Wrong, check }
import ../test_support/helpers { change, effort, parent }

fn deep() {
  var machine = Machine(recalc.compile("""
    figure opening
    figure years
    formula balance(year) = if year == 0 then opening / 100 else balance(year - 1) + 1
    formula closing() = balance(years)
    """))
  _ = machine.amend("years", [], 1_000_000)
  total = machine.watch("closing", [])

  _ = machine.amend("opening", [], 99)
  check(effort(machine) == 2, "an unchanged balance was passed up the chain")
  _ = machine.amend("opening", [], 500)
  check(machine.outcome(total) == :value(1_000_005), "the closing balance")
  _ = machine.amend("years", [], 3)
  check(machine.outcome(total) == :value(8) and machine.call_count() == 5, "the short chain")
}

fn churning() {
  company_count = 400_000
  var machine = Machine(recalc.compile("""
    figure sales[{company_count}]
    formula rate() = if sum(c in 0..{company_count}, sales[c]) < 0 then 19 else 25
    formula tax_on(c, amount) = amount * rate()
    formula tax(c) = if sales[c] == 1 then 0 else tax_on(c, sales[c])
    formula group() = sum(c in 0..{company_count}, tax(c))
    """))
  total = machine.watch("group", [])

  // Half the amendments go to the first few companies, where the rate is first used.
  var rng = random.new(1), sales = List.filled(company_count, 0), most = 0
  for _ in 0..100_000 {
    company = rng.below(if rng.chance(0.5) { 20 } else { company_count })
    sales[company] = rng.below(4)
    _ = machine.amend("sales", [company], sales[company])
    most = max(most, effort(machine))
  }

  expected = sales.sum(amount => if amount == 1 { 0 } else { amount * 25 })
  check(machine.outcome(total) == :value(expected), "the group's tax")
  check(most < 500, "an amendment visited {most} calls")
}

fn turned_around() {
  count = 1_000_000
  var machine = Machine(recalc.compile("""
    figure parent[{count}]
    formula depth(c) = if parent[c] < 0 then 0 else depth(parent[c]) + 1
    """))
  _ = machine.file(List.filled_by(count, c => parent(c, c - 1)))
  for company in [0, count - 1] { _ = machine.watch("depth", [company]) }

  ring = List.filled_by(count, c => parent(c, (c + 1) % count))
  check((machine.file(ring).size catch recalc.Runaway(_) { -1 }) == -1, "a ring was accepted")

  // The last entry breaks the ring.
  reversed = ring + [parent(count - 1, -1)]
  expected = [change(0, 0, count - 1), change(1, count - 1, 0)]
  check(machine.try_filing(reversed) == expected, "the trial of the reversed chain")
  check(machine.file(reversed) == expected, "the reversed chain")
  check(machine.work().rerun == count and effort(machine) < 5 * count, "it took {machine.work()}")
}

fn endless() {
  source = "figure x formula climb(n) = if x then climb(n + 1) else n"
  var machine = Machine(recalc.compile(source), max_new_calls: 1_000_000)
  total = machine.watch("climb", [0])
  _ = machine.amend("x", [], 1) catch _ {
    return check(machine.outcome(total) == :value(0) and machine.call_count() == 1, "the undo")
  }

  fail Wrong { what: "an endless amendment was accepted" }
}

fn main() {
  deep()
  churning()
  turned_around()
  endless()
}
