// Amends a calculation that's large enough to keep footprints, with amendments that often cause a
// fault or are refused. After each one, every total is compared with the same rules written
// directly in Stet.

import random { Rng }
import recalc { Change, Fault, Machine, Outcome, Runaway }
import ../test_support/checking { Wrong }
import ../test_support/helpers { changes_between }

const company_count = 2000
const max_new_calls = 1000

const formulas = """
  figure sales[{company_count}, 12]
  figure months[{company_count}]
  figure staff[{company_count}]
  figure years[{company_count}]
  figure parent[{company_count}]
  formula duty(company, month, amount) = amount * 4 / 3
  formula relief(company, left) = if left == 0 then 0 else relief(company, left - 1) + 1
  formula own(c) = sum(m in 0..months[c], duty(c, m, sales[c, m])) / staff[c] - relief(c, years[c])
  formula bill(c) = own(c) + (if parent[c] then bill(parent[c]) / 2 else 0)
  formula group() = sum(c in 0..{company_count}, bill(c))
  """

data Company {
  sales: [Int; 12] = [0; 12],
  months: Int = 12,
  staff: Int = 1,
  years: Int = 0,
  parent: Int = 0,
}

type Endless = cycle | recursion

fn Company.own(self) -> Int fails Fault | Endless {
  var sum = 0
  for month in 0..@months {
    amount = @sales.get(month) else fail Fault.no_such_figure
    sum += (amount.checked_mul(4) else fail Fault.overflow).floor_div(3)
  }

  if @staff == 0 { fail Fault.division_by_zero }
  if @years < 0 { fail Endless.recursion }
  sum.floor_div(@staff) - @years
}

fn bill(companies: [Company], first: Int) -> Int fails Fault | Endless {
  var chain: List<Int> = [first], amounts: List<Int> = [companies[first].own()], at = first
  while companies[at].parent != 0 {
    at = companies[at].parent
    if chain.has(at) { fail Endless.cycle }
    chain.push(at)
    amounts.push(companies[at].own())
  }

  var sum = 0
  for amount in reverse amounts { sum = amount + sum.floor_div(2) }
  sum
}

// Returns each company's bill, and then the group's total.
fn fresh_totals(companies: [Company]) -> List<Outcome> fails Endless {
  var totals = List<Outcome>(), group = Outcome.value(0)
  for company in 0..company_count {
    outcome = Outcome.value(bill(companies, company)) catch Fault(fault) { :fault(fault) }
    totals.push(outcome)
    if group is :value(sum) {
      group = if outcome is :value(amount) { :value(sum + amount) } else { outcome }
    }
  }

  totals + [group]
}

// Changes one of a company's figures, and returns that figure's name, indexes and value. Without
// is_risky, the new value causes no fault or refusal.
fn alter_a_figure(
  edit company: Company,
  number: Int,
  is_risky: Bool,
  edit rng: Rng,
) -> (Text, List<Int>, Int) {
  match rng.below(6) {
    0 => {
      company.months = if is_risky { 13 } else { rng.below(13) }
      ("months", [number], company.months)
    }
    1 => {
      company.staff = if is_risky { 0 } else { rng.between(1, 3) }
      ("staff", [number], company.staff)
    }
    2 => {
      company.years = if is_risky { -1 } else { rng.below(5) }
      ("years", [number], company.years)
    }
    3 => {
      company.parent = if is_risky {
        number + rng.below(2)
      } else {
        max(number - rng.below(3) - 1, 0)
      }

      ("parent", [number], company.parent)
    }
    else => {
      month = if is_risky or rng.chance(0.5) { 0 } else { rng.below(12) }
      company.sales[month] = if is_risky { 1 << 62 } else { rng.below(1 << [4, 40][rng.below(2)]) }
      ("sales", [number, month], company.sales[month])
    }
  }
}

fn main() {
  var machine = Machine(recalc.compile(formulas), max_new_calls), rng = random.new(1)
  var companies = List.filled(company_count, Company {}), refusals = 0, faults = 0
  for company in 0..company_count {
    _ = machine.amend("months", [company], 12)
    _ = machine.amend("staff", [company], 1)
    _ = machine.watch("bill", [company])
  }

  group = machine.watch("group", [])
  var totals = fresh_totals(companies)
  for step in 0..12_000 {
    // A few companies at a time get all the amendments, so that their faults meet and are cleared.
    number = step / 400 * 60 + rng.below(4)
    var amended = copy companies
    is_risky = step % 400 < 200 and rng.chance(0.15)
    (name, indexes, value) = alter_a_figure(edit amended[number], number, is_risky, edit rng)
    (figure, calls) = (machine.figure(name, indexes), machine.call_count())

    expected: List<Outcome>? = fresh_totals(amended) catch _ { none }
    changes: List<Change>? = machine.amend(name, indexes, value) catch Runaway(_) { none }
    if changes != expected.map(after => changes_between(totals, after)) {
      fail Wrong { what: "the changes at step {step}" }
    }

    if expected is some(after) {
      (companies, totals) = (amended, after)
    } else {
      refusals += 1
      if machine.figure(name, indexes) != figure or machine.call_count() != calls {
        fail Wrong { what: "the refusal at step {step}" }
      }
    }

    for total, outcome in totals {
      if machine.outcome(total) != outcome { fail Wrong { what: machine.name(total) } }
    }

    faults += Int(totals[group] is :fault(_))
  }

  summary = "{machine.call_count()} calls, {refusals} refusals, {faults} steps with a fault"
  Console.print(summary)
  if machine.call_count() < 20_000 or refusals < 100 or not 1000 < faults < 11_000 {
    fail Wrong { what: "too little was tried: {summary}" }
  }
}
