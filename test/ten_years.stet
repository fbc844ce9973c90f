// Runs the benchmark's load, and compares every total with the same rules written directly in Stet.

import random
import recalc { Machine }
import ../bench/group { company_count, entries_per_year, year_count }
import ../test_support/checking { Wrong }
import ../test_support/helpers { outcomes }

fn share_of(amount: Int, numerator: Int, denominator: Int, rounding: Round) -> Int {
  amount.mul_div(numerator, denominator, rounding) else panic("these amounts are small")
}

fn profit(machine: Machine, company: Int, year: Int) -> Int {
  var sum = 0
  for n in 0..entries_per_year {
    rate = machine.figure("exchange_rate", [year, n / 3])
    sum += share_of(machine.figure("entry", [company, year, n]), rate, 1_000_000, :half_even)
  }

  if machine.figure("elects", [company, year]) == 0 { return sum }
  sum - min(machine.figure("assets", [company]) * 18 / 100, machine.figure("allowance_cap", [year]))
}

// Returns the group's total, and then each company's bill.
fn fresh_totals(machine: Machine) -> List<Int> {
  var bills = List.filled(company_count, 0), losses = List.filled(company_count, 0)
  for year in 0..year_count {
    profits = List.filled_by(company_count, company => profit(machine, company, year))
    is_large = profits.sum() > machine.figure("threshold", [year])
    rate = machine.figure("tax_rate", [year, Int(is_large)])
    for company, made in profits {
      bills[company] += max(made - losses[company], 0) * rate / 10_000
      losses[company] = max(losses[company] - made, 0)
    }
  }

  var consolidated = copy bills
  for company in reverse 1..company_count {
    share = machine.figure("share_held", [company])
    consolidated[(company - 1) / 5] += share_of(consolidated[company], share, 10_000, :half_up)
  }

  [consolidated[0]] + bills
}

fn main() {
  var rng = random.new(1), machine = Machine(recalc.compile(group.formulas))
  group.load_figures(edit machine, edit rng)
  group.watch_totals(edit machine)

  // These are only updated from the changes that are reported.
  var reported = outcomes(machine)
  for _ in 0..5 {
    for _ in 0..100_000 {
      for change in group.amend_something(edit machine, edit rng) {
        if change.before != reported[change.total] { fail Wrong { what: "{change}" } }
        reported[change.total] = change.after
      }
    }

    for total, expected in fresh_totals(machine) {
      if machine.outcome(total) != :value(expected) or reported[total] != :value(expected) {
        fail Wrong { what: machine.name(total) }
      }
    }
  }
}
