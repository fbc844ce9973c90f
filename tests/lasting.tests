// Whatever a machine has been through, a long run of amendments should cost about what it would on
// a new machine with the same figures. These count the calls visited, in small calculations.

import recalc { Machine, compile }
import ./amending { change }
import ./filing { entry }
import ./locality { effort }

// Corrects each of these companies' profits from 0 to 1000, and returns the calls that visits.
fn effort_of_correcting(edit machine: Machine, from: Int, to: Int) -> Int {
  var spent = 0
  for c in from..to {
    before = 190 * (c - from)
    expect machine.amend("profit", [c], 1000) == [change(0, before, before + 190)]
    spent += effort(machine)
  }

  spent
}

const relief_formulas = """
  figure relief
  figure profit[4000]
  formula group() = sum(c in 0..4000, profit[c])
  formula rate() = if group() > 1_000_000_000 then 25 else 19
  formula tax(c) = if relief and c < 2000 then 0 else scale(profit[c], rate(), 100, down)
  formula total() = sum(c in 0..4000, tax(c))
  """

// What happens to the relief once the total is watched. It always ends up in force.
type History = untouched | withdrawal_tried | granted | withdrawn_and_granted

fn with_relief(history: History) -> Machine {
  var machine = Machine(compile(relief_formulas))
  if history is not :granted { _ = machine.amend("relief", [], 1) }
  expect machine.outcome(machine.watch("total", [])) == :value(0)
  if history is :withdrawal_tried {
    expect machine.try_filing([entry("relief", [], 0)]).is_empty()
  }

  if history is :withdrawn_and_granted { expect machine.amend("relief", [], 0).is_empty() }
  expect machine.amend("relief", [], 1).is_empty()
  machine
}

test "a change of a relief doesn't slow the corrections that follow" {
  var fresh = with_relief(:untouched)
  var machine = with_relief(each(History.withdrawal_tried, :granted, :withdrawn_and_granted))
  expect effort_of_correcting(edit machine, 2000, 3000)
    <= effort_of_correcting(edit fresh, 2000, 3000) * 3 / 2
  expect machine.work() == fresh.work()

  // The group is now just at the threshold, and then a penny over it.
  expect machine.amend("profit", [0], 999_000_000).is_empty()
  expect machine.amend("profit", [0], 999_000_001) == [change(0, 190_000, 250_000)]
  expect machine.try_filing([entry("relief", [], 0)]) == [change(0, 250_000, 250_000_000)]
}

// `flip` turns a chain of links around, beneath the rate.
pub fn chain_formulas(link_count: Int, company_count: Int) -> Text {
  """
    figure flip
    figure profit[{company_count}]
    formula link(i) =
      if flip then (if i > 0 then link(i - 1) else 0)
      else (if i < {link_count - 1} then link(i + 1) else 0)
    formula group() = link(0) + link({link_count - 1}) + sum(c in 0..{company_count}, profit[c])
    formula rate() = if group() > 1_000_000_000 then 25 else 19
    formula tax(c) = scale(profit[c], rate(), 100, down)
    formula total() = sum(c in 0..{company_count}, tax(c))
    """
}

fn with_chain(link_count: Int, company_count: Int) -> Machine {
  var machine = Machine(compile(chain_formulas(link_count, company_count)))
  expect machine.outcome(machine.watch("total", [])) == :value(0)
  machine
}

test "turning a chain around many times doesn't slow amendments that never touch it" {
  var fresh = with_chain(300, 300), machine = copy fresh
  if each(true, false) {
    for _ in 0..1000 { expect machine.try_filing([entry("flip", [], 1)]).is_empty() }
  } else {
    for n in 0..2000 { expect machine.amend("flip", [], 1 - n % 2).is_empty() }
  }

  expect effort_of_correcting(edit machine, 0, 300)
    <= effort_of_correcting(edit fresh, 0, 300) * 3 / 2
  expect machine.work() == fresh.work()
}
