// Whatever a machine has been through, a long run of amendments should cost about what it would on
// a new machine with the same figures. These count the calls visited, in small calculations.

import random { Rng }
import recalc { Entry, Machine, Runaway, compile }
import ../test_support/helpers { change, effort, entry }

// Corrects each of these companies' profits from 0 to 1000, and returns the calls that visits.
fn effort_of_correcting(edit machine: Machine, from: Int, to: Int) -> Int {
  var spent = 0
  for c in from..to {
    before = 190 * (c - from)
    expect machine.amend("profit", [c], 1000) == [change(0, before, before + 190)]
    spent += effort(machine)
  }

  spent
}

const relief_formulas = """
  figure relief
  figure profit[4000]
  formula group() = sum(c in 0..4000, profit[c])
  formula rate() = if group() > 1_000_000_000 then 25 else 19
  formula tax(c) = if relief and c < 2000 then 0 else scale(profit[c], rate(), 100, down)
  formula total() = sum(c in 0..4000, tax(c))
  """

// What happens to the relief once the total is watched. It always ends up in force.
type History = untouched | withdrawal_tried | granted | withdrawn_and_granted

fn with_relief(history: History) -> Machine {
  var machine = Machine(compile(relief_formulas))
  if history is not :granted { _ = machine.amend("relief", [], 1) }
  expect machine.outcome(machine.watch("total", [])) == :value(0)
  if history is :withdrawal_tried {
    expect machine.try_filing([entry("relief", [], 0)]).is_empty()
  }

  if history is :withdrawn_and_granted { expect machine.amend("relief", [], 0).is_empty() }
  expect machine.amend("relief", [], 1).is_empty()
  machine
}

test "a change of a relief doesn't slow the corrections that follow" {
  var fresh = with_relief(:untouched)
  var machine = with_relief(each(History.withdrawal_tried, :granted, :withdrawn_and_granted))
  expect effort_of_correcting(edit machine, 2000, 3000)
    <= effort_of_correcting(edit fresh, 2000, 3000) * 3 / 2
  expect machine.work() == fresh.work()

  // The group is now just at the threshold, and then a penny over it.
  expect machine.amend("profit", [0], 999_000_000).is_empty()
  expect machine.amend("profit", [0], 999_000_001) == [change(0, 190_000, 250_000)]
  expect machine.try_filing([entry("relief", [], 0)]) == [change(0, 250_000, 250_000_000)]
}

// `flip` turns a chain of links around, beneath the rate.
pub fn chain_formulas(link_count: Int, company_count: Int) -> Text {
  """
    figure flip
    figure profit[{company_count}]
    formula link(i) =
      if flip then (if i > 0 then link(i - 1) else 0)
      else (if i < {link_count - 1} then link(i + 1) else 0)
    formula group() = link(0) + link({link_count - 1}) + sum(c in 0..{company_count}, profit[c])
    formula rate() = if group() > 1_000_000_000 then 25 else 19
    formula tax(c) = scale(profit[c], rate(), 100, down)
    formula total() = sum(c in 0..{company_count}, tax(c))
    """
}

fn with_chain(link_count: Int, company_count: Int) -> Machine {
  var machine = Machine(compile(chain_formulas(link_count, company_count)))
  expect machine.outcome(machine.watch("total", [])) == :value(0)
  machine
}

test "turning a chain around many times doesn't slow amendments that never touch it" {
  var fresh = with_chain(300, 300), machine = copy fresh
  if each(true, false) {
    for _ in 0..1000 { expect machine.try_filing([entry("flip", [], 1)]).is_empty() }
  } else {
    for n in 0..2000 { expect machine.amend("flip", [], 1 - n % 2).is_empty() }
  }

  expect effort_of_correcting(edit machine, 0, 300)
    <= effort_of_correcting(edit fresh, 0, 300) * 3 / 2
  expect machine.work() == fresh.work()
}

const group_size = 400
const switch_count = 5

// Returns a group's tax, where each `on[n]` decides which calls are made, or in what order.
pub fn any_group(edit rng: Rng) -> Text {
  handed_down = ["rate()", "rate_for((c - 1) / 2)", "rate_for(c - 1)"][rng.below(3)]
  exempt = ["c < on[0] * 130", "c % 4 < on[0]", "c >= on[0] * 100 + 50"][rng.below(3)]
  var profits: List<Text> = ["link(0)", "link(99)", "sum(c in 0..{group_size}, profit[c])"]
  var parts: List<Text> = [
    "sum(c in on[1] * 60..{group_size}, tax(c))",
    "(if on[2] % 2 then rate() else 0)",
    "(if on[2] > 1 then sum(c in 0..{group_size}, levy(c)) else 0)",
    "(if on[3] == 3 and on[4] == 3 then total() else 0)",
    "sum(c in 0..on[3] * 100, levy({group_size} - c))",
  ]

  rng.shuffle(edit profits)
  rng.shuffle(edit parts)
  """
    figure on[{switch_count}]
    figure profit[{group_size}]
    formula link(i) =
      if on[4] % 2 then (if i > 0 then link(i - 1) else 0) else (if i < 99 then link(i + 1) else 0)
    formula rate() = if {profits.join(" + ")} > 1_000_000_000 then 25 else 19
    formula rate_for(c) = if c == 0 then rate() else {handed_down}
    formula levy(c) = if on[3] == 2 then rate() else c
    formula tax(c) = if {exempt} then 0 else scale(profit[c], rate_for(c), 100, down)
    formula total() = {parts.join(" + ")}
    """
}

pub fn any_switching(edit rng: Rng) -> List<Entry> {
  List.filled_by(rng.between(1, 2), _ => entry("on", [rng.below(switch_count)], rng.below(4)))
}

// Returns the calls visited by a run of corrections, which are either kept or only tried.
fn effort_of_a_run(edit machine: Machine, is_trial: Bool) -> Int {
  var spent = 0
  for n in 1..=1000 {
    company = n * 37 % group_size
    _ = if is_trial {
      machine.try_filing([entry("profit", [company], n * 100)])
    } else {
      machine.amend("profit", [company], n * 100)
    }

    spent += effort(machine)
  }

  spent
}

test "after any history, a long run of corrections costs about what it does on a new machine" {
  set_time_limit(120s)
  var rng = random.new(each(0..60))
  var fresh = Machine(compile(any_group(edit rng))), machine = copy fresh
  _ = machine.watch("total", [])
  for _ in 0..rng.between(1, 12) {
    entries = any_switching(edit rng)
    _ = (if rng.chance(0.3) {
      machine.try_filing(entries)
    } else {
      machine.file(entries)
    }) catch Runaway(_) {
      []
    }
  }

  for n in 0..switch_count { _ = fresh.amend("on", [n], machine.figure("on", [n])) }
  _ = fresh.watch("total", [])

  // Tidying may cost a few visits to each call, but only once.
  is_trial = rng.chance(0.3)
  expect effort_of_a_run(edit machine, is_trial)
    <= effort_of_a_run(edit fresh, is_trial) * 5 / 4 + 5 * machine.call_count()
  expect machine.outcome(0) == fresh.outcome(0)
}
