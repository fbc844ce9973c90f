// Whatever a machine has been through, a long run of amendments should cost about what it would on
// a new machine with the same figures. These count the calls visited, in small calculations.

import random
import recalc { Machine, Runaway, compile }
import ../test_support/groups { any_group, any_switching, group_size, switch_count }
import ../test_support/helpers { change, effort, entry }
import ../test_support/scenarios { History, chain_formulas, relief_formulas }

// Corrects each of these companies' profits from 0 to 1000, and returns the calls that visits.
fn effort_of_correcting(edit machine: Machine, from: Int, to: Int) -> Int {
  var spent = 0
  for c in from..to {
    before = 190 * (c - from)
    expect machine.amend("profit", [c], 1000) == [change(0, before, before + 190)]
    spent += effort(machine)
  }

  spent
}

fn with_relief(history: History) -> Machine {
  var machine = Machine(compile(relief_formulas(4000)))
  _ = machine.amend("relief", [], history.relief_at_first)
  expect machine.outcome(machine.watch("total", [])) == :value(0)
  history.play(edit machine)
  machine
}

test "a change of a relief doesn't slow the corrections that follow" {
  var fresh = with_relief(:untouched)
  var machine = with_relief(each(History.all))
  expect effort_of_correcting(edit machine, 2000, 3000)
    <= effort_of_correcting(edit fresh, 2000, 3000) * 3 / 2
  expect machine.work() == fresh.work()

  // The group is now just at the threshold, and then a penny over it.
  expect machine.amend("profit", [0], 999_000_000).is_empty()
  expect machine.amend("profit", [0], 999_000_001) == [change(0, 190_000, 250_000)]
  expect machine.try_filing([entry("relief", [], 0)]) == [change(0, 250_000, 250_000_000)]
}

fn with_chain(link_count: Int, company_count: Int) -> Machine {
  var machine = Machine(compile(chain_formulas(link_count, company_count)))
  expect machine.outcome(machine.watch("total", [])) == :value(0)
  machine
}

test "turning a chain around many times doesn't slow amendments that never touch it" {
  var fresh = with_chain(300, 300), machine = copy fresh
  if each(true, false) {
    for _ in 0..1000 { expect machine.try_filing([entry("flip", [], 1)]).is_empty() }
  } else {
    for n in 0..2000 { expect machine.amend("flip", [], 1 - n % 2).is_empty() }
  }

  expect effort_of_correcting(edit machine, 0, 300)
    <= effort_of_correcting(edit fresh, 0, 300) * 3 / 2
  expect machine.work() == fresh.work()
}

// Returns the calls visited by a run of corrections, which are either kept or only tried.
fn effort_of_a_run(edit machine: Machine, is_trial: Bool) -> Int {
  var spent = 0
  for n in 1..=1000 {
    company = n * 37 % group_size
    _ = if is_trial {
      machine.try_filing([entry("profit", [company], n * 100)])
    } else {
      machine.amend("profit", [company], n * 100)
    }

    spent += effort(machine)
  }

  spent
}

test "after any history, a long run of corrections costs about what it does on a new machine" {
  set_time_limit(120s)
  var rng = random.new(each(0..60))
  var fresh = Machine(compile(any_group(edit rng))), machine = copy fresh
  _ = machine.watch("total", [])
  for _ in 0..rng.between(1, 12) {
    entries = any_switching(edit rng)
    _ = (if rng.chance(0.3) {
      machine.try_filing(entries)
    } else {
      machine.file(entries)
    }) catch Runaway(_) {
      []
    }
  }

  for n in 0..switch_count { _ = fresh.amend("on", [n], machine.figure("on", [n])) }
  _ = fresh.watch("total", [])

  // Tidying may cost a few visits to each call, but only once.
  is_trial = rng.chance(0.3)
  expect effort_of_a_run(edit machine, is_trial)
    <= effort_of_a_run(edit fresh, is_trial) * 5 / 4 + 5 * machine.call_count()
  expect machine.outcome(0) == fresh.outcome(0)
}
