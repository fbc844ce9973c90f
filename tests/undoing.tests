// Undoing a trial or a refusal should cost about what the attempt did, and should cost later
// operations nothing. test/proposals.stet times that at full size.

import random
import recalc { Machine, Runaway, compile }
import ../test_support/groups { any_group, any_switching }
import ../test_support/helpers { effort, entry }
import ../test_support/scenarios { chain_formulas, election_formulas }

fn beneath_a_chain(election: Str) -> Machine {
  var machine = Machine(compile(election_formulas(election)))
  expect machine.outcome(machine.watch("balance", [5000])) == :value(5005)
  machine
}

test "trying an election that changes no result doesn't visit the chain above it" {
  var machine = beneath_a_chain(each(scenarios.harmless_elections))
  for _ in 0..100 {
    expect machine.try_filing([entry("elects", [], 1)]).is_empty() and effort(machine) < 10
  }
}

test "refusing a circular election doesn't visit the chain above it" {
  var machine = beneath_a_chain(scenarios.circular_election)
  entries = [entry("elects", [], 1)]
  for _ in 0..100 {
    expect machine.try_filing(entries) fails Runaway.circular(_)
    expect effort(machine) < 10
    expect machine.file(entries) fails Runaway.circular(_)
    expect effort(machine) < 10
    expect machine.amend("elects", [], 1) fails Runaway.circular(_)
    expect effort(machine) < 10 and machine.outcome(0) == :value(5005)
  }
}

test "the same trial costs no more the 1,500th time than the first" {
  var machine = Machine(compile(chain_formulas(50, 2000))), first: Int? = none
  _ = machine.watch("total", [])
  for _ in 0..1500 {
    expect machine.try_filing([entry("flip", [], 1)]).is_empty()
    first = first else effort(machine)
    expect effort(machine) <= (first else 0) * 5 / 4
  }
}

test "any trial costs at most about twice its filing, however often it's repeated" {
  set_time_limit(120s)
  var rng = random.new(each(0..40)), machine = Machine(compile(any_group(edit rng)))
  _ = machine.file(any_switching(edit rng))
  _ = machine.watch("total", []) catch Runaway(_) { return }
  for _ in 0..3 {
    entries = any_switching(edit rng)
    var filed = copy machine
    _ = filed.file(entries) catch Runaway(_) { continue }
    for _ in 0..10 {
      _ = machine.try_filing(entries)
      expect effort(machine) <= effort(filed) * 5 / 2
    }
  }
}

test "a trial that deepens a call doesn't move the callers above it" {
  var machine = Machine(compile("""
    figure years
    formula carried(n) = if n == 0 then 0 else carried(n - 1)
    formula rate() = 19 + carried(years)
    formula tax(c) = rate() * c
    formula balance(i) = if i == 0 then rate() else balance(i - 1) + 1
    formula total() = {each("sum(c in 0..5000, tax(c))", "balance(5000)")}
    """))
  _ = machine.watch("total", [])
  for _ in 0..3 {
    expect machine.try_filing([entry("years", [], 500)]).is_empty() and effort(machine) < 1010
  }
}
