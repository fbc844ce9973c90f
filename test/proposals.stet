// Times trials, and the corrections that follow them, in calculations of about a million calls.
// Each is compared with a first calculation, since the machine that runs this may be slow or busy.

import recalc { Machine, Runaway }
import ../test_support/checking { check }
import ../test_support/helpers { change, entry }
import ../test_support/scenarios { History, chain_formulas, election_formulas, relief_formulas }

fn check_time(what: Str, time: Duration, most: Duration) {
  Console.print("{what}: {time}")
  check(time <= most, "{what} took {time}, and not {most} or less")
}

// Returns how long the first calculation takes.
fn watch(edit machine: Machine, formula: Str, arguments: [Int]) -> Duration {
  start = Clock.monotonic()
  _ = machine.watch(formula, arguments)
  Clock.monotonic() - start
}

fn correct_after(history: History) {
  var machine = Machine(recalc.compile(relief_formulas(1_000_000)))
  _ = machine.amend("relief", [], history.relief_at_first)
  first = watch(edit machine, "total", [])
  history.play(edit machine)

  start = Clock.monotonic()
  for n in 0..10_000 {
    changes = machine.amend("profit", [500_000 + n], 1000)
    check(
      changes == [change(0, 190 * n, 190 * (n + 1))] and machine.work().rerun == 40,
      "a correction",
    )
  }

  check_time("corrections, {history}", Clock.monotonic() - start, first * 3)
  check(machine.amend("profit", [0], 990_000_000).is_empty(), "reaching the threshold")
  check(
    machine.amend("profit", [0], 990_000_001) == [change(0, 1_900_000, 2_500_000)],
    "passing it",
  )
  withdrawal = [entry("relief", [], 0)]
  check(machine.try_filing(withdrawal) == [change(0, 2_500_000, 250_000_000)], "the last trial")
}

fn elect_beneath_a_chain(election: Str, is_circular: Bool = false) {
  var machine = Machine(recalc.compile(election_formulas(election)))
  first = watch(edit machine, "balance", [1_000_000])
  start = Clock.monotonic()
  for _ in 0..1000 {
    count: Size? = machine.try_filing([entry("elects", [], 1)]).size catch Runaway(_) { none }
    check(count == if is_circular { none } else { 0 }, election)
  }

  check_time("trials of {election}", Clock.monotonic() - start, first / 2)
  check(machine.outcome(0) == :value(1_000_005), "the balance")
}

fn repeat_a_trial() {
  var machine = Machine(recalc.compile(chain_formulas(2000, 200_000)))
  _ = machine.watch("total", [])
  var times = List<Duration>()
  for _ in 0..1500 {
    start = Clock.monotonic()
    check(machine.try_filing([entry("flip", [], 1)]).is_empty(), "turning the chain")
    times.push(Clock.monotonic() - start)
  }

  check_time("a late trial", median(times[1000..]), median(times[..100]) * 3)
}

fn median(times: [Duration]) -> Duration { times.sorted()[times.size / 2] }

fn main() {
  for history in History.all { correct_after(history) }
  for election in scenarios.harmless_elections { elect_beneath_a_chain(election) }
  elect_beneath_a_chain(scenarios.circular_election, is_circular: true)
  repeat_a_trial()
}
