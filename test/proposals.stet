// Times trials, and the corrections that follow them, in calculations of about a million calls.
// Each is compared with a first calculation, since the machine that runs this may be slow or busy.

import recalc { Entry, Machine, Runaway }
import ../test_support/checking { check }
import ../test_support/helpers { change }

fn check_time(what: Str, time: Duration, most: Duration) {
  Console.print("{what}: {time}")
  check(time <= most, "{what} took {time}, and not {most} or less")
}

// Returns how long the first calculation takes.
fn watch(edit machine: Machine, formula: Str, arguments: [Int]) -> Duration {
  start = Clock.monotonic()
  _ = machine.watch(formula, arguments)
  Clock.monotonic() - start
}

// What happens to the relief once the total is watched.
type History = withdrawal_tried | granted | withdrawn_and_granted

fn correct_after(history: History) {
  var machine = Machine(recalc.compile("""
    figure relief
    figure profit[1000000]
    formula group() = sum(c in 0..1000000, profit[c])
    formula rate() = if group() > 1_000_000_000 then 25 else 19
    formula tax(c) = if relief and c < 500000 then 0 else scale(profit[c], rate(), 100, down)
    formula total() = sum(c in 0..1000000, tax(c))
    """))
  withdrawal = [Entry { figure: "relief", value: 0 }]
  if history is not :granted { _ = machine.amend("relief", [], 1) }
  first = watch(edit machine, "total", [])
  if history is :withdrawal_tried {
    check(machine.try_filing(withdrawal).is_empty(), "the trial")
  }

  if history is :withdrawn_and_granted { _ = machine.file(withdrawal) }
  _ = machine.amend("relief", [], 1)

  start = Clock.monotonic()
  for n in 0..10_000 {
    changes = machine.amend("profit", [500_000 + n], 1000)
    check(
      changes == [change(0, 190 * n, 190 * (n + 1))] and machine.work().rerun == 40,
      "a correction",
    )
  }

  check_time("corrections, {history}", Clock.monotonic() - start, first * 3)
  check(machine.amend("profit", [0], 990_000_000).is_empty(), "reaching the threshold")
  check(
    machine.amend("profit", [0], 990_000_001) == [change(0, 1_900_000, 2_500_000)],
    "passing it",
  )
  check(machine.try_filing(withdrawal) == [change(0, 2_500_000, 250_000_000)], "the last trial")
}

fn elect_beneath_a_chain(base: Str, is_circular: Bool = false) {
  var machine = Machine(recalc.compile("""
    figure elects
    figure extra[9]
    formula actual() = 5
    formula flat() = 5
    formula fee(k) = 5
    formula base() = {base}
    formula balance(i) = if i == 0 then base() else balance(i - 1) + 1
    """))
  first = watch(edit machine, "balance", [1_000_000])
  start = Clock.monotonic()
  for _ in 0..1000 {
    count: Size? = machine.try_filing([
      Entry { figure: "elects", value: 1 },
    ]).size catch Runaway(_) {
      none
    }

    check(count == if is_circular { none } else { 0 }, base)
  }

  check_time("trials of {base}", Clock.monotonic() - start, first / 2)
  check(machine.outcome(0) == :value(1_000_005), "the balance")
}

fn repeat_a_trial() {
  var machine = Machine(recalc.compile("""
    figure flip
    figure profit[200000]
    formula link(i) =
      if flip then (if i > 0 then link(i - 1) else 0)
      else (if i < 1999 then link(i + 1) else 0)
    formula group() = link(0) + link(1999) + sum(c in 0..200000, profit[c])
    formula rate() = if group() > 1_000_000_000 then 25 else 19
    formula tax(c) = scale(profit[c], rate(), 100, down)
    formula total() = sum(c in 0..200000, tax(c))
    """))
  _ = machine.watch("total", [])
  var times = List<Duration>()
  for _ in 0..1500 {
    start = Clock.monotonic()
    check(machine.try_filing([Entry { figure: "flip", value: 1 }]).is_empty(), "turning the chain")
    times.push(Clock.monotonic() - start)
  }

  check_time("a late trial", median(times[1000..]), median(times[..100]) * 3)
}

fn median(times: [Duration]) -> Duration { times.sorted()[times.size / 2] }

fn main() {
  for history in History.all { correct_after(history) }
  elect_beneath_a_chain("if elects then flat() else actual()")
  elect_beneath_a_chain("fee(elects)")
  elect_beneath_a_chain("5 + sum(i in 0..elects + 1, extra[i])")
  elect_beneath_a_chain("if elects then base() else 5", is_circular: true)
  repeat_a_trial()
}
