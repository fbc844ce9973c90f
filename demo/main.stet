// Works out an invented group's tax, which takes nearly a million calls, and then amends it.

import random
import recalc { Machine, Outcome }

const formulas: Str = embed "group.formulas"
const company_count = 2000

fn main() {
  var machine = Machine(recalc.compile(formulas))
  load_figures(edit machine)

  start = Clock.monotonic()
  group = machine.watch("group_bill", [])
  for company in 0..company_count { _ = machine.watch("bill", [company]) }
  Console.print("The group owes {pounds(machine.outcome(group))}.")
  Console.print("  {machine.call_count().with_commas()} calls in {Clock.monotonic() - start}")

  amend(edit machine, "An invoice is corrected.", "invoice", [1234, 5, 6], 1_000_000)
  amend(edit machine, "Company 7 claims its expenses.", "expenses", [7], 5_000_000)
  amend(edit machine, "Company 7 turns out to be exempt.", "is_exempt", [7], 1)
  amend(edit machine, "So its expenses no longer matter.", "expenses", [7], 0)
  amend(edit machine, "The cap on VAT moves, but stays above the rate.", "vat_cap", [], 2200)
  amend(edit machine, "The group no longer counts as large.", "large_group_threshold", [], 1 << 50)
  amend(edit machine, "VAT goes up on every invoice.", "vat_standard_rate", [], 2100)
}

fn load_figures(edit machine: Machine) {
  var rng = random.new(2027)
  for company in 0..company_count {
    for month in 0..12 {
      for n in 0..25 {
        _ = machine.amend("invoice", [company, month, n], rng.below(500_000))
      }
    }
  }

  _ = machine.amend("vat_standard_rate", [], 2000)
  _ = machine.amend("vat_cap", [], 2500)
  _ = machine.amend("small_group_rate", [], 1900)
  _ = machine.amend("large_group_rate", [], 2500)
  _ = machine.amend("large_group_threshold", [], 50_000_000_000)
}

fn amend(edit machine: Machine, story: Str, figure: Str, indexes: [Int], value: Int) {
  start = Clock.monotonic()
  changes = machine.amend(figure, indexes, value)
  time = Clock.monotonic() - start

  Console.print("\n{story}")
  for change in changes.first_items(2) {
    name = machine.name(change.total)
    Console.print("  {name} goes from {pounds(change.before)} to {pounds(change.after)}")
  }

  changed = changes.size.with_noun("total", "totals")
  rerun = machine.work().rerun.with_noun("call", "calls")
  Console.print("  {changed} changed, {rerun} rerun in {time}")
}

type Pounds = Decimal(2)

fn pounds(outcome: Outcome) -> Text {
  match outcome {
    :value(pence) => "£{Pounds.units(pence).text().with_commas()}"
    :fault(fault) => "no answer ({fault})"
  }
}
