// Turns a chain of 200,000 calls around thousands of times, and then times corrections that never
// touch it. This takes too long for the gate: `stet build slow/turning.stet -o tmp/turning`.

import recalc { Entry, Machine }
import ../test_support/checking { Wrong }
import ../test_support/helpers { change }
import ../test_support/scenarios { chain_formulas }

const formulas = chain_formulas(200_000, 200_000)

fn correct_after_turning(is_trial: Bool) {
  var machine = Machine(recalc.compile(formulas)), start = Clock.monotonic()
  _ = machine.watch("total", [])
  for n in 0..if is_trial { 1000 } else { 2000 } {
    changes = if is_trial {
      machine.try_filing([Entry { figure: "flip", value: 1 }])
    } else {
      machine.amend("flip", [], 1 - n % 2)
    }

    if not changes.is_empty() { fail Wrong { what: "turning the chain changed the total" } }
  }

  Console.print("{if is_trial { "trials" } else { "amendments" }}: {Clock.monotonic() - start}")
  start = Clock.monotonic()
  for c in 0..10_000 {
    expected = change(0, 190 * c, 190 * (c + 1))
    if machine.amend("profit", [c], 1000) != [expected] { fail Wrong { what: "company {c}" } }
    if Clock.monotonic() - start > 500ms { fail Wrong { what: "only {c} took half a second" } }
  }

  Console.print("10,000 corrections: {Clock.monotonic() - start}")
}

fn main() {
  for is_trial in [true, false] { correct_after_turning(is_trial) }
}
