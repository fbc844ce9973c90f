// Starts an endless recursion whose calls each read 300 figures, and lets it reach the default
// limit on reads. That takes about 1 GB.

import recalc { Machine }
import ../test_support/checking { Wrong }

fn main() {
  terms = List.filled_by(300, at => "x[{at}]").join(" + ")
  program = recalc.compile("""
    figure on
    figure x[300]
    formula f(n) = {terms} + f(n + 1)
    formula top() = if on then f(0) else 7
    """)

  // The reads run out first. If they ever don't, this stops it before it fills the memory.
  var machine = Machine(program, max_new_calls: 400_000)
  total = machine.watch("top", [])
  _ = machine.amend("on", [], 1) catch refusal {
    if "{refusal}" != "it needs more than max_new_reads, which is 100,000,000" {
      fail Wrong { what: "{refusal}" }
    }

    if machine.figure("on", []) != 0
        or machine.outcome(total) != :value(7)
        or machine.call_count() != 1 {
      fail Wrong { what: "the undo" }
    }

    return
  }

  fail Wrong { what: "an endless amendment was accepted" }
}
