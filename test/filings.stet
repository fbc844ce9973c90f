// Tries and then files entries on the benchmark's group, from two of them up to all 720,000. After
// each filing, the totals are compared with those of a new machine.

import random
import recalc { Entry, Machine }
import ../bench/group { Filing }
import ../test_support/checking { check }
import ../test_support/helpers { changes_between, outcomes }

fn figures(machine: Machine, entries: [Entry]) -> List<Int> {
  entries.map(entry => machine.figure(entry.figure, entry.indexes))
}

fn main() {
  // Nothing is ever watched on `loaded`, and it only gets single amendments.
  var rng = random.new(1), loaded = Machine(recalc.compile(group.formulas))
  group.load_figures(edit loaded, edit rng)
  var machine = copy loaded
  group.watch_totals(edit machine)

  // The last round gives its entries as adjustments.
  for at, kind in Filing.all[..] + Filing.all + Filing.all {
    entries = group.any_filing(kind, machine, edit rng)
    given = if at < 2 * Filing.all.size {
      copy entries
    } else {
      group.as_adjustments(entries, loaded)
    }

    (before, call_count) = (outcomes(machine), machine.call_count())
    foretold = machine.try_filing(given)
    trial_reruns = machine.work().rerun
    check(
      figures(machine, entries) == figures(loaded, entries),
      "figures after trying {kind.title}",
    )
    check(outcomes(machine) == before, "totals after trying {kind.title}")
    check(machine.call_count() == call_count, "calls after trying {kind.title}")

    changes = machine.file(given)
    check(changes == foretold and not changes.is_empty(), "the trial of {kind.title}")
    check(trial_reruns == 2 * machine.work().rerun, "reruns for {kind.title}")

    for entry in entries { _ = loaded.amend(entry.figure, entry.indexes, entry.value) }
    var fresh = copy loaded
    group.watch_totals(edit fresh)
    after = outcomes(fresh)
    expected = changes_between(before, after)
    check(outcomes(machine) == after and changes == expected, "filing {kind.title}")
  }
}
