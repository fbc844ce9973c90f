// Times trials and filings of several sizes, on the group that main.stet amends. Each is of new
// entries, so that a trial doesn't bring a filing's calls into the cache.

import random
import recalc { Machine }
import ./group { Filing }

fn main() {
  var rng = random.new(2027), machine = Machine(recalc.compile(group.formulas))
  group.load_figures(edit machine, edit rng)
  group.watch_totals(edit machine)

  for (kind, count) in [
    (Filing.transfer, 20_000),
    (Filing.company_year, 20_000),
    (Filing.exchange_rates, 50),
    (Filing.every_entry, 5),
  ] {
    for (is_trial, adjusts) in [(true, false), (false, false), (false, true)] {
      var time = 0s, reruns = 0
      for _ in 0..count {
        var entries = group.any_filing(kind, machine, edit rng)
        if adjusts { entries = group.as_adjustments(entries, machine) }
        start = Clock.monotonic()
        _ = if is_trial { machine.try_filing(entries) } else { machine.file(entries) }
        time += Clock.monotonic() - start
        reruns += machine.work().rerun
      }

      action = if is_trial { "trying" } else if adjusts { "adjusting" } else { "filing" }
      Console.print("{action} {kind.title}: {time / count}, with {reruns / count} reruns")
    }
  }
}
