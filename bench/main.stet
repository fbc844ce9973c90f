// Times the tax of 2,000 companies over ten years, under a stream of amendments. The one argument
// is how many amendments to make. Answers go to standard output, so that two builds can be
// compared, and times go to standard error.

import random
import recalc { Machine }
import ./group

data BadCount {}

fn main() {
  count = if Env.args() is [argument] { argument.to_int() else fail BadCount {} } else { 3_000_000 }
  var rng = random.new(2027), start = Clock.monotonic()
  var machine = Machine(recalc.compile(group.formulas))
  group.load_figures(edit machine, edit rng)
  Log.line("loading: {Clock.monotonic() - start}")

  start = Clock.monotonic()
  group.watch_totals(edit machine)
  Log.line("first calculation: {Clock.monotonic() - start}")
  Console.print("{machine.call_count()} calls give {machine.outcome(0)}")

  start = Clock.monotonic()
  var checksum = 0, reruns = 0
  for _ in 0..count {
    for change in group.amend_something(edit machine, edit rng) {
      if change.after is :value(amount) { checksum = checksum *% 31 +% change.total +% amount }
    }

    reruns += machine.work().rerun
  }

  time = Clock.monotonic() - start
  Log.line("amendments: {time}, or {time.micros() * 1000 / max(count, 1)} ns each")
  Console.print("{count} amendments rerun {reruns} calls, and give {machine.outcome(0)}")
  Console.print("the changes have checksum {checksum}")
}
