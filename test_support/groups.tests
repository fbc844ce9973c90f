// Writes random groups of companies, where hundreds of calls share a rate or are handed it.

import random { Rng }
import recalc { Entry }
import ./helpers { entry }

pub const group_size = 400
pub const switch_count = 5

// Returns a group's tax, where each `on[n]` decides which calls are made, or in what order.
pub fn any_group(edit rng: Rng) -> Text {
  handed_down = ["rate()", "rate_for((c - 1) / 2)", "rate_for(c - 1)"][rng.below(3)]
  exempt = ["c < on[0] * 130", "c % 4 < on[0]", "c >= on[0] * 100 + 50"][rng.below(3)]
  var profits: List<Text> = ["link(0)", "link(99)", "sum(c in 0..{group_size}, profit[c])"]
  var parts: List<Text> = [
    "sum(c in on[1] * 60..{group_size}, tax(c))",
    "(if on[2] % 2 then rate() else 0)",
    "(if on[2] > 1 then sum(c in 0..{group_size}, levy(c)) else 0)",
    "(if on[3] == 3 and on[4] == 3 then total() else 0)",
    "sum(c in 0..on[3] * 100, levy({group_size} - c))",
  ]

  rng.shuffle(edit profits)
  rng.shuffle(edit parts)
  """
    figure on[{switch_count}]
    figure profit[{group_size}]
    formula link(i) =
      if on[4] % 2 then (if i > 0 then link(i - 1) else 0) else (if i < 99 then link(i + 1) else 0)
    formula rate() = if {profits.join(" + ")} > 1_000_000_000 then 25 else 19
    formula rate_for(c) = if c == 0 then rate() else {handed_down}
    formula levy(c) = if on[3] == 2 then rate() else c
    formula tax(c) = if {exempt} then 0 else scale(profit[c], rate_for(c), 100, down)
    formula total() = {parts.join(" + ")}
    """
}

pub fn any_switching(edit rng: Rng) -> List<Entry> {
  List.filled_by(rng.between(1, 2), _ => entry("on", [rng.below(switch_count)], rng.below(4)))
}

// Returns values for the switches or the first two profits, by the positions that an engine takes.
pub fn any_group_filing(edit rng: Rng) -> Map<Size, Int> {
  var values = Map<Size, Int>()
  for _ in 0..rng.between(1, 3) { values[rng.below(switch_count + 2)] = rng.below(4) }
  values
}
