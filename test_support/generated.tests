// Writes random programs. Their values and arguments are small, so calls are often shared, often
// give the same result when they're rerun, and now and then fault or depend on themselves.

import random { Rng }

pub const figure_count = 5
pub const formula_count = 9

// The figures are x[0] and up. Formula n is named "fn", and takes one argument, named a.
pub fn program_text(edit rng: Rng) -> Text {
  var text = "figure x[{figure_count}]\n"
  for formula in 0..formula_count {
    text.add("formula f{formula}(a) = {expression(edit rng, formula, 3)}\n")
  }

  text
}

fn expression(edit rng: Rng, formula: Int, depth: Int) -> Text {
  if depth == 0 { return leaf(edit rng, formula) }

  a = expression(edit rng, formula, rng.below(depth))
  b = expression(edit rng, formula, depth - 1)
  match rng.below(20) {
    0..=5 => "(if {a} % 2 then {b} else {expression(edit rng, formula, depth - 1)})"
    6..=8 => "({a} + {b})"
    9 => "({a} + {b} + {leaf(edit rng, formula)})"
    10 => "({a} * 2 + {b} + scale({leaf(edit rng, formula)}, 2, 3, up) + min({leaf(edit rng, formula)}, 2))"
    11..=12 => "({a} < {b})"
    13..=14 => "min({a}, {b})"
    15 => "({a} / ({b} - 2))"
    else => "({b} + {call(edit rng, formula, a)})"
  }
}

fn leaf(edit rng: Rng, formula: Int) -> Text {
  match rng.below(10) {
    0 => "a"
    1 => "x[a]"
    2..=3 => "x[{rng.below(figure_count)}]"
    4..=6 => call(edit rng, formula, "a")
    else => call(edit rng, formula, "{rng.below(3)}")
  }
}

// Most calls are to a later formula. The rest are behind a condition, as they may close a cycle.
fn call(edit rng: Rng, formula: Int, argument: Str) -> Text {
  if rng.chance(0.04) {
    condition = "x[{rng.below(figure_count)}] == {rng.between(1, 3)}"
    return "(if {condition} then f{rng.below(formula_count)}({argument} % 3) else 1)"
  }

  if formula == formula_count - 1 { return "({argument} % 2)" }
  "f{rng.between(formula + 1, formula_count - 1)}({argument} % 3)"
}
