// Writes random programs that are larger than those of generated.tests. They have sums whose ends
// move, tables of up to three dimensions, and arguments that are too large for a call's key.

import random { Rng }

pub const formula_count = 6

// A key has 29 or 30 bits for each of two arguments, depending on how many formulas there are.
pub const amounts = [0, 1, (1 << 28) - 1, 1 << 28, -(1 << 28) - 1, 1 << 29, 1 << 57, -(1 << 62)]

// Formula n is named "fn". It takes a small number, a, and an amount, b.
pub fn program_text(edit rng: Rng) -> Text {
  var text = "figure x[4] figure rate figure grid[2, 3] figure cube[2, 1, 2]\n"
  for formula in 0..formula_count {
    var writer = Writer { formula, small: ["a"] }
    text.add("formula f{formula}(a, b) = {writer.expression(edit rng, 3)}\n")
  }

  text
}

// `small` has the names of the small numbers that are in scope.
type Writer { formula: Int, small: List<Text> }

fn Writer.expression(edit self, edit rng: Rng, depth: Int) -> Text {
  if depth == 0 { return @leaf(edit rng) }
  if @small.size < 3 and rng.chance(if @small.size == 1 { 0.3 } else { 0.1 }) {
    return @sum(edit rng, depth)
  }

  (a, b) = (@expression(edit rng, rng.below(depth)), @expression(edit rng, depth - 1))
  match rng.below(14) {
    0..=3 => "(if {a} % 2 then {b} else {@expression(edit rng, depth - 1)})"
    4..=6 => "({a} + {b})"
    7..=8 => "({a} * 1 + {b} + {@leaf(edit rng)} * -1 + max({@leaf(edit rng)}, 1))"
    9 => "scale({b}, {a} % 5, {[2, -3, 100][rng.below(3)]}, {Round.all[rng.below(7)]})"
    10 => "({a} > 1 and {b})"
    11 => "min({b}, 2)"
    12 => "({a} - {b})"
    else => if rng.chance(0.3) { "({b} / ({a} - 3))" } else { "({b} % 3)" }
  }
}

// A sum that's inside another is short, or a program would take too long.
fn Writer.sum(edit self, edit rng: Rng, depth: Int) -> Text {
  from = if rng.chance(0.5) { "0" } else { "{@figure(edit rng)} % 4 * 3 - 4" }
  step = if @small.size == 1 { [1, 3, 7, 13][rng.below(4)] } else { 1 }
  to = if rng.chance(0.3) { "{3 * step}" } else { "{@leaf(edit rng)} % 4 * {step}" }
  index = "i{@small.size}"
  @small.push(index)
  term = @expression(edit rng, rng.below(depth))
  _ = @small.pop()
  "sum({index} in {from}..{to}, {term})"
}

fn Writer.leaf(self, edit rng: Rng) -> Text {
  match rng.below(12) {
    0 => if rng.chance(0.3) { "b / 16" } else { "b % 7" }
    1..=5 => @figure(edit rng)
    else => @call(edit rng)
  }
}

fn Writer.figure(self, edit rng: Rng) -> Text {
  match rng.below(7) {
    0 => "rate"
    1..=2 => "x[{@index(edit rng, 4)}]"
    3..=4 => "grid[{@index(edit rng, 2)}, {@index(edit rng, 3)}]"
    else => "cube[{@index(edit rng, 2)}, {@index(edit rng, 1)}, {@index(edit rng, 2)}]"
  }
}

// An index may come from a figure. A few can be just outside the table, where a wrong position
// would be in the next row.
fn Writer.index(self, edit rng: Rng, size: Int) -> Text {
  match rng.below(40) {
    0 => "x[{rng.below(4)}] % {size + 1}"
    1..=8 => "x[{rng.below(4)}] % {size}"
    9..=27 => "{@small[@small.size - 1]} % {size}"
    else => "{rng.below(size)}"
  }
}

// Most calls are to a later formula. The rest are behind a condition, as they may close a cycle.
// There are only so many arguments, so a calculation with no cycle ends.
fn Writer.call(self, edit rng: Rng) -> Text {
  a = if rng.chance(0.2) { @figure(edit rng) } else { @small[rng.below(@small.size)] }
  b = match rng.below(8) {
    0..=1 => @figure(edit rng)
    2..=4 => "b"
    else => "{amounts[rng.below(amounts.size)]}"
  }

  arguments = "{a} % {[2, 3, 40][rng.below(3)]}, {b}"
  if rng.chance(0.04) {
    return "(if {@figure(edit rng)} == 3 then f{rng.below(@formula + 1)}({arguments}) else 1)"
  }

  if @formula == formula_count - 1 { return @figure(edit rng) }
  "f{rng.between(@formula + 1, formula_count - 1)}({arguments})"
}
