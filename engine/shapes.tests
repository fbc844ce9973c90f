// Compares calculations whose shapes no random program has with a fresh calculation.

import random
import ../test_support/drivers { amend_something }
import ../test_support/rig { Rig }

// More sums are stale at once here than there are tallies.
const wide_program = """
  figure x[5]
  formula item(i) = if (x[i % 5] + i) % 7 == 0 then 0 else x[(i + 1) % 5] * i + x[0]
  formula share(i) = scale(item(i), 2, 3, half_up)
  formula part(i) = item(i) + share(i) + item((i + 1) % 150)
  formula total() = sum(i in 0..150, share(i)) + sum(i in 0..x[4] % 4 * 50, part(i) * 2)
  """

test "amendments that make hundreds of calls stale at once match a fresh calculation" {
  var rng = random.new(each(0..2))
  var rig = Rig.watching_total(wide_program)
  for _ in 0..25 {
    amend_something(edit rig, edit rng)
    rig.expect_same_records()
  }
}

test "amendments that change what a long formula is the first to use match a fresh calculation" {
  terms = List.filled_by(60, c => if c < 40 { "tax({c})" } else { "relief({c - 40})" })
  source = """
    figure x[3]
    formula relief(c) = x[2] % 2 + c
    formula tax(c) = if (x[c % 2] + c) % 3 == 0 then 0 else relief(c + x[0] % 2) / 9
    formula total() = {terms.join(" + ")}
    """
  var rng = random.new(each(0..3)), rig = Rig.watching_total(source)
  for _ in 0..40 {
    amend_something(edit rig, edit rng)
    rig.expect_same_records()
  }
}

// Ranks have to be raised a long way here, and often, so calls are given room.
const growing_program = """
  figure x[4]
  formula entry(n) = x[3] % 2
  formula balance(n) = if n <= 0 then 0 else balance(n - 1) + entry(n)
  formula rate() = balance(x[0]) % 2
  formula forward(n) = (if n <= 0 then rate() else forward(n - 1)) + (if n == x[1] then tax(-n) else 0)
  formula tax(c) = if c < 0 then balance(x[2]) / 50 else rate()
  formula total() = forward(40 + x[2] % 50) + sum(c in 0..70, tax(c))
  """

test "amendments that keep making the calculation deeper match a fresh one" {
  var rng = random.new(each(0..3))
  var rig = Rig.watching_total(growing_program)
  for _ in 0..40 {
    figure = rng.below(4)
    rig.amend(figure, rig.engine.figures[figure] + rng.between(-5, 25))
    rig.expect_same_records()
  }
}

test "filings and trials of a wide or a deepening calculation match a fresh one" {
  source = each(wide_program, growing_program)
  var rng = random.new(each(0..2))
  var rig = Rig.watching_total(source)
  for _ in 0..20 {
    var values = Map<Size, Int>()
    for figure, value in rig.engine.figures {
      if rng.chance(0.6) { values[figure] = value + rng.between(-5, 25) }
    }

    if rng.chance(0.5) { rig.try_filing(values) }
    rig.file(values)
    rig.expect_same_records()
  }
}
