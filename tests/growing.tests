// A calculation may keep growing in one place while its results stay the same. The calls above that
// place may be visited a few times in all, but not by each amendment.

import random { Rng }
import recalc { Machine, compile }
import ../test_support/helpers { effort }

// What each amendment adds, and the formula for the rate that goes with that.
table Growth       | rate: Str {
  longer_sum       | "sum(n in 0..count, entry(n))"
  deeper_chain     | "balance(count)"
  longer_list      | "item(0)"
  next_relief      | "0"
  scattered_relief | "0"
}

// How the rate gets to the total.
table Use      | total: Str {
  many_readers | "sum(c in 0..size, tax(c))"
  long_chain   | "brought_forward(size)"
  tree         | "sum(c in 0..size, handed_down(c))"
}

const amendment_count = 1000

fn source(growth: Growth, use: Use) -> Text {
  """
    figure count figure size figure has_next[1001] figure claims[10_001]
    formula entry(n) = 0
    formula balance(n) = if n == 0 then 0 else balance(n - 1) + entry(n)
    formula item(n) = if has_next[n] then item(n + 1) else 0
    formula rate() = {growth.rate} + 1
    formula relief(c) = entry(-c)
    formula tax(c) = rate() + (if claims[c] then relief(c) else 0)
    formula brought_forward(c) =
      (if c == 0 then rate() else brought_forward(c - 1)) + (if claims[c] then relief(c) else 0)
    formula handed_down(c) =
      (if c == 0 then rate() else handed_down((c - 1) / 2)) + (if claims[c] then relief(c) else 0)
    formula total() = {use.total}
    """
}

// Returns the calls that all the amendments visit. is_late says that the calls above are made by an
// amendment, and not by the first calculation.
fn effort_of_growing(growth: Growth, use: Use, is_late: Bool, size: Int, edit rng: Rng) -> Int {
  var machine = Machine(compile(source(growth, use))), spent = 0
  if not is_late { _ = machine.amend("size", [], size) }
  _ = machine.watch("total", [])
  _ = machine.amend("size", [], size)

  for n in 0..amendment_count {
    changes = match growth {
      :longer_sum | :deeper_chain => machine.amend("count", [], n + 1)
      :longer_list => machine.amend("has_next", [n], 1)
      :next_relief => machine.amend("claims", [n], 1)
      :scattered_relief => machine.amend("claims", [rng.below(size)], 1)
    }

    expect changes.is_empty()
    spent += effort(machine)
  }

  spent
}

test "a thousand amendments that only add calls don't each visit the calls above them" {
  set_time_limit(120s)
  (growth, use, is_late) = (each(Growth.all), each(Use.all), each(false, true))
  var rng = random.new(1)
  in_small = effort_of_growing(growth, use, is_late, 1000, edit rng)
  in_large = effort_of_growing(growth, use, is_late, 10_000, edit rng)

  // A visit is counted up to three times, so this allows for about ten to each extra call.
  expect in_large - in_small <= 30 * 9000
}

test "two calls that keep swapping which reads which don't push up all that depends on them" {
  var machine = Machine(compile("""
    figure swapped
    formula a() = if swapped then 1 else b()
    formula b() = if swapped then a() else 1
    formula tax(c) = a() + b()
    formula group() = sum(c in 0..5000, tax(c))
    """))
  _ = machine.watch("group", [])
  for n in 0..200 {
    expect machine.amend("swapped", [], 1 - n % 2).is_empty() and machine.work().marked < 50
  }
}
