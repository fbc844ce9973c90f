import random

// Some are at the edge of what fits in a key, for each arity.
fn any_argument(edit rng: random.Rng) -> Int {
  if rng.chance(0.8) { return rng.between(-1, 2) }
  edge = [1 << 59, 1 << 29, 1 << 19, Int.max_value()][rng.below(4)]
  [edge, edge - 1, -edge, -edge - 1][rng.below(4)]
}

test "it behaves like a Map through additions, removals and growth" (seed: u32) {
  arities: List<u32> = [0, 1, 2, 3, 70]
  var rng = random.new(seed), calls = CallTable(arities), model = Map<(u32, List<Int>), CallId>()
  for _ in 0..400 {
    formula = u32(rng.below(arities.size))
    arguments = List.filled_by(arities[formula], _ => any_argument(edit rng))
    (call, is_new) = calls.find_or_add(formula, arguments)
    if model.get((formula, arguments)) is some(known) {
      expect call == known and not is_new
    } else {
      expect is_new and not model.values().has(call)
      model[(formula, arguments)] = call
    }

    expect calls.formula(call) == formula and calls.arguments(call) == arguments
    if rng.chance(0.3) {
      calls.remove(call)
      _ = model.swap_remove((formula, arguments))
    }

    expect calls.size == model.size
  }
}

test "two calls with the same home and tag stay apart" {
  var calls = CallTable([1]), seen = Map<(Int, u32), Int>(), n = each(0, 1 << 62)
  _ = calls.find_or_add(0, [-1])
  while not seen.has(calls.place_of(n)) {
    seen[calls.place_of(n)] = n
    n += 16
  }

  twin = seen.get(calls.place_of(n)) else panic("the loop found one")
  expect calls.find_or_add(0, [n]).0 != calls.find_or_add(0, [twin]).0
}

fn CallTable.place_of(self, argument: Int) -> (Int, u32) {
  calls = @formulas[0]
  hash = pack([argument], calls.width).map(hash_of) else hash_of_spilled([argument])
  (calls.home(hash), calls.tag(hash))
}

test "round amounts don't pile up in a few slots" {
  var calls = CallTable([1])
  step = each(1, 100, 1 << 16, 1 << 32, 1 << 50)
  for n in 0..2000 { _ = calls.find_or_add(0, [n * step]) }

  var probes = 0
  index = calls.formulas[0]
  for at in 0..index.slots.size {
    if index.call_at(at) is some(call) {
      probes += index.distance(index.home(calls.hash(call)), at)
    }
  }

  expect probes < 2000
}

test "calls are still found as their table grows and shrinks, and as ids get larger" {
  var calls = CallTable([1, 1])
  first = calls.find_or_add(0, [0]).0
  ids = List.filled_by(5000, n => calls.find_or_add(1, [n]).0)
  second = calls.find_or_add(0, [1]).0
  expect calls.find_or_add(0, [0]) == (first, false)
    and calls.find_or_add(0, [1]) == (second, false)

  for n, call in ids {
    expect calls.find_or_add(1, [n]) == (call, false)
    calls.remove(call)
  }

  expect calls.formulas[1].slots.size <= 16
}

test "a steady turnover of calls needs no more memory" {
  var calls = CallTable([2])
  for n in 0..1000 { calls.remove(calls.find_or_add(0, [n << 40, n]).0) }
  expect calls.id_count() == 1 and calls.spilled.size == 2 and calls.formulas[0].slots.size == 4
}
