import random

test "it behaves like a Map through additions, removals and growth" (seed: u32) {
  var rng = random.new(seed), calls = CallTable(), model = Map<(u32, List<Int>), CallId>()
  for _ in 0..400 {
    formula = u32(rng.below(3))
    arguments = List.filled_by(rng.below(4), _ => rng.between(-1, 2))
    (call, is_new) = calls.find_or_add(formula, arguments)
    if model.get((formula, arguments)) is some(known) {
      expect call == known and not is_new
    } else {
      expect is_new and not model.values().has(call)
      model[(formula, arguments)] = call
    }

    expect calls.formula(call) == formula and calls.arguments(call) == arguments
    if rng.chance(0.3) {
      calls.remove(call)
      _ = model.swap_remove((formula, arguments))
    }

    expect calls.size == model.size
  }
}

test "two calls with the same hash stay apart" {
  var seen = Map<u32, Int>(), n = 0
  while not seen.has(hash_of(0, [n])) {
    seen[hash_of(0, [n])] = n
    n += 1
  }

  twin = seen.get(hash_of(0, [n])) else panic("the loop found one")
  var calls = CallTable()
  expect calls.find_or_add(0, [n]).0 != calls.find_or_add(0, [twin]).0
}

test "round amounts don't pile up in a few slots" {
  var calls = CallTable()
  step = each(1, 100, 1 << 16, 1 << 32, 1 << 50)
  for n in 0..2000 { _ = calls.find_or_add(0, [n * step]) }

  var probes = 0
  for at, slot in calls.slots {
    if slot.call != no_call { probes += calls.distance(calls.home(slot.hash), at) }
  }

  expect probes < 2000
}

test "a steady turnover of calls needs no more memory" {
  var calls = CallTable()
  for n in 0..1000 { calls.remove(calls.find_or_add(0, [n, n]).0) }
  expect calls.identities.size == 1 and calls.all_arguments.size == 2 and calls.slots.size == 16
}
