import random

test "blocks keep their items as others come, go and change size" (seed: u32) {
  var rng = random.new(seed), pool = Pool(), held = List<(Block, List<u32>)>()
  for step in 0..100 {
    count = rng.below(70)
    var (block, items) = if not held.is_empty() and rng.chance(0.6) {
      held.swap_remove(rng.below(held.size))
    } else {
      (pool.allocate(0), List<u32>())
    }

    block = pool.resize(block, count)
    items.truncate(count)
    while items.size < count {
      pool.items(block)[items.size] = u32(step)
      items.push(u32(step))
    }

    if rng.chance(0.3) { pool.release(block) } else { held.push((block, items)) }
    expect held.all(((each, expected)) => pool.items(each) == expected)
  }
}

test "the room of a released block is used again" {
  var pool = Pool()
  for _ in 0..100 { pool.release(pool.resize(pool.allocate(3), 9)) }
  expect pool.words.size == 14
}
