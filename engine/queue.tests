import random

test "calls come out from the lowest rank up" (steps: List<(u8, u8)?>) {
  var queue = Queue(), model = List<(u8, u8)>()
  for step in steps {
    if step is some((rank, id)) {
      queue.push(Marked.of(rank, CallId(u32(id))))
      model.push((rank, id))
      model.sort()
    } else if model.is_empty() {
      expect queue.is_empty() and queue.pop() == nothing_marked
    } else {
      (rank, id) = model.remove(0)
      popped = queue.pop()
      expect popped.rank() == rank and popped.call() == CallId(u32(id))
    }
  }
}

test "calls come out in order from a queue that's long enough to be sorted" (seed: u32) {
  var rng = random.new(seed), queue = Queue(), model = List<u32>()
  is_ordered = rng.chance(0.3)
  for step in 0..1500 {
    if model.is_empty() or rng.chance(if step / 250 % 2 == 0 { 0.9 } else { 0.2 }) {
      rank = if is_ordered { u32(step) } else { u32(rng.below(256)) << 24 }
      queue.push(Marked.of(rank, CallId(0)))
      model.insert(model.partition_point(each => each < rank), rank)
    } else {
      expect queue.pop().rank() == model.remove(0)
    }
  }
}
