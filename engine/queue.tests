test "calls come out from the lowest rank up" (steps: List<(u8, u8)?>) {
  var queue = Queue(), model = List<(u8, u8)>()
  for step in steps {
    if step is some((rank, id)) {
      queue.push(Marked.of(rank, CallId(u32(id))))
      model.push((rank, id))
      model.sort()
    } else if model.is_empty() {
      expect queue.is_empty() and queue.pop() == nothing_marked
    } else {
      (rank, id) = model.remove(0)
      popped = queue.pop()
      expect popped.rank() == rank and popped.call() == CallId(u32(id))
    }
  }
}
