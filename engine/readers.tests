import random

fn ReaderLists.list(edit self, readers: Readers) -> List<u32> {
  var found = List<u32>()
  @each(readers, reader => found.push(u32(reader)))
  found
}

test "readers agree with plain lists, as those grow long and empty again" (seed: u32) {
  var rng = random.new(seed), lists = ReaderLists()
  var held = [no_readers; 2], model = List.filled(2, List<u32>())
  different_readers = [3, 40, 1000][rng.below(3)]
  for step in 0..1200 {
    n = rng.below(2)
    if model[n].is_empty() or rng.chance(if step / 300 % 2 == 0 { 0.75 } else { 0.2 }) {
      reader = u32(rng.below(different_readers))
      model[n].push(reader)
      held[n] = lists.add(held[n], CallId(reader))
    } else if rng.chance(0.1) {
      held[n] = lists.rotate(held[n])
    } else if rng.chance(0.2) {
      reader = CallId(model[n][rng.below(model[n].size)])
      lists.put_first(held[n], reader)
      expect lists.oldest(held[n]) == reader
    } else {
      reader = model[n].remove(rng.below(model[n].size))
      held[n] = lists.remove(held[n], CallId(reader))
    }

    expect lists.count(held[n]) == model[n].size and (held[n] == no_readers) == model[n].is_empty()
    expect lists.oldest(held[n]).map(oldest => model[n].has(u32(oldest))) else model[n].is_empty()

    // Listing a crowd tidies it, so that's only done now and then.
    if rng.chance(0.05) { expect lists.list(held[n]).sorted() == model[n].sorted() }
  }
}

test "readers stay in order, and one that's added again and removed keeps its place" {
  count = each(3, 100)
  var lists = ReaderLists(), readers = no_readers
  for n in 0..count { readers = lists.add(readers, CallId(u32(n))) }
  readers = lists.remove(lists.add(readers, CallId(0)), CallId(0))
  expect lists.list(readers) == List.filled_by(count, n => u32(n))

  readers = lists.remove(lists.rotate(readers), CallId(1))
  expect lists.oldest(readers) == CallId(2) and lists.list(readers).last() == 0
}

test "a steady turnover of readers needs no more memory" {
  var lists = ReaderLists(), readers = no_readers
  for n in 0..5000 {
    readers = lists.add(readers, CallId(u32(n)))
    if n > 50 { readers = lists.remove(readers, CallId(u32(n - 50))) }
  }

  expect lists.crowds.size == 1 and lists.crowds[0].readers.size <= 110
}

test "the oldest reader keeps its place even if others have joined since it was added again" {
  var lists = ReaderLists(), readers = no_readers
  for n in 0..each(3, 31, 100) { readers = lists.add(readers, CallId(u32(n))) }
  readers = lists.add(lists.add(readers, CallId(0)), CallId(200))
  readers = lists.remove(readers, CallId(0))
  expect lists.oldest(readers) == CallId(0)
  expect lists.oldest(lists.remove(readers, CallId(0))) == CallId(1)
}

test "readers that are added again and put first, from the last to leave, are back in order" {
  (count, left) = each((5, 3), (100, 1), (100, 80), (100, 100))
  var lists = ReaderLists(), readers = no_readers
  for n in 0..count { readers = lists.add(readers, CallId(u32(n))) }
  for n in 0..left { readers = lists.remove(readers, CallId(u32(n))) }
  for n in 0..left { readers = lists.add(readers, CallId(u32(n))) }
  for n in reverse 0..left { lists.put_first(readers, CallId(u32(n))) }
  expect lists.list(readers) == List.filled_by(count, n => u32(n))
}
