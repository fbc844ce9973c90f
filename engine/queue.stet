// A priority queue of calls, from the lowest rank up.
//
// A call's owner is usually among the next to be taken, so it goes on a stack and never has to work
// its way through a large heap. A large heap is sorted when its turn comes, which is quicker than
// taking it apart, and shows which calls are coming.

import ./calls { CallId }
import ./states { Rank }

// A rank and then a call, so that comparing two is one instruction.
pub type Marked = distinct u64

// Comes after every call.
pub const nothing_marked = Marked(0xffff_ffff_ffff_ffff)

pub inline fn Marked.of(rank: Rank, call: CallId) -> Marked {
  Marked((u64(rank) << 32) | u32(call))
}

pub inline fn Marked.rank(self) -> Rank { u32(u64(self) >> 32) }

pub inline fn Marked.call(self) -> CallId { CallId(u32.wrap(u64(self))) }

pub inline fn Marked.is_below(self, other: Marked) -> Bool { u64(self) < u64(other) }

inline fn Marked.sort_key(self) -> Int {
  claim result == u64(self) - (1 << 63)

  Int.wrap(u64(self) ^ (1 << 63))
}

const worth_sorting = 64

// The lowest of all is kept apart from the others. Both lists go from high to low.
pub type Queue {
  pub readonly lowest: Marked = nothing_marked,
  stack: List<Marked> = [],
  heap: Heap<Marked> = Heap(),
  sorted: List<Marked> = [],
  unseen: Size = 0,  // How many of those haven't been in a preview.
}
  claim every waiting in @others() { not waiting.is_below(@lowest) }
  claim is_descending(@stack) and is_descending(@sorted)
  claim is_heap(@heap.items(), (a, b) => a.is_below(b))

spec fn Queue.others(self) -> [Marked] { @stack + @heap.items() + @sorted }

spec fn is_descending(list: [Marked]) -> Bool {
  every j in 0..list.size {
    every i in 0..j { not list[i].is_below(list[j]) }
  }
}

// How many times a call is in the queue with this rank.
pub spec fn Queue.count_of(self, marked: Marked) -> Int {
  Int(@lowest == marked)
    + @stack.count_of(marked)
    + @heap.items().count_of(marked)
    + @sorted.count_of(marked)
}

pub fn Queue.new() -> Queue { Queue {} }

pub inline fn Queue.is_empty(self) -> Bool { @lowest == nothing_marked }

pub inline fn Queue.push(edit self, marked: Marked) {
  claim every each: Marked {
    if each != nothing_marked {
      @count_of(each) == (old self).count_of(each) + Int(each == marked)
    }
  }

  if @is_empty() { @lowest = marked } else { @push_another(marked) }
}

// Returns nothing_marked if it's empty.
pub inline fn Queue.pop(edit self) -> Marked {
  // It takes out the lowest, and loses no other.
  claim every each: Marked {
    if (old self).count_of(each) > 0 { not each.is_below(result) }
  }

  claim every each: Marked {
    if each != nothing_marked {
      @count_of(each) == (old self).count_of(each) - Int(each == result)
    }
  }

  if @heap.is_empty() and @sorted.is_empty() {
    return replace(edit @lowest, @stack.pop() else nothing_marked)
  }

  next = @take_next()
  replace(edit @lowest, next)
}

// Returns whether the sorted calls that were last previewed have all been taken, and there are
// more.
pub inline fn Queue.needs_preview(self) -> Bool { @unseen > 0 and @sorted.size <= @unseen }

// Visits some of the calls that are coming next.
pub inline fn Queue.preview(edit self, most: Size, visit: fn(CallId)) {
  end = min(@unseen, @sorted.size)
  @unseen = max(end - most, 0)
  for marked in @sorted[@unseen..end] { visit(marked.call()) }
}

fn Queue.push_another(edit self, marked: Marked) {
  higher = if marked.is_below(@lowest) { replace(edit @lowest, marked) } else { marked }
  if higher.is_below(@stack.last() else nothing_marked) {
    @stack.push(higher)
  } else {
    @heap.push(higher, (a, b) => a.is_below(b))
  }
}

fn Queue.take_next(edit self) -> Marked {
  claim @lowest == old @lowest and not result.is_below(@lowest)
  claim every waiting in @others() { not waiting.is_below(result) }
  claim every each: Marked {
    @count_of(each) == (old self).count_of(each) - Int(each == result)
  }

  (stacked, listed) = (@stack.last() else nothing_marked, @sorted.last() else nothing_marked)
  if @heap.peek() is some(first) and first.is_below(stacked) and first.is_below(listed) {
    if @heap.size >= worth_sorting and @sorted.is_empty() {
      @sort_heap()
    } else {
      return @heap.pop((a, b) => a.is_below(b)) else panic("it has a first item")
    }
  } else if stacked.is_below(listed) {
    return @stack.pop() else panic("it has a last item")
  }

  @sorted.pop() else panic("it has a last item")
}

fn Queue.sort_heap(edit self) {
  proved require @sorted.is_empty()
  claim is_permutation(@sorted, old @heap.items()) and @heap.is_empty()

  @sorted.extend(@heap.unordered())
  @heap.clear()

  // The readers of one thing mostly arrive in order.
  if not every at in 1..@sorted.size { @sorted[at - 1].is_below(@sorted[at]) } {
    @sorted.sort_by_int(marked => marked.sort_key())
  }

  prove every j in 0..@sorted.size {
    every i in 0..j { not @sorted[j].is_below(@sorted[i]) }
  }

  @sorted.reverse()
  @unseen = @sorted.size
}
