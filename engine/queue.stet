// A priority queue of calls, from the lowest rank up.
//
// A call's owner is usually the next to be taken, so a call that's lower than the last one goes on
// a stack, and never has to work its way through a large heap.

import ./calls { CallId }
import ./states { Rank }

// A rank and then a call, so that comparing two is one instruction.
pub type Marked = distinct u64

// Comes after every call.
pub const nothing_marked = Marked(0xffff_ffff_ffff_ffff)

pub inline fn Marked.of(rank: Rank, call: CallId) -> Marked {
  Marked((u64(rank) << 32) | u32(call))
}

pub inline fn Marked.rank(self) -> Rank { u32(u64(self) >> 32) }

pub inline fn Marked.call(self) -> CallId { CallId(u32.wrap(u64(self))) }

pub inline fn Marked.is_below(self, other: Marked) -> Bool { u64(self) < u64(other) }

// The lowest of all is kept apart from the others.
pub type Queue { pub readonly lowest: Marked, descending: List<Marked>, heap: Heap<Marked> }

pub fn Queue.new() -> Queue {
  Queue { lowest: nothing_marked, descending: [], heap: Heap() }
}

pub inline fn Queue.is_empty(self) -> Bool { @lowest == nothing_marked }

pub inline fn Queue.push(edit self, marked: Marked) {
  if not marked.is_below(@lowest) { return @heap.push(marked, (a, b) => a.is_below(b)) }
  if not @is_empty() { @descending.push(@lowest) }
  @lowest = marked
}

// Returns nothing_marked if it's empty.
pub inline fn Queue.pop(edit self) -> Marked {
  var next = @descending.last() else nothing_marked
  if @heap.peek() is some(first) and first.is_below(next) {
    next = first
    _ = @heap.pop((a, b) => a.is_below(b))
  } else {
    _ = @descending.pop()
  }

  replace(edit @lowest, next)
}
