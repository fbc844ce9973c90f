// The reverse of the records: who has read each figure and call, from the oldest reader to the
// newest. A call that read something twice is there twice.

import ./calls { CallId }
import ./pool { Block, Pool }

// Most things have one reader, and then this is just its id. Otherwise the top two bits say whether
// the rest is a block in the pool or the number of a crowd.
pub type Readers = distinct u32

const in_pool: u32 = 0x8000_0000
const in_crowd: u32 = 0xc000_0000
pub const no_readers = Readers(0xffff_ffff)

// A block is searched for the reader that's leaving, so it has to be short.
const most_in_block = 31

// A long list, from which a reader is removed by noting it in `gone`. The list starts at `start`,
// and `gone` only speaks of the readers after that one.
type Crowd {
  readers: List<u32> = [],
  start: Size = 0,
  gone: Map<u32, Int> = Map(),
  size: Size = 0,
  repeats: Size = 0,  // The first reader is there at least this many more times.
}

pub type ReaderLists { pool: Pool, crowds: List<Crowd>, vacant_crowds: List<u32> }

pub inline fn Readers.of(reader: CallId) -> Readers { Readers(u32(reader)) }

// Returns the reader if there's just one, without touching any list.
pub inline fn Readers.only(self) -> CallId? {
  if u32(self) < in_pool { CallId(u32(self)) } else { none }
}

pub inline fn Readers.is_crowd(self) -> Bool { u32(self) >= in_crowd and self != no_readers }

pub fn ReaderLists.new() -> ReaderLists {
  ReaderLists { pool: Pool(), crowds: [], vacant_crowds: [] }
}

pub inline fn ReaderLists.prefetch(self, block: Block) { @pool.prefetch(block) }

pub fn ReaderLists.count(self, readers: Readers) -> Size {
  if readers.only() is not none { return 1 }
  if readers.block() is some(block) { return @pool.items(block).size }
  if readers == no_readers { 0 } else { @crowd(readers).size }
}

pub inline fn ReaderLists.oldest(self, readers: Readers) -> CallId? {
  if readers.only() is some(reader) { return reader }
  if readers.block() is some(block) { return CallId(@pool.items(block)[0]) }
  if readers == no_readers { return none }
  CallId(@crowd(readers).readers[@crowd(readers).start])
}

pub inline fn ReaderLists.each(edit self, readers: Readers, visit: fn(CallId)) {
  if readers.only() is some(reader) {
    visit(reader)
  } else if readers.block() is some(block) {
    for reader in @pool.items(block) { visit(CallId(reader)) }
  } else if readers != no_readers {
    @crowd(readers).close_gaps()
    for reader in @crowd(readers).readers { visit(CallId(reader)) }
  }
}

// This and the next two return what takes the place of `readers`.
pub inline fn ReaderLists.add(edit self, readers: Readers, reader: CallId) -> Readers {
  if readers == no_readers { Readers.of(reader) } else { @add_another(readers, reader) }
}

// The oldest reader keeps its place if it has been added again since it got there.
pub fn ReaderLists.remove(edit self, readers: Readers, reader: CallId) -> Readers {
  if readers.only() is some(only) {
    if only != reader { panic("only a reader can be removed") }
    return no_readers
  }

  block = readers.block() else return @remove_from_crowd(readers, reader)
  edit items = @pool.items(block)
  gap = items.find_last_where(each => each == u32(reader))
    else panic("only a reader can be removed")
  for at in gap + 1..items.size { items[at - 1] = items[at] }
  if items.size > 2 {
    return tagged(in_pool, u32(@pool.resize(block, items.size - 1)))
  }

  left = items[0]
  @pool.release(block)
  Readers(left)
}

// Makes the oldest reader the newest.
pub fn ReaderLists.rotate(edit self, readers: Readers) -> Readers {
  oldest = @oldest(readers) else return readers
  if readers.block() is some(block) {
    edit items = @pool.items(block)
    for at in 1..items.size { items.swap(at - 1, at) }
    return readers
  }

  if readers.is_crowd() { @crowd(readers).repeats = 0 }
  @add(@remove(readers, oldest), oldest)
}

// Makes one of the readers the oldest.
pub fn ReaderLists.put_first(edit self, readers: Readers, reader: CallId) {
  if @oldest(readers) == reader { return }
  if readers.block() is some(block) {
    edit items = @pool.items(block)
    place = items.find(u32(reader)) else panic("only a reader can be moved")
    for at in reverse 0..place { items.swap(at, at + 1) }
    return
  }

  // A crowd stays a crowd until it's empty.
  _ = @remove_from_crowd(readers, reader)
  edit crowd = @crowd(readers)
  if crowd.start == 0 {
    crowd.start = crowd.size / 4 + 1
    crowd.readers = List.filled(crowd.start, u32(0)) + crowd.readers
  }

  crowd.start -= 1
  crowd.readers[crowd.start] = u32(reader)
  crowd.size += 1
  crowd.repeats = 0
}

// Frees a whole list, which mustn't be used again.
pub inline fn ReaderLists.release(edit self, readers: Readers) {
  if readers.block() is some(block) { @pool.release(block) }
  if readers.is_crowd() {
    @crowd(readers) = Crowd {}
    @vacant_crowds.push(u32(readers) - in_crowd)
  }
}

fn ReaderLists.add_another(edit self, readers: Readers, reader: CallId) -> Readers {
  if readers.only() is some(first) {
    block = @pool.allocate(2)
    edit items = @pool.items(block)
    (items[0], items[1]) = (u32(first), u32(reader))
    return tagged(in_pool, u32(block))
  }

  block = readers.block() else {
    edit crowd = @crowd(readers)
    if crowd.readers[crowd.start] == u32(reader) { crowd.repeats += 1 }
    crowd.readers.push(u32(reader))
    crowd.size += 1
    return readers
  }

  count = @pool.items(block).size
  if count == most_in_block { return @start_crowd(block, reader) }
  grown = @pool.resize(block, count + 1)
  @pool.items(grown)[count] = u32(reader)
  tagged(in_pool, u32(grown))
}

fn ReaderLists.start_crowd(edit self, block: Block, reader: CallId) -> Readers {
  number = @vacant_crowds.pop() else {
    @crowds.push(Crowd {})
    u32(@crowds.size - 1)
  }

  edit crowd = @crowds[number]
  crowd.readers.extend(@pool.items(block))
  crowd.readers.push(u32(reader))
  crowd.size = crowd.readers.size
  crowd.repeats = crowd.readers[1..].count(each => each == crowd.readers[0])
  @pool.release(block)
  tagged(in_crowd, number)
}

fn ReaderLists.remove_from_crowd(edit self, readers: Readers, reader: CallId) -> Readers {
  edit crowd = @crowd(readers)
  crowd.size -= 1
  if crowd.size == 0 {
    @release(readers)
    return no_readers
  }

  is_first = crowd.readers[crowd.start] == u32(reader)
  if is_first and crowd.repeats == 0 {
    crowd.start += 1
    while crowd.take_gone(crowd.readers[crowd.start]) { crowd.start += 1 }
  } else {
    if is_first { crowd.repeats -= 1 }
    if crowd.readers.last() == u32(reader) {
      _ = crowd.readers.pop()
    } else {
      crowd.gone.increment(u32(reader))
    }
  }

  if crowd.readers.size > 2 * crowd.size { crowd.close_gaps() }
  readers
}

// Returns whether this reader has gone, and forgets that it has.
fn Crowd.take_gone(edit self, reader: u32) -> Bool {
  edit times = @gone.get(reader) else return false
  times -= 1
  if times == 0 { _ = @gone.swap_remove(reader) }
  true
}

fn Crowd.close_gaps(edit self) {
  if @readers.size == @size { return }

  var kept = 0
  for at in @start..@readers.size {
    reader = @readers[at]
    if at > @start and @take_gone(reader) { continue }
    @readers[kept] = reader
    kept += 1
  }

  @readers.truncate(kept)
  @start = 0
}

inline fn ReaderLists.crowd(self, readers: Readers) -> edit Crowd {
  @crowds[u32(readers) - in_crowd]
}

pub inline fn Readers.block(self) -> Block? {
  if in_pool <= u32(self) < in_crowd { Block(u32(self) - in_pool) } else { none }
}

inline fn tagged(tag: u32, number: u32) -> Readers {
  require number < (1 << 30) - 1

  Readers(tag | number)
}
