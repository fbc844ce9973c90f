// The record of what each call read, in order.
//
// A read takes 4 bytes. It doesn't hold the value that was read, since every record is brought up
// to date before an amendment returns, so that value is always the one that its source holds.

import ./calls { CallId }
import ./pool { Block, Pool }

// A figure or a call. The low bit says which, and the rest is its number.
pub type Source = distinct u32

// These would be the last two calls, and no call is given their numbers.
const unused: u32 = 0xffff_ffff
const in_pool: u32 = 0xffff_fffd

pub const no_source = Source(unused)

// Most calls make one or two reads, and those are held right here. For more, `first` is a block.
pub type Record { first: u32, second: u32 }

pub const empty_record = Record { first: unused, second: unused }

pub type Records {
  pool: Pool,
  pub readonly pooled_reads: Int = 0,  // How many reads the records that have blocks hold.
}

pub inline fn Source.of_figure(figure: Size) -> Source { Source(u32(figure * 2)) }

pub inline fn Source.of_call(call: CallId) -> Source { Source(u32(call) * 2 + 1) }

pub inline fn Source.is_call(self) -> Bool { u32(self) % 2 == 1 }

// Returns the figure's position, or the call's id.
pub inline fn Source.number(self) -> u32 { u32(self) / 2 }

// Returns none for a figure.
pub inline fn Source.call(self) -> CallId? {
  if @is_call() { CallId(@number()) } else { none }
}

pub fn Records.new() -> Records { Records { pool: Pool() } }

pub inline fn Record.block(self) -> Block? {
  if @second == in_pool { Block(@first) } else { none }
}

pub inline fn Records.prefetch(self, block: Block) { @pool.prefetch(block) }

// Returns the reads of a record that has a block. Each is a Source.
pub inline fn Records.sources(self, block: Block) -> [u32] { @pool.items(block) }

// Returns none if the record has ended before this position.
pub inline fn Records.get(self, record: Record, at: Size) -> Source? {
  if record.second == in_pool { return Source(try @pool.items(Block(record.first)).get(at)) }
  source = if at == 0 { record.first } else if at == 1 { record.second } else { unused }
  if source == unused { none } else { Source(source) }
}

// Visits each read, with its position.
pub inline fn Records.each(self, record: Record, visit: fn(Size, Source)) {
  if record.second == in_pool {
    for at, source in @pool.items(Block(record.first)) { visit(at, Source(source)) }
  } else if record.first != unused {
    visit(0, Source(record.first))
    if record.second != unused { visit(1, Source(record.second)) }
  }
}

// Returns whether a record has just these reads.
pub inline fn Records.matches(self, record: Record, sources: [Source]) -> Bool {
  @get(record, sources.size) is none
    and every at in 0..sources.size { @get(record, at) == sources[at] }
}

// Returns the next read of `record` that `other` doesn't have in the same position. It looks from
// `at` on, and moves that past the read.
pub inline fn Records.next_difference(
  self,
  record: Record,
  other: Record,
  edit at: Size,
) -> Source? {
  while @get(record, at) is some(source) {
    is_same = @get(other, at) == source
    at += 1
    if not is_same { return source }
  }

  none
}

// Frees a record, which mustn't be used again.
pub inline fn Records.release(edit self, record: Record) {
  block = record.block() else return
  @pooled_reads -= @pool.items(block).size
  @pool.release(block)
}

// Returns a record of these reads.
pub inline fn Records.add(edit self, sources: [Source]) -> Record {
  match sources {
    [] => empty_record
    [only] => Record { first: u32(only), second: unused }
    [first, second] => Record { first: u32(first), second: u32(second) }
    else => {
      @pooled_reads += sources.size
      block = @pool.allocate(sources.size)
      edit items = @pool.items(block)
      for at, source in sources { items[at] = u32(source) }
      Record { first: u32(block), second: in_pool }
    }
  }
}
