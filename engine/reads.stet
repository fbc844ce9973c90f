// The record of what each call read, in order, and the reverse: who has read each figure and call.
//
// A read takes 20 bytes, and is in both lists at once. It doesn't hold the value that was read,
// since every record is brought up to date before an amendment returns, so that value is always
// the one that its source holds.

import ./calls { CallId }

// A figure or a call. The low bit says which, and the rest is its number.
pub type Source = distinct u32

pub type ReadId = distinct u32

// Comes after the last read of a record.
pub const no_read = ReadId(0xffff_ffff)

// The reads of one source form a ring, from the oldest to the newest.
type Read { source: Source, reader: CallId, next_in_record: ReadId, older: ReadId, newer: ReadId }
type Ring { oldest: ReadId = no_read, size: u32 = 0 }
type CallLinks { first_read: ReadId = no_read, ring: Ring = Ring {} }

pub type Reads {
  figures: List<Ring>,
  calls: List<CallLinks>,
  reads: List<Read>,
  // Unused reads are linked by next_in_record.
  first_unused: ReadId,
}

pub inline fn Source.of_figure(figure: Size) -> Source { Source(u32(figure * 2)) }

pub inline fn Source.of_call(call: CallId) -> Source { Source(u32(call) * 2 + 1) }

// Returns none for a figure.
pub inline fn Source.call(self) -> CallId? {
  if u32(self) % 2 == 1 { CallId(u32(self) / 2) } else { none }
}

pub fn Reads.new(figure_count: Size) -> Reads {
  Reads { figures: List.filled(figure_count, Ring {}), calls: [], reads: [], first_unused: no_read }
}

// Makes room for the next call id.
pub inline fn Reads.add_call(edit self) { @calls.push(CallLinks {}) }

pub inline fn Reads.first(self, call: CallId) -> ReadId { @calls[Int(call)].first_read }

pub inline fn Reads.next(self, id: ReadId) -> ReadId { @reads[Int(id)].next_in_record }

pub inline fn Reads.source(self, id: ReadId) -> Source { @reads[Int(id)].source }

// A call that read the source twice counts twice, here and in each_reader.
pub inline fn Reads.reader_count(self, source: Source) -> Int { @ring(source).size }

pub inline fn Reads.each_reader(self, source: Source, visit: fn(CallId)) {
  ring = @ring(source)
  var id = ring.oldest
  for _ in 0..ring.size {
    visit(@reads[Int(id)].reader)
    id = @reads[Int(id)].newer
  }
}

pub fn Reads.oldest_reader(self, source: Source) -> CallId? {
  ring = @ring(source)
  if ring.size == 0 { none } else { @reads[Int(ring.oldest)].reader }
}

// Makes a source's oldest reader its newest.
pub fn Reads.rotate_readers(edit self, source: Source) {
  require @reader_count(source) > 0

  @ring(source).oldest = @reads[Int(@ring(source).oldest)].newer
}

// Replaces a call's record. Each call that's left with no readers is added to `unread`, though it
// may have one again by the time this returns.
pub fn Reads.record(edit self, call: CallId, sources: [Source], edit unread: List<CallId>) {
  // A rerun mostly reads what it read before, and those reads stay as they are.
  var last = no_read, id = @first(call)
  for source in sources {
    if id == no_read {
      id = @allocate(call, source)
      @set_next(call, last, id)
      @link(id, source)
    } else if @source(id) != source {
      @unlink(id, edit unread)
      @link(id, source)
    }

    last = id
    id = @next(id)
  }

  @set_next(call, last, no_read)
  while id != no_read {
    @unlink(id, edit unread)
    following = replace(edit @reads[Int(id)].next_in_record, @first_unused)
    @first_unused = id
    id = following
  }
}

inline fn Reads.ring(self, source: Source) -> edit Ring {
  number = u32(source) / 2
  if u32(source) % 2 == 1 { @calls[number].ring } else { @figures[number] }
}

inline fn Reads.allocate(edit self, reader: CallId, source: Source) -> ReadId {
  fresh = Read { source, reader, next_in_record: no_read, older: no_read, newer: no_read }
  if @first_unused == no_read {
    @reads.push(fresh)
    return ReadId(u32(@reads.size) - 1)
  }

  id = @first_unused
  @first_unused = @next(id)
  @reads[Int(id)] = fresh
  id
}

// Sets what follows `last` in a call's record, or what starts it if `last` is no_read.
inline fn Reads.set_next(edit self, call: CallId, last: ReadId, id: ReadId) {
  if last == no_read {
    @calls[Int(call)].first_read = id
  } else {
    @reads[Int(last)].next_in_record = id
  }
}

inline fn Reads.link(edit self, id: ReadId, source: Source) {
  ring = @ring(source)
  oldest = if ring.size == 0 { id } else { ring.oldest }
  newest = if ring.size == 0 { id } else { @reads[Int(oldest)].older }
  @reads[Int(id)].source = source
  @join(newest, id)
  @join(id, oldest)
  @ring(source) = Ring { oldest, size: ring.size + 1 }
}

inline fn Reads.unlink(edit self, id: ReadId, edit unread: List<CallId>) {
  Read { source, older, newer, .. } = @reads[Int(id)]
  @join(older, newer)

  edit ring = @ring(source)
  ring.size -= 1
  if ring.oldest == id { ring.oldest = newer }
  if ring.size == 0 and source.call() is some(call) { unread.push(call) }
}

inline fn Reads.join(edit self, older: ReadId, newer: ReadId) {
  @reads[Int(older)].newer = newer
  @reads[Int(newer)].older = older
}
