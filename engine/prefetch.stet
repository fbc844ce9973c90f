// Asks for memory before it's needed. Nothing here changes what's calculated.

part of engine

// Starts fetching what an amendment to this figure is likely to need.
inline fn Engine.prefetch_amendment(edit self, table_number: Size, figure: Size) {
  @figures.prefetch(figure)
  @figure_readers.prefetch(figure)
  @footprints.visit(table_number, figure, footprint => {
    if @figure_readers[figure].only() is some(reader) { @states.prefetch(Int(reader)) }
    for call in reverse footprint.calls { @states.prefetch(call) }
    for block in footprint.readers { @reader_lists.prefetch(Block(block)) }
    for block in footprint.records { @records.prefetch(Block(block)) }
    for other in footprint.figures { @figures.prefetch(other) }
  })
}

const batch_size = 48
const levels_ahead = 8

// When many calls are waiting, this fetches what the next few will need, a level of readers at a
// time. The calls of a level don't depend on each other, so they all come from memory at once.
fn Engine.prefetch_batch(edit self) {
  var level = [u32(0); batch_size], count = 0, forks = [no_readers; batch_size], fork_count = 0
  @frontier.preview(batch_size, call => {
    @states.prefetch(Int(call))
    level[count] = u32(call)
    count += 1
  })

  for _ in 0..levels_ahead {
    var kept = 0, previous = no_readers
    for at in 0..count {
      state = @states[level[at]]
      if not state.has(small_sum) { @prefetch_reads(state.record) }
      if state.readers == previous { continue }

      previous = state.readers
      if previous.only() is some(reader) {
        @states.prefetch(Int(reader))
        level[kept] = u32(reader)
        kept += 1
      } else if previous.block() is some(block) {
        @reader_lists.prefetch(block)
        forks[fork_count] = previous
        fork_count += 1
      }
    }

    count = kept
  }

  for readers in forks[..fork_count] { @prefetch_readers(readers) }
}

fn Engine.prefetch_readers(edit self, readers: Readers) {
  @reader_lists.each(readers, reader => @states.prefetch(Int(reader)))
}

inline fn Engine.prefetch_reads(self, record: Record) {
  if record.block() is some(block) { return @records.prefetch(block) }
  @records.each(record, (_, source) => {
    if source.is_call() {
      @states.prefetch(source.number())
    } else {
      @figures.prefetch(source.number())
    }
  })
}

// Adds a call to the footprint that's being learned. The first to be rerun is left out, since it's
// found from the figure.
fn Engine.note_call(edit self, call: CallId) {
  if @work.rerun == 0 { return }
  @footprints.note(:call, u32(call))
  if @state(call).readers.block() is some(block) { @footprints.note(:readers, u32(block)) }
}

fn Engine.note_reads(edit self, call: CallId) {
  if @work.rerun == 0 { return }
  record = @state(call).record
  if record.block() is some(block) { @footprints.note(:record, u32(block)) }
  @records.each(record, (_, source) => note_source(edit @footprints, source))
}

inline fn note_source(edit footprints: Footprints, source: Source) {
  footprints.note(if source.is_call() { :call } else { :figure }, source.number())
}
