// Asks for memory before it's needed. Nothing here changes what's calculated.

part of engine

// Starts fetching what an amendment to this figure is likely to need.
inline fn Engine.prefetch_amendment(edit self, figure: Size, row: Size) {
  @figures.prefetch(figure)
  @figure_readers.prefetch(figure)
  @footprints.visit(row, footprint => {
    if @figure_readers[figure].only() is some(reader) { @states.prefetch(Int(reader)) }
    for call in reverse footprint.calls { @states.prefetch(call) }
    for block in footprint.readers { @reader_lists.prefetch(Block(block)) }
    for block in footprint.records { @records.prefetch(Block(block)) }
    for other in footprint.figures { @figures.prefetch(other) }
  })
}

// Adds a call to the footprint that's being learned. The first to be rerun is left out, since it's
// found from the figure.
fn Engine.note_call(edit self, call: CallId) {
  if @work.rerun == 0 { return }
  @footprints.note(:call, u32(call))
  if @state(call).readers.block() is some(block) { @footprints.note(:readers, u32(block)) }
}

fn Engine.note_reads(edit self, call: CallId) {
  if @work.rerun == 0 { return }
  record = @state(call).record
  if record.block() is some(block) { @footprints.note(:record, u32(block)) }
  @records.each(record, (_, source) => note_source(edit @footprints, source))
}

inline fn note_source(edit footprints: Footprints, source: Source) {
  footprints.note(if source.is_call() { :call } else { :figure }, source.number())
}
