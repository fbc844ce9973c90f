// Asks for memory before it's needed. Nothing here changes what's calculated.

part of engine

// A footprint has no room for more calls than this.
const visits_per_footprint = 64

// Starts fetching what an amendment to this figure is likely to need. Returns whether its row's
// footprint should be learned.
inline fn Engine.prefetch_amendment(edit self, figure: Size, row: Size) -> Bool {
  @figures.prefetch(figure)
  @figure_readers.prefetch(figure)
  is_learning = @footprints.visit(row, footprint => {
    if @figure_readers[figure].only() is some(reader) { @states.prefetch(Int(reader)) }
    for call in reverse footprint.calls { @states.prefetch(call) }
    for block in footprint.readers { @reader_lists.prefetch(Block(block)) }
    for block in footprint.records { @records.prefetch(Block(block)) }
    for other in footprint.figures { @figures.prefetch(other) }
  })

  @visited.clear()
  @visits_wanted = if is_learning { visits_per_footprint } else { 0 }
  is_learning
}

// Notes that the amendment has used a call, and whether it loaded what that call read.
inline fn Engine.note_visit(edit self, call: CallId, loaded_reads: Bool) {
  if @visits_wanted == 0 { return }
  @visits_wanted -= 1
  @visited.push((call, loaded_reads))
}

fn Engine.learn_footprint(edit self, row: Size) {
  // The first call is left out, since it's found from the figure.
  for (call, loaded_reads) in @visited.last_items(max(@visited.size - 1, 0)) {
    CallState { readers, record, .. } = @states[Int(call)]
    @footprints.learn(row, :call, u32(call))
    if readers.block() is some(block) { @footprints.learn(row, :readers, u32(block)) }
    if not loaded_reads { continue }

    if record.block() is some(block) { @footprints.learn(row, :record, u32(block)) }
    @records.each(record, (_, source) => {
      @footprints.learn(row, if source.is_call() { :call } else { :figure }, source.number())
    })
  }
}
