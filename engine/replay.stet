// Reruns a call from its trace, which is much quicker than its bytecode. That works as long as it
// reads the same things as before, and neither they nor it have a fault.

part of engine

// What to do about the lowest call in the frontier, when it can't be replayed.
type Fallback =
  | done                 // The frontier is empty.
  | settle_only(CallId)  // It's the only call there.
  | settle(CallId)       // Settle this call, which is that one or one above it.
  | spread               // It isn't known to be needed, so mark its readers.

// A stale call that isn't in the frontier's queue. If only one of its reads has changed, and only
// between small values, `shift` is by how much.
type Next { marked: Marked, shift: Int? }

// Replays the lowest call in the frontier for as long as it can, which is most of an amendment.
// is_attached says that the records still lead from some total to each call in the frontier.
fn Engine.replay_lowest(edit self, is_attached: Bool) -> Fallback {
  var next = Next { marked: nothing_marked, shift: none }
  loop {
    if not next.marked.is_below(@frontier.lowest) {
      if next.marked != nothing_marked { @frontier.push(next.marked) }
      if @lowest_marked() is none { return :done }
      next = Next { marked: @frontier.pop(), shift: none }
    }

    // If every path from a total to a change goes through this call, then a fresh calculation is
    // the same as the old one until it gets here. So it's needed, and nothing above it is visited.
    call = next.marked.call()
    is_only = is_attached and @frontier.is_empty()
    if not is_only and not @state(call).has(watched | needed) {
      start = @climb(next.marked)
      if start != call {
        @frontier.push(next.marked)
        return if start is some(above) { :settle(above) } else { :spread }
      }
    }

    amount = @replay(call, next.shift) else {
      @frontier.push(next.marked)
      return if is_only { :settle_only(call) } else { :settle(call) }
    }

    next = @finish_replay(call, amount)
  }
}

// Returns the new amount of the lowest marked call, or none if that takes the interpreter.
inline fn Engine.replay(edit self, call: CallId, shift: Int?) -> Int? {
  // The calls that it read are all up to date, unless one is marked or shares the top rank.
  CallState { amount, rank, record, trace, flags, .. } = @state(call)
  if flags & suspect != 0 or rank == top_rank { return none }
  if flags & small_sum != 0 {
    @note_visit(call, shift is none)
    if shift is some(difference) { return amount + difference }

    var sum = 0
    @records.each(record, (_, source) => sum += value_of(source, @states, @figures))
    return sum
  }

  if trace == no_trace { return none }
  @note_visit(call, true)
  @load_inputs(call)
  result = @traces.run(trace, fact => fetch(fact, call, record, @calls, @records))
  if result is not none { @note_if_small_sum(call) }
  result
}

// Stores a call's new amount, and marks its readers. The lowest of those is returned, and not
// queued.
inline fn Engine.finish_replay(edit self, call: CallId, amount: Int) -> Next {
  var next = Next { marked: nothing_marked, shift: none }
  @work.rerun += 1
  @state(call).clear(stale)
  before = replace(edit @state(call).amount, amount)
  if amount == before { return next }

  readers = @state(call).readers
  @report_change(call, :value(before))
  if not is_small(before) or not is_small(amount) {
    @mark_stale(readers, :value(amount))
    return next
  }

  @reader_lists.each(readers, reader => {
    edit state = @states[Int(reader)]
    marked = Marked.of(state.rank, reader)
    if not state.is_clean() {
      if marked == next.marked { next.shift = none }
    } else {
      @work.marked += Int(not state.has(needed))
      if marked.is_below(next.marked) {
        if next.marked != nothing_marked { @frontier.push(next.marked) }
        next = Next { marked, shift: amount - before }
      } else {
        @frontier.push(marked)
      }
    }

    state.set(stale)
  })

  next
}

inline fn Engine.note_if_small_sum(edit self, call: CallId) {
  var is_small_sum = @traces.is_sum(@state(call).trace)
  if is_small_sum {
    @records.each(@state(call).record, (_, source) => {
      is_small_sum &= is_small(value_of(source, @states, @figures))
    })
  }

  if is_small_sum { @state(call).set(small_sum) } else { @state(call).clear(small_sum) }
}

// Returns whether a stale call still makes this one, given that its earlier reads are up to date.
fn Engine.still_calls(edit self, owner: CallId, call: CallId) -> Bool {
  CallState { trace, record, .. } = @state(owner)
  if trace == no_trace { return false }

  var position = 0
  while source_at(@records, record, position) != Source.of_call(call) { position += 1 }
  @load_inputs(owner)
  @traces.reaches(trace, position, fact => fetch(fact, owner, record, @calls, @records))
}

inline fn Engine.load_inputs(edit self, call: CallId) {
  edit inputs = @traces.inputs(@states[Int(call)].trace)
  @records.each(@states[Int(call)].record, (at, source) => {
    inputs[at] = value_of(source, @states, @figures)
  })
}

inline fn value_of(source: Source, states: [CallState], figures: [Int]) -> Int {
  if source.is_call() { states[source.number()].amount } else { figures[source.number()] }
}

fn fetch(fact: Fact, call: CallId, record: Record, calls: CallTable, records: Records) -> Int {
  match fact {
    :argument(at) => calls.argument(call, at)
    :callee_argument(position, at) =>
      calls.argument(CallId(source_at(records, record, position).number()), at)
    :figure_position(position) => source_at(records, record, position).number()
  }
}

inline fn source_at(records: Records, record: Record, position: Size) -> Source {
  records.get(record, position) else panic("the record has that read")
}
