// Reruns a call from its trace, which is much quicker than its bytecode. That works as long as it
// reads the same things as before, and neither they nor it have a fault.

part of engine

// What to do about the lowest call in the frontier, when it can't be replayed.
type Fallback =
  | done                       // The frontier is empty.
  | settle(CallId, Certainty)  // Settle it or one above it. This is then known of the rest.
  | spread                     // It isn't known to be needed, so mark its readers.

// A stale call that isn't in the frontier's queue. If just one of its reads has changed, `changed`
// is that one, and `shift` is by how much.
type Next { marked: Marked, changed: Source = no_source, shift: Int = 0 }

// A small sum that's waiting its turn keeps up with its terms here, so that it won't have to load
// them. Sums share tallies by their ids, and one that has lost its tally adds up its terms again.
type Tally { call: CallId = CallId(0), amount: Int = 0 }

const tally_count = 64

const no_next = Next { marked: nothing_marked }

// Replays the lowest call in the frontier for as long as it can, which is most of an amendment.
fn Engine.replay_lowest(edit self, first: Next, certainty: Certainty) -> Fallback {
  var next = first
  loop {
    if not next.marked.is_below(@frontier.lowest) {
      if next.marked != nothing_marked { @frontier.push(next.marked) }
      if @lowest_marked() is none { return :done }
      next = Next { marked: @frontier.pop() }
      if @frontier.needs_preview() {
        @trim_path(next.marked.rank())
        @prefetch_batch()
      }
    }

    // If every path from a total to a change goes through this call, then a fresh calculation is
    // the same as the old one until it gets here. So it's needed, and nothing above it is visited.
    call = next.marked.call()
    is_sure = certainty is :needed or (certainty is :attached and @frontier.is_empty())
    if not is_sure and not @state(call).has(watched | needed) {
      start = @climb(next.marked)
      if start != call {
        @frontier.push(next.marked)
        return if start is some(above) { :settle(above, :doubtful) } else { :spread }
      }
    }

    amount = @replay(call, next) else {
      @frontier.push(next.marked)

      // Settling it can only detach calls beneath it, so if it's sure, the rest are as they were.
      return :settle(call, if is_sure { certainty } else { :doubtful })
    }

    if @footprints.is_learning() { @note_call(call) }
    edit state = @state(call)
    state.clear(stale | tallied)
    (before, readers) = (replace(edit state.amount, amount), state.readers)
    @work.rerun += 1
    next = no_next
    if amount != before {
      @report_change(call, :value(before))
      next = @pass_on(Source.of_call(call), readers, before, amount, is_sure)
    }
  }
}

// Returns the new amount of the lowest marked call, or none if that takes the interpreter.
inline fn Engine.replay(edit self, call: CallId, next: Next) -> Int? {
  // The calls that it read are all up to date, unless one is marked or shares the top rank.
  state = @state(call)
  if state.has(suspect) or state.rank == top_rank { return none }
  (amount, flags) = (state.amount, state.flags)
  tally = @tallies[Int(call) % tally_count]
  if flags & tallied != 0 and tally.call == call { return tally.amount }
  if flags & small_addends != 0
      and next.changed != no_source
      and @run_part(call, next.changed, next.shift) is some(shift) {
    return amount + shift
  }

  @run_trace(call)
}

// Returns how much a call's amount changes, if rerunning one addend is enough to tell.
fn Engine.run_part(edit self, call: CallId, changed: Source, shift: Int) -> Int? {
  CallState { record, trace, .. } = @state(call)
  block = try record.block()
  @footprints.note(:record, u32(block))
  sources = @records.sources(block)
  var position = 0
  while sources[position] != u32(changed) { position += 1 }

  @traces.run_part(
    trace,
    position,
    shift,
    at => value_of(Source(sources[at]), @states, @figures),
    fact => fetch(fact, call, record, @calls, @records),
    at => note_source(edit @footprints, Source(sources[at])),
  )
}

// Returns a call's new amount, from all of its reads.
fn Engine.run_trace(edit self, call: CallId) -> Int? {
  // Its flag can't outlast the small addends that run_part relies on.
  claim if result is not none
      and not (old self).state(call).has(small_sum)
      and @state(call).has(small_addends) {
    @traces.had_small_addends(@state(call).trace)
  }

  if @footprints.is_learning() { @note_reads(call) }
  CallState { record, trace, flags, .. } = @state(call)
  if flags & small_sum != 0 {
    var sum = 0
    @records.each(record, (_, source) => sum += value_of(source, @states, @figures))
    return sum
  }

  if trace == no_trace { return none }
  amount = try @traces.run(
    trace,
    (edit inputs) => load(edit inputs, record, @records, @states, @figures),
    fact => fetch(fact, call, record, @calls, @records),
  )

  @state(call).clear(small_addends)
  if @traces.had_small_addends(trace) {
    @state(call).set(if @traces.is_sum(trace) { small_sum } else { small_addends })
  }

  amount
}

// Marks the readers of something whose amount has changed, and returns the lowest of them without
// queuing it. is_sure says that the lowest reader is needed, as when there's no other change.
inline fn Engine.pass_on(
  edit self,
  source: Source,
  readers: Readers,
  before: Int,
  after: Int,
  is_sure: Bool,
) -> Next {
  proved require before != after  // So a result that's the same marks nothing.

  if not are_small(before, after) {
    @mark_stale(readers, :value(after))
    return no_next
  }

  shift = after - before
  var changed = source, above = readers
  if not @footprints.is_learning() {
    // A total is needed even if its only reader isn't, so a reader has to be known to be.
    required = if is_sure { small_sum } else { small_sum | needed }
    (changed, above) = shift_sums(
      edit @states,
      changed,
      above,
      shift,
      required,
      @frontier.lowest.rank(),
      edit @work,
      edit @pass,
    )
  }

  if above.is_crowd() { @prefetch_readers(above) }
  var next = Next { marked: nothing_marked, changed, shift }
  @reader_lists.each(above, reader => {
    edit state = @states[Int(reader)]
    marked = Marked.of(state.rank, reader)
    edit tally = @tallies[Int(reader) % tally_count]
    if not state.is_clean() {
      if marked == next.marked { next.changed = no_source }
      if state.has(tallied) and tally.call == reader { tally.amount += shift }
    } else {
      if state.has(small_sum) {
        tally = Tally { call: reader, amount: state.amount + shift }
        state.set(tallied)
      }

      @pass.marked += Int(not state.has(needed))
      if marked.is_below(next.marked) {
        if next.marked != nothing_marked { @frontier.push(next.marked) }
        (next.marked, next.changed) = (marked, changed)
      } else {
        @frontier.push(marked)
      }
    }

    state.set(stale)
  })

  next
}

// Does what replay_lowest would, for as long as the only reader is a small sum that would be next.
// Most reruns are of those. Returns the last thing that changed, and its readers.
inline fn shift_sums(
  edit states: [CallState],
  source: Source,
  readers: Readers,
  shift: Int,
  required: Flags,
  below: Rank,
  edit work: Work,
  edit pass: Pass,
) -> (Source, Readers) {
  proved require required == small_sum or required == small_sum | needed

  // It never changes a total, which would go unreported. Any other sum moves by just the shift, and
  // stays small, as the sum above it needs.
  claim if ranks_rise(old states) { are_shifted(old states, states, shift) }

  // No sum on the way is left as it was, and the first readers that weren't changed are returned.
  claim if ranks_rise(old states) { misses_none(readers, result.1, old states, states, shift) }

  tested = required | unrun | suspect | stale | watched
  var changed = source, above = readers, count: u32 = 0, already_marked: u32 = 0
  while above.only() is some(call) {
    invariant if ranks_rise(old states) {
      are_shifted(old states, states, shift) and are_untouched_from(above, old states, states)
    }

    edit state = states[Int(call)]
    if state.flags & tested != required or state.rank >= below { break }
    amount = state.amount + shift
    if not are_small(state.amount, amount) { break }

    state.amount = amount
    (changed, above) = (Source.of_call(call), state.readers)
    count += 1
    already_marked += u32(state.has(needed))
  }

  work.rerun += count
  pass.marked += count - already_marked
  (changed, above)
}

// Returns whether a stale call still makes this one, given that its earlier reads are up to date.
fn Engine.still_calls(edit self, owner: CallId, call: CallId) -> Bool {
  CallState { trace, record, .. } = @state(owner)
  if trace == no_trace { return false }

  var position = 0
  while source_at(@records, record, position) != Source.of_call(call) { position += 1 }
  @traces.reaches(
    trace,
    position,
    (edit inputs) => load(edit inputs, record, @records, @states, @figures),
    fact => fetch(fact, owner, record, @calls, @records),
  )
}

inline fn load(
  edit inputs: [Int],
  record: Record,
  records: Records,
  states: [CallState],
  figures: [Int],
) {
  records.each(record, (at, source) => inputs[at] = value_of(source, states, figures))
}

inline fn value_of(source: Source, states: [CallState], figures: [Int]) -> Int {
  if source.is_call() { states[source.number()].amount } else { figures[source.number()] }
}

fn fetch(fact: Fact, call: CallId, record: Record, calls: CallTable, records: Records) -> Int {
  match fact {
    :argument(at) => calls.argument(call, at)
    :callee_argument(position, at) =>
      calls.argument(CallId(source_at(records, record, position).number()), at)
    :figure_position(position) => source_at(records, record, position).number()
  }
}

inline fn source_at(records: Records, record: Record, position: Size) -> Source {
  records.get(record, position) else panic("the record has that read")
}

// Whether each call is ranked below its reader, if it has just one and the ranks haven't run out.
spec fn ranks_rise(states: [CallState]) -> Bool {
  every state in states {
    if state.readers.only() is some(call) and states.get(Int(call)) is some(reader) {
      state.rank < reader.rank or reader.rank == top_rank
    }
  }
}

spec fn are_shifted(was: [CallState], now: [CallState], shift: Int) -> Bool {
  was.size == now.size and every id in 0..now.size {
    now[id] == was[id]
      or (was[id].has(small_sum)
        and not was[id].has(watched | unrun | suspect | stale)
        and is_small(was[id].amount)
        and is_small(now[id].amount)
        and now[id].amount == was[id].amount + shift
        and now[id] == CallState { ..was[id], amount: now[id].amount })
  }
}

// Whether `first`, and the readers of each call that has changed, have moved too or are `left`.
spec fn misses_none(
  first: Readers,
  left: Readers,
  was: [CallState],
  now: [CallState],
  shift: Int,
) -> Bool {
  (first == left or has_moved(first, was, now, shift)) and every id in 0..min(was.size, now.size) {
    now[id] == was[id] or was[id].readers == left or has_moved(was[id].readers, was, now, shift)
  }
}

spec fn has_moved(readers: Readers, was: [CallState], now: [CallState], shift: Int) -> Bool {
  readers.only() is some(call)
    and Int(call) < min(was.size, now.size)
    and now[Int(call)].amount == was[Int(call)].amount + shift
}

spec fn are_untouched_from(readers: Readers, was: [CallState], now: [CallState]) -> Bool {
  if readers.only() is some(call)
      and was.get(Int(call)) is some(reader)
      and reader.rank < top_rank {
    every id in 0..min(was.size, now.size) { was[id].rank < reader.rank or now[id] == was[id] }
  } else {
    true
  }
}
