// Works out a call from the top down, in the order that a fresh calculation would.

part of engine

// A call that's being worked out. Its values start at stack[base], and its reads at
// new_reads[first_read]. `rank` is at least that of every call that it has read so far.
type Frame { call: CallId, base: Size, first_read: Size, rank: Rank, phase: Phase }

type Phase =
  | checking(Size)  // The reads before this one are known to be unchanged.
  | starting
  | waiting(Activation, CallId)  // It has stopped for the result of this call.

// Brings a call up to date, along with every call that it needs.
fn Engine.settle(edit self, call: CallId, rank_if_new: Rank = 0) fails Runaway {
  @enter(call, 0, rank_if_new)
  while @frames.last() is some(frame) {
    match frame.phase {
      :checking(next) => @check(next)
      :starting => @run(@start(frame), none)
      :waiting(activation, callee) => @run(activation, callee)
    }
  }
}

inline fn Engine.enter(edit self, call: CallId, base: Size, rank_if_new: Rank) fails Runaway {
  if @state(call).has(active) { fail :circular(@describe(call)) }
  edit state = @state(call)
  state.set(active)

  rank = if state.has(unrun) { rank_if_new } else { state.starting_rank() }
  phase: Phase = if state.has(unrun | stale) { :starting } else { :checking(0) }
  @frames.push(Frame { call, base, first_read: @new_reads.size, rank, phase })
}

// Leaves the top frame to go on from `phase`, once a call that it needs has been settled.
inline fn Engine.descend(edit self, phase: Phase, callee: CallId, base: Size) fails Runaway {
  @top().phase = phase
  @enter(callee, base, @top().rank)
}

inline fn Engine.top(self) -> edit Frame { @frames[@frames.size - 1] }

inline fn Engine.note_rank(edit self, callee: CallId) {
  @top().rank = max(@top().rank, @state(callee).rank)
}

// Goes through the top frame's record, until it finds a call that isn't up to date.
//
// The order matters. A read was only made because of the values before it, so once one of those has
// changed, the rest of the record may be a branch that's no longer taken.
fn Engine.check(edit self, next: Size) fails Runaway {
  if @state(@top().call).has(stale) {
    @top().phase = :starting
    return
  }

  var at = next
  while @records.get(@state(@top().call).record, at) is some(source) {
    if source.call() is some(callee) {
      if not @is_up_to_date(callee) { return @descend(:checking(at), callee, @top().base) }
      @note_rank(callee)
    }

    at += 1
  }

  if @state(@top().call).has(suspect) { @work.checked += 1 }
  @leave()
}

// Runs the top frame until it finishes, or needs a call that isn't up to date.
fn Engine.run(edit self, take activation: Activation, take awaited: CallId?) fails Runaway {
  loop {
    if awaited is some(callee) {
      @note_rank(callee)
      :value(value) = @outcome(callee) else return @finish_run(@outcome(callee), activation)
      activation.receive(edit @stack, value)
    }

    first_unlinked = @new_reads.size
    stop = activation.run(@program, @figures, edit @stack, figure => {
      @new_reads.push(Source.of_figure(figure))
    })

    for at in first_unlinked..@new_reads.size { @link_new_read(at) }

    (formula, first_argument) = match stop {
      :finished(outcome) => return @finish_run(outcome, activation)
      :calls(called, first) => (called, first)
    }

    end = first_argument + @program.formulas[formula].arity
    (callee, is_new) = @calls.find_or_add(formula, @stack[first_argument..end])
    if is_new { @admit(callee) }
    @new_reads.push(Source.of_call(callee))
    @link_new_read(@new_reads.size - 1)
    awaited = callee
    if not @is_up_to_date(callee) {
      return @descend(:waiting(activation, callee), callee, first_argument)
    }
  }
}

// A read is linked as soon as it's made, so a call's oldest reader is the one that called it first.
inline fn Engine.link_new_read(edit self, at: Size) {
  if @is_in_old_record(@top(), at) { return }

  (source, reader) = (@new_reads[at], @top().call)
  if source.call() is some(callee) {
    if @state(callee).readers == no_readers { @state(callee).set_gate(@top().rank) }
    if not @state(reader).has(unrun) { @state(reader).set(regate) }
  }

  @readers(source) = @reader_lists.add(@readers(source), reader)
}

// A rerun mostly reads what it read before, and those reads keep the links that they have.
inline fn Engine.is_in_old_record(self, frame: Frame, at: Size) -> Bool {
  @records.get(@state(frame.call).record, at - frame.first_read) == @new_reads[at]
}

inline fn Engine.start(edit self, frame: Frame) -> Activation {
  formula = @calls.formula(frame.call)
  activation = interpreter.start(@program, formula, edit @stack, frame.base)
  for at in 0..@program.formulas[formula].arity {
    @stack[frame.base + at] = @calls.argument(frame.call, at)
  }

  activation
}

// Sets up a call that has just been given its id.
inline fn Engine.admit(edit self, call: CallId) fails Runaway {
  if Int(call) >= @states.size {
    @states.grow_to(@calls.id_count(), CallState { flags: dropped })
  }

  @state(call) = CallState {}
  if @work.added >= @allowance {
    @unread.push(call)
    fail :too_many_calls(@max_new_calls)
  }

  @work.added += 1
}

fn Engine.finish_run(edit self, outcome: Outcome, activation: Activation) {
  call = @top().call
  @replace_record(call, @top().first_read)

  before = @outcome(call)
  @state(call).set_outcome(outcome)
  @state(call).trace = if outcome is :value(_) {
    @traces.find(@program, activation.formula, activation.path)
  } else {
    no_trace
  }

  @state(call).clear(small_addends)
  @note_if_small_sum(call)
  if not @state(call).has(unrun) {
    @work.rerun += 1
    if outcome != before {
      @mark_stale(@state(call).readers, outcome)
      @report_change(call, before)
    }
  }

  @leave()
}

inline fn Engine.leave(edit self) {
  frame = @frames.pop() else panic("a call is in progress")
  @raise_rank(frame.call, frame.rank.saturating_add(@rank_step))
  @confirm(frame.call)
  @state(frame.call).clear(unrun | suspect | stale | active | tallied)
}

// Abandons the calls in progress. Each keeps the record and the marks that it had.
fn Engine.unwind(edit self) {
  @forget_confirmations()
  @forget_path()
  while @frames.pop() is some(frame) {
    for at in frame.first_read..@new_reads.size {
      if not @is_in_old_record(frame, at) { @unlink(@new_reads[at], frame.call) }
    }

    @new_reads.truncate(frame.first_read)
    @state(frame.call).clear(active)
    @unread.push(frame.call)
  }
}
