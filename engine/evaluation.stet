// Works out a call from the top down, in the order that a fresh calculation would.

part of engine

// A call that's being worked out. Its reads start at new_reads[first_read], and `rank` is at least
// that of every call that it has read so far.
type Frame {
  call: CallId,
  rank: Rank,
  first_read: Size,
  phase: Phase,
  checked: Size = 0,  // The reads before this one are known to be unchanged.
  activation: Activation,
}

type Phase = checking | first_run | rerun

// Brings a call up to date, along with every call that it needs. A failure ends the pass.
fn Engine.settle(edit self, call: CallId, rank_if_new: Rank = 0) fails Runaway {
  // The frame that's in progress is kept here, and only those beneath it are in the list.
  var frame = @enter(call, 0, rank_if_new)
  loop {
    if frame.phase is :checking and @state(frame.call).has(stale) { @begin(edit frame, :rerun) }
    needs = (if frame.phase is :checking {
      @check(edit frame)
    } else {
      @run(edit frame)
    }) catch runaway {
      @frames.push(frame)
      @unwind()
      fail runaway
    }

    if needs is some(callee) {
      @frames.push(replace(edit frame, callee))
    } else {
      frame = @frames.pop() else return
    }
  }
}

// Returns a frame for a call, which may use the stack from `base` on.
fn Engine.enter(edit self, call: CallId, base: Size, rank_if_new: Rank) -> Frame fails Runaway {
  if @state(call).has(active) { fail :circular(@describe(call)) }
  @state(call).set(active)

  is_new = @state(call).has(unrun)
  var frame = Frame {
    call,
    rank: if is_new { rank_if_new } else { @state(call).starting_rank() },
    first_read: @new_reads.size,
    phase: :checking,
    activation: interpreter.start(@program, @calls.formula(call), edit @stack, base),
  }

  if is_new { @begin(edit frame, :first_run) }
  frame
}

inline fn Engine.begin(edit self, edit frame: Frame, phase: Phase) {
  frame.phase = phase
  for at in 0..@program.formulas[frame.activation.formula].arity {
    @stack[frame.activation.base + at] = @calls.argument(frame.call, at)
  }
}

// Checks a frame's record, until it finds a call that isn't up to date, and returns a frame for
// that. Returns none if the record is all still right.
inline fn Engine.check(edit self, edit frame: Frame) -> Frame? fails Runaway {
  if @next_doubtful_read(frame.call, edit frame.checked, edit frame.rank) is some(callee) {
    return @enter(callee, frame.activation.base, frame.rank)
  }

  @new_detours += 1
  if @state(frame.call).has(suspect) { @work.checked += 1 }
  @leave(frame.call, frame.rank)
  none
}

// Returns the next call in a record that isn't up to date. It moves `checked` past the reads before
// that, and raises `rank` to theirs.
//
// The order matters. A read was only made because of the values before it, so once one of those has
// changed, the rest of the record may be a branch that's no longer taken.
inline fn Engine.next_doubtful_read(
  edit self,
  call: CallId,
  edit checked: Size,
  edit rank: Rank,
) -> CallId? {
  while @records.get(@state(call).record, checked) is some(source) {
    if source.call() is some(callee) {
      if not @is_up_to_date(callee) { return callee }
      rank = max(rank, @state(callee).rank)
    }

    checked += 1
  }

  none
}

// Runs a frame until it needs a call that isn't up to date, and returns a frame for that. Returns
// none once it has finished.
inline fn Engine.run(edit self, edit frame: Frame) -> Frame? fails Runaway {
  var outcome = Outcome.value(0)
  loop {
    if frame.activation.has_run() {
      answer = @states[@new_reads[@new_reads.size - 1].number()]
      frame.rank = max(frame.rank, answer.rank)
      if answer.has(faulted) {
        outcome = answer.outcome()
        break
      }

      frame.activation.receive(edit @stack, answer.amount)
    }

    earlier_reads = @new_reads.size
    stop = @run_code(edit frame)
    if frame.phase is :first_run {
      // A call is counted before it's made, since it may never finish.
      @added_reads += @new_reads.size - earlier_reads + Int(stop is :calls(_, _))
      if @added_reads > @max_new_reads { fail :too_many_reads(@max_new_reads) }
    }

    (formula, base) = match stop {
      :finished(found) => {
        outcome = found
        break
      }
      :calls(called, first_argument) => (called, first_argument)
    }

    arguments = @stack[base..base + @program.formulas[formula].arity]
    (callee, is_new) = @calls.find_or_add(formula, arguments)
    if is_new {
      // This does the work of link and enter too, since it's most of a first calculation.
      @admit(callee, CallState {
        gate: frame.rank,
        readers: Readers.of(frame.call),
        flags: unrun | active,
      })

      if frame.phase is :rerun { @state(frame.call).set(gates_outdated) }
      @new_reads.push(Source.of_call(callee))
      activation = interpreter.start(@program, formula, edit @stack, base)
      return Frame {
        call: callee,
        rank: frame.rank,
        first_read: @new_reads.size,
        phase: :first_run,
        activation,
      }
    }

    @new_reads.push(Source.of_call(callee))
    if not @is_in_old_record(frame, @new_reads.size - 1) { @link(callee, frame) }
    if not @is_up_to_date(callee) { return @enter(callee, base, frame.rank) }
  }

  @finish(frame, outcome)
  none
}

// Runs a frame's own code up to its next call, and records the figures that it reads.
fn Engine.run_code(edit self, edit frame: Frame) -> Stop {
  Frame { call, first_read, phase, .. } = frame
  frame.activation.run(@program, @figures, edit @stack, figure => {
    source = Source.of_figure(figure)
    @new_reads.push(source)
    if phase is :rerun
        and @records.get(@states[Int(call)].record, @new_reads.size - 1 - first_read) == source {
      return
    }

    @figure_readers[figure] = @reader_lists.add(@figure_readers[figure], call)

    // A table is usually read along its rows.
    @figures.prefetch(figure + 16)
    @figure_readers.prefetch(figure + 16)
  })
}

// A read is linked as soon as it's made, so a call's oldest reader is the one that called it first.
inline fn Engine.link(edit self, callee: CallId, frame: Frame) {
  if frame.phase is :rerun { @state(frame.call).set(gates_outdated) }
  edit state = @states[Int(callee)]
  if state.readers == no_readers { state.set_gate(frame.rank) }
  state.readers = @reader_lists.add(state.readers, frame.call)
}

// A rerun mostly reads what it read before, and those reads keep the links that they have.
inline fn Engine.is_in_old_record(self, frame: Frame, at: Size) -> Bool {
  frame.phase is :rerun
    and @records.get(@state(frame.call).record, at - frame.first_read) == @new_reads[at]
}

// Gives a call that has just got its id this state, unless that's one call too many.
inline fn Engine.admit(edit self, call: CallId, state: CallState) fails Runaway {
  if Int(call) >= @states.size {
    @states.grow_to(@calls.id_count(), CallState { flags: dropped })
  }

  if @work.added >= @max_new_calls {
    @state(call) = CallState {}
    @unread.push(call)
    fail :too_many_calls(@max_new_calls)
  }

  @state(call) = state
  @work.added += 1
}

inline fn Engine.finish(edit self, frame: Frame, outcome: Outcome) {
  trace = if outcome is :value(_) {
    @traces.find(@program, frame.activation.formula, frame.activation.path)
  } else {
    no_trace
  }

  is_small_sum = @traces.is_sum(trace)
    and @new_reads[frame.first_read..].all(source => is_small(value_of(source, @states, @figures)))
  if frame.phase is :rerun {
    @finish_rerun(frame.call, frame.first_read, outcome)
    @leave(frame.call, frame.rank)
  } else {
    @finish_first_run(frame, outcome)
  }

  edit state = @state(frame.call)
  state.trace = trace
  state.clear(small_sum | small_addends)
  if is_small_sum { state.set(small_sum) }
}

inline fn Engine.finish_first_run(edit self, frame: Frame, outcome: Outcome) {
  edit state = @states[Int(frame.call)]
  state.record = @records.add(@new_reads[frame.first_read..])
  state.rank = frame.rank.saturating_add(@rank_step)
  state.clear(unrun | suspect | stale | active)
  state.set_outcome(outcome)
  @new_reads.truncate(frame.first_read)
  @confirm(frame.call)
}

fn Engine.finish_rerun(edit self, call: CallId, first_read: Size, outcome: Outcome) {
  spec was = old @states[Int(call)]
  claim @state(call).has_outcome(outcome)

  // If the result is the same, no caller is marked on its account, and nothing is reported.
  claim if was.has_outcome(outcome) {
    identical(@frontier, old @frontier)
      and @changes == old @changes
      and differ_only_in(gates_outdated, old @states, @states)
  }

  // If it isn't, and the call is a total, that's reported.
  claim if not was.has_outcome(outcome) and was.total_number() is some(total) {
    @changes.size == old @changes.size + 1
      and @changes.last() is some(change)
      and change.total == total
      and was.has_outcome(change.before)
      and change.after == outcome
  }

  if not @records.matches(@state(call).record, @new_reads[first_read..]) {
    @replace_record(call, first_read)
  }

  @new_reads.truncate(first_read)
  @work.rerun += 1
  before = @outcome(call)
  prove was.has_outcome(before) and @state(call).total_number() == was.total_number()
  if outcome == before { return }

  @state(call).set_outcome(outcome)
  @mark_stale(@state(call).readers, outcome)
  @report_change(call, before)
}

// Ends a call's check or rerun. `rank` is at least that of every call that it read.
fn Engine.leave(edit self, call: CallId, rank: Rank) {
  // A call that shares the top rank can never be replayed.
  if @state(call).rank == top_rank { @new_detours += 1 }
  @raise_rank(call, rank.saturating_add(@rank_step))
  @confirm(call)
  @state(call).clear(suspect | stale | active | tallied)
}

// Abandons the pass, and the calls in progress. Each keeps the record and the marks that it had.
fn Engine.unwind(edit self) {
  @work.add_pass(@end_pass())
  while @frames.pop() is some(frame) {
    for at in frame.first_read..@new_reads.size {
      if not @is_in_old_record(frame, at) { @unlink(@new_reads[at], frame.call) }
    }

    @new_reads.truncate(frame.first_read)
    @state(frame.call).clear(active)
    @unread.push(frame.call)
  }
}
