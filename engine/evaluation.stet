// Works out a call from the top down, in the order that a fresh calculation would.

part of engine

// A call that's being worked out. Its values start at stack[base], and its reads at
// new_reads[first_read]. `rank` is above every call that it has read so far.
type Frame { call: CallId, base: Size, first_read: Size, rank: Int, phase: Phase }

type Phase =
  | checking(ReadId)  // The reads before this one are known to be unchanged.
  | starting
  | waiting(Activation, CallId)  // It has stopped for the result of this call.

// Brings a call up to date, along with every call that it needs.
fn Engine.settle(edit self, call: CallId, rank_if_new: Int = 0) fails Runaway {
  @enter(call, 0, rank_if_new)
  while @frames.last() is some(frame) {
    match frame.phase {
      :checking(next) => @check(next)
      :starting => @run(@start(frame), none)
      :waiting(activation, callee) => @run(activation, callee)
    }
  }
}

inline fn Engine.enter(edit self, call: CallId, base: Size, rank_if_new: Int) fails Runaway {
  state = @states[Int(call)]
  if state.is_active { fail :circular(@describe(call)) }
  @states[Int(call)].is_active = true

  rank = if state.status is :unrun { rank_if_new } else { 0 }
  phase: Phase = if state.status is :unrun | :stale {
    :starting
  } else {
    :checking(@reads.first(call))
  }

  @frames.push(Frame { call, base, first_read: @new_reads.size, rank, phase })
}

// Leaves the top frame to go on from `phase`, once a call that it needs has been settled.
inline fn Engine.descend(edit self, phase: Phase, callee: CallId, base: Size) fails Runaway {
  @top().phase = phase
  @enter(callee, base, @top().rank)
}

inline fn Engine.top(self) -> edit Frame { @frames[@frames.size - 1] }

inline fn Engine.rank_top_above(edit self, callee: CallId) {
  @top().rank = max(@top().rank, @states[Int(callee)].rank + @rank_step)
}

// Goes through the top frame's record, until it finds a call that isn't up to date.
//
// The order matters. A read was only made because of the values before it, so once one of those has
// changed, the rest of the record may be a branch that's no longer taken.
fn Engine.check(edit self, next: ReadId) fails Runaway {
  if @states[Int(@top().call)].status is :stale {
    @top().phase = :starting
    return
  }

  var id = next
  while id != no_read {
    if @reads.source(id).call() is some(callee) {
      if not @is_up_to_date(callee) { return @descend(:checking(id), callee, @top().base) }
      @rank_top_above(callee)
    }

    id = @reads.next(id)
  }

  if @states[Int(@top().call)].status is :suspect { @work.checked += 1 }
  @leave()
}

// Runs the top frame until it finishes, or needs a call that isn't up to date.
fn Engine.run(edit self, take activation: Activation, take awaited: CallId?) fails Runaway {
  loop {
    if awaited is some(callee) {
      @rank_top_above(callee)
      :value(value) = @outcome(callee) else return @finish_run(@outcome(callee))
      activation.receive(edit @stack, @calls.arguments(callee).size, value)
    }

    stop = activation.run(@program, @figures, edit @stack, figure => {
      @new_reads.push(Source.of_figure(figure))
    })

    formula = match stop {
      :finished(outcome) => return @finish_run(outcome)
      :calls(called) => called
    }

    first_argument = activation.top - @program.formulas[formula].arity
    (callee, is_new) = @calls.find_or_add(formula, @stack[first_argument..activation.top])
    if is_new { @admit(callee) }
    @new_reads.push(Source.of_call(callee))
    awaited = callee
    if not @is_up_to_date(callee) {
      return @descend(:waiting(activation, callee), callee, activation.top)
    }
  }
}

inline fn Engine.start(edit self, frame: Frame) -> Activation {
  formula = @calls.formula(frame.call)
  interpreter.start(@program, formula, @calls.arguments(frame.call), edit @stack, frame.base)
}

// Sets up a call that has just been given its id.
inline fn Engine.admit(edit self, call: CallId) fails Runaway {
  if Int(call) == @states.size {
    @states.push(CallState {})
    @reads.add_call()
  } else {
    @states[Int(call)] = CallState {}
  }

  if @work.added >= @allowance {
    @unread.push(call)
    fail :too_many_calls(@max_new_calls)
  }

  @work.added += 1
}

fn Engine.finish_run(edit self, outcome: Outcome) {
  frame = @top()
  @reads.record(frame.call, @new_reads[frame.first_read..], edit @unread)
  @new_reads.truncate(frame.first_read)

  before = @outcome(frame.call)
  edit state = @states[Int(frame.call)]
  (state.amount, state.fault) = match outcome {
    :value(amount) => (amount, none)
    :fault(fault) => (0, fault)
  }

  if state.status is :stale {
    @work.rerun += 1
    if outcome != before { @report_change(frame.call, before) }
  }

  @leave()
}

inline fn Engine.leave(edit self) {
  frame = @frames.pop() else panic("a call is in progress")
  @raise_rank(frame.call, frame.rank)
  @confirm(frame.call)
  edit state = @states[Int(frame.call)]
  state.status = :clean
  state.is_active = false
}

// Abandons the calls in progress. Each keeps the record and the status that it had.
fn Engine.unwind(edit self) {
  @forget_confirmations()
  while @frames.pop() is some(frame) {
    @states[Int(frame.call)].is_active = false
    @unread.push(frame.call)
  }

  while @new_reads.pop() is some(source) {
    if source.call() is some(call) { @unread.push(call) }
  }
}
