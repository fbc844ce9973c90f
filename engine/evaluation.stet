// Works out a call from the top down, in the order that a fresh calculation would.

part of engine

// A call that's being worked out. Its values start at stack[base], and its reads at
// new_reads[first_read].
type Frame { call: CallId, base: Size, first_read: Size, phase: Phase }

type Phase =
  | checking(ReadId)  // The reads before this one are known to be unchanged.
  | starting
  | waiting(Activation, CallId)  // It has stopped for the result of this call.

// Brings a call up to date, along with every call that it needs.
fn Engine.settle(edit self, call: CallId) fails Runaway {
  @enter(call, 0)
  while @frames.last() is some(frame) {
    match frame.phase {
      :checking(next) => @check(frame, next)
      :starting => @run(frame, @start(frame), none)
      :waiting(activation, callee) => @run(frame, activation, callee)
    }
  }
}

inline fn Engine.enter(edit self, call: CallId, base: Size) fails Runaway {
  if @states[Int(call)].is_active { fail :circular(@describe(call)) }
  @states[Int(call)].is_active = true
  phase: Phase = if @states[Int(call)].status is :suspect {
    :checking(@reads.first(call))
  } else {
    :starting
  }

  @frames.push(Frame { call, base, first_read: @new_reads.size, phase })
}

// Goes through the top frame's record, until it finds a call that isn't up to date.
//
// The order matters. A read was only made because of the values before it, so once one of those has
// changed, the rest of the record may be a branch that's no longer taken.
fn Engine.check(edit self, frame: Frame, next: ReadId) fails Runaway {
  if @states[Int(frame.call)].status is :stale {
    @frames[@frames.size - 1].phase = :starting
    return
  }

  var id = next
  while id != no_read {
    if @reads.source(id).call() is some(callee) and @states[Int(callee)].status is not :clean {
      @frames[@frames.size - 1].phase = :checking(id)
      return @enter(callee, frame.base)
    }

    id = @reads.next(id)
  }

  @work.checked += 1
  @leave(frame)
}

// Runs the top frame until it finishes, or needs a call that isn't up to date.
fn Engine.run(edit self, frame: Frame, take activation: Activation, take awaited: CallId?)
    fails Runaway {
  loop {
    if awaited is some(callee) {
      :value(value) = @outcome(callee) else return @finish_run(frame, @outcome(callee))
      activation.receive(edit @stack, @calls.arguments(callee).size, value)
    }

    stop = activation.run(@program, @figures, edit @stack, figure => {
      @new_reads.push(Source.of_figure(figure))
    })

    formula = match stop {
      :finished(outcome) => return @finish_run(frame, outcome)
      :calls(called) => called
    }

    first_argument = activation.top - @program.formulas[formula].arity
    (callee, is_new) = @calls.find_or_add(formula, @stack[first_argument..activation.top])
    if is_new { @admit(callee) }
    @new_reads.push(Source.of_call(callee))
    awaited = callee
    if @states[Int(callee)].status is not :clean {
      @frames[@frames.size - 1].phase = :waiting(activation, callee)
      return @enter(callee, activation.top)
    }
  }
}

inline fn Engine.start(edit self, frame: Frame) -> Activation {
  formula = @calls.formula(frame.call)
  interpreter.start(@program, formula, @calls.arguments(frame.call), edit @stack, frame.base)
}

// Sets up a call that has just been given its id.
inline fn Engine.admit(edit self, call: CallId) fails Runaway {
  if Int(call) == @states.size {
    @states.push(CallState {})
    @reads.add_call()
  } else {
    @states[Int(call)] = CallState {}
  }

  if @work.added >= @allowance {
    @unread.push(call)
    fail :too_many_calls(@max_new_calls)
  }

  @work.added += 1
}

fn Engine.finish_run(edit self, frame: Frame, outcome: Outcome) {
  @reads.record(frame.call, @new_reads[frame.first_read..], edit @unread)
  @new_reads.truncate(frame.first_read)

  before = @outcome(frame.call)
  edit state = @states[Int(frame.call)]
  (state.amount, state.fault) = match outcome {
    :value(amount) => (amount, none)
    :fault(fault) => (0, fault)
  }

  if state.status is :stale {
    @work.rerun += 1
    if outcome != before { @report_change(frame.call, before) }
  }

  @leave(frame)
}

inline fn Engine.leave(edit self, frame: Frame) {
  edit state = @states[Int(frame.call)]
  state.status = :clean
  state.is_active = false
  _ = @frames.pop()
}

// Abandons the calls in progress. Each keeps the record and the status that it had.
fn Engine.unwind(edit self) {
  while @frames.pop() is some(frame) {
    @states[Int(frame.call)].is_active = false
    @unread.push(frame.call)
  }

  while @new_reads.pop() is some(source) {
    if source.call() is some(call) { @unread.push(call) }
  }
}
