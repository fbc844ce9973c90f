// Reruns a call from its trace, which is much quicker than its bytecode. That works as long as it
// reads the same things as before, and neither they nor it have a fault.

part of engine

// Reruns the lowest call in the frontier, which has to be needed. Returns false, and changes
// nothing, if that takes the interpreter.
inline fn Engine.replay(edit self, call: CallId) -> Bool {
  // The calls that it read are all up to date, unless one is marked or shares the top rank.
  state = @state(call)
  if state.has(suspect) or state.rank == top_rank or state.trace == no_trace { return false }

  @load_inputs(call)
  amount = @traces.run(state.trace, fact => fetch(fact, call, state.record, @calls, @records))
    else return false
  @work.rerun += 1
  @state(call).amount = amount
  @state(call).clear(stale)
  if amount != state.amount { @report_change(call, :value(state.amount)) }
  true
}

// Returns whether a stale call still makes this one, given that its earlier reads are up to date.
fn Engine.still_calls(edit self, owner: CallId, call: CallId) -> Bool {
  CallState { trace, record, .. } = @state(owner)
  if trace == no_trace { return false }

  var position = 0
  while source_at(@records, record, position) != Source.of_call(call) { position += 1 }
  @load_inputs(owner)
  @traces.reaches(trace, position, fact => fetch(fact, owner, record, @calls, @records))
}

inline fn Engine.load_inputs(edit self, call: CallId) {
  edit inputs = @traces.inputs(@states[Int(call)].trace)
  @records.each(@states[Int(call)].record, (at, source) => {
    inputs[at] = if source.is_call() {
      @states[source.number()].amount
    } else {
      @figures[source.number()]
    }
  })
}

fn fetch(fact: Fact, call: CallId, record: Record, calls: CallTable, records: Records) -> Int {
  match fact {
    :argument(at) => calls.argument(call, at)
    :callee_argument(position, at) =>
      calls.argument(CallId(source_at(records, record, position).number()), at)
    :figure_position(position) => source_at(records, record, position).number()
  }
}

inline fn source_at(records: Records, record: Record, position: Size) -> Source {
  records.get(record, position) else panic("the record has that read")
}
