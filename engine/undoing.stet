// Takes back a trial, or an amendment that has been refused.
//
// An attempt notes each record, rank and owner that it replaces. Once those are put back, the calls
// are the ones from before, in the same order, and only their outcomes can be wrong. Those aren't
// noted, since every amendment would pay for that. They're worked out again instead.

part of engine

// Notes a call's owner, which is about to lose it.
inline fn Engine.note_owner(edit self, call: CallId) {
  CallState { readers, gate, .. } = @state(call)
  if @reader_lists.oldest(readers) is some(owner) {
    @journal.owners.push(OldOwner { call, owner, gate })
  }
}

// Puts back these figures and all that followed from them, starting with any marks that are left.
fn Engine.undo(edit self, take earlier: Map<Size, Int>) {
  for was in reverse @journal.ranks { @states[Int(was.call)].rank = was.rank }
  for at in 0..@journal.records.size { @restore_record(@journal.records[at]) }

  @drop_unread()
  for was in reverse @journal.owners {
    @reader_lists.put_first(@states[Int(was.call)].readers, was.owner)
    @states[Int(was.call)].set_gate(was.gate)
    @states[Int(was.owner)].set(gates_outdated)
  }

  // A call's gate is passed down to those that it owns, so the highest come first.
  @journal.gate_setters.sort_by(owner => top_rank - @states[Int(owner)].rank)
  for at in 0..@journal.gate_setters.size { @set_gates(@journal.gate_setters[at]) }

  // A total that a refusal left unsettled waits its turn, or it would search all that's beneath it.
  while @due.pop() is some(total) { @frontier.push(Marked.of(@state(total).rank, total)) }
  @exchange(edit earlier)
  @catch_up()
  @end_operation(is_kept: false)
}

// Gives a call its earlier record, and marks it to be rerun from its bytecode.
fn Engine.restore_record(edit self, was: OldRecord) {
  OldRecord { call, record: earlier } = was
  attempted = replace(edit @state(call).record, earlier)
  var at: Size = 0
  while @records.next_difference(earlier, attempted, edit at) is some(regained) {
    @readers(regained) = @reader_lists.add(@readers(regained), call)
  }

  at = 0
  while @records.next_difference(attempted, earlier, edit at) is some(lost) { @unlink(lost, call) }

  @records.release(attempted)
  edit state = @states[Int(call)]
  state.trace = no_trace
  state.clear(small_sum | small_addends)
  state.set(gates_outdated)
  add_mark(edit state, call, stale, edit @frontier, edit @pass)
}
