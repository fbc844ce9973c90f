// Finds out whether the lowest marked call is still needed, without marking what depends on it.
//
// If a call's owner is needed, and nothing that it read before the call has changed, then a fresh
// calculation makes that call too. So it's enough to follow owners up to a total, and see that each
// gate on the way is below the whole frontier. ordering.stet explains owners and gates.

part of engine

// Each call beneath an owner could make its gates out of date again. So if it has more reads than
// this, it's settled as a whole, which is done only once.
const longest_to_pass = 32

// Returns the lowest call in the frontier if it's certain to be needed. If it isn't, returns a call
// above it that is, or else none.
fn Engine.climb(edit self, lowest: Marked) -> CallId? {
  var tries = 0
  loop {
    first = @path.size
    steps = @steps_left(lowest.call())
    (top, is_clear) =
      follow_owners(edit @states, @reader_lists, lowest, steps, edit @path, edit @pass)
    if @state(top).has(watched | needed) {
      return if is_clear { lowest.call() } else { @first_obstacle(first, top, lowest.rank()) }
    }

    // That was too far, or it led into a branch that has just been dropped. Another reader may not.
    fork = @path[first..].last_where(call => @state(call).readers.only() is none).map(call => call)
    @retreat(first, @path.size)
    shared = try fork
    tries += 1
    if @steps_left(lowest.call()) == 0 or tries > @reader_lists.count(@state(shared).readers) {
      return none
    }

    @rotate_readers(shared)
  }
}

// Goes up as far as it can, adding each call that it leaves to the path on trust. Returns where it
// stopped, and whether each owner plainly gets as far as the call beneath it.
inline fn follow_owners(
  edit states: [CallState],
  lists: ReaderLists,
  lowest: Marked,
  most_steps: Int,
  edit path: List<CallId>,
  edit pass: Pass,
) -> (CallId, Bool) {
  var call = lowest.call(), highest_gate: Rank = 0, doubts: Flags = 0
  first = path.size
  end = first + most_steps
  loop {
    edit state = states[Int(call)]
    if state.has(watched | needed | suspect | stale | gates_outdated) {
      if path.size > first { doubts |= doubts_about(state) }
      if state.has(watched | needed) or state.readers == no_readers or path.size == end { break }

      // The whole path is counted below, but this call was counted when it was marked.
      pass.marked -= Int(not state.is_clean())
    }

    if path.size == end { break }
    owner = lists.oldest(state.readers) else break
    state.set(needed)
    highest_gate = max(highest_gate, state.gate)
    path.push(call)
    call = owner
  }

  pass.marked += path.size - first
  (call, highest_gate < lowest.rank() and doubts == 0)
}

// Returns the flags that make it unsure that an owner gets to all of its reads. A small sum does,
// however its terms have changed.
inline fn doubts_about(owner: CallState) -> Flags {
  owner.flags
    & (if owner.has(small_sum) {
      suspect | gates_outdated
    } else {
      stale | suspect | gates_outdated
    })
}

// Comes down path[first..] from `top`, and returns the last call that's certain to be needed. Going
// this way means that no part of an owner is run until it's known to be needed itself.
fn Engine.first_obstacle(edit self, first: Size, top: CallId, lowest: Rank) -> CallId {
  var owner = top
  for at in reverse first..@path.size {
    call = @path[at]
    is_outdated = @state(owner).has(gates_outdated)
    if is_outdated {
      @set_gates(owner)
      @journal.gate_setters.push(owner)
    }

    is_out_of_order = @state(call).gate >= lowest
    if is_out_of_order { @new_detours += at + 1 - first }
    if is_out_of_order
        or (is_outdated and @records.get(@state(owner).record, longest_to_pass) is not none)
        or @state(owner).has(suspect)
        or (doubts_about(@state(owner)) & stale != 0 and not @still_calls(owner, call)) {
      @retreat(first, at + 1)
      break
    }

    owner = call
  }

  owner
}

// Takes calls off the path, and counts the steps to them as a search.
fn Engine.retreat(edit self, from: Size, to: Size) {
  if from == to { return }

  lowest = @path[from]
  for call in @path[from..to] {
    @states[Int(call)].clear(needed)
    @pass.marked -= Int(@states[Int(call)].is_clean())
  }

  @path.remove_range(from, to)
  @spend_steps(lowest, to - from)
}

// Takes the calls that are behind the frontier off a long path, while they're still in the cache.
// `lowest` is the rank of the call that's next, which has already left the queue.
fn Engine.trim_path(edit self, lowest: Rank) {
  if @path.size < 2 * @path_kept { return }

  @path.retain(call => {
    edit state = @states[Int(call)]
    if state.rank < lowest and state.is_clean() { state.clear(needed) }
    state.has(needed)
  })

  @path_kept = @path.size
}

fn Engine.forget_path(edit self) {
  if @footprints.is_learning() {
    for at in 0..@path.size { @note_call(@path[at]) }
  }

  edit states = @states[..]
  for call in @path { states[Int(call)].clear(needed) }
  @path.clear()
  @path_kept = 0
}

// Works out the gates of the calls that this one owns.
fn Engine.set_gates(edit self, owner: CallId) {
  record = @state(owner).record
  @records.each(record, (_, source) => {
    @work.reordered += 1
    if source.call() is some(call) and @reader_lists.oldest(@states[Int(call)].readers) == owner {
      @states[Int(call)].set_gate(top_rank)
    }
  })

  // If it read a call twice, the first time counts.
  var highest = @state(owner).starting_rank()
  @records.each(record, (_, source) => {
    call = source.call() else return
    edit state = @states[Int(call)]
    if @reader_lists.oldest(state.readers) == owner { state.set_gate(min(state.gate, highest)) }
    highest = max(highest, state.rank)
  })

  @state(owner).clear(gates_outdated)
}

fn Engine.rotate_readers(edit self, call: CallId) {
  @note_owner(call)
  @state(call).readers = @reader_lists.rotate(@state(call).readers)
  if @reader_lists.oldest(@state(call).readers) is some(owner) { @state(owner).set(gates_outdated) }
}
