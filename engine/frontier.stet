// Spreads marks up from what has changed, no further than it has to.
//
// A call that read something that has changed is stale, and a call that read a marked one is
// suspect. The frontier holds the marked calls whose readers haven't been marked yet. A clean call
// is never ranked below the calls that it read, so one that's ranked below the whole frontier can't
// depend on anything in it, and is up to date. It may be below a call that has been settled, but
// that one can't change again.
//
// A marked call often turns out not to have changed, and then marking its readers would be wasted.
// So it's held in the frontier while the machine searches for its first use. It gets some steps of
// its own for each reader after the first, and when those run out, the readers are marked after
// all. A climb may also use the amendment's spare steps, of which each mark earns another.

part of engine

// A pass runs from the first mark until the frontier is empty. An attempt, its undoing and a
// reordering each make their own, and this is what the present one has spent.
type Pass {
  marked: Int = 0,
  searched: Int = 0,
  searched_for: CallId? = none,
  own_steps_spent: Int = 0,  // By that call.
  spare_steps_spent: Int = 0,
}

// Forgets what was only known for this pass, and returns what it spent.
inline fn Engine.end_pass(edit self) -> Pass {
  @forget_confirmations()
  @forget_path()
  replace(edit @pass, Pass {})
}

inline fn Work.add_pass(edit self, pass: Pass) {
  @marked += pass.marked
  @searched += pass.searched
}

// An entry stays in the queue after its call is settled, and is passed over when it's the lowest.
inline fn Engine.lowest_marked(edit self) -> Marked? {
  while not @frontier.is_empty() {
    if not @state(@frontier.lowest.call()).is_clean() { return @frontier.lowest }
    _ = @frontier.pop()
  }

  none
}

// Returns whether a call's outcome can be used as it is, after spreading marks as far as its rank.
// If a held call is in the way, this says no even for a clean call, so that its record is searched.
inline fn Engine.is_up_to_date(edit self, call: CallId) -> Bool {
  while @state(call).is_clean() {
    lowest = @lowest_marked() else return true
    if lowest.rank() > @state(call).rank or @state(call).has(confirmed) { return true }
    if @own_steps_left(lowest.call()) > 0 {
      @spend_steps(lowest.call(), 1)
      return false
    }

    @spread_lowest()
  }

  false
}

// Returns how far a climb from the lowest call in the frontier may go. A few steps would only be
// wasted, so they're saved up.
inline fn Engine.steps_left(self, lowest: CallId) -> Int {
  spare = @spare_steps + @steps_per_mark * @pass.marked - @pass.spare_steps_spent
  @own_steps_left(lowest) + (if spare < @spare_steps / 4 { 0 } else { spare })
}

// A call with the top rank gets none, since it could be overtaken and then be given them again.
inline fn Engine.own_steps_left(self, lowest: CallId) -> Int {
  if @state(lowest).readers.only() is not none or @state(lowest).rank == top_rank { return 0 }
  spent = if @pass.searched_for == lowest { @pass.own_steps_spent } else { 0 }
  max((@reader_lists.count(@state(lowest).readers) - 1) * @steps_per_reader - spent, 0)
}

fn Engine.spend_steps(edit self, lowest: CallId, steps: Int) {
  own = min(steps, @own_steps_left(lowest))
  if @pass.searched_for != lowest { (@pass.searched_for, @pass.own_steps_spent) = (lowest, 0) }
  @pass.own_steps_spent += own
  @pass.spare_steps_spent += steps - own
  @pass.searched += steps
}

// Notes that a call has been settled, so that no search goes through it again.
inline fn Engine.confirm(edit self, call: CallId) {
  if @frontier.is_empty() { return }
  @state(call).set(confirmed)
  @confirmations.push(call)
}

fn Engine.forget_confirmations(edit self) {
  while @confirmations.pop() is some(call) { @state(call).clear(confirmed) }
}

// Takes the lowest call out of the frontier, and marks its readers.
fn Engine.spread_lowest(edit self) {
  lowest = @frontier.pop()
  if @state(lowest.call()).has(watched) { @due.push(lowest.call()) }
  @mark_readers(@state(lowest.call()).readers, suspect)
}

// Marks the readers of something that now has this outcome.
fn Engine.mark_stale(edit self, readers: Readers, outcome: Outcome) {
  claim differ_only_in(stale | tallied | small_sum, old @states, @states)

  @mark_readers(readers, stale)
  if outcome is :value(amount) and is_small(amount) { return }

  @reader_lists.each(readers, reader => {
    invariant differ_only_in(stale | tallied | small_sum, old @states, @states)

    edit state = @states[Int(reader)]
    state.clear(small_sum)
    if outcome is :fault(_) { state.trace = no_trace }
  })
}

// Marks each of these readers as stale or as suspect.
fn Engine.mark_readers(edit self, readers: Readers, mark: Flags) {
  claim differ_only_in(mark | tallied, old @states, @states)

  @reader_lists.each(readers, reader => {
    invariant differ_only_in(mark | tallied, old @states, @states)

    add_mark(edit @states[Int(reader)], reader, mark, edit @frontier, edit @pass)
  })
}

inline fn add_mark(
  edit state: CallState,
  call: CallId,
  mark: Flags,
  edit frontier: Queue,
  edit pass: Pass,
) {
  if state.is_clean() {
    frontier.push(Marked.of(state.rank, call))
    pass.marked += Int(not state.has(needed))
  }

  state.set(mark)
  state.clear(tallied)
}
