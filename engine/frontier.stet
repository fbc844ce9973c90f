// Spreads marks up from what has changed, no further than it has to.
//
// A call that read something that has changed is stale, and a call that read a marked one is
// suspect. The frontier holds the marked calls whose readers haven't been marked yet. A clean call
// always has a higher rank than the calls that it read, so one that's ranked no higher than the
// whole frontier can't depend on anything in it, and is up to date.
//
// A call with many readers, such as a tax rate, usually turns out not to have changed, and marking
// them all would be wasted. So it's held in the frontier while the machine searches down from a
// total for its first use. A search gets no more steps than the call has readers, and then they're
// marked after all.

part of engine

// Calls are first ranked in the order that they finish, this far apart. That leaves room for the
// calls that amendments add.
const rank_gap = 1 << 20

// An entry stays in the heap after its call is settled, and is passed over when it gets to the top.
type Marked { rank: Int, call: CallId }

fn is_lower(a: Marked, b: Marked) -> Bool { a.rank < b.rank }

inline fn Engine.lowest_marked(edit self) -> Marked? {
  loop {
    lowest = copy (try @frontier.peek())
    if not @state(lowest.call).is_clean() { return lowest }
    _ = @pop_lowest()
  }
}

inline fn Engine.pop_lowest(edit self) -> Marked {
  @search_steps = 0
  @frontier.pop(is_lower) else panic("the frontier isn't empty")
}

// Returns whether a call's outcome can be used as it is, after spreading marks as far as its rank.
// If a held call is in the way, this says no even for a clean call, so that its record is searched.
inline fn Engine.is_up_to_date(edit self, call: CallId) -> Bool {
  while @state(call).is_clean() {
    lowest = @lowest_marked() else return true
    if lowest.rank >= @state(call).rank or @state(call).has(confirmed) { return true }
    if @take_search_step(lowest.call) { return false }
    @spread_lowest()
  }

  false
}

// Returns whether the lowest call in the frontier is worth holding there for one more step.
inline fn Engine.take_search_step(edit self, lowest: CallId) -> Bool {
  if @reader_lists.count(@state(lowest).readers) <= @few_readers + @search_steps { return false }
  @search_steps += 1
  @work.searched += 1
  true
}

// Returns a total that depends on the lowest call in the frontier, or none if that call's readers
// should just be marked. It follows the oldest readers, which are likely to lead to the first use.
fn Engine.total_above(edit self, lowest: CallId) -> CallId? {
  var call = lowest
  while not @state(call).has(watched) {
    if not @take_search_step(lowest) { return none }
    call = @reader_lists.oldest(@state(call).readers) else {
      // That led into a branch that has just been dropped, so start again by another reader.
      @state(lowest).readers = @reader_lists.rotate(@state(lowest).readers)
      lowest
    }
  }

  call
}

// Notes that a call has been settled, so that no search goes through it again.
inline fn Engine.confirm(edit self, call: CallId) {
  if @frontier.is_empty() { return }
  @state(call).set(confirmed)
  @confirmations.push(call)
}

fn Engine.forget_confirmations(edit self) {
  while @confirmations.pop() is some(call) { @state(call).clear(confirmed) }
}

// Takes the lowest call out of the frontier, and marks its readers.
fn Engine.spread_lowest(edit self) {
  lowest = @pop_lowest()
  if @state(lowest.call).has(watched) { @due.push(lowest.call) }
  @mark_readers(@state(lowest.call).readers, suspect)
}

// Marks each of these readers whose rank is at most `up_to`, as stale or as suspect.
fn Engine.mark_readers(edit self, readers: Readers, mark: Flags, up_to: Int = Int.max_value()) {
  @reader_lists.each(readers, reader => {
    edit state = @states[Int(reader)]
    if state.rank > up_to { return }
    if state.is_clean() {
      @frontier.push(Marked { rank: state.rank, call: reader }, is_lower)
      @work.marked += 1
    }

    state.set(mark)
  })
}

// Raises a call's rank to at least this. A reader that's no longer above it is marked, and so gets
// a new rank when its record is checked.
inline fn Engine.raise_rank(edit self, call: CallId, rank: Int) {
  if rank <= @state(call).rank { return }
  @state(call).rank = rank
  if not @state(call).has(unrun) { @mark_readers(@state(call).readers, suspect, up_to: rank) }
}
