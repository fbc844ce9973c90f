// Keeps the calls in about the order that a fresh calculation would finish them.
//
// Three things give a call its place:
// - Its rank is above that of every call that it read. So taking marked calls from the lowest rank
//   up settles each before its readers, and a call below the whole frontier is up to date.
// - Its owner is its oldest reader, which is usually the one that makes it first.
// - Its gate is at least the rank of every call that its owner read before it. So if the gate is
//   below the whole frontier, none of those can change any more, and take the owner another way.
//
// Ranks thus say when a call can be settled, and owners and gates say whether it's still needed, as
// climbing.stet describes. Where a new rank, owner or record may have left gates too low, their
// owner is flagged gates_outdated, and the next climb through it works them out again.
//
// When a branch moves, an attempt only raises the ranks of the calls that it settles. Their readers
// are moved up by `reorder`, if the attempt is kept. That makes all three safe again, but not the
// same as in a new machine, which takes tidying.

part of engine

// A call whose record is being gone through. `rank` is at least that of its first `checked` reads.
type Reranking { call: CallId, rank: Rank, checked: Size = 0 }

// Returns the gap between the ranks of the next total's calls. Gaps leave room for the calls that
// amendments add. They start at 63, and narrow as ranks go.
fn Engine.first_rank_step(self) -> Rank { max((top_rank - @last_rank) >> 26, 1) }

// Raises the rank of a call that has just been settled to at least this. It can't change again, so
// its readers can stay where they are until the attempt is kept.
inline fn Engine.raise_rank(edit self, call: CallId, least: Rank) {
  if least <= @state(call).rank { return }
  @journal.ranks.push(OldRank { call, rank: replace(edit @state(call).rank, least) })
}

// Puts each call back above those that it read, once an attempt that raised ranks is being kept.
// Every outcome is right by now, so this pass marks and checks calls, but runs none.
fn Engine.reorder(edit self) {
  for raised in @journal.ranks {
    edit state = @states[Int(raised.call)]
    state.rank = state.rank.saturating_add(@spacing.room_for(raised.call, visits: 0))
  }

  for at in 0..@journal.ranks.size { @mark_passed_readers(@journal.ranks[at].call) }

  var marked_count = 0
  while @next_to_rerank() is some(call) { marked_count += @rerank(call) }
  searched = @end_pass().searched

  @spacing.share_out(@journal.ranks, visits: @work.reordered)
  @work.reordered += marked_count + searched
}

// Marked totals that have left the frontier come before the lowest call that's still in it.
inline fn Engine.next_to_rerank(edit self) -> CallId? {
  while @due.last() is some(total) {
    if not @state(total).is_clean() { return total }
    _ = @due.pop()
  }

  (try @lowest_marked()).call()
}

// Moves a call above those that it read, after doing the same for any of those that are in doubt.
// Returns how many of all those calls were marked.
fn Engine.rerank(edit self, call: CallId) -> Int {
  var current = Reranking { call, rank: @state(call).starting_rank() }, marked_count = 0
  loop {
    if @next_doubtful_read(current.call, edit current.checked, edit current.rank) is some(callee) {
      @rerankings.push(current)
      current = Reranking { call: callee, rank: @state(callee).starting_rank() }
      continue
    }

    marked_count += Int(@state(current.call).has(suspect))
    @move_up(current.call, least: current.rank.saturating_add(1))
    @confirm(current.call)
    @state(current.call).clear(suspect)
    current = @rerankings.pop() else return marked_count
  }
}

// If a call is ranked below this, moves it there with some room to spare.
inline fn Engine.move_up(edit self, call: CallId, least: Rank) {
  if least <= @state(call).rank { return }
  @state(call).rank = least.saturating_add(@spacing.room_for(call, visits: @work.reordered))
  @mark_passed_readers(call)
}

// Marks each reader that's no longer above this call, so that it gets a new rank when its record is
// checked.
fn Engine.mark_passed_readers(edit self, call: CallId) {
  CallState { rank, readers, .. } = @state(call)
  @reader_lists.each(readers, reader => {
    edit state = @states[Int(reader)]
    state.set(gates_outdated)
    @work.reordered += 1
    if state.rank <= rank {
      add_mark(edit state, reader, suspect, edit @frontier, edit @pass)
    }
  })
}
