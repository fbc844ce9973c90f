// Passes a changed figure on to the totals.
//
// Marked calls are taken from the lowest rank up, which is about the order that they first ran in.
// One is only settled when it's certain that a fresh calculation would make it. If that's in doubt,
// a call above it is settled from the top down, so a branch that's no longer taken is never
// reached.

part of engine

pub data Change { total: Size, before: Outcome, after: Outcome }

// Sets the figure at this position, and returns the totals that changed, in order. A failure
// changes nothing.
pub fn Engine.amend(edit self, table_number: Size, figure: Size, value: Int) -> List<Change>
    fails Runaway {
  // No other figure is touched, and a refusal puts this one back.
  claim @figures == if succeeds { (old @figures).with_item_at(figure, value) } else { old @figures }
  claim @totals == old @totals and identical(@program, old @program)

  // What's reported is in order, and has really changed. Nothing is left for the next amendment.
  claim if succeeds {
    result.map(change => change.total).is_sorted() and are_real(result)
  }

  claim if old @changes.is_empty() { @changes.is_empty() }

  @begin_operation()
  if @totals.is_empty() {
    @figures[figure] = value
    return []
  }

  @prefetch_amendment(table_number, figure)
  before = replace(edit @figures[figure], value)
  if value == before { return [] }

  readers = @figure_readers[figure]
  first = @pass_on(Source.of_figure(figure), readers, before, value, is_sure: true)
  @propagate(first) catch runaway {
    @undo(Map.of_pairs([(figure, before)]))
    fail runaway
  }

  @commit()
}

// Starts the counts from 0, including the two that the limits are on.
inline fn Engine.begin_operation(edit self) { (@work, @added_reads) = (Work {}, 0) }

// Gives each of these figures its value and marks its readers, and leaves the old value in the map.
fn Engine.exchange(edit self, edit values: Map<Size, Int>) {
  claim are_set(old values, old @figures, @figures) and are_set(values, @figures, old @figures)

  for figure, edit value in values {
    invariant @figures.size == old @figures.size and every at in 0..@figures.size {
      if _rest.has(at) or not (old values).has(at) {
        @figures[at] == (old @figures)[at] and values.get(at) == (old values).get(at)
      } else {
        @figures[at] == (old values).get(at) and values.get(at) == (old @figures)[at]
      }
    }

    if value == @figures[figure] { continue }

    @mark_stale(@figure_readers[figure], :value(value))
    swap(edit @figures[figure], edit value)
  }
}

// Keeps what has been propagated, and returns the totals that changed, in order.
inline fn Engine.commit(edit self) -> List<Change> {
  changes = @take_changes()
  @keep()
  changes
}

// Lets go of what an undo would have needed, and puts the calls that have moved in order.
fn Engine.keep(edit self) {
  claim if old @changes.is_empty() { @changes.is_empty() }

  for was in @journal.records { @records.release(was.record) }

  // Calls are only dropped now, since one that has lost a caller may gain another further on.
  if not @unread.is_empty() { @drop_unread() }
  if not @journal.ranks.is_empty() { @reorder() }
  if @work.added > 0 {
    @spacing.earn(@work.added)
    @footprints.grow(@calls.size)
  }

  @end_operation(is_kept: true)
}

inline fn Engine.take_changes(edit self) -> List<Change> {
  @changes.sort_by(change => change.total)
  @changes.take()
}

// Brings the totals up to date, once the readers of every changed figure have been marked. `first`
// is one of those that hasn't been queued, or else no_next.
fn Engine.propagate(edit self, first: Next) fails Runaway { @settle_marked(first, :attached) }

// Settles the marked calls, when the records are already those of a fresh calculation. So every
// call is needed, none is added, and there's nothing to report.
fn Engine.catch_up(edit self) {
  claim @changes.is_empty()

  @settle_marked(no_next, :needed) catch runaway { panic("a record was wrong: {runaway}") }
  @changes.clear()
}

// What's known of each call in the frontier.
type Certainty =
  | doubtful  // It may be in a branch that has been left.
  | attached  // The records still lead to it from some total.
  | needed    // A fresh calculation makes it.

// Settles the frontier from the lowest rank up, until it's empty.
inline fn Engine.settle_marked(edit self, first: Next, at_first: Certainty) fails Runaway {
  @rank_step = 1

  var certainty = at_first, next = first
  loop {
    // A call can only be detached if it, or one above it, has lost all of its readers.
    if certainty is :doubtful and @unread.is_empty() { certainty = :attached }

    // A total stays in the list until it's settled, in case this is abandoned.
    if @due.last() is some(total) {
      if certainty is :attached { certainty = :doubtful }
      if @state(total).is_clean() { _ = @due.pop() } else { @settle(total) }
      continue
    }

    match @replay_lowest(replace(edit next, no_next), certainty) {
      :done => break
      :settle(call, afterward) => {
        @settle(call)
        certainty = afterward
      }
      :spread => @spread_lowest()
    }
  }

  @work.add_pass(@end_pass())
}

inline fn Engine.report_change(edit self, call: CallId, before: Outcome) {
  proved require Int(call) < @states.size and not @state(call).has_outcome(before)

  total = @state(call).total_number() else return
  @changes.push(Change { total, before, after: @outcome(call) })
}

// Whether `now` has each of these values at its position, and is otherwise the same as `was`.
pub spec fn are_set(values: Map<Size, Int>, was: [Int], now: [Int]) -> Bool {
  was.size == now.size and every at in 0..now.size { now[at] == (values.get(at) else was[at]) }
}

spec fn are_real(changes: [Change]) -> Bool {
  every change in changes { change.before != change.after }
}
