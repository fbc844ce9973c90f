// Passes a changed figure on to the totals.
//
// Marked calls are taken from the lowest rank up, which is about the order that they first ran in.
// One is only settled when it's certain that a fresh calculation would make it. If that's in doubt,
// a call above it is settled from the top down, so a branch that's no longer taken is never
// reached.

part of engine

// Brings the totals up to date, once the readers of every changed figure have been marked. `first`
// is one of those that hasn't been queued, or else no_next.
fn Engine.propagate(edit self, first: Next) fails Runaway { @settle_marked(first, :attached) }

// Settles the marked calls, when the records are already those of a fresh calculation. So every
// call is needed, none is added, and there's nothing to report.
fn Engine.catch_up(edit self) {
  claim @changes.is_empty()

  @settle_marked(no_next, :needed) catch runaway { panic("a record was wrong: {runaway}") }
  @changes.clear()
}

// What's known of each call in the frontier.
type Certainty =
  | doubtful  // It may be in a branch that has been left.
  | attached  // The records still lead to it from some total.
  | needed    // A fresh calculation makes it.

// Settles the frontier from the lowest rank up, until it's empty.
inline fn Engine.settle_marked(edit self, first: Next, at_first: Certainty) fails Runaway {
  @rank_step = 1

  var certainty = at_first, next = first
  loop {
    // A call can only be detached if it, or one above it, has lost all of its readers.
    if certainty is :doubtful and @unread.is_empty() { certainty = :attached }

    // A total stays in the list until it's settled, in case this is abandoned.
    if @due.last() is some(total) {
      if certainty is :attached { certainty = :doubtful }
      if @state(total).is_clean() { _ = @due.pop() } else { @settle(total) }
      continue
    }

    match @replay_lowest(replace(edit next, no_next), certainty) {
      :done => break
      :settle(call, afterward) => {
        @settle(call)
        certainty = afterward
      }
      :spread => @spread_lowest()
    }
  }

  @work.add_pass(@end_pass())
}

inline fn Engine.report_change(edit self, call: CallId, before: Outcome) {
  proved require Int(call) < @states.size and not @state(call).has_outcome(before)

  total = @state(call).total_number() else return
  @changes.push(Change { total, before, after: @outcome(call) })
}

spec fn are_real(changes: [Change]) -> Bool {
  every change in changes { change.before != change.after }
}
