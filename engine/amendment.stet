// Passes a changed figure on to the totals.
//
// A call that read something that has changed is stale, and a call that depends on a stale one is
// suspect. Marks spread up from the figure, and run nothing. Then each marked total is settled from
// the top down, which only reaches the calls that a fresh calculation would make.

part of engine

pub data Change { total: Size, before: Outcome, after: Outcome }

// Sets a figure, and returns the totals that changed, in order. A failure changes nothing.
pub fn Engine.amend(edit self, figure: Size, value: Int) -> List<Change> fails Runaway {
  @work = Work {}
  before = @figures[figure]
  if value == before { return [] }

  @propagate(figure, value, @max_new_calls) catch runaway {
    // Undoing is one more amendment. It needs no limit, since that calculation has ended before.
    @unwind()
    @propagate(figure, before, Int.max_value()) catch again { panic("couldn't undo: {again}") }
    @changes.clear()
    @drop_unread()
    fail runaway
  }

  // Calls are only dropped now, since one that has lost a caller may gain another further on.
  @drop_unread()
  @changes.sort_by(change => change.total)
  @changes.take()
}

fn Engine.propagate(edit self, figure: Size, value: Int, allowance: Int) fails Runaway {
  @allowance = allowance
  @figures[figure] = value
  @mark_readers(Source.of_figure(figure), :stale)
  while @frontier.pop() is some(call) {
    if @states[Int(call)].is_total { @due.push(call) }
    @mark_readers(Source.of_call(call), :suspect)
  }

  // A total stays in the list until it's settled, in case this is abandoned.
  while @due.last() is some(total) {
    if @states[Int(total)].status is not :clean { @settle(total) }
    _ = @due.pop()
  }
}

fn Engine.mark_readers(edit self, source: Source, status: Status) {
  @reads.each_reader(source, reader => {
    edit state = @states[Int(reader)]
    if state.status is :clean {
      state.status = status
      @frontier.push(reader)
      @work.marked += 1
    } else if status is :stale {
      state.status = :stale
    }
  })
}

// Passes on a rerun call's new outcome.
fn Engine.report_change(edit self, call: CallId, before: Outcome) {
  @mark_readers(Source.of_call(call), :stale)
  if @states[Int(call)].is_total {
    total = @total_numbers.get(call) else panic("a total has a number")
    @changes.push(Change { total, before, after: @outcome(call) })
  }
}
