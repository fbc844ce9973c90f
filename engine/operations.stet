// The engine's operations, from start to end. An amendment, a filing or a trial takes these steps:
//
// 1. `begin_operation` starts the counts from 0.
// 2. Every figure is set, and its readers are marked, before any call is run. From here on a filing
//    is just like amending one figure that all of those calls read.
// 3. `propagate` (propagation.stet) settles the marked calls, and notes the totals that change.
//    This is the attempt, and the journal holds the records, ranks and owners that it replaces.
// 4. One of two things becomes of the attempt:
//    - `keep` frees the old records and drops the calls that nothing reads any more. If ranks were
//      raised, it has `reorder` (ordering.stet) move up the calls above them.
//    - `undo` (undoing.stet) takes back a trial or a refusal. It puts back the figures and
//      what's in the journal, and works out the old outcomes again.
// 5. Both finish with `end_operation`, which empties the journal and adds up the operation's
//    detours. Once those have paid for it, `tidy` (tidying.stet) puts every call back in order.
//
// A watch only adds calls, so it just begins and then settles its total (evaluation.stet). If
// that's refused, it drops them again.

part of engine

pub data Change { total: Size, before: Outcome, after: Outcome }

// Makes a call a total, if it isn't one already, and returns that total's number.
pub fn Engine.watch(edit self, formula: u32, arguments: [Int]) -> Size fails Runaway {
  claim @figures == old @figures
  claim if fails { @totals == old @totals } else { (old @totals).is_prefix_of(@totals) }

  @begin_operation()
  @rank_step = @first_rank_step()
  (call, is_new) = @calls.find_or_add(formula, arguments)
  if is_new {
    _ = {
      @admit(call, CallState {})
      @settle(call, @last_rank)
    } catch runaway {
      @drop_unread()
      fail runaway
    }

    @last_rank = @state(call).rank
    @footprints.grow(@calls.size)
  }

  if @state(call).total_number() is some(number) { return number }
  @state(call).make_total(@totals.size)
  @totals.push(call)
  @totals.size - 1
}

// Sets the figure at this position, and returns the totals that changed, in order. A failure
// changes nothing.
pub fn Engine.amend(edit self, table_number: Size, figure: Size, value: Int) -> List<Change>
    fails Runaway {
  // No other figure is touched, and a refusal puts this one back.
  claim @figures == if succeeds { (old @figures).with_item_at(figure, value) } else { old @figures }
  claim @totals == old @totals and identical(@program, old @program)

  // What's reported is in order, and has really changed. Nothing is left for the next amendment.
  claim if succeeds {
    result.map(change => change.total).is_sorted() and are_real(result)
  }

  claim if old @changes.is_empty() { @changes.is_empty() }

  @begin_operation()
  if @totals.is_empty() {
    @figures[figure] = value
    return []
  }

  @prefetch_amendment(table_number, figure)
  before = replace(edit @figures[figure], value)
  if value == before { return [] }

  readers = @figure_readers[figure]
  first = @pass_on(Source.of_figure(figure), readers, before, value, is_sure: true)
  @propagate(first) catch runaway {
    @undo(Map.of_pairs([(figure, before)]))
    fail runaway
  }

  changes = @take_changes()
  @keep()
  changes
}

// Sets the figure at each of these positions, and returns the totals that changed, in order. A
// failure changes nothing.
pub fn Engine.file(edit self, take values: Map<Size, Int>) -> List<Change> fails Runaway {
  // No other figure is touched, and a refusal puts these back.
  claim if succeeds { are_set(values, old @figures, @figures) } else { @figures == old @figures }
  claim @totals == old @totals and identical(@program, old @program)

  // What's reported is in order, and has really changed. Nothing is left for the next operation.
  claim if succeeds {
    result.map(change => change.total).is_sorted() and are_real(result)
  }

  claim @changes.is_empty()

  _ = @attempt(values)
  changes = @take_changes()
  @keep()
  changes
}

// Returns what `file` would, and then undoes it as if it had been refused.
pub fn Engine.try_filing(edit self, take values: Map<Size, Int>) -> List<Change> fails Runaway {
  claim @figures == old @figures
  claim @totals == old @totals and identical(@program, old @program)
  claim if succeeds {
    result.map(change => change.total).is_sorted() and are_real(result)
  }

  claim @changes.is_empty()

  earlier = @attempt(values)
  changes = @take_changes()
  @undo(earlier)
  changes
}

// Sets these figures and brings the totals up to date, and returns the figures' old values. The
// caller then has to keep or undo it. If it fails, it has been undone already.
fn Engine.attempt(edit self, take values: Map<Size, Int>) -> Map<Size, Int> fails Runaway {
  @begin_operation()
  @footprints.stop_learning()
  @exchange(edit values)
  @propagate(no_next) catch runaway {
    @undo(values)
    fail runaway
  }

  values
}

// Starts the counts from 0, including the two that the limits are on.
inline fn Engine.begin_operation(edit self) { (@work, @added_reads) = (Work {}, 0) }

// Gives each of these figures its value and marks its readers, and leaves the old value in the map.
fn Engine.exchange(edit self, edit values: Map<Size, Int>) {
  claim are_set(old values, old @figures, @figures) and are_set(values, @figures, old @figures)

  for figure, edit value in values {
    invariant @figures.size == old @figures.size and every at in 0..@figures.size {
      if _rest.has(at) or not (old values).has(at) {
        @figures[at] == (old @figures)[at] and values.get(at) == (old values).get(at)
      } else {
        @figures[at] == (old values).get(at) and values.get(at) == (old @figures)[at]
      }
    }

    if value == @figures[figure] { continue }

    @mark_stale(@figure_readers[figure], :value(value))
    swap(edit @figures[figure], edit value)
  }
}

// Returns the totals that the attempt changed, in order.
inline fn Engine.take_changes(edit self) -> List<Change> {
  @changes.sort_by(change => change.total)
  @changes.take()
}

// Lets go of what an undo would have needed, and puts the calls that have moved in order.
fn Engine.keep(edit self) {
  claim if old @changes.is_empty() { @changes.is_empty() }

  for was in @journal.records { @records.release(was.record) }

  // Calls are only dropped now, since one that has lost a caller may gain another further on.
  if not @unread.is_empty() { @drop_unread() }
  if not @journal.ranks.is_empty() { @reorder() }
  if @work.added > 0 {
    @spacing.earn(@work.added)
    @footprints.grow(@calls.size)
  }

  @end_operation(is_kept: true)
}

// Ends an operation that has been kept or undone.
inline fn Engine.end_operation(edit self, is_kept: Bool) {
  has_moved = @journal.has_moved_a_branch()
  if @is_untidy { @detours += @count_detours(has_moved) }
  if has_moved and is_kept { @is_untidy = true }
  @new_detours = 0
  @journal.clear()
  if @is_tidying_due() { @tidy() }
}

// Whether `now` has each of these values at its position, and is otherwise the same as `was`.
pub spec fn are_set(values: Map<Size, Int>, was: [Int], now: [Int]) -> Bool {
  was.size == now.size and every at in 0..now.size { now[at] == (values.get(at) else was[at]) }
}
