// Sets several figures as one, or finds out what that would do.
//
// Every figure is set, and its readers are marked, before any call is run. From there on it's just
// like amending one figure that all of those calls read.

part of engine

// Sets the figure at each of these positions, and returns the totals that changed, in order. A
// failure changes nothing.
pub fn Engine.file(edit self, take values: Map<Size, Int>) -> List<Change> fails Runaway {
  // No other figure is touched, and a refusal puts these back.
  claim if succeeds { are_set(values, old @figures, @figures) } else { @figures == old @figures }
  claim @totals == old @totals and identical(@program, old @program)

  // What's reported is in order, and has really changed. Nothing is left for the next operation.
  claim if succeeds {
    result.map(change => change.total).is_sorted() and are_real(result)
  }

  claim @changes.is_empty()

  _ = @attempt(values)
  @commit()
}

// Returns what `file` would, and then undoes it as if it had been refused.
pub fn Engine.try_filing(edit self, take values: Map<Size, Int>) -> List<Change> fails Runaway {
  claim @figures == old @figures
  claim @totals == old @totals and identical(@program, old @program)
  claim if succeeds {
    result.map(change => change.total).is_sorted() and are_real(result)
  }

  claim @changes.is_empty()

  earlier = @attempt(values)
  changes = @take_changes()
  @undo(earlier)
  changes
}

// Sets these figures and brings the totals up to date, and returns the figures' old values. The
// caller then has to commit or undo it. If it fails, it has been undone already.
fn Engine.attempt(edit self, take values: Map<Size, Int>) -> Map<Size, Int> fails Runaway {
  @begin_operation()
  @footprints.stop_learning()
  @exchange(edit values)
  @propagate(no_next) catch runaway {
    @undo(values)
    fail runaway
  }

  values
}
