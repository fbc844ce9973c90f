// Sets several figures as one.
//
// Every figure is set, and its readers are marked, before any call is run. From there on it's just
// like amending one figure that all of those calls read.

part of engine

// Sets the figure at each of these positions, and returns the totals that changed, in order. A
// failure changes nothing.
pub fn Engine.file(edit self, take values: Map<Size, Int>) -> List<Change> fails Runaway {
  @work = Work {}
  @footprints.stop_learning()
  @exchange(edit values)
  @propagate(no_next, is_undo: false) catch runaway {
    @undo(values)
    fail runaway
  }

  @commit()
}
