// Remembers which memory an amendment used, so that the next one like it can ask for it all at
// once.
//
// In a large calculation, most of an amendment's time would go on waiting for one call after
// another to come from memory. Figures in the same row of a table mostly affect the same calls, so
// each row has a footprint. It's only a hint, and one that's out of date can't change an answer.

import ../bytecode/program { Table }

// Each list has the first item of some cache lines, from the most recently seen, and then zeros.
// Altogether it takes three cache lines itself.
pub type Footprint {
  visits: u32 = 0,
  pub readonly calls: [u32; 34] = [0; 34],
  pub readonly figures: [u32; 5] = [0; 5],
  pub readonly records: [u32; 4] = [0; 4],
  pub readonly readers: [u32; 4] = [0; 4],
}

pub type Place = call | figure | record | readers

// A smaller calculation stays in the cache anyway.
const calls_worth_footprints = 20_000

// If there are more rows than this allows, they share footprints.
const calls_per_footprint = 16

const recent_count = 4096

// Only the start of a large amendment is learned.
const most_notes = 160

// A row is a run of figures that differ only in their last index, or a part of a long run.
type Rows { first_figure: Size, first_row: Size, row_size: Size }

const longest_row = 64

pub type Footprints {
  tables: List<Rows>,
  row_count: Size,
  footprints: List<Footprint> = [],
  // A line that has been seen lately is used so often that it stays in the cache.
  recent: List<u32> = [],
  current: Size = 0,
  notes_left: Size = 0,
}

pub fn Footprints.new(declared: [Table]) -> Footprints {
  var tables = List<Rows>(), figure_count = 0, row_count = 0
  for each in declared {
    row_size = min(each.shape.last() else 1, longest_row)
    tables.push(Rows { first_figure: figure_count, first_row: row_count, row_size })
    if each.shape.has(0) { continue }

    count = program.figures_in(each.shape) else panic("the program has been checked")
    figure_count += count
    row_count += count.ceil_div(row_size)
  }

  Footprints { tables, row_count }
}

// Makes as many footprints as a calculation of this size has use for.
pub fn Footprints.grow(edit self, call_count: Size) {
  if call_count < calls_worth_footprints { return }
  @footprints.grow_to(min(@row_count, call_count / calls_per_footprint), Footprint {})
  @recent.grow_to(recent_count, 0)
}

// Starts an amendment to a figure, and lends its row's footprint to `prefetch`. The amendment then
// learns the footprint again if that's due, which is less and less often.
pub inline fn Footprints.visit(
  edit self,
  table_number: Size,
  figure: Size,
  prefetch: fn(Footprint),
) {
  if @footprints.is_empty() { return }

  rows = @tables[table_number]
  row = rows.first_row + (figure - rows.first_figure) / rows.row_size
  @current = if row < @footprints.size { row } else { row % @footprints.size }
  @footprints.prefetch(@current)
  edit footprint = @footprints[@current]
  prefetch(footprint)
  footprint.visits +%= 1
  is_due = footprint.visits.is_power_of_two() or footprint.visits % 256 == 0
  @notes_left = if is_due { most_notes } else { 0 }
}

pub inline fn Footprints.is_learning(self) -> Bool { @notes_left > 0 }

// A filing belongs to no one row, so it mustn't carry on with the last amendment's footprint.
pub fn Footprints.stop_learning(edit self) { @notes_left = 0 }

// Notes that the amendment has used the item with this number.
pub inline fn Footprints.note(edit self, place: Place, item: u32) {
  if @is_learning() { @learn(place, item) }
}

fn Footprints.learn(edit self, place: Place, item: u32) {
  @notes_left -= 1
  line = item & (if place is :call { ~u32(1) } else { ~u32(7) })
  tag = line *% 4 +% u32(Int(place))
  if replace(edit @recent[(tag *% 0x9e37_79b9) >> 20], tag) == tag { return }

  edit footprint = @footprints[@current]
  match place {
    :call => move_to_front(edit footprint.calls, line)
    :figure => move_to_front(edit footprint.figures, line)
    :record => move_to_front(edit footprint.records, line)
    :readers => move_to_front(edit footprint.readers, line)
  }
}

inline fn move_to_front(edit lines: [u32], line: u32) {
  var carried = line
  for edit each in lines {
    swap(edit each, edit carried)
    if carried == line or carried == 0 { return }
  }
}
