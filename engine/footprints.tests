// Each figure of this is a row.
const column = Table { name: "x", shape: [10_000, 1] }

fn large(tables: [Table] = [column]) -> Footprints {
  var footprints = Footprints(tables)
  footprints.grow(calls_worth_footprints)
  footprints
}

test "a small calculation has no footprints" {
  var footprints = Footprints([column])
  footprints.grow(calls_worth_footprints - 1)
  footprints.visit(0, 3, _ => panic("there's nothing to fetch"))
  expect not footprints.is_learning()
}

test "a row is a run of figures that differ in their last index, and a long one is split" {
  shapes: List<List<Size>> = [[], [2, 3], [4, 0], [65]]
  var footprints = large(shapes.map(shape => Table { name: "x", shape })), rows = List<Size>()
  for (table_number, figure) in [(0, 0), (1, 1), (1, 3), (1, 4), (3, 7), (3, 70), (3, 71)] {
    footprints.visit(table_number, figure, _ => {})
    rows.push(footprints.current)
  }

  expect footprints.row_count == 5 and rows == [0, 1, 1, 2, 3, 3, 4]
}

test "a row is learned less and less often, and rows may share a footprint" {
  var footprints = large(), learned = List<Int>()
  for visit in 1..=800 {
    footprints.visit(0, 3 + visit % 2 * footprints.footprints.size, _ => {})
    if footprints.is_learning() { learned.push(visit) }
  }

  expect learned == [1, 2, 4, 8, 16, 32, 64, 128, 256, 512, 768]
}

test "nothing is added to a footprint once learning has been stopped" {
  var footprints = large()
  footprints.visit(0, 1, _ => {})
  footprints.stop_learning()
  footprints.note(:figure, 8)
  expect footprints.footprints[1].figures == [0; 5]
}

test "a footprint keeps the latest lines, but not those that another row has just used" {
  var footprints = large()
  footprints.visit(0, 1, _ => {})
  for figure in [8, 17, 23, 24, 32, 40, 48] { footprints.note(:figure, u32(figure)) }
  footprints.visit(0, 2, _ => {})
  for figure in [48, 56] { footprints.note(:figure, u32(figure)) }
  expect footprints.footprints[1].figures == [48, 40, 32, 24, 16]
  expect footprints.footprints[2].figures == [56, 0, 0, 0, 0]
}
