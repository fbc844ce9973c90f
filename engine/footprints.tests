fn large() -> Footprints {
  var footprints = Footprints()
  footprints.grow(10, calls_worth_footprints)
  footprints
}

test "a small calculation has no footprints" {
  var footprints = Footprints()
  footprints.grow(10, calls_worth_footprints - 1)
  footprints.visit(3, _ => panic("there's nothing to fetch"))
  expect not footprints.is_learning()
}

test "a row is learned less and less often, and rows may share a footprint" {
  var footprints = large(), learned = List<Int>()
  for visit in 1..=800 {
    footprints.visit(3 + 10 * visit, _ => {})
    if footprints.is_learning() { learned.push(visit) }
  }

  expect learned == [1, 2, 4, 8, 16, 32, 64, 128, 256, 512, 768]
}

test "a footprint keeps the latest lines, but not those that another row has just used" {
  var footprints = large()
  footprints.visit(1, _ => {})
  for figure in [8, 17, 23, 24, 32, 40, 48] { footprints.note(:figure, u32(figure)) }
  footprints.visit(2, _ => {})
  for figure in [48, 56] { footprints.note(:figure, u32(figure)) }
  expect footprints.footprints[1].figures == [48, 40, 32, 24, 16]
  expect footprints.footprints[2].figures == [56, 0, 0, 0, 0]
}
