// Shows that each figure has a position of its own.

part of program

// How many figures the first n dimensions of a table have between them.
spec fn count_of(shape: [Size], n: Int) -> Int {
  claim result >= 0

  if n <= 0 or n > shape.size { 1 } else { count_of(shape, n - 1) * shape[n - 1] }
}

proof fn empty_dimension(shape: [Size], n: Int) {
  require 0 <= n <= shape.size and shape[..n].has(0)
  claim count_of(shape, n) == 0
}

// Whether each of these tables ends before the next ones start, and before `end`.
spec fn are_apart(tables: [Table], starts: [Size], end: Int) -> Bool {
  starts.size <= tables.size and every i in 0..starts.size {
    after = starts[i] + count_of(tables[i].shape, tables[i].shape.size)
    after <= end and every j in i + 1..starts.size { after <= starts[j] }
  }
}

spec fn are_named(tables: [Table], count: Int, names: Map<Text, Meaning>) -> Bool {
  count <= tables.size
    and (every n in 0..count { names.get(tables[n].name) == :table(n) })
    and every name, found in names {
      if found is :table(n) { n < count and tables[n].name == name }
    }
}

proof fn offsets_differ(shape: [Size], a: [Value], b: [Value], n: Int) {
  require is_in_table(shape, a) and is_in_table(shape, b) and 0 <= n <= shape.size
  claim 0 <= offset_of(shape, a, n) < count_of(shape, n)
  claim 0 <= offset_of(shape, b, n) < count_of(shape, n)
  claim if offset_of(shape, a, n) == offset_of(shape, b, n) { a[..n] == b[..n] }

  if n > 0 { offsets_differ(shape, a, b, n - 1) }
}

pub proof fn positions_differ(program: Program, a: Size, at_a: [Int], b: Size, at_b: [Int]) {
  require a < program.tables.size and b < program.tables.size
  claim if program.locate(a, at_a) returns some(first)
      and program.locate(b, at_b) returns some(second) {
    (first == second) == (a == b and at_a == at_b)
  }

  (shape_a, shape_b) = (program.tables[a].shape, program.tables[b].shape)
  if is_in_table(shape_a, at_a) and is_in_table(shape_b, at_b) {
    offsets_differ(shape_a, at_a, at_a, shape_a.size)
    offsets_differ(shape_b, at_b, if a == b { at_a } else { at_b }, shape_b.size)
  }
}
