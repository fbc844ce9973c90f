// Finds figures by their names, and works out what a filing's entries come to.

part of recalc

// Returns the value that each figure's entries come to, by its position.
fn Machine.final_values(edit self, entries: [Entry]) -> Map<Size, Int> fails Unknown | OutOfRange {
  claim identical(@engine, old @engine)
  claim if succeeds { are_final(at => result.get(at), entries, @engine) }
  claim if succeeds { result.keys() == named_positions(entries, @engine.program) }
  claim if fails OutOfRange(refusal) { is_first_out_of_range(refusal, entries, @engine) }
  claim is_first_missing(if fails Unknown(named) { named } else { none }, entries, @engine.program)

  var values = Map<Size, Int>()
  for done, entry in entries {
    invariant are_final(at => values.get(at), entries[..done], @engine)
    invariant values.keys() == named_positions(entries[..done], @engine.program)
    invariant every earlier in entries[..done] { exists(earlier, @engine.program) }

    // Adding up takes wider numbers and a second pass, which other filings shouldn't pay for.
    if entry.is_adjustment { return @adjusted_values(entries) }

    position = @look_up(entry.figure, entry.indexes).1
    values[position] = entry.value
  }

  values
}

// Does the same for entries of either kind. Only what a figure finally comes to has to fit.
inline fn Machine.adjusted_values(edit self, entries: [Entry]) -> Map<Size, Int>
    fails Unknown | OutOfRange {
  var exact = Map<Size, i128>(), positions = List<Size>()
  for done, entry in entries {
    invariant are_final(at => exact.get(at), entries[..done], @engine)
    invariant positions.size == done and every at in 0..done {
      position_in(@engine.program, entries[at]) == positions[at] and exact.has(positions[at])
    }

    invariant every position, _ in exact { positions.has(position) }

    position = @look_up(entry.figure, entry.indexes).1
    positions.push(position)
    edit amount = exact.get_or_insert(position, @engine.figures[position])
    amount = if entry.is_adjustment { amount + entry.value } else { entry.value }
  }

  var values = Map<Size, Int>()
  for done, entry in entries {
    invariant every position, value in values { exact.get(position) is some(sum) and sum == value }
    invariant every at in 0..done { values.has(positions[at]) }
    invariant values.keys() == named_positions(entries[..done], @engine.program)
    invariant every earlier in entries[..done] { not ends_out_of_range(earlier, entries, @engine) }

    position = positions[done]
    prove exact[position] == filed(entries, entry.figure, entry.indexes, @engine.figures[position])
    values[position] = Int.of(exact[position])
      else fail OutOfRange { figure: entry.figure, indexes: entry.indexes }
  }

  values
}

// Does what `locate` does, and remembers the table for next time.
inline fn Machine.look_up(edit self, figure: Str, indexes: [Int]) -> (Size, Size) fails Unknown {
  claim if succeeds {
    @engine.program.table_number(figure) == result.0
      and @engine.program.locate(result.0, indexes) == result.1
  }

  // No other figure has that position.
  claim every other: Size, at: List<Int> {
    if succeeds
        and other < @engine.program.tables.size
        and @engine.program.locate(other, at) returns some(found) {
      (found == result.1) == (@engine.program.tables[other].name == figure and at == indexes)
    }
  } by {
    bytecode.positions_differ(@engine.program, result.0, indexes, other, at)
  }

  (number, position) = @locate(figure, indexes)
  @last_table = number
  (number, position)
}

// Returns the number of the figure's table, and the figure's position.
inline fn Machine.locate(self, figure: Str, indexes: [Int]) -> (Size, Size) fails Unknown {
  is_last = @engine.program.tables.get(@last_table) is some(last) and last.name == figure
  found = if is_last { @last_table } else { @engine.program.table_number(figure) }
  if found is some(number) and @engine.program.locate(number, indexes) is some(position) {
    return (number, position)
  }

  fail Unknown.figure(figure, indexes)
}
