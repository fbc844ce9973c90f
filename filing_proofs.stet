// The terms that the claims about filings use, and the lemmas for those in proved.stet.

part of recalc

// What these entries bring a figure to, from `start`. It's exact, however large it is.
spec fn filed(entries: [Entry], figure: Str, indexes: [Int], start: Int) -> Int {
  last = entries.last() else return start
  earlier = filed(entries[..entries.size - 1], figure, indexes, start)
  if last.figure != figure or last.indexes != indexes { return earlier }
  if last.is_adjustment { earlier + last.value } else { last.value }
}

spec fn exists(entry: Entry, program: Program) -> Bool {
  program.table_number(entry.figure) is some(number)
    and program.locate(number, entry.indexes) is not none
}

// Whether this names the first entry whose figure doesn't exist, or is none if they all do.
spec fn is_first_missing(refusal: Unknown?, entries: [Entry], program: Program) -> Bool {
  unknown = refusal else return every entry in entries { exists(entry, program) }
  unknown is :figure(name, indexes) and any at in 0..entries.size {
    entries[at].figure == name
      and entries[at].indexes == indexes
      and not exists(entries[at], program)
      and every earlier in entries[..at] { exists(earlier, program) }
  }
}

spec fn position_in(program: Program, entry: Entry) -> Size? {
  program.locate(try program.table_number(entry.figure), entry.indexes)
}

// Whether `entries` leave this entry's figure too large or too small for an Int.
spec fn ends_out_of_range(entry: Entry, entries: [Entry], engine: Engine) -> Bool {
  position_in(engine.program, entry) is some(position)
    and engine.figures.get(position) is some(start)
    and not Int.min_value() <= filed(entries, entry.figure, entry.indexes, start) <= Int.max_value()
}

spec fn is_first_out_of_range(refusal: OutOfRange, entries: [Entry], engine: Engine) -> Bool {
  any at in 0..entries.size {
    entries[at].figure == refusal.figure
      and entries[at].indexes == refusal.indexes
      and ends_out_of_range(entries[at], entries, engine)
      and every earlier in entries[..at] { not ends_out_of_range(earlier, entries, engine) }
  }
}

// Whether `value_at` gives what the entries bring each figure to. For one that stays put, it may
// give none.
spec fn are_final(value_at: fn(Size) -> Int?, entries: [Entry], engine: Engine) -> Bool {
  program = engine.program
  every number: Size, at: List<Int> {
    if number < program.tables.size
        and program.locate(number, at) returns some(position)
        and engine.figures.get(position) is some(start) {
      (value_at(position) else start) == filed(entries, program.tables[number].name, at, start)
    }
  }
}

// The positions that these entries name, in the order that each first comes up.
spec fn named_positions(entries: [Entry], program: Program) -> [Size] {
  claim every position in result {
    any entry in entries { position_in(program, entry) == position }
  }

  last = entries.last() else return []
  earlier = named_positions(entries[..entries.size - 1], program)
  if position_in(program, last) is some(position) and not earlier.has(position) {
    earlier + [position]
  } else {
    earlier
  }
}

proof fn same_positions(a: [Entry], b: [Entry], program: Program) {
  require a.size == b.size and every at in 0..a.size {
    a[at].figure == b[at].figure and a[at].indexes == b[at].indexes
  }

  claim named_positions(a, program) == named_positions(b, program)

  if a.size > 0 { same_positions(a[..a.size - 1], b[..b.size - 1], program) }
}

// Whether each of `settings` sets the figure of the entry in its place to what `entries` come to.
internal spec fn come_to(entries: [Entry], settings: [Entry], machine: Machine) -> Bool {
  engine = machine.engine
  settings.size == entries.size and every at in 0..entries.size {
    settings[at].figure == entries[at].figure
      and settings[at].indexes == entries[at].indexes
      and not settings[at].is_adjustment
      and position_in(engine.program, entries[at]) is some(position)
      and engine.figures.get(position) is some(start)
      and settings[at].value == filed(entries, entries[at].figure, entries[at].indexes, start)
  }
}

proof fn same_maps(a: Map<Size, Int>, b: Map<Size, Int>) {
  require a.keys() == b.keys() and every key, value in a { b.get(key) == value }
  claim identical(a, b)

  maps_go_by_entries()
}

// Without adjustments, a figure that's named comes to the value of one of its entries.
proof fn is_set_by_an_entry(entries: [Entry], figure: Str, indexes: [Int], start: Int) {
  require every entry in entries { not entry.is_adjustment }
  require any entry in entries { entry.figure == figure and entry.indexes == indexes }
  claim any entry in entries {
    entry.figure == figure
      and entry.indexes == indexes
      and entry.value == filed(entries, figure, indexes, start)
  }

  last = entries[entries.size - 1]
  if last.figure != figure or last.indexes != indexes {
    is_set_by_an_entry(entries[..entries.size - 1], figure, indexes, start)
  }
}

// What a filing hands to the engine. A claim can't call final_values, which edits its machine.
fn values_of(take machine: Machine, entries: [Entry]) -> Map<Size, Int>? {
  machine.final_values(entries) catch _ { none }
}

// Both filings give the engine the same values, in the same order.
internal proof fn same_values(machine: Machine, entries: [Entry], settings: [Entry]) {
  require come_to(entries, settings, machine)
  claim if values_of(machine, entries) returns one and values_of(machine, settings) returns other {
    identical(one, other)
  }

  program = machine.engine.program
  same_positions(entries, settings, program)
  prove every at in 0..settings.size, start: Int {
    filed(settings, settings[at].figure, settings[at].indexes, start) == settings[at].value
  } by {
    is_set_by_an_entry(settings, settings[at].figure, settings[at].indexes, start)
  }

  if values_of(machine, entries) returns some(a) and values_of(machine, settings) returns some(b) {
    prove a.keys() == named_positions(entries, program)
    prove b.keys() == named_positions(settings, program)
    same_maps(b, a)
  }
}
