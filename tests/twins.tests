// Gives two machines the same operations, on random programs. One also gets trials in between, and
// its filings have their entries repeated, in another order or as adjustments. None of that should
// show.

import random { Rng }
import recalc { Change, Entry, Machine, Outcome, Program, Runaway, compile }
import ../test_support/plain
import ../test_support/programs { any_program, arity_in }
import ../test_support/varied

// All that a caller can read from a machine, apart from its work.
data View { figures: List<Int>, totals: List<(Outcome, Text?)>, call_count: Size }

fn view(machine: Machine, program: Program) -> View {
  figures = List.filled_by(program.figure_count, position => {
    (name, indexes) = plain.figure_at(program, position).1
    machine.figure(name, indexes) catch unknown { panic("{unknown}") }
  })

  totals =
    List.filled_by(machine.total_count(), at => (machine.outcome(at), machine.fault_origin(at)))
  View { figures, totals, call_count: machine.call_count() }
}

// Each names a different figure.
fn any_entries(program: Program, edit rng: Rng) -> List<Entry> {
  var positions = List.filled_by(program.figure_count, position => position)
  rng.shuffle(edit positions)
  positions.first_items(rng.below(6)).map(position => {
    (figure, indexes) = plain.figure_at(program, position).1
    Entry { figure, indexes, value: rng.below(4) }
  })
}

// Returns entries that come to the same as these.
fn disguised(entries: [Entry], machine: Machine, edit rng: Rng) -> List<Entry> {
  var last = copy entries
  rng.shuffle(edit last)
  first = entries.filter(_ => rng.chance(0.5)).map(entry => Entry { ..entry, value: rng.below(4) })
  if rng.chance(0.5) { as_adjustments(first + last, machine, edit rng) } else { first + last }
}

// Returns the same steps from the machine's figures, with most of them given as adjustments.
fn as_adjustments(entries: [Entry], machine: Machine, edit rng: Rng) -> List<Entry> {
  List.filled_by(entries.size, at => {
    Entry { figure, indexes, value, .. } = entries[at]
    earlier = entries[..at].last_where(other => other.figure == figure and other.indexes == indexes)
    before = earlier?.value else (machine.figure(figure, indexes) catch e { panic("{e}") })
    if rng.chance(0.7) { Entry.adjustment(figure, indexes, value - before) } else { entries[at] }
  })
}

fn compare_twins(edit rng: Rng) {
  program = any_program(edit rng, chance_of_varied: 0.1)
  var untried = Machine(program, [6, 100_000][rng.below(2)], [20, 100_000][rng.below(2)])
  var tried = copy untried
  for _ in 0..30 {
    _ = tried.try_filing(any_entries(program, edit rng)) catch Runaway(_) { [] }
    expect view(tried, program) == view(untried, program)

    is_accepted = if rng.chance(0.2) {
      formula = "f{rng.below(varied.formula_count)}"
      arguments = List.filled(arity_in(program), rng.below(3))
      total: Size? = untried.watch(formula, arguments) catch Runaway(_) { none }
      found: Size? = tried.watch(formula, arguments) catch Runaway(_) { none }
      expect found == total
      total is not none
    } else {
      entries = any_entries(program, edit rng)
      changes: List<Change>? = untried.file(entries) catch Runaway(_) { none }
      foretold: List<Change>? = tried.try_filing(
        disguised(entries, tried, edit rng)
      ) catch Runaway(_) {
        none
      }

      filed: List<Change>? = tried.file(disguised(entries, tried, edit rng)) catch Runaway(_) {
        none
      }

      expect foretold == changes and filed == changes
      changes is not none
    }

    // How far a refused operation gets depends on the order that the calls are in. See NOTES.md.
    if is_accepted {
      (a, b) = (tried.work(), untried.work())
      expect (a.added, a.rerun, a.dropped) == (b.added, b.rerun, b.dropped)
    }
  }
}

test "trials, and the order of a filing's entries, make no difference to what follows" (seed: u64) {
  var rng = random.new(seed)
  compare_twins(edit rng)
}

test "trials, and the order of entries, make no difference in over a thousand programs" {
  set_time_limit(120s)
  var rng = random.new(each(0..4))
  for _ in 0..300 { compare_twins(edit rng) }
}
