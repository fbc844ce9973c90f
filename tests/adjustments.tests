import random { Rng }
import recalc { Entry, Machine, OutOfRange, Runaway, Work, compile }
import ../test_support/helpers { change, entry, has_totals, profit }
import ../test_support/small_machines { depths, tax_formulas, taxes }

const largest = Int.max_value()
const smallest = Int.min_value()

fn add_profit(company: Int, amount: Int) -> Entry { Entry.adjustment("profit", [company], amount) }

fn add_parent(company: Int, amount: Int) -> Entry { Entry.adjustment("parent", [company], amount) }

fn profits(machine: Machine) -> List<Int> { List.filled_by(3, c => machine.figure("profit", [c])) }

test "a transfer moves the same amount each time that it's filed" {
  var machine = taxes([1000, 2000, 3000])
  expect has_totals(machine, [250, 500, 750])
  transfer = [add_profit(1, -1000), add_profit(0, 1000)]
  expect machine.file(transfer) == [change(0, 250, 500), change(1, 500, 250)]
  expect machine.work().rerun == 3
  expect machine.file(transfer) == [change(0, 500, 750), change(1, 250, 0)]
  expect profits(machine) == [3000, 0, 3000]
}

// Returns the machine that the test above ends with.
fn after_transfers() -> Machine {
  var machine = taxes([1000, 2000, 3000])
  for _ in 0..2 {
    _ = machine.file([add_profit(1, -1000), add_profit(0, 1000)])
  }

  machine
}

test "trials of an adjustment don't add up" {
  var machine = after_transfers()
  for _ in 0..2 {
    expect machine.try_filing([Entry.adjustment("threshold", [], 500)])
      == [change(0, 750, 570), change(2, 750, 570)]
  }

  expect machine.figure("threshold", []) == 5500
}

test "the entries for one figure count in the order given" {
  var machine = after_transfers()
  expect machine.file([profit(1, 400), add_profit(1, 100), add_profit(1, -20)])
    == [change(1, 0, 120)]
  expect profits(machine) == [3000, 480, 3000] and machine.work().rerun == 3

  expect machine.file([add_profit(1, 100), profit(1, 400)]) == [change(1, 120, 100)]
  expect profits(machine) == [3000, 400, 3000]

  expect machine.file([add_profit(1, 70), add_profit(2, 0), add_profit(1, -70)]).is_empty()
  expect profits(machine) == [3000, 400, 3000] and machine.work() == Work {}
}

test "adjusting an unknown figure is refused as setting it is, even by 0" {
  var machine = after_transfers()
  entries = [add_profit(0, 5), add_profit(3, 0), entry("wages", [], 1)]
  expect refusal(edit machine, entries) == "there's no figure profit at [3]"
  expect profits(machine) == [3000, 0, 3000]
}

// Returns the words of a refusal, if there is one. The test runs for a filing, and for a trial.
fn refusal(edit machine: Machine, entries: [Entry]) -> Text? {
  is_trial = each(false, true)
  _ = (if is_trial { machine.try_filing(entries) } else { machine.file(entries) }) catch e {
    return "{e}"
  }

  none
}

test "adjustments are refused if they come to a cycle, but not if they only pass through one" {
  var machine = depths([-1, 0, 1])
  expect has_totals(machine, [0, 1, 2])
  expect machine.file([add_parent(0, 1), add_parent(0, 1)]) fails Runaway.circular(_)
  expect machine.figure("parent", [0]) == -1
  expect machine.file([add_parent(0, 2), add_parent(1, -1)])
    == [change(0, 0, 1), change(1, 1, 0), change(2, 2, 1)]
}

test "a million adjustments add up while nothing is watched" {
  var machine = Machine(compile(tax_formulas))
  entries = List.filled(1_000_000, add_profit(0, 3)) + [add_profit(1, -40)]
  expect machine.file(entries).is_empty() and profits(machine) == [3_000_000, -40, 0]
  _ = machine.watch("tax", [0])
  expect has_totals(machine, [750_000])
}

test "a figure can be adjusted to either end of its range, but not past it" {
  (end, step) = each((largest, 1), (smallest, -1))
  var machine = Machine(compile(tax_formulas))
  _ = machine.file([add_profit(1, end - step), add_profit(1, step)])
  expect refusal(edit machine, [profit(0, 5), add_profit(1, step)])
    == "figure profit at [1] wouldn't fit in 64 bits"
  expect profits(machine) == [0, end, 0]
}

test "adjustments that would wrap right round to the same value are refused" {
  var machine = taxes([1000, 2000, 3000])
  work = machine.work()
  expect machine.file([
    add_profit(0, 5),
    add_profit(1, smallest),
    add_profit(1, smallest),
  ]) fails OutOfRange { figure: "profit", indexes: [1] }
  expect profits(machine) == [1000, 2000, 3000] and has_totals(machine, [250, 500, 750])
  expect machine.work() == work
}

test "a figure may leave its range on the way, if later adjustments bring it back" {
  var machine = taxes([1000, 2000, 3000])
  (amount, count) = (each(largest, -largest), each(1, 2, 5))
  out = List.filled(count, add_profit(1, amount))
  back = List.filled(count, add_profit(1, -amount))
  expect machine.file(out + back).is_empty() and machine.work() == Work {}
  expect machine.file(out + [add_profit(1, 400)] + back) == [change(1, 500, 600)]
}

test "setting a figure replaces adjustments that had taken it out of range" {
  var machine = taxes([1000, 2000, 3000])
  expect machine.file([add_profit(1, largest), profit(1, 2300), add_profit(1, 100)])
    == [change(1, 500, 600)]
}

test "a figure out of range comes after an unknown one, and before a cycle" {
  var machine = depths([-1, 0, 1])
  entries: List<Entry> = [add_parent(0, 1), add_parent(2, largest)]
  expect refusal(edit machine, entries) == "figure parent at [2] wouldn't fit in 64 bits"
  expect refusal(edit machine, entries + [add_parent(3, 0)]) == "there's no figure parent at [3]"
}

test "of several figures that end out of range, the one with the first entry is named" {
  var machine = taxes([1000, 2000, 3000])
  entries = [add_profit(2, 0)] + List.filled_by(3, c => add_profit(c, largest))
  expect machine.file(entries) fails OutOfRange { figure: "profit", indexes: [2] }
}

// What a company's profit comes to, worked out backward from its last entry.
fn plain_profit(entries: [Entry], company: Int, present: Int) -> i128 {
  var added: i128 = 0
  for entry in entries.filter(each => each.indexes == [company]).reversed() {
    if not entry.is_adjustment { return added + entry.value }
    added += entry.value
  }

  added + present
}

// Most amounts are huge, so that figures often leave their range. Company 3 doesn't exist.
fn any_entry(edit rng: Rng) -> Entry {
  company = if rng.chance(0.02) { 3 } else { rng.below(3) }
  amount = [0, 1, -1, 3000, largest, largest, -largest, smallest][rng.below(8)]
  if rng.chance(0.75) { add_profit(company, amount) } else { profit(company, amount) }
}

test "random entries do just what setting their exact sums would, or are refused" (seed: u64) {
  var rng = random.new(seed), machine = taxes([1000, 2000, 3000])
  for _ in 0..50 {
    entries = List.filled_by(rng.below(9), _ => any_entry(edit rng))
    before = profits(machine)
    sums = List.filled_by(3, c => plain_profit(entries, c, before[c]))

    var twin = copy machine
    expected: Text = if entries.any(entry => entry.indexes == [3]) {
      "there's no figure profit at [3]"
    } else if entries.first_where(entry => Int.of(sums[entry.indexes[0]]) is none) is some(first) {
      "figure profit at {first.indexes} wouldn't fit in 64 bits"
    } else {
      "{twin.file(List.filled_by(3, c => profit(c, Int(sums[c]))))}"
    }

    var tried = copy machine
    expect ("{tried.try_filing(entries)}" catch e { "{e}" }) == expected
    expect profits(tried) == before
    expect ("{machine.file(entries)}" catch e { "{e}" }) == expected
    expect profits(machine) == profits(twin) and machine.work().rerun == twin.work().rerun
    for total in 0..3 { expect machine.outcome(total) == twin.outcome(total) }
  }
}
