import recalc { Entry, Machine, Runaway, Work, compile }
import ./amending { change }
import ./filing { depths, entry, has_totals, profit, tax_formulas, taxes }

fn add_profit(company: Int, amount: Int) -> Entry { Entry.adjustment("profit", [company], amount) }

fn add_parent(company: Int, amount: Int) -> Entry { Entry.adjustment("parent", [company], amount) }

fn profits(machine: Machine) -> List<Int> { List.filled_by(3, c => machine.figure("profit", [c])) }

test "a transfer moves the same amount each time that it's filed" {
  var machine = taxes([1000, 2000, 3000])
  expect has_totals(machine, [250, 500, 750])
  transfer = [add_profit(1, -1000), add_profit(0, 1000)]
  expect machine.file(transfer) == [change(0, 250, 500), change(1, 500, 250)]
  expect machine.work().rerun == 3
  expect machine.file(transfer) == [change(0, 500, 750), change(1, 250, 0)]
  expect profits(machine) == [3000, 0, 3000]
}

// Returns the machine that the test above ends with.
fn after_transfers() -> Machine {
  var machine = taxes([1000, 2000, 3000])
  for _ in 0..2 {
    _ = machine.file([add_profit(1, -1000), add_profit(0, 1000)])
  }

  machine
}

test "trials of an adjustment don't add up" {
  var machine = after_transfers()
  for _ in 0..2 {
    expect machine.try_filing([Entry.adjustment("threshold", [], 500)])
      == [change(0, 750, 570), change(2, 750, 570)]
  }

  expect machine.figure("threshold", []) == 5500
}

test "the entries for one figure count in the order given" {
  var machine = after_transfers()
  expect machine.file([profit(1, 400), add_profit(1, 100), add_profit(1, -20)])
    == [change(1, 0, 120)]
  expect profits(machine) == [3000, 480, 3000] and machine.work().rerun == 3

  expect machine.file([add_profit(1, 100), profit(1, 400)]) == [change(1, 120, 100)]
  expect profits(machine) == [3000, 400, 3000]

  expect machine.file([add_profit(1, 70), add_profit(2, 0), add_profit(1, -70)]).is_empty()
  expect profits(machine) == [3000, 400, 3000] and machine.work() == Work {}
}

test "adjusting an unknown figure is refused as setting it is, even by 0" {
  var machine = after_transfers()
  entries = [add_profit(0, 5), add_profit(3, 0), entry("wages", [], 1)]
  expect refusal(edit machine, entries) == "there's no figure profit at [3]"
  expect profits(machine) == [3000, 0, 3000]
}

// Returns the words of a refusal, if there is one. The test runs for a filing, and for a trial.
fn refusal(edit machine: Machine, entries: [Entry]) -> Text? {
  is_trial = each(false, true)
  _ = (if is_trial { machine.try_filing(entries) } else { machine.file(entries) }) catch e {
    return "{e}"
  }

  none
}

test "adjustments are refused if they come to a cycle, but not if they only pass through one" {
  var machine = depths([-1, 0, 1])
  expect has_totals(machine, [0, 1, 2])
  expect machine.file([add_parent(0, 1), add_parent(0, 1)]) fails Runaway.circular(_)
  expect machine.figure("parent", [0]) == -1
  expect machine.file([add_parent(0, 2), add_parent(1, -1)])
    == [change(0, 0, 1), change(1, 1, 0), change(2, 2, 1)]
}

test "a million adjustments add up while nothing is watched" {
  var machine = Machine(compile(tax_formulas))
  entries = List.filled(1_000_000, add_profit(0, 3)) + [add_profit(1, -40)]
  expect machine.file(entries).is_empty() and profits(machine) == [3_000_000, -40, 0]
  _ = machine.watch("tax", [0])
  expect has_totals(machine, [750_000])
}
