// Rules that compare several calls. Nothing runs these, and they're only here to be proved.

import ./recalc { Change, Entry, Machine, OutOfRange, Runaway, Unknown, Work }

type Answer = changes(List<Change>) | unknown(Unknown) | out_of_range(OutOfRange) | runaway(Runaway)

// A trial gives the changes that filing its entries instead would, or else the same refusal.
pub fn trial_foretells_filing(machine: Machine, entries: [Entry]) -> Bool {
  claim result

  answer(copy machine, entries, is_trial: true) == answer(copy machine, entries, is_trial: false)
}

fn answer(take machine: Machine, entries: [Entry], is_trial: Bool) -> Answer {
  Answer.changes(
    if is_trial { machine.try_filing(entries) } else { machine.file(entries) }
  ) catch refusal {
    match refusal {
      Unknown(unknown) => :unknown(unknown)
      OutOfRange(figure) => :out_of_range(figure)
      Runaway(runaway) => :runaway(runaway)
    }
  }
}

// A filing reports the same changes, and does the same work, as one that sets the values that it
// comes to. If either is refused, so is the other.
pub proof fn adjusting_is_setting(machine: Machine, entries: [Entry], settings: [Entry]) {
  require recalc.come_to(entries, settings, machine)
  claim if changes_and_work(machine, entries) returns adjusted
      and changes_and_work(machine, settings) returns set {
    adjusted == set
  }

  recalc.same_values(machine, entries, settings)
}

fn changes_and_work(take machine: Machine, entries: [Entry]) -> (List<Change>?, Work) {
  changes: List<Change>? = machine.file(entries) catch _ { none }
  (changes, machine.work())
}

// A transfer neither makes nor loses money, even if it's huge, refused, or from a figure to itself.
pub fn transfer_keeps_the_sum(
  take machine: Machine,
  figure: Str,
  from: [Int],
  to: [Int],
  amount: Int,
) -> Bool {
  require amount >= 0
  claim if succeeds { result }

  before = i128(machine.figure(figure, from)) + machine.figure(figure, to)
  transfer = [Entry.adjustment(figure, from, -amount), Entry.adjustment(figure, to, amount)]
  _ = machine.file(transfer) catch _ { [] }
  i128(machine.figure(figure, from)) + machine.figure(figure, to) == before
}
