// Short ways to write what's given to a machine, and to read what it gives back.

import recalc { Change, Entry, Machine, Outcome, Work }

pub fn entry(figure: Str, indexes: [Int], value: Int) -> Entry { Entry { figure, indexes, value } }

pub fn profit(company: Int, value: Int) -> Entry { entry("profit", [company], value) }

pub fn parent(company: Int, value: Int) -> Entry { entry("parent", [company], value) }

pub fn change(total: Size, before: Int, after: Int) -> Change {
  Change { total, before: :value(before), after: :value(after) }
}

// Returns what should be reported when the totals go from one list of outcomes to the other.
pub fn changes_between(before: [Outcome], after: [Outcome]) -> List<Change> {
  List
    .filled_by(before.size, total => Change { total, before: before[total], after: after[total] })
    .filter(each => each.before != each.after)
}

pub fn outcomes(machine: Machine) -> List<Outcome> {
  List.filled_by(machine.total_count(), total => machine.outcome(total))
}

pub fn has_totals(machine: Machine, amounts: [Int]) -> Bool {
  outcomes(machine) == amounts.map(amount => Outcome.value(amount))
}

// Counts every call that the latest operation did anything with.
pub fn effort(machine: Machine) -> Int {
  // With no `..` in this pattern, a new count can't be left out.
  Work { added, rerun, checked, marked, searched, dropped, reordered } = machine.work()
  added + rerun + checked + marked + searched + dropped + reordered
}
