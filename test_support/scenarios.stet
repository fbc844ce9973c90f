// Calculations in which one figure moves many calls, or a call beneath many. Tests count their work
// at a small size, and scripts time them at full size.

import recalc { Machine }
import ./checking { check }
import ./helpers { entry }

// `flip` turns a chain of links around, beneath the rate.
pub fn chain_formulas(link_count: Int, company_count: Int) -> Text {
  """
    figure flip
    figure profit[{company_count}]
    formula link(i) =
      if flip then (if i > 0 then link(i - 1) else 0)
      else (if i < {link_count - 1} then link(i + 1) else 0)
    formula group() = link(0) + link({link_count - 1}) + sum(c in 0..{company_count}, profit[c])
    formula rate() = if group() > 1_000_000_000 then 25 else 19
    formula tax(c) = scale(profit[c], rate(), 100, down)
    formula total() = sum(c in 0..{company_count}, tax(c))
    """
}

// `relief` lets off the first half of the companies, and so moves the rate's first use.
pub fn relief_formulas(company_count: Int) -> Text {
  """
    figure relief
    figure profit[{company_count}]
    formula group() = sum(c in 0..{company_count}, profit[c])
    formula rate() = if group() > 1_000_000_000 then 25 else 19
    formula tax(c) =
      if relief and c < {company_count / 2} then 0 else scale(profit[c], rate(), 100, down)
    formula total() = sum(c in 0..{company_count}, tax(c))
    """
}

// What happens to the relief once the total is watched. It always ends up in force.
pub table History    | relief_at_first: Int {
  untouched          | 1
  granted            | 0
  withdrawal_tried   | 1
  withdrawal_amended | 1
  withdrawal_filed   | 1
}

// Every profit has to be 0, so that the total doesn't change.
pub fn History.play(self, edit machine: Machine) {
  changes = match self {
    :untouched | :granted => []
    :withdrawal_tried => machine.try_filing([entry("relief", [], 0)])
    :withdrawal_amended => machine.amend("relief", [], 0)
    :withdrawal_filed => machine.file([entry("relief", [], 0)])
  }

  check(changes.is_empty(), "withdrawing the relief")
  check(machine.amend("relief", [], 1).is_empty(), "granting the relief")
}

// Each of these is 5 whether `elects` is 0 or 1, but makes other calls.
pub const harmless_elections: List<Text> = [
  "if elects then flat() else actual()",
  "fee(elects)",
  "5 + sum(i in 0..elects + 1, extra[i])",
]

pub const circular_election = "if elects then base() else 5"

// balance(n) is a chain of n calls, with the election beneath it.
pub fn election_formulas(election: Str) -> Text {
  """
    figure elects
    figure extra[9]
    formula actual() = 5
    formula flat() = 5
    formula fee(k) = 5
    formula base() = {election}
    formula balance(i) = if i == 0 then base() else balance(i - 1) + 1
    """
}
