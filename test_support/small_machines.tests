// Small calculations that several files of tests use, and machines that already watch them.

import recalc { Machine, Work, compile }
import ./helpers { entry, has_totals, parent, profit }

pub const fibonacci = "formula fib(n) = if n < 2 then n else fib(n - 1) + fib(n - 2)"

pub const tax_formulas = """
  figure profit[3]
  figure threshold
  formula group() = profit[0] + profit[1] + profit[2]
  formula rate() = if group() > threshold then 25 else 19
  formula tax(c) = scale(profit[c], rate(), 100, down)
  """

// Returns a machine that watches each of three companies' tax. They pay 25% while the group makes
// more than 5500, and otherwise 19%.
pub fn taxes(profits: [Int; 3]) -> Machine {
  var machine = Machine(compile(tax_formulas))
  entries = List.filled_by(3, c => profit(c, profits[c])) + [entry("threshold", [], 5500)]
  expect machine.file(entries).is_empty() and machine.work() == Work {}
  for company in 0..3 { _ = machine.watch("tax", [company]) }
  machine
}

// Returns a machine that watches how deep each of three companies is. -1 is for no parent.
pub fn depths(parents: [Int; 3]) -> Machine {
  var machine = Machine(compile("""
    figure parent[3]
    formula depth(c) = if parent[c] < 0 then 0 else depth(parent[c]) + 1
    """))
  _ = machine.file(List.filled_by(3, c => parent(c, parents[c])))
  for company in 0..3 { _ = machine.watch("depth", [company]) }
  machine
}

// Returns a machine that may add 6 calls at a time. Its one total is 3, and takes all 6.
pub fn shares() -> Machine {
  source = """
    figure on
    figure n
    figure d
    formula f(k) = if k == 0 then 0 else f(k - 1) + 1
    formula share() = f(n) / d
    formula top() = if on then share() else 7
    """
  var machine = Machine(compile(source), max_new_calls: 6)
  _ = machine.file([entry("on", [], 1), entry("n", [], 3), entry("d", [], 1)])
  _ = machine.watch("top", [])
  expect has_totals(machine, [3]) and machine.call_count() == 6
  machine
}
