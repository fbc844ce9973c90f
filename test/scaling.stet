// Times the same amendments, filings and trials in a calculation of 5,000 companies and one of
// 500,000. Work that grows with the calculation would show here even if work() didn't count it.

import recalc { Entry, Machine }
import ../test_support/checking { Wrong }

// A sum's tree is nearly twice as deep in the larger one, and the rest is for noise. Work on every
// call would make it about 100 times as slow.
const most_slowdown = 5

// A large calculation also fetches a footprint for each amendment, even one that has little to do.
const fixed_cost = 200us

// A figure, its indexes, and two values that it goes back and forth between. With no values, it
// goes up by one each time.
data Case { name: Text, figure: Text, indexes: List<Int> = [], values: [Int; 2]? = none }

// A filing or a trial has a second entry, for another company's sales. A mixed filing adjusts
// those sales, where the others set them.
type Way = amendment | filing | trial | mixed_filing

const cases: List<Case> = [
  Case { name: "a term of a sum", figure: "sales", indexes: [1234], values: [7, 8] },
  Case { name: "a result that stays the same", figure: "threshold", values: [-5, -6] },
  Case { name: "a branch that drops a call", figure: "sales", indexes: [2345], values: [1, 2] },
  Case { name: "moving the rate's first use", figure: "sales", indexes: [0], values: [1, 2] },
  Case { name: "the end of a sum", figure: "left_out", values: [3, 0] },
  Case { name: "a term that isn't small", figure: "sales", indexes: [99], values: [1 << 58, 2] },
  Case { name: "a fault", figure: "mishap", values: [1, 0] },
  Case { name: "a cycle", figure: "mishap", values: [2, 0] },
  Case { name: "a figure that nothing reads", figure: "unused", values: [1, 0] },
  Case { name: "a ledger that grows beneath the rate", figure: "entries" },
]

fn calculation(count: Int) -> Machine {
  var machine = Machine(recalc.compile("""
    figure sales[{count}] figure threshold figure left_out figure mishap figure unused
    figure entries
    formula entry(n) = n % 2
    formula rate() =
      if sum(c in 0..{count}, sales[c]) + sum(n in 0..entries, entry(n)) > threshold then 3 else 2
    formula tax_on(c, amount) = amount * rate()
    formula tax(c) = if sales[c] == 1 then 0 else tax_on(c, sales[c])
    formula group() = sum(c in 0..{count} - left_out, tax(c))
    formula audit() = if mishap == 2 then audit() else rate() / (mishap - 1)
    """))
  _ = machine.amend("threshold", [], -5)
  for name in ["group", "audit"] { _ = machine.watch(name, []) }
  for company in 5..count by 10 { _ = machine.watch("tax", [company]) }
  machine
}

fn time_of(edit machine: Machine, case: Case, way: Way) -> Duration {
  start = Clock.monotonic()
  for n in 0..1000 {
    value = case.values.map(both => both[n % 2]) else (machine.figure(case.figure, []) + 1)
    _ = match way {
      :amendment => machine.amend(case.figure, case.indexes, value)
      :filing => machine.file(case.entries(value, 3 + n % 2))
      :trial => machine.try_filing(case.entries(value, 5))
      :mixed_filing => machine.file(case.entries(value, 1, is_adjustment: true))
    } catch recalc.Runaway(_) {
      []
    }
  }

  Clock.monotonic() - start
}

fn Case.entries(self, value: Int, other_sales: Int, is_adjustment: Bool = false) -> List<Entry> {
  [
    Entry { figure: @figure, indexes: @indexes, value },
    Entry { figure: "sales", indexes: [3456], value: other_sales, is_adjustment },
  ]
}

fn compare_sizes(way: Way) {
  var small = calculation(5000), large = calculation(500_000)
  for case in cases {
    // Other programs can only slow a batch down, so the quickest of many is a steady measure.
    var in_small = 1h, in_large = 1h
    for _ in 0..30 {
      in_small = min(in_small, time_of(edit small, case, way))
      in_large = min(in_large, time_of(edit large, case, way))
    }

    summary = "{way}, {case.name}: a thousand take {in_small}, and then {in_large}"
    Console.print(summary)
    if in_large > in_small * most_slowdown + fixed_cost { fail Wrong { what: summary } }
  }
}

fn main() {
  for way in Way.all { compare_sizes(way) }
}
