# recalc

A Stet package for large calculations that are amended one figure at a time. Its bytecode machine records what each call read. After an amendment it checks those records in their original order, reruns only the stale calls, and returns the totals that changed.

Add it to a program with `stet add PATH_TO_THIS_FOLDER tax/recalc`.

```stet
import tax/recalc { Machine }

const formulas = """
  figure profit[3]
  figure rate
  formula tax(company) = scale(max(profit[company], 0), rate, 100, down)
  formula group_tax() = sum(company in 0..3, tax(company))
  """

fn main() {
  var machine = Machine(recalc.compile(formulas))
  _ = machine.amend("rate", [], 25)
  _ = machine.amend("profit", [0], 10_000)
  _ = machine.watch("group_tax", [])

  for change in machine.amend("profit", [2], 4000) {
    Console.print("{machine.name(change.total)}: {change.before} to {change.after}")
  }
}
```

This prints `group_tax(): value(2500) to value(3500)`.

The demo works out the tax of 2,000 companies, and then amends it: `stet build demo/main.stet -o tmp/demo && tmp/demo`.

## The calls

| Call | What it does |
|-|-|
| `compile(text)` | Turns formulas into a `Program`, or fails with a line and a column. |
| `Program(tables, formulas)` | Checks bytecode of your own. bytecode/program.stet lists the instructions. |
| `Machine(program)` | Makes a machine whose figures are all 0. |
| `watch(formula, arguments)` | Calculates a call, keeps it up to date as a total, and returns the total's number. |
| `amend(figure, indexes, value)` | Sets a figure, and returns each changed total with its old and new outcome. It's also how you load figures, before you watch anything. |
| `outcome(total)`, `name(total)`, `figure(name, indexes)` | Read the machine. |
| `fault_origin(total)` | Names the call where a fault began. |
| `work()`, `call_count()` | Say what the last operation did, and how many records are held. |

An outcome is a value or a fault: an overflow, a division by zero or an index outside its table. A fault stops each caller, and a later amendment can clear it.

`watch` and `amend` fail, and change nothing, if a call would depend on itself, or if they'd add more than `max_new_calls` calls. That's ten million unless you pass another number to `Machine`.

## Formulas

Every value is a signed 64-bit whole number, so keep money in its smallest unit. Declarations can come in any order, and `#` starts a comment.

| Write | For |
|-|-|
| `figure rate`, `figure sales[2000, 12]` | One figure, or a table. Indexes start at 0, as in `sales[c, 11]`. |
| `formula tax(c) = …` | A formula, which may be recursive. Calls with the same arguments share one record. |
| `+ - * / %`, `min(a, b)`, `max(a, b)` | Arithmetic. `/` rounds toward negative infinity, and `%` is what that leaves. |
| `scale(amount, numerator, denominator, half_up)` | An exact product that's divided and rounded once, by `up`, `down`, `ceiling`, `floor`, `half_up`, `half_down` or `half_even`. `down` is toward 0. |
| `== != < <= > >=`, `and`, `or`, `not` | Tests, which give 1 or 0. `and` and `or` stop once the answer is known. |
| `if a then b else c` | A choice. Anything but 0 is true. |
| `let x = a in b` | A name for a value. |
| `sum(i in from..to, term)` | A sum that leaves out `to`. It's run as a tree of calls, so one term can change cheaply. |

## What an amendment costs

It marks and checks only calls that depend on the figure, and runs only those that are stale or new. Stale calls are taken in about the order that they first ran, and one is only rerun once it's certain that a fresh calculation would make it. Two shortcuts usually show that without marking everything above it:

- Where a change passes from one call to the next and stops, nothing above it is visited. Where several meet in one call and cancel out, a few hundred calls above it may be.
- Otherwise the machine follows one chain of callers up to a total. So a tax rate that stays the same costs nothing for the calls that use it, even if it's handed down a tree. If a branch has moved the rate's first use, the machine searches for that, and gives up after a few steps for each call that it would have had to mark.

A call that still reads the same things is rerun from a trace, which leaves out all that only depends on its arguments. A sum usually just redoes the term that changed. Any other call is rerun as a whole, so use `sum` and not one formula with thousands of terms.

The benchmark is the tax of 2,000 companies over ten years, in 1,046,991 calls: `stet build bench/main.stet -o tmp/bench && tmp/bench`. These times are for one core of a shared 2.1 GHz machine, and vary by about a fifth.

| Step | Time |
|-|-|
| Loading 720,000 entries | 0.02 s |
| The first calculation | 0.25 s |
| Correcting an entry, which reruns about 34 calls | 2 µs |
| A new exchange rate, which reruns about 35,000 | 2 ms |
| The average amendment in its stream | 3 µs |

Its peak memory is about 75 MB. A machine sets aside 12 bytes for each declared figure. The memory of dropped calls is reused, but not given back.

## What's proved and what's tested

**Proved,** in bytecode/arithmetic.stet:
- Adding, subtracting and multiplying give the exact answer if it fits, and an overflow if it doesn't.
- Dividing by a positive number always works, and rounds down. `/` and `%` report a division by zero exactly when there is one.
- With a positive denominator, a value from `scale` is less than one unit from the exact one. Taking 0 to 100% of an amount that isn't negative always works, and never gives more than the amount.
- `scale` has a shortcut for a product that fits in 64 bits, which gives the same answer as its plain version.
- The point that's chosen to split a range of two or more terms leaves some on each side.
- None of that arithmetic can panic.

**Only tested:** everything else, including which way `scale` rounds, and the machine itself. That includes its traces, and its updating of a sum by the change in one term, which doesn't go through the proved addition.
- Thousands of random programs are amended, and compared after each step with a plain evaluator that starts afresh (engine/engine.tests). The totals, the reported changes and every call's record have to match, and no more calls may run than those that are new or read something different. A refused amendment has to change nothing.
- The cost of an amendment is counted in calls, on small cases (tests/locality.tests) and at about a million calls (test/).
- Half a million of the benchmark's amendments are checked against its rules written directly in Stet (test/ten_years.stet).
- The parser, the compiler and the bytecode checks have examples and random inputs. Random bytecode is also run, and compared with the plain evaluator.

**Checked at run time:** the machine's own indexes and counts. A mistake there would be a panic.
