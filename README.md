# recalc

recalc is a Stet package that keeps a large calculation up to date as its inputs change. The tax of a group of companies may take a million steps to work out, and then corrections arrive one at a time. recalc remembers what each step read, redoes only the steps that a correction affects, and tells you which answers changed. That usually takes microseconds.

You describe the calculation in a small formula language, and a *machine* runs it. These words are used throughout:

- A **figure** is an input, such as a rate or one company's profit. It's a whole number, and starts at 0.
- A **formula** works out a number from figures and other formulas.
- A **call** is a formula with particular arguments, such as `tax(2)`. The machine runs it once, however many formulas use it, and keeps a record of the figures and calls that it read.
- A call's **outcome** is a value, or else a **fault**: an overflow, a division by zero or an index outside its table.
- A **total** is a call that you've asked the machine to watch.
- An **amendment** sets one figure. A **filing** is a list of entries that change figures together. A **trial** says what a filing would do, without keeping it.

## A first program

Add the package to your project with `stet add PATH_TO_THIS_FOLDER tax/recalc`. Put this in src/main.stet, and run it with `stet run src/main.stet`.

```stet
import tax/recalc { Entry, Machine }

const formulas = """
  figure profit[3]
  figure rate
  formula tax(company) = scale(max(profit[company], 0), rate, 100, down)
  formula group_tax() = sum(company in 0..3, tax(company))
  """

fn main() {
  // Load the figures first. Nothing is calculated until a total is watched.
  var machine = Machine(recalc.compile(formulas))
  _ = machine.amend("rate", [], 25)
  _ = machine.amend("profit", [0], 10_000)
  total = machine.watch("group_tax", [])

  for change in machine.amend("profit", [2], 4000) {
    Console.print("{machine.name(change.total)} goes from {change.before} to {change.after}")
  }

  // Both halves of a transfer go in one filing, so no total passes through a false answer.
  transfer = [Entry.adjustment("profit", [0], -4000), Entry.adjustment("profit", [1], 4000)]
  changes = machine.file(transfer)
  Console.print("the transfer changes {changes.size} totals")

  for change in machine.try_filing([Entry { figure: "rate", value: 19 }]) {
    Console.print("at 19% it would be {change.after}, but it's still {machine.outcome(total)}")
  }
}
```

It prints:

```text
group_tax() goes from value(2500) to value(3500)
the transfer changes 0 totals
at 19% it would be value(2660), but it's still value(3500)
```

For a larger example, the demo works out the tax of 2,000 companies, and then amends it. In this folder, run `stet build demo/main.stet -o tmp/demo && tmp/demo`.

## What you can call

| Write | What it does |
|-|-|
| `compile(text)` | Turns formulas into a `Program`, or fails with a line and a column. |
| `Program(tables, formulas)` | Checks bytecode of your own. bytecode/program.stet lists the instructions. |
| `Machine(program)` | Makes a machine. You can pass either of the two limits below after the program. |
| `watch(formula, arguments)` | Calculates a call, keeps it up to date as a total for the life of the machine, and returns the total's number. |
| `amend(figure, indexes, value)` | Sets a figure, and returns each changed total with its old and new outcome. |
| `Entry { figure, indexes, value }` | Makes an entry that sets a figure. |
| `Entry.adjustment(figure, indexes, amount)` | Makes an entry that adds to a figure. The amount may be negative or 0. |
| `file(entries)` | Sets or adjusts any number of figures as one, and returns each total that ends up different. Only the final figures count. |
| `try_filing(entries)` | Returns what `file` would, or is refused as that would be, and leaves every figure and total as it was. |
| `set_max_new_calls(limit)`, `set_max_new_reads(limit)` | Change a limit for every later operation. They calculate nothing, and can't fail. |
| `outcome(total)`, `name(total)`, `total_count()`, `figure(name, indexes)` | Read the machine. |
| `fault_origin(total)` | Names the call where a total's fault began. |
| `work()`, `call_count()` | Say how many calls the last operation ran or visited, and how many the machine holds. |

A filing may mix both kinds of entry, and those for one figure count in the order given. An adjustment adds to what the earlier ones come to, or to the figure's present value if it's the first. An entry that sets a value replaces all that came before it.

## Formulas

Every value is a signed 64-bit whole number, so keep money in its smallest unit. Declarations can come in any order, and `#` starts a comment.

| Write | For |
|-|-|
| `figure rate`, `figure sales[2000, 12]` | One figure, or a table. Indexes start at 0, as in `sales[c, 11]`. |
| `formula tax(c) = …` | A formula, which may be recursive. |
| `+ - * / %`, `min(a, b)`, `max(a, b)` | Arithmetic. `/` rounds toward negative infinity, and `%` is what that leaves. |
| `scale(amount, numerator, denominator, half_up)` | An exact product that's divided and rounded once, by `up`, `down`, `ceiling`, `floor`, `half_up`, `half_down` or `half_even`. `down` is toward 0. |
| `== != < <= > >=`, `and`, `or`, `not` | Tests, which give 1 or 0. `and` and `or` stop once the answer is known. |
| `if a then b else c` | A choice. Anything but 0 is true. |
| `let x = a in b` | A name for a value. |
| `sum(i in from..to, term)` | A sum that leaves out `to`. |

A `sum` is run as a tree of calls, so one term can change cheaply. Use it in place of a formula with thousands of terms, which is rerun as a whole. It adds its terms in groups, and is an overflow if a group's subtotal doesn't fit, even if the whole sum would.

`not`, `if` and `let` each reach past the next value, so use parentheses to end one sooner:

- `not` covers the arithmetic and the comparison that follow it, up to the next `and` or `or`. So `not a == b and c` is `(not (a == b)) and c`. It's refused straight after an arithmetic operator, a comparison operator or a minus sign, so write `1000 * (not exempt) + 50`.
- The last part of an `if` or a `let` runs on as far as it can. So `2 * if a then b else c + 1` is `2 * (if a then b else (c + 1))`.

## Faults, refusals and limits

A fault stops each of a call's callers with the same fault. The amendment is still accepted, since a later one may put it right.

An operation that's refused fails, and changes no figure or total. The first of these that applies is given:

1. `Unknown` means that there's no such figure or formula. A filing names its first such entry.
2. `OutOfRange` means that adjustments would leave a figure outside 64 bits, and names the first entry for such a figure. A figure may leave that range on the way, so long as it ends inside it.
3. `Runaway` means that a call would depend on itself, or that the operation would pass one of these limits. A whole filing is one operation.

| Limit | Default | What it counts | Refusal |
|-|-|-|-|
| `max_new_calls` | 10,000,000 | The calls that one operation adds, including a sum's own. | `too_many_calls` |
| `max_new_reads` | 100,000,000 | Each use that those calls make of a figure or of a call's outcome, whether or not they've finished. | `too_many_reads` |

The calls that a fault cuts off are dropped, so clearing it adds them all again in one operation. That can pass a limit, if the calculation was built up by several operations or its limits have been lowered. Raise the limit that the refusal names, and amend again.

With the defaults, allow about 4 GB for an endless recursion before it's refused, and pass lower limits where memory is short. Neither limit counts the arguments and `let`s of unfinished calls. Each of those in the formula can add about 80 MB, so one with dozens can take more.

## What it costs

An operation's time depends on the part of the calculation that it affects, so a tax rate that stays the same costs nothing for the calls that use it. A filing reruns each call at most once, however many entries reach it. A trial makes the filing and then undoes it, so it takes about twice as long, however often it's repeated.

These times are for the tax of 2,000 companies over ten years, which takes about a million calls. They come from bench/main.stet and bench/filings.stet, which are built like the demo, on one core of a shared 2.1 GHz machine. Runs differed by up to two times.

| Operation | Calls rerun | Time |
|-|-|-|
| Loading 720,000 figures | | 0.02 s |
| The first calculation | | 0.25 s |
| Amending one of those figures | about 34 | 2 µs |
| Amending an exchange rate | about 35,000 | 2 ms |
| Filing a transfer between two companies | about 60 | 6 µs |
| Filing a year's 12 exchange rates | about 110,000 | 8 ms |
| Filing all 720,000 figures | about 1,010,000 | 0.14 s |

That calculation takes about 75 MB, and the last filing brings the peak to 190 MB. As adjustments, that filing takes 1.6 times as long, and 260 MB. Each declared figure takes 12 bytes, and an operation takes about 30 for each call whose branch it moves. That memory, and that of dropped calls, is reused but not given back.

Four things can cost more than you'd expect. None of them changes a total.

- **A long chain of calls may be visited in full, although none of its results changes.** That happens when the figure beneath it also has another reader, or when the same filing changes something else. A chain of a million calls then adds 50 to 100 ms each time.
- **A call that starts to use other calls may have its callers visited,** even if its result stays the same. A calculation that keeps growing only pays for that now and then, but two calls that keep swapping which reads which can pay every time. A trial or a refusal doesn't pay it.
- **After a branch has moved, later operations can be slower for a while.** Once they've lost about as much time as visiting every call takes, the machine tidies itself, which takes about 20 ms for a million calls. Operations then cost what they would on a new machine.
- **Only so many paths get a fast rerun.** A path is one way through a formula's `if`s, `and`s and `or`s. The machine keeps a shortcut, called a trace, for up to 500 paths in each formula and 20,000 in all, and never frees one. Paths that only a trial or a refusal took count too, so many different trials can slow what follows for good. After 600 trials of different paths, calls on a new path reran about 2.7 times as slowly.

## What's proved and what's only tested

**That every total equals a fresh calculation is only tested.** The proofs cover parts of that, and they don't rule out a panic or an endless loop unless it says so here.

These are proved about figures, filings and trials:

- An amendment sets the figure that it names, and no other.
- A filing gives each figure exactly what its entries come to, and sets no other. So a transfer within a table leaves the sum of its two figures as it was.
- A filing with adjustments reports the same changes, and does the same work, as it would if each of its entries set that figure's final value. If either is refused, so is the other.
- A trial returns the same changes, or the same refusal, as its filing would.
- A trial, a `watch` and any refused operation leave every figure as it was. A trial or a refusal doesn't add or remove a total.
- A filing or a trial fails with `Unknown` just when an entry's figure isn't found. Otherwise it fails with `OutOfRange` just when a figure would end outside 64 bits. Each names the first such entry.
- The reported changes are in order of their totals, and each has a different outcome before and after.
- Changing a limit changes no figure, total or call, nor the other limit.

These are proved about working out one call:

- Each `+ - * / %` gives the exact answer if it fits, and an overflow if it doesn't. So does `scale`, which rounds once, in the way that's asked for. A division by zero is reported just when there is one, and none of them can panic.
- Taking 0 to 100% of an amount that isn't negative always works, and never gives more than the amount.
- A call's own instructions come to an end without a panic, so long as each call that it makes gives an answer.
- When a trace gives a value, it's the one that the call's whole bytecode is defined to have. The same goes for redoing just one term of a sum, while the terms are too small to overflow it.

The last two take it that the machine hands each step the right call and values, and keeps track of each sum's terms. That is only tested, and so is the interpreter's agreement with the bytecode's definition.

Everything else is only tested, including these rules:

- A formula's text means what this page says, and valid bytecode is accepted. `min`, `max` and the comparisons give the right answers.
- Every declared figure is found by its name and indexes.
- The reported outcomes are right, and no change is missed or repeated.
- Only calls that read something different are rerun, and a branch that's no longer taken is never evaluated.
- The order of entries for different figures makes no difference to the totals.
- A trial or a refusal puts back every total, and doesn't affect later totals.
- An operation is refused as a `Runaway` just when it is one.
- An operation's cost depends on the part affected, as described above.

The tests give thousands of random programs random operations, and compare each step with a plain evaluator that starts afresh. Scripts check and time calculations of about a million calls. The machine also checks its own indexes and counts as it runs, so a mistake in one of those would be a panic.

To run it all, use `stet prove --thorough` and then `stet test --thorough --scripts`.
