# recalc

A Stet package for large calculations that are amended one figure at a time, or several as one. Its bytecode machine records what each call read. After an amendment it checks those records in their original order, reruns only the stale calls, and returns the totals that changed.

Add it to a program with `stet add PATH_TO_THIS_FOLDER tax/recalc`.

```stet
import tax/recalc { Machine }

const formulas = """
  figure profit[3]
  figure rate
  formula tax(company) = scale(max(profit[company], 0), rate, 100, down)
  formula group_tax() = sum(company in 0..3, tax(company))
  """

fn main() {
  var machine = Machine(recalc.compile(formulas))
  _ = machine.amend("rate", [], 25)
  _ = machine.amend("profit", [0], 10_000)
  _ = machine.watch("group_tax", [])

  for change in machine.amend("profit", [2], 4000) {
    Console.print("{machine.name(change.total)}: {change.before} to {change.after}")
  }
}
```

This prints `group_tax(): value(2500) to value(3500)`.

Figures that belong together go in one filing, so that no total passes through a false answer on the way. Each entry sets a figure, or adjusts it by an amount. A trial says what a filing would do, and changes nothing. Import `Entry` too, and go on:

```stet
  // Moving 4000 from company 0 to company 1 leaves the group's tax alone, so this returns [].
  _ = machine.file([
    Entry.adjustment("profit", [0], -4000),
    Entry.adjustment("profit", [1], 4000),
  ])

  proposal = [Entry { figure: "rate", value: 19 }, Entry { figure: "profit", indexes: [2], value: 0 }]
  for change in machine.try_filing(proposal) {
    Console.print("it would be {change.after}, but is still {machine.outcome(change.total)}")
  }
```

That prints `it would be value(1900), but is still value(3500)`.

The demo works out the tax of 2,000 companies, and then amends it: `stet build demo/main.stet -o tmp/demo && tmp/demo`.

## The calls

| Call | What it does |
|-|-|
| `compile(text)` | Turns formulas into a `Program`, or fails with a line and a column. |
| `Program(tables, formulas)` | Checks bytecode of your own. bytecode/program.stet lists the instructions. |
| `Machine(program)` | Makes a machine whose figures are all 0. |
| `watch(formula, arguments)` | Calculates a call, keeps it up to date as a total, and returns the total's number. |
| `amend(figure, indexes, value)` | Sets a figure, and returns each changed total with its old and new outcome. It's also how you load figures, before you watch anything. |
| `Entry { figure, indexes, value }` | Makes an entry that sets a figure. |
| `Entry.adjustment(figure, indexes, amount)` | Makes an entry that adds to a figure. The amount may be negative or 0. |
| `file(entries)` | Sets or adjusts any number of figures as one, from any tables, and returns each total that ends up different. Only the final figures count. It loads figures too. |
| `try_filing(entries)` | Returns what `file` would, or is refused as that would be, and leaves the machine as it was. |
| `set_max_new_calls(limit)`, `set_max_new_reads(limit)` | Change one of the two limits below, for every later operation. They calculate nothing, and can't fail. |
| `outcome(total)`, `name(total)`, `figure(name, indexes)` | Read the machine. |
| `fault_origin(total)` | Names the call where a fault began. |
| `work()`, `call_count()` | Say what the last operation did, and how many records are held. For a trial or a refusal, the work includes undoing it. |

A filing or a trial may mix both kinds of entry, and those for one figure count in the order given. An adjustment adds to what the earlier ones come to, or to the figure's present value if it's the first. An entry that sets a value replaces all that came before it.

An outcome is a value or a fault: an overflow, a division by zero or an index outside its table. A fault stops each caller, and a later amendment can clear it. The calls that a caller no longer gets to are dropped, so clearing the fault adds them all again, in one operation. If they're more than `max_new_calls`, or make more than `max_new_reads` reads, that's refused. It can happen in a calculation that was built up by several operations, or whose limits have been lowered. Raise the limit that the refusal names, and amend again.

`watch`, `amend`, `file` and `try_filing` fail with a `Runaway`, and change nothing, if a call would depend on itself, or if they'd go past one of two limits. You can pass others to `Machine`, after the program, or change either one later. A whole filing is one operation, and undoing a trial doesn't count toward either limit. Before any of that, a filing or a trial fails with `Unknown` at its first entry for a figure that doesn't exist. If there's none, it fails with `OutOfRange` at its first entry for a figure that adjustments would leave outside 64 bits. A figure may leave that range on the way, so long as it ends inside it. Those two refusals change nothing either.

| Limit | Default | What it counts | Refusal |
|-|-|-|-|
| `max_new_calls` | 10,000,000 | The calls that one operation adds, including a sum's own. | `too_many_calls` |
| `max_new_reads` | 100,000,000 | The reads that those calls make, whether or not they've finished. A read is one use of a figure or of a call's outcome, and a repeat counts again. | `too_many_reads` |

With the defaults, allow about 4 GB for a runaway and its undoing, and pass lower limits where memory is short. These endless recursions were measured:

| Each step of the recursion | Peak memory |
|-|-|
| Reads 300 figures | 1.1 GB |
| Reads no figures | 1.5 GB |
| Reads 9 figures, and so comes to both limits together | 2.2 GB |
| Makes another call that reads 18 figures, which other totals read too | 3.9 GB |

Neither limit counts the arguments and `let`s that unfinished calls hold, so a formula with dozens of those and few reads can take more. Each `let` adds up to 80 MB, and 30 of them came to 3.9 GB in all.

## Formulas

Every value is a signed 64-bit whole number, so keep money in its smallest unit. Declarations can come in any order, and `#` starts a comment.

| Write | For |
|-|-|
| `figure rate`, `figure sales[2000, 12]` | One figure, or a table. Indexes start at 0, as in `sales[c, 11]`. |
| `formula tax(c) = …` | A formula, which may be recursive. Calls with the same arguments share one record. |
| `+ - * / %`, `min(a, b)`, `max(a, b)` | Arithmetic. `/` rounds toward negative infinity, and `%` is what that leaves. |
| `scale(amount, numerator, denominator, half_up)` | An exact product that's divided and rounded once, by `up`, `down`, `ceiling`, `floor`, `half_up`, `half_down` or `half_even`. `down` is toward 0. |
| `== != < <= > >=`, `and`, `or`, `not` | Tests, which give 1 or 0. `and` and `or` stop once the answer is known. |
| `if a then b else c` | A choice. Anything but 0 is true. |
| `let x = a in b` | A name for a value. |
| `sum(i in from..to, term)` | A sum that leaves out `to`. It's run as a tree of calls, so one term can change cheaply. |

`not`, `if` and `let` each reach past the next value, so use parentheses to end one sooner:

- `not` covers the arithmetic and the comparison that follow it, up to the next `and` or `or`. So `not a + b` is `not (a + b)`, and `not a == b and c` is `(not (a == b)) and c`. It's refused straight after an arithmetic operator, a comparison operator or a minus sign, so write `1000 * (not exempt) + 50`.
- The `else` part of an `if` runs on as far as it can, past any operator, `and` or `or`. So `2 * if a then b else c + 1` is `2 * (if a then b else (c + 1))`.
- So does the part of a `let` after `in`. `2 * let x = a in x + 1` is `2 * (let x = a in (x + 1))`.

## What an amendment costs

It marks and checks only calls that depend on the figure, and runs only those that are stale or new. Stale calls are taken in about the order that they first ran, and one is only rerun once it's certain that a fresh calculation would make it. Two shortcuts usually show that without marking everything above it, apart from the two cases that follow them:

- Where a change passes from one call to the next and stops, nothing above it is visited. Where several meet in one call and cancel out, a few hundred calls above it may be.
- Otherwise the machine follows one chain of callers up to a total, however long that is. So a tax rate that stays the same costs nothing for the calls that use it, even if it's handed down a tree. If a branch has moved the rate's first use, the machine searches for that, and gives up after a few steps for each call that it would have had to mark.

A long chain of calls can be visited in full, although none of its results changes. One chain is enough, if the figure beneath it also has another reader. Put `base() = min(x, 5)` beneath a chain of a million calls, and then watch a second total, `own() = x`. Each amendment of `x` between 10 and 11 reruns just 2 calls, but checks the whole chain, which has been timed at 46 to 100 ms. Keeping every call in exact order would avoid that, but every amendment would pay for it.

A call that starts to use new or later calls may have to move later in that order, even if its result stays the same. If the amendment is kept, that visits its callers, and theirs if it passes them, which `work()` counts as `reordered`. A calculation that keeps growing is given room, so it only pays for that now and then. A call that keeps switching to calls that already exist, and ran after it, can pay every time.

Moving a branch can also leave calls out of that order, so that later amendments make detours. The machine adds those up, and when they've cost about as much as checking every call, it tidies itself. That one operation visits every call, which takes about 20 ms for a million and also counts as `reordered`. After it, amendments cost what they would on a new machine. For example, after granting a relief to half of a million companies, the next four corrections take about 0.1 s in all, and the rest take under a microsecond each. The benchmark's amendments never need it.

A call that still reads the same things is rerun from a trace, which leaves out all that only depends on its arguments. A sum usually just redoes the term that changed. Any other call is rerun as a whole, so use `sum` and not one formula with thousands of terms.

The benchmark is the tax of 2,000 companies over ten years, in 1,046,991 calls: `stet build bench/main.stet -o tmp/bench && tmp/bench`. These times are for one core of a shared 2.1 GHz machine, and vary by about a fifth.

| Step | Time |
|-|-|
| Loading 720,000 entries | 0.02 s |
| The first calculation | 0.25 s |
| Correcting an entry, which reruns about 34 calls | 2 µs |
| A new exchange rate, which reruns about 35,000 | 2 ms |
| The average amendment in its stream | 3 µs |

Its peak memory is about 75 MB. A machine sets aside 12 bytes for each declared figure. An operation also takes about 30 bytes for each call whose branch it moves, so that it can be undone. That memory, and that of dropped calls, is reused but not given back.

## What a filing or a trial costs

A filing costs a step for each entry, and then about what it would to amend one figure that all of their readers had read. Each call is rerun at most once, however many entries reach it. The long chain above also applies here: if one entry is beneath it and another changes something else, it may be visited in full.

A trial does the same and then undoes it, so it takes about twice as long. Undoing a trial or a refusal goes back over just the calls that the attempt visited, and puts them back in the order that they had. So a trial costs the same however often it's repeated, and doesn't slow what follows.

These are for the benchmark's group, and are timed by `stet build bench/filings.stet -o tmp/filings && tmp/filings`. They leave out making the list of entries. Each is the middle of three runs on a shared machine, which differed by up to two times.

| Entries | Calls that the filing reruns | Filing | Trial |
|-|-|-|-|
| A transfer between two companies | about 60 | 6 µs | 8 µs |
| One company's 36 entries for a year | about 90 | 9 µs | 12 µs |
| A year's 12 exchange rates | about 110,000 | 8 ms | 16 ms |
| All 720,000 entries | about 1,010,000 | 0.14 s | 0.25 s |

The last takes the peak memory to about 190 MB, including the list itself.

That program also files each of them as adjustments. The first three then take about as long. All 720,000 take about 1.6 times as long, and bring the peak to about 260 MB.

## What's proved and what's tested

The arithmetic, the traces and the shortcuts for sums are proved, and so are several of the machine's own steps. **That the machine as a whole gives a fresh calculation's totals is only tested,** after an amendment, a filing or a trial. A proof doesn't rule out a panic or an endless loop, unless it says so.

**Proved about arithmetic** (bytecode/arithmetic.stet):
- `+ - * / %` give the exact answer if it fits, and an overflow if it doesn't. `/` rounds toward negative infinity.
- `scale` gives the exact product, divided and rounded once in the way that's asked for, whatever the signs. It's an overflow just when that doesn't fit.
- `/`, `%` and `scale` report a division by zero exactly when there is one.
- Taking 0 to 100% of an amount that isn't negative always works, and never gives more than the amount. With a positive denominator, no rounding is out by a whole unit, and none to the nearest is out by more than half.
- The point that's chosen to split a range of two or more terms leaves some on each side.
- None of that can panic. `min`, `max` and the comparisons are only tested.

Those are about one operation at a time. That a formula's text leads to the right operations is only tested. A `sum` adds its terms in groups, so it can overflow even if its total would fit.

**Proved about running one call** (bytecode/interpreter.stet and bytecode/trace.stet):
- A call's own instructions come to an end and can't panic the interpreter, so long as each call that it makes gives an answer. That a cycle or an endless recursion is refused is only tested.
- That rests on a check of the instructions, which runs whenever a `Program` is made. That valid bytecode always passes it is only tested. So is that the machine drives the interpreter as the proof's own loop does.
- If a trace gives a value, the call's bytecode would read the same figures and calls as before, and give that value. A trace is only ever handed out for the path through the formula that it was made from.
- If a trace counts as a sum and its terms are small, the bytecode gives their exact total and can't overflow. Small means within about 2^58 of 0.
- If a call ends by adding up small values, the machine may redo just the one that changed. When that gives an answer, it's the same as the bytecode's, with no overflow, and the values are still small.

The last three take it that the machine passes in the call's own trace, arguments and reads, which is only tested. They're about bytecode as bytecode/meaning.stet defines it, and that the interpreter agrees with that is only tested too. So is a trace's answer to whether a call still gets as far as one of its reads.

**Proved about figures, filings and trials** (recalc.stet, filing_proofs.stet, proved.stet and engine/):
- An amendment sets the figure that it names, and no other.
- A filing gives each figure exactly what its entries come to, in the order given, and sets no other. No adjustment is wrapped, or lost unless a later entry sets its figure.
- A transfer of two opposite adjustments within a table leaves the sum of its two figures as it was.
- A filing with adjustments reports the same changes, and has the same `work()`, as it would if each of its entries set that figure's final value. If either is refused, so is the other. Giving those settings in another order, or each just once, is only tested, for the changes and the calls added, rerun and dropped.
- Changing a limit sets it to what's asked for, and changes no figure, total or call, nor the other limit.
- A trial returns the same changes, or the same refusal, as filing those entries instead would.
- A trial, a `watch` and any refused operation leave every figure as it was. A trial or a refusal doesn't add or remove a total.
- A filing or a trial fails with `Unknown` just when some entry's figure isn't found, and names the first such entry. Otherwise, it fails with `OutOfRange` just when some figure would end outside 64 bits, and names the first entry for such a figure.
- The reported changes are in order of their totals, and each has a different outcome before and after.

Those leave four things that are only tested:
- The reported outcomes are the right ones, and no change is missed or repeated.
- A trial or a refusal puts back the totals' outcomes, their faults and the calls, and doesn't affect later answers.
- Every declared figure is found by its name and indexes.
- An operation is refused as a `Runaway` just when it really is one, by the limits that are in force.

**Proved about single steps of the machine** (engine/):
- Storing a rerun's result passes nothing on to its callers if it's the same as before. If the interpreter reruns a total and gets a different result, that's reported.
- One shortcut passes a change straight up a chain of small sums. Until it stops, it moves each by exactly that much, skips none, and keeps them small. It never changes a total. This takes it that each call comes before its callers in the machine's order, which is only tested.
- After a call's trace has been run in full, the call is only flagged for redoing one of the values that it adds up if they're all small. The rest of the upkeep of such flags, and the running tally of a sum that's waiting its turn, are only tested.
- The queue of marked calls always hands out the earliest in that order, and loses none.

**Only tested:** everything else. Above all, that's which calls are marked, rerun and dropped, the undoing of a refusal or a trial, tidying, and what an operation costs.
- Thousands of random programs are amended, and compared after each step with a plain evaluator that starts afresh (engine/engine.tests). Hundreds have sums whose ends move, tables of up to three dimensions and very large arguments. The totals, the reported changes and every call's record have to match, and just those calls may run that are new or read something different. Each call's trace and flags are checked too. An operation has to be refused just when a cycle or a limit calls for it, and then change nothing. The limit on reads is tried at just what each operation needs and at one less, and test/runaway.stet reaches its default.
- Filings on random programs are held to all of that too. After each random trial, every record has to be as it was, and its reruns are counted. Two machines are also given the same operations, one with trials in between and with its entries shuffled, repeated and often turned into adjustments (tests/twins.tests). They have to accept the same operations, and give those the same answers and the same numbers of calls added, rerun and dropped. A refusal's words and work may differ, as rule 10 in NOTES.md allows.
- Random attempts are undone, and have to leave each call its place in the order. Unless the order has run out of numbers, that may visit no more calls than the attempt did. Tidying has to give just the order of a new machine (engine/engine.tests). After random histories, a long run of corrections has to visit about as many calls as on a new machine (tests/lasting.tests), and a repeated trial is held to what its filing visits (tests/undoing.tests). Such cases are timed at full size by test/proposals.stet, and by slow/turning.stet, which takes two minutes and is run by hand.
- Random amendments that were accepted under low limits are taken back under higher ones (tests/limits.tests).
- Random lists of huge adjustments and settings are tried and filed, and compared with sums that are worked out another way (tests/adjustments.tests). A million adjustments of one figure are filed there too.
- The four filings that are timed above are tried, filed and compared with a new machine, both as settings and as adjustments (test/filings.stet). One of a million entries turns a chain around (test/shapes.stet).
- Half a million of the benchmark's amendments are checked against its rules written directly in Stet (test/ten_years.stet). So are 12,000 that often fault or are refused, in a calculation of 35,000 calls (test/mishaps.stet).
- The calls that an amendment visits are counted, on random programs (engine/engine.tests and tests/visits.tests), on small cases (tests/locality.tests), on calculations that keep growing (tests/growing.tests), on long formulas (tests/wide.tests) and at about a million calls (test/). A search may take 8 steps for each reader after a call's first, one for each mark, and 256 more. With one step for each reader and none to spare, it's held to the number of reads of what's affected.
- Ten kinds of amendment, and for each a filing, a trial and a filing with an adjustment, are timed in a calculation that's a hundred times larger, where they may take about five times as long (test/scaling.stet). That would show work that `work()` doesn't count.
- The parser, the compiler and the bytecode checks have examples and random inputs. Random bytecode is also run, and compared with the plain evaluator. That evaluator runs bytecode, so random formulas are also worked out from their own trees, without the parser or the compiler (tests/formulas.tests). Each of `scale`'s seven roundings is also compiled from text, and checked on amounts that tell it from the other six.

**Checked at run time:** that a `Program`'s instructions stay within their stack, their code and the figures, and the machine's own indexes and counts. A mistake there would be a panic.
