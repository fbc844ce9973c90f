# Reviews

## 2027-01-08, after adjustments were added

One bug was found, and it's about time. No total, change or refusal was ever wrong.

### What was tried
All of it went through the public calls, from a caller that isn't committed.
- About 9,000 random programs of up to 3,200 calls, with up to 80 watches, amendments, filings and trials each. They had adjustments, huge values, faults, cycles and low limits on calls. Each step was compared with an evaluator written apart from the project: the totals, the changes, where each fault began, the refusals, and the calls held, added, rerun and dropped.
- About 650 random programs of up to 127,000 calls, with filings of whole tables. Each was timed, and compared at the end with a new machine.
- Growing ledgers, sliding sums, 200,000 totals, a formula of 200,000 terms, and the same trial many times over.
- Odd text: the ends of 64 bits, empty tables, CR LF, names that start with a keyword, deep nesting, 300 parameters, and 200,000 formulas.
- Hand-written bytecode wasn't run. Its checks and its lowering were only read.

### Bug: after many trials, ordinary amendments stay thousands of times slower

```
figure flip
figure profit[200000]
formula link(i) =
  if flip then (if i > 0 then link(i - 1) else 0)
  else (if i < 199999 then link(i + 1) else 0)
formula group() = link(0) + link(199999) + sum(c in 0..200000, profit[c])
formula rate() = if group() > 1_000_000_000 then 25 else 19
formula tax(c) = scale(profit[c], rate(), 100, down)
formula total() = sum(c in 0..200000, tax(c))
```

**Input.** Watch `total()`. Call `try_filing` with `flip = 1`, 1,000 times. Each trial turns the chain of links around and reports nothing. Then amend `profit[c]` to 1000, for each `c` in `0..10000`.

**The right answer.** Those amendments should take a few microseconds each, as they do without the trials. A trial "leaves the machine as it was". Each amendment reruns 36 calls, none of them a link, and `rate()` stays at 19. README.md says that "a tax rate that stays the same costs nothing for the calls that use it". This is neither of its two exceptions: no chain depends on `profit`, and these amendments don't change what any call reads.

**What it did.** The totals were right, but the amendments took minutes, and didn't recover.

| Trials beforehand | The 10,000 amendments | `work().searched` for each |
|-|-|-|
| 0 | 0.007 s | 0 |
| 800 | 0.024 s | 16 |
| 1,000 | 103 s | about 200,000 |

It also happens after 2,000 amendments that set `flip` to 1 and 0 in turn, in place of the trials. With a chain of a million links, 200 trials are enough, and each amendment then takes about 40 ms. So it takes a machine that has spent a minute or more on turning chains around, as a long-lived one could.

### For the owner to decide
README.md or NOTES.md names each of these, so they aren't counted as bugs.
- **Should a runaway's memory have a limit?** `formula f(n) = let v0 = n + 0 in … let v99 = n + 99 in f(n + 1)` took 9.5 GB before `watch` refused it. An endless recursion with 40 arguments took 7.8 GB. On a smaller computer, one mistake in a formula would end the caller's process.
- **Should a sum overflow when its total fits?** With `t` at -1, 1 and 2^63 - 1, `sum(i in 0..3, t[i])` is an overflow, and `t[0] + t[1] + t[2]` has a value. It's a fault and not a wrong amount, and it takes amounts near 2^63.
- **Is the cost of one long chain acceptable?** README.md's example took 72 to 98 ms for each amendment that reran 2 calls, as it says. SPEC.md asks for "time that depends on the part affected".
- **Is the cost of calls that keep switching acceptable?** Give the bug's program a chain of just 2,000 links. Each trial of `flip = 1` reruns 4,000 calls and reports nothing, but checks 500,000 and takes about 40 ms. That was still so after 10,000 trials.

## 2027-01-08, a second review of the same code

Two more bugs were found, both about time. No total, change or refusal was ever wrong. The code hasn't changed since the review above, so its bug and its questions still stand.

### What was tried
All of it went through the public calls, from another project that took the package by `stet add`.
- About 26,000 random programs of bytecode, with 60 operations each. They had skips that cross, dead code, formulas of over 900 instructions, huge values, faults and cycles. Half shared their machine with 21,000 other calls. Each step was compared with an evaluator written apart from the project: the totals, the changes, where each fault began, the refusals and the counts of calls.
- 1,500 such programs on a copy of a machine, and 1,500 in a machine that had first turned a chain of a million calls around 260 times.
- 40,000 damaged copies of the benchmark's formulas, with odd characters or cut short. Also sums nested 199 deep, and sums at the ends of 64 bits.
- The work of filings and trials in 1,728 variants of a group's tax, with different formulas, orders of watching and earlier faults. Then groups of up to 200,000 companies, before and after 100,000 changes of parent and exemption.

### Bug 1: after one trial, each ordinary amendment takes time in proportion to the whole group

```
figure relief
figure profit[1000000]
formula group() = sum(c in 0..1000000, profit[c])
formula rate() = if group() > 1_000_000_000 then 25 else 19
formula tax(c) = if relief and c < 500000 then 0 else scale(profit[c], rate(), 100, down)
formula total() = sum(c in 0..1000000, tax(c))
```

**Input.** Amend `relief` to 1, and watch `total()`. Call `try_filing` with `relief = 0`, just once. Then amend `profit[c]` to 1000, for each `c` in `500000..510000`.

**The right answer.** Those amendments should take a microsecond or two each, as they do without the trial, which "leaves the machine as it was". Each reruns 40 calls and moves no branch, and `rate()` stays at 19. README.md says that "a tax rate that stays the same costs nothing for the calls that use it". It allows a search when "a branch has moved the rate's first use", but that use is where it began, and the search is paid for again by every amendment. NOTES.md names only two kinds of amendment that can pay each time, and this is neither: there's no long chain, and no call keeps switching.

**What it did.** The totals were right, but the amendments took minutes, and the last was as slow as the rest.

| Companies, with half under the relief | Beforehand | The 10,000 amendments | `work().searched` for each |
|-|-|-|-|
| 1,000,000 | Nothing | under 0.02 s | 0 |
| 1,000,000 | The one trial | 277 s | 625,000 |
| 200,000 | The one trial | 49 s | 125,000 |
| 200,000 | No trial, but `relief` is set to 1 after the watch | 46 s | 125,000 |

So it doesn't need a trial either: granting the relief once is enough. Unlike the first review's bug, it takes just one ordinary operation to set off.

### Bug 2: a trial can take tens of thousands of times as long as its filing

```
figure elects
formula actual() = 5
formula flat() = 5
formula base() = if elects then flat() else actual()
formula balance(i) = if i == 0 then base() else balance(i - 1) + 1
```

**Input.** Watch `balance(1000000)`. Call `try_filing` with `elects = 1`, 1,000 times.

**The right answer.** A few milliseconds in all. Filing that entry takes about 1 µs and checks no calls, and README.md says that a trial "takes about twice as long". `base()` stays at 5, and where a change stops, "nothing above it is visited". This isn't the long chain that README.md and NOTES.md allow for, since the figure has no other reader and there's no other entry.

**What it did.** The trials rightly reported nothing, but took 79 s. Each checked all 1,000,000 calls of the chain. The same happened when the entry changed an argument of a call in `base()`, or moved the end of a sum there. It also happened for a filing that was refused because `base()` would depend on itself.

### For the owner to decide
NOTES.md's rules allow this, so it isn't counted as a bug.
- **Should a mistake that was accepted always be possible to take back?** Take `figure shares`, `figure sales[12, 1000000]`, `formula part(m, i) = sales[m, i] / shares` and `formula month(m) = sum(i in 0..1000000, part(m, i))`. With `shares` at 1, watch all 12 months, which hold 15,000,000 calls. Amending `shares` to 0 is accepted, and makes every total a fault. Amending it back to 1 is then refused as `too_many_calls`, and so is a filing that sets it to 2, so the totals stay faults. A machine's limits can't be raised, so the caller has to load a new one. README.md says of a fault that "a later amendment can clear it". It takes a calculation that's larger than `max_new_calls`: with that at 1,000, a table of 12 by 100 did the same.
