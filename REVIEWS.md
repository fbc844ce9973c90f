# Reviews

## 2027-01-08, after adjustments were added

One bug was found, and it's about time. No total, change or refusal was ever wrong.

### What was tried
All of it went through the public calls, from a caller that isn't committed.
- About 9,000 random programs of up to 3,200 calls, with up to 80 watches, amendments, filings and trials each. They had adjustments, huge values, faults, cycles and low limits on calls. Each step was compared with an evaluator written apart from the project: the totals, the changes, where each fault began, the refusals, and the calls held, added, rerun and dropped.
- About 650 random programs of up to 127,000 calls, with filings of whole tables. Each was timed, and compared at the end with a new machine.
- Growing ledgers, sliding sums, 200,000 totals, a formula of 200,000 terms, and the same trial many times over.
- Odd text: the ends of 64 bits, empty tables, CR LF, names that start with a keyword, deep nesting, 300 parameters, and 200,000 formulas.
- Hand-written bytecode wasn't run. Its checks and its lowering were only read.

### Bug: after many trials, ordinary amendments stay thousands of times slower

```
figure flip
figure profit[200000]
formula link(i) =
  if flip then (if i > 0 then link(i - 1) else 0)
  else (if i < 199999 then link(i + 1) else 0)
formula group() = link(0) + link(199999) + sum(c in 0..200000, profit[c])
formula rate() = if group() > 1_000_000_000 then 25 else 19
formula tax(c) = scale(profit[c], rate(), 100, down)
formula total() = sum(c in 0..200000, tax(c))
```

**Input.** Watch `total()`. Call `try_filing` with `flip = 1`, 1,000 times. Each trial turns the chain of links around and reports nothing. Then amend `profit[c]` to 1000, for each `c` in `0..10000`.

**The right answer.** Those amendments should take a few microseconds each, as they do without the trials. A trial "leaves the machine as it was". Each amendment reruns 36 calls, none of them a link, and `rate()` stays at 19. README.md says that "a tax rate that stays the same costs nothing for the calls that use it". This is neither of its two exceptions: no chain depends on `profit`, and these amendments don't change what any call reads.

**What it did.** The totals were right, but the amendments took minutes, and didn't recover.

| Trials beforehand | The 10,000 amendments | `work().searched` for each |
|-|-|-|
| 0 | 0.007 s | 0 |
| 800 | 0.024 s | 16 |
| 1,000 | 103 s | about 200,000 |

It also happens after 2,000 amendments that set `flip` to 1 and 0 in turn, in place of the trials. With a chain of a million links, 200 trials are enough, and each amendment then takes about 40 ms. So it takes a machine that has spent a minute or more on turning chains around, as a long-lived one could.

### For the owner to decide
README.md or NOTES.md names each of these, so they aren't counted as bugs.
- **Should a runaway's memory have a limit?** `formula f(n) = let v0 = n + 0 in … let v99 = n + 99 in f(n + 1)` took 9.5 GB before `watch` refused it. An endless recursion with 40 arguments took 7.8 GB. On a smaller computer, one mistake in a formula would end the caller's process.
- **Should a sum overflow when its total fits?** With `t` at -1, 1 and 2^63 - 1, `sum(i in 0..3, t[i])` is an overflow, and `t[0] + t[1] + t[2]` has a value. It's a fault and not a wrong amount, and it takes amounts near 2^63.
- **Is the cost of one long chain acceptable?** README.md's example took 72 to 98 ms for each amendment that reran 2 calls, as it says. SPEC.md asks for "time that depends on the part affected".
- **Is the cost of calls that keep switching acceptable?** Give the bug's program a chain of just 2,000 links. Each trial of `flip = 1` reruns 4,000 calls and reports nothing, but checks 500,000 and takes about 40 ms. That was still so after 10,000 trials.
