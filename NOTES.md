# Notes

## Open questions about the spec
- **Should the values that a runaway's unfinished calls hold be limited too?** They aren't, since the two limits only count calls and reads. An endless recursion with 30 `let`s that reads no figures takes 3.9 GB to reach the default `max_new_calls`, and each further `let` adds 80 MB. So one with hundreds could still fill the memory.

## Rules that must always hold
1. Every amended total equals a fresh calculation, to the smallest unit of money.
2. An amendment reports exactly the totals that changed.
3. A call is rerun only if something that it read has changed, and then only once. So when a rerun call gives the same result, its callers aren't rerun on its account.
4. A branch that's no longer taken is never evaluated, and its inputs stop triggering work.
5. An amendment's time depends on the part affected, and not on the size of the calculation.
6. An amount is never silently wrapped or cut off. It's exact, rounded as the formula says, or a fault.
7. An amendment that's refused leaves every figure and total as it was.

## Other rules
- A program can be given as bytecode, or as text in a small formula language that compiles to it.
- An overflow, a division by zero or an index outside its table makes that call's outcome a fault, and its callers stop there with the same fault. The amendment is accepted, since figures arrive one at a time and the next may put it right.
- An amendment that would make a call depend on itself, or start calls without end, is refused.
- One `watch` or `amend` may add exactly `max_new_calls` calls, and those may make exactly `max_new_reads` reads. More is refused. Reads by calls that already existed don't count, and each operation starts from 0.
- Where an operation has several reasons to be refused, any one may be given.
- A rerun needn't run the call's whole bytecode. Running only the steps that depend on what the call read, or only the term of a sum that changed, counts as its one rerun. Seeing whether a stale call still gets as far as one of its reads counts as checking its record.
- "The part affected" is, at most, the calls that depend on the figure, directly or through other calls, and the calls that a branch adds or drops. README.md says when less than that is visited. A search for a call's first use may also visit other calls, but only 8 for each read of an affected call, one for each marked call, and 256 more. That keeps rule 5, since none of those grows with the calculation.
- An amendment that changes no result may still visit all that depends on its figure, and so may one that changes only a few. Two kinds can do that each time. In one, a figure is read beneath a long chain of calls, and also has another reader. One chain is enough. In the other, a call keeps switching to calls that already exist and ran after it, as when two calls swap which reads which. Calls aren't kept in the exact order that would rule those out, since every amendment would pay for it.
- A sum adds its terms in groups. It's an overflow if a group's subtotal doesn't fit in 64 bits, even if the whole sum would.
- A sum's own calls are named like `tax.sum@57(0, 8)`, which `fault_origin` and a refusal may show. That's the formula, the byte offset of the sum's index in the source, and the part of the range, followed by any locals that the term uses.
- A sum of 2^63 terms or more is an overflow, whatever its terms are.
- A parameter, a `let` or a sum's index can't hide a figure or another local. The exception is that a sum may repeat the name of a local from outside it, if its term never reads that name.
- A `not` that comes straight after an arithmetic operator, a comparison operator or a minus sign is refused. The error gives the line and column of that `not`, and says to put it in parentheses.
- The last part of an `if` or a `let` runs on as far as it can, so `if a then b else c + 1` only adds 1 to `c`.
- Comparisons don't chain, so `0 <= x < 9` is refused.
- An expression can nest 200 deep. Runs of operators, `let`s and `else if`s don't count as nesting.
- A program can declare up to 2^31 figures. The error for more points at the name of the first declaration, in the order written, that takes the count past that.
- A refusal for a cycle names one of the calls on it, which needn't be the first that a fresh calculation would come back to.
- A total stays watched for the life of its machine.
- `work()` after a refused amendment counts the attempt and its undoing together.
