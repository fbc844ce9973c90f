# Notes

## Open questions about the spec
None.

## Rules that must always hold
What's said of an amendment also holds for a filing as a whole.

1. Every amended total equals a fresh calculation from the final figures, to the smallest unit of money. Only those figures count, so a fault, a cycle, a runaway or a figure out of range that would exist with only some of a filing's entries in place has no effect.
2. An amendment reports exactly the totals that changed, once each and in order of their numbers.
3. A call is rerun only if something that it read has changed, and then only once, however many entries reach it. So a figure that ends as it began causes no reruns, and nor does a rerun call that gives the same result.
4. A branch that's no longer taken is never evaluated, and its inputs stop triggering work.
5. An operation's time depends on its entries and on the part affected, and not on the size of the calculation.
   - The part affected is, at most, the calls that depend on the figures, directly or through other calls, and those that a branch adds or drops. All of it may be visited even if few results change, but only in README.md's two cases, a long chain and calls that keep swapping, can that happen every time.
   - Usually less is visited. Where a change passes from one call to the next and stops, nothing above it is. Where several meet and cancel out, a few hundred calls above may be. Otherwise one chain of callers is followed up to a total, so a rate that stays the same costs nothing for the calls that use it.
   - A search for a call's first use may also visit other calls, but only 8 for each read of an affected call, one for each marked call, and 256 more.
   - The exception is tidying, which visits every call and runs none, once detours have cost about as much. Small detours don't count toward it, and may last. Those are a climb of a few hundred callers and, in an operation that moves a branch itself, 64 and one more for each call that it adds, reruns or drops. A trial or a refusal can be the one that tidies, but only if a kept operation has moved a branch since the machine was last in order.
   - Undoing a trial or a refusal goes back over just the calls that the attempt visited. It doesn't leave later operations lastingly slower, except that the paths it took count toward README.md's limit on traced paths.
6. An amount is never silently wrapped or cut off. It's exact, rounded as the formula says, or a fault. Adjustments that leave a figure outside 64 bits refuse their filing.
7. A trial returns the changes that its filing would, and is refused just when that would be.
8. A trial or a refusal leaves every figure and total as it was. A trial also leaves where each fault began and the number of calls held, and later operations give the same answers, and add, rerun and drop the same numbers of calls, as if there had been no trial. The exception is a later refusal, which may name another call on a cycle, give another of its reasons, or do more or less work. The same operations are still refused.
9. A filing with adjustments reports the same changes, and reruns the same calls, as one that sets the values that they come to.

## Other rules
- An empty filing is accepted. An entry for a figure that doesn't exist is refused even if it's an adjustment by 0.
- An operation may come to exactly `max_new_calls` and `max_new_reads`. Each starts from 0, and putting things back never counts. Either limit can be set at any time, even to 0 or to less than the machine holds.
- Where an operation has a cycle and passes a limit, or passes both limits, any one of those refusals may be given. One for a cycle names a call on it, which needn't be the first that a fresh calculation would come back to.
- Changing a limit leaves `work()` giving the operation before, and so does a refusal as `Unknown` or `OutOfRange`.
- `work()` after a trial or a runaway counts the attempt and its undoing together, so a call may be rerun twice.
- `work()` counts running only a call's trace, or only the term of a sum that changed, as its one rerun. Seeing whether a stale call still gets as far as one of its reads counts as checking its record. Moving callers up and tidying count as `reordered`.
- A sum's own calls are named like `tax.sum@57(0, 8)`, which `fault_origin` and a refusal may show. That's the formula, the byte offset of the sum's index in the source, and the part of the range, followed by any locals that the term uses.
- A sum of 2^63 terms or more is an overflow, whatever its terms are.
- A parameter, a `let` or a sum's index can't hide a figure or another local. The exception is that a sum may repeat the name of a local from outside it, if its term never reads that name.
- The error for a misplaced `not` gives the line and column of that `not`, and says to put it in parentheses.
- Comparisons don't chain, so `0 <= x < 9` is refused.
- An expression can nest 200 deep, and a formula's whole body is the first of those levels. Runs of operators, `let`s and `else if`s don't count as nesting.
- A program can declare up to 2^31 figures. The error for more points at the name of the first declaration, in the order written, that takes the count past that.
