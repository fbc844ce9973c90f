# Notes

## Open questions about the spec
None.

## Rules that must always hold
A filing is a list of entries that take effect as one. Each sets a figure, or is an adjustment, which adds an amount to it. Here and below, what's said of an amendment also holds for a filing as a whole.

1. Every amended total equals a fresh calculation from the final figures, to the smallest unit of money.
2. An amendment reports exactly the totals that changed, once each and in order of their numbers.
3. A call is rerun only if something that it read has changed, and then only once, however many entries reach it. So when a rerun call gives the same result, its callers aren't rerun on its account.
4. A branch that's no longer taken is never evaluated, and its inputs stop triggering work.
5. An amendment's time depends on the part affected, and a filing's or a trial's on that and its length. None depends on the size of the calculation, except that one may now and then tidy the machine, once detours have cost as much as that does.
6. An amount is never silently wrapped or cut off. It's exact, rounded as the formula says, or a fault. Adjustments that leave a figure outside 64 bits refuse their filing, and only its final value has to fit.
7. An amendment that's refused leaves every figure and total as it was.
8. Only a filing's final figures count. A fault, a cycle, a runaway or a figure out of range that would exist with only some of its entries in place has no effect.
9. A trial returns the changes that its filing would, and is refused just when that would be.
10. A trial leaves every figure, every total, where each fault began and the number of calls held as they were. Later operations give the same answers, and add, rerun and drop the same numbers of calls, as if there had been no trial. The exception is a later refusal, which may name another call on a cycle, give another of its reasons, or do more or less work. The same operations are still refused, and they still change nothing.
11. A filing with adjustments reports the same changes, and reruns the same calls, as one that sets the values that they come to.
12. A trial or a refusal doesn't leave later operations lastingly slower, except that the paths it took count toward the limit on traced paths. Undoing it goes back over just the calls that the attempt visited, so it costs about as much.

## Other rules
- A program can be given as bytecode, or as text in a small formula language that compiles to it.
- An overflow, a division by zero or an index outside its table makes that call's outcome a fault, and its callers stop there with the same fault. The amendment is accepted, since figures arrive one at a time and the next may put it right.
- An amendment that would make a call depend on itself, or start calls without end, is refused.
- The entries for one figure count in the order given. An adjustment adds its amount, which may be negative or 0, to what the earlier ones come to, or to the figure's present value if it's the first. An entry that sets a value replaces all that came before it.
- The order of entries for different figures changes no accepted result. A figure that ends as it began causes no reruns, and an empty filing is accepted.
- An entry for a figure that doesn't exist refuses the whole filing or trial, naming the first such entry, even if it's an adjustment by 0. That comes before any other refusal.
- Next comes `OutOfRange`, which names the first entry whose figure would end outside 64 bits. Neither of those two refusals calculates anything, so they leave `work()` as it was.
- One `watch`, amendment, filing or trial may add exactly `max_new_calls` calls, and those may make exactly `max_new_reads` reads. More is refused. Reads by calls that already existed don't count, and each operation starts from 0. Putting things back never counts.
- Either limit can be raised or lowered at any time, even to 0 or to less than the machine holds. That changes nothing else, not even `work()`. A refusal names the limit that's in force.
- Neither limit counts the values that unfinished calls hold, such as their arguments and `let`s, and there's no third limit.
- Where an operation has a cycle and passes a limit, or passes both limits, any one of those refusals may be given.
- A rerun needn't run the call's whole bytecode. Running only the steps that depend on what the call read, or only the term of a sum that changed, counts as its one rerun. Seeing whether a stale call still gets as far as one of its reads counts as checking its record.
- "The part affected" is, at most, the calls that depend on the figure, directly or through other calls, and the calls that a branch adds or drops. README.md says when less than that is visited. A search for a call's first use may also visit other calls, but only 8 for each read of an affected call, one for each marked call, and 256 more. That keeps rule 5, since none of those grows with the calculation.
- An amendment that changes no result may still visit all that depends on its figure, and so may one that changes only a few. Two kinds can do that each time. In one, a figure is read beneath a long chain of calls, and also has another reader. One chain is enough. In the other, a call keeps switching to calls that already exist and ran after it, as when two calls swap which reads which. That's only paid when the switch is kept, and never by a trial or a refusal. Calls aren't kept in the exact order that would rule those out, since every amendment would pay for it.
- Moving a branch can leave calls out of order, so that later operations make detours. When those have added up to about one check for each call, the operation that's ending tidies the machine, and later ones cost what they would on a new machine. Tidying runs no call, and `work()` counts it as `reordered`. A trial or a refusal can be the one that pays, but only if a kept operation has moved a branch since the machine was last in order.
- Small detours may last. An operation that moves a branch itself may make 64, and one more for each call that it adds, reruns or drops, before any count toward tidying. Nor does a climb of a few hundred callers count.
- A sum adds its terms in groups. It's an overflow if a group's subtotal doesn't fit in 64 bits, even if the whole sum would.
- A sum's own calls are named like `tax.sum@57(0, 8)`, which `fault_origin` and a refusal may show. That's the formula, the byte offset of the sum's index in the source, and the part of the range, followed by any locals that the term uses.
- A sum of 2^63 terms or more is an overflow, whatever its terms are.
- A parameter, a `let` or a sum's index can't hide a figure or another local. The exception is that a sum may repeat the name of a local from outside it, if its term never reads that name.
- A `not` that comes straight after an arithmetic operator, a comparison operator or a minus sign is refused. The error gives the line and column of that `not`, and says to put it in parentheses.
- The last part of an `if` or a `let` runs on as far as it can, so `if a then b else c + 1` only adds 1 to `c`.
- Comparisons don't chain, so `0 <= x < 9` is refused.
- An expression can nest 200 deep. Runs of operators, `let`s and `else if`s don't count as nesting.
- A program can declare up to 2^31 figures. The error for more points at the name of the first declaration, in the order written, that takes the count past that.
- A refusal for a cycle names one of the calls on it, which needn't be the first that a fresh calculation would come back to.
- A total stays watched for the life of its machine.
- `work()` after a trial or a refused amendment counts the attempt and its undoing together, so a call may be rerun twice.
