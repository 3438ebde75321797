# Notes

## Open questions
None.

## Rules that always hold
1. Proportions that differ only in scale are equal, and reduce to the same smallest whole numbers.
2. Only measured amounts and the parts of a split are ever rounded, and no answer overflows, however long the chain.
3. What's joined keeps the ratios of every statement that went into it, and says nothing about things that no statements link.
4. Joining gives the same proportions in any order, of the statements or of the keys in each, and statements that contradict each other are refused in any order.
5. A statement is refused only with a loop of statements that really disagree, no shorter loop would do, and a refusal changes nothing.
6. A whole-number batch never uses more than is available, no larger batch would fit, and what's used and what's left add up to the supplies.
7. A program that imports the package can be released, whatever its keys are, without proving any of the package's claims unless it asks for proofs of its own.
8. A measured batch uses whole steps, never more than is available, with every error within the tolerance. No larger one qualifies, and what's used and what's left add up to the supplies.
9. A split's parts add up to exactly the total, and each is less than one step from its exact share.
10. Once a thing has been renamed to a different name, no statement or group has the old one.
11. Renaming a thing to an unused name, and then back, leaves every answer as it was.
12. Each place in a refusal is that of the very statement that it quotes, and statements that share a label in one report can be told apart.
13. A long chain joins in a few times what it takes in order, at most, whatever order its links come in. So does a rename that splices it.

## Other rules
- A term can't be zero, since it couldn't be inverted, and nothing could chain through it.
- Compounding refuses a key that only one side has, and names it, since guessing 1 for the other side would hide a misspelling.
- A whole-number batch has a whole number of each thing, so it's a whole multiple of the smallest whole numbers: 6 : 2 is made in lots of 3 and 1. Its supplies are whole numbers too, in the unit that the proportion is meant in.
- The package needn't work in a program that says `must not panic`.
- A proportion may have just one term. Joining it only puts its key in a group of its own.
- A supply that isn't listed counts as 0, and one that the proportion doesn't use is all left over. `left_over` has just the keys that the supplies had, in their order. `used` and `limited_by` are in the proportion's order.
- Keys keep the order that they were first given in. `among` uses the order of its own list, ignores a repeat there, and refuses an empty list.
- A statement that only repeats what's known is accepted and kept, and may appear in a later loop.
- It's always the later statement that's refused, so which one that is depends on the order. In `a.joined(b)`, b's statements come after a's, and a loop may run through both.
- A contradiction's chain runs in the order that the refused statement names its two keys.
- `Network.of` labels its statements "statement 1", "statement 2" and so on. Labels needn't be unique.
- A rename puts the new name in the old one's place in each statement, with the same term. The statements keep their labels and their order. Groups and their keys are listed by first mention as the statements now read, and later reports quote them that way. The old name isn't an alias, and may be used again.
- Renaming is refused if the two names are already linked in a ratio other than 1 : 1, even within one statement. The report has a shortest chain of the statements as they read before the rename.
- Renaming a thing that no statement mentions is refused, even to its own name. The failure names it, and nothing changes. Otherwise, renaming a thing to its own name is accepted and changes nothing.
- `Fraction(n, d)` panics unless n is 0 or more and d is positive. `Fraction.parse` returns none instead, and also for a number of more than 5,000 digits, unless it's given a higher limit.
- A measured amount is the nearest whole number of a thing's steps, with halfway going up. It may be 0, and the measured amounts needn't add up to a total that was asked for. Its error is its distance from the exact amount, divided by the exact amount, or 0 if that is 0.
- Each thing in the proportion needs a step above 0, and a refusal names the first that has none, in the proportion's order. Other steps are ignored, even if they're 0.
- A measured batch is the largest whose exact amounts are within the whole steps of each supply, and whose errors are within the tolerance. It may be all 0. Its scarcest things are those whose whole steps of supply, divided by their term, are least.
- A tolerance is 0, or else at least 1/10,000 and below 1. Thirty things with everyday terms and steps take about a second at most, at any such tolerance and with any supplies.
- A split rounds each share down to whole steps, and gives the remaining steps, one each, to the things that lost most. On a tie, the one listed first wins. Its total has to be a whole number of steps, and may be 0.
- If a call has several faults, a missing or zero step is the one that's reported. So splitting 0 in steps of 0 is refused too.
- A decimal is exact, with a digit before any point, no trailing zeros after it, and no point if it's whole. A fraction with no finite decimal gives none.
