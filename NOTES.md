# Notes

## Open questions
None.

## Rules that always hold
1. Proportions that differ only in scale are equal, and reduce to the same smallest whole numbers.
2. Only measured amounts and the parts of a split are ever rounded, and no answer overflows, however long the chain.
3. What's joined keeps the ratios of every statement that went into it, and says nothing about things that no statements link.
4. Joining gives the same proportions in any order, of the statements or of the keys in each, and statements that contradict each other are refused in any order.
5. A statement is refused only with a loop of statements that really disagree, no shorter loop would do, and a refusal changes nothing.
6. Each place in a refusal is that of the very statement that it quotes, and statements that share a label in one report can be told apart.
7. Once a thing has been renamed to a different name, no statement or group has the old one. Renaming it to an unused name, and then back, restores every answer.
8. A batch never uses more than is available, no larger one qualifies, and what's used and what's left add up to the supplies. A measured batch qualifies only if it uses whole steps, every error is within the tolerance, and its exact amounts fit the usable supplies.
9. A split's parts add up to exactly the total, and each is less than one step from its exact share.
10. A long chain joins in a few times what it takes in order, at most, whatever order its links come in. So does a rename that splices it. The exception is a very long chain of small ratios, which is so quick in order that shuffling costs more than that: 200,000 links take 0.3 s in order, and 1.8 s shuffled.
11. A program that imports the package can be released, whatever its keys are, without proving any of the package's claims unless it asks for proofs of its own.

## Other rules
- A proportion may have just one term. Joining it only puts its key in a group of its own.
- `among` lists keys in the order of its own list, and ignores a repeat there. A network lists groups, and the keys in each, by their first mention. `limited_by` and `scarcest` are in the proportion's order.
- A whole-number batch is a whole multiple of the smallest whole numbers, so 6 : 2 is made in lots of 3 and 1. Its supplies are whole numbers too, in the unit that the proportion is meant in, and one that isn't listed counts as 0.
- In both kinds of batch, `left_over` has just the keys that the supplies had, and a supply that the proportion doesn't use is all left over.
- A statement that only repeats what's known is accepted and kept, and may appear in a later loop.
- It's always the later statement that's refused, so which one that is depends on the order. In `a.joined(b)`, a loop may run through the statements of both.
- A contradiction's chain runs in the order that the refused statement names its two keys. A refused rename's chain is a shortest one too, and quotes the statements as they read before the rename.
- `Network.of` labels its statements "statement 1", "statement 2" and so on.
- Renaming a thing that no statement mentions is refused, even to its own name.
- `Fraction.parse` gives none for a number below 0 or a denominator of 0. It also does for a number of more than 5,000 digits, unless it's given a higher limit.
- A decimal is written with a digit before any point, no trailing zeros after it, and no point if it's whole.
- An exact amount of 0 is measured with an error of 0.
- A measured batch of thirty things with everyday terms and steps has to take about a second at most, at any tolerance and with any supplies.
- A split's total may be 0. A step of 0 is the fault that's reported whatever the total is, even 0.
