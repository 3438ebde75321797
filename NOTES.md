# Notes

## Open questions
SPEC.md leaves these open. Each is decided as it says here, until the owner says otherwise.
- **May a term be zero?** No. It couldn't be inverted, and nothing could chain through it.
- **What does compounding do with a key that only one side has?** It refuses, and names the key, since guessing 1 for the other side would hide a misspelling.
- **Is a whole-number batch a whole number of each thing?** Yes. So it's a whole multiple of the smallest whole numbers: 6 : 2 is made in steps of 3 and 1. Supplies are whole numbers too, in the unit that the proportion is meant in.
- **Should `Fraction.parse` take a mixed number whose fraction is 0, or 1 or more?** It does, so "1 3/2" is 5/2. But then, for someone who groups thousands with a space, "1 500/2" is silently 251 and not 750. Refusing those would catch most such text, though not "1 500/7000".
- **Must the package work in a program that says `must not panic`?** No, and README.md says what to write there instead. It would take rewriting about 50 lookups and sums so that they're safe without the claims, mostly with defaults that could hide a bug.

## Rules that always hold
1. Proportions that differ only in scale are equal, and reduce to the same smallest whole numbers.
2. No answer is rounded or overflows, however long the chain.
3. What's joined keeps the ratios of every statement that went into it, and says nothing about things that no statements link.
4. Joining gives the same proportions in any order, of the statements or of the keys in each, and statements that contradict each other are refused in any order.
5. A statement is refused only with a loop of statements that really disagree, no shorter loop would do, and a refusal changes nothing.
6. A batch never uses more than is available, no larger batch would fit, and what's used and what's left add up to the supplies.
7. A program that imports the package can be released, whatever its keys are, without proving any of the package's claims unless it asks for proofs of its own.

## Other rules
- A proportion may have just one term. Joining it only puts its key in a group of its own.
- A supply that isn't listed counts as 0, and one that the proportion doesn't use is all left over. `left_over` has just the keys that the supplies had, in their order. `used` and `limited_by` are in the proportion's order.
- Keys keep the order that they were first given in. `among` uses the order of its own list, ignores a repeat there, and refuses an empty list.
- A statement that only repeats what's known is accepted and kept, and may appear in a later loop.
- It's always the later statement that's refused, so which one that is depends on the order. In `a.joined(b)`, b's statements come after a's, and a loop may run through both.
- A contradiction's chain runs in the order that the refused statement names its two keys.
- `Network.of` labels its statements "statement 1", "statement 2" and so on. Labels needn't be unique.
- `Fraction(n, d)` panics unless n is 0 or more and d is positive. `Fraction.parse` returns none instead, and also for a number of more than 5,000 digits, unless it's given a higher limit.
