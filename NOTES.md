# Notes

## Open questions
SPEC.md leaves these open. Each is decided as it says here, until the owner says otherwise.
- **May a term be zero?** No. It couldn't be inverted, and nothing could chain through it.
- **What does compounding do with a key that only one side has?** It refuses, and names the key, since guessing 1 for the other side would hide a misspelling.
- **Is a whole-number batch a whole number of each thing?** Yes. So it's a whole multiple of the smallest whole numbers: 6 : 2 is made in steps of 3 and 1. Supplies are whole numbers too, in the unit that the proportion is meant in.

## Rules that always hold
1. Proportions that differ only in scale are equal, and reduce to the same smallest whole numbers.
2. No answer is rounded or overflows, however long the chain.
3. What's joined keeps the ratios of every statement that went into it, and says nothing about things that no statements link.
4. Joining gives the same proportions in any order, and statements that contradict each other are refused in any order.
5. A statement is refused only with a loop of statements that really disagree, and a refusal changes nothing.
6. A batch never uses more than is available, no larger batch would fit, and what's used and what's left add up to the supplies.
