# Reviews

## 2027-01-08, after renaming was added
**No bug was found.**

### What was tried
All of it ran in separate projects that added the package, as a user's would.
- 120,000 random steps on networks, against a model written for this review. They added, joined and
  renamed, with terms of 2^70, one-term statements, repeated labels, non-ASCII names and a network
  joined to itself. The statements, the groups and their order matched after every step, and the
  printed loops, over 25,000 of them, were all real and shortest.
- 5,000 each of inverting, compounding, splits, batches and measured batches, against exact
  arithmetic. They had ties, missing supplies, the largest Int, and tolerances from 0 to 0.99.
- `Fraction.parse`, `to_decimal` and `to_float` on every text of up to six characters from `015./ -`,
  and on texts such as "½", "1,000" and "1e3".
- Releasing and running tests/every_call with eleven kinds of key, including tuples, lists, arrays and
  Chars, with and without `must only panic explicitly`. It also released with a claim that it never
  panics, for the nine kinds that were tried.
- 200,000 statements, about one key or in separate pairs, and one statement of 200,000 equal terms.
  Each join, rename, split or batch took about a second or less.

### For the owner to decide
None of these breaks SPEC.md, README.md or NOTES.md, but each could hurt a user.
1. **A measured batch can be smaller than one that could really be made, or even empty.** The exact
   amounts have to fit the supplies, though only the measured ones are used. Take egg : flour =
   1 : 100 in steps of 1, with 1 egg, 1,000 of flour and a tolerance of 1/10. It gives 1 egg and 100
   of flour, but 1 egg and 111 would fit too, with an error of 11/111. And a : b = 10 : 11 in steps of
   1, with 1 of each and a tolerance of 1/20, gives nothing, where 1 of each would do.
2. **A rename to a name that's in use merges the two things, and can't be undone.** The ticket asks
   for the merge, but the call doesn't say that one happened. At the ticket's site, renaming grit to
   sand and back leaves the bag saying grit : cement = 3 : 1. In sand : grit : cement = 1 : 1 : 1,
   renaming grit to sand gives sand : cement = 1 : 1, so cement goes from a third of a total to half.
3. **A space between thousands can be misread.** `Fraction.parse("1 500/2")` gives 251, and not 750
   or none.
4. **Scaling is slow when terms have thousands of digits,** which README.md's limits don't mention.
   A chain of 4,000 random six-digit ratios was joined and listed in about a second, but `scaled` on
   its group took 52 s. Inverting 3,000 random terms below 100,000 took 0.1 s, and `scaled_to_total`
   on the result took 9 s. Those ran four at a time, and are far larger than any recipe.
5. **A program that says `must not panic` can't be released** with the package, even if it only makes
   and prints one proportion.
