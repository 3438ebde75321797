# Reviews

## 2027-01-08, after renaming was added
**No bug was found.**

### What was tried
All of it ran in separate projects that added the package, as a user's would.
- 120,000 random steps on networks, against a model written for this review. They added, joined and
  renamed, with terms of 2^70, one-term statements, repeated labels, non-ASCII names and a network
  joined to itself. The statements, the groups and their order matched after every step, and the
  printed loops, over 25,000 of them, were all real and shortest.
- 5,000 each of inverting, compounding, splits, batches and measured batches, against exact
  arithmetic. They had ties, missing supplies, the largest Int, and tolerances from 0 to 0.99.
- `Fraction.parse`, `to_decimal` and `to_float` on every text of up to six characters from `015./ -`,
  and on texts such as "½", "1,000" and "1e3".
- Releasing and running tests/every_call with eleven kinds of key, including tuples, lists, arrays and
  Chars, with and without `must only panic explicitly`. It also released with a claim that it never
  panics, for the nine kinds that were tried.
- 200,000 statements, about one key or in separate pairs, and one statement of 200,000 equal terms.
  Each join, rename, split or batch took about a second or less.

### For the owner to decide
None of these breaks SPEC.md, README.md or NOTES.md, but each could hurt a user.
1. **A measured batch can be smaller than one that could really be made, or even empty.** The exact
   amounts have to fit the supplies, though only the measured ones are used. Take egg : flour =
   1 : 100 in steps of 1, with 1 egg, 1,000 of flour and a tolerance of 1/10. It gives 1 egg and 100
   of flour, but 1 egg and 111 would fit too, with an error of 11/111. And a : b = 10 : 11 in steps of
   1, with 1 of each and a tolerance of 1/20, gives nothing, where 1 of each would do.
2. **A rename to a name that's in use merges the two things, and can't be undone.** The ticket asks
   for the merge, but the call doesn't say that one happened. At the ticket's site, renaming grit to
   sand and back leaves the bag saying grit : cement = 3 : 1. In sand : grit : cement = 1 : 1 : 1,
   renaming grit to sand gives sand : cement = 1 : 1, so cement goes from a third of a total to half.
3. **A space between thousands can be misread.** `Fraction.parse("1 500/2")` gives 251, and not 750
   or none.
4. **Scaling is slow when terms have thousands of digits,** which README.md's limits don't mention.
   A chain of 4,000 random six-digit ratios was joined and listed in about a second, but `scaled` on
   its group took 52 s. Inverting 3,000 random terms below 100,000 took 0.1 s, and `scaled_to_total`
   on the result took 9 s. Those ran four at a time, and are far larger than any recipe.
5. **A program that says `must not panic` can't be released** with the package, even if it only makes
   and prints one proportion.

## 2027-01-08, a second look
**One bug was found, in speed.** No answer was wrong.

### Bug: linking two long chains takes minutes, where the same statements in order take a second
Number the links i = 0, 1, 2 and so on. Link i is `Proportion([(i, a), (i + 1, b)])`, and each is given
to `Network<Int>.add`, in a program made by `stet build`.
- *Daily prices* are 10,000 links, with a = 100,000 and b = 99,000 + i * i % 2,003. That's about forty
  years of trading days, each within about 1% of the day before.
- *README.md's chain* is its 40,000 links of 2 : 3.

The middle link is number m, which is 5,000 or 20,000. For the renames, it has the key -1 in place of
m, so that two sources use different names for the day on which their series meet.

| What was timed | Daily prices | README.md's chain |
|-|-|-|
| Adding all of the links in order | 1.3 s | 1.9 s |
| The one `add` of link m, after all the others | **227 s** | **89 s** |
| Adding all of the links in order, with -1 in link m | 0.7 s | 1.0 s |
| Then `rename(m, to: -1)` | **226 s** | **93 s** |
| Or else `rename(-1, to: m)` | 6.7 s | 5.4 s |

**The right answer** is a few seconds for each. README.md says that a rename "takes about as long" as
joining the statements did, and here it takes 90 to 340 times as long. It gives "about 12 s" for
joining and listing its chain, with no word about order, and SPEC.md says that joining works in any
order. Its warning about growing ratios doesn't explain this, since every row has the same ratios.

For daily prices, the last `add` takes 0.3 s with 1,000 links, 2.8 s with 2,000 and 31 s with 5,000.
A shuffled order is slow too: 65 s for 10,000 random links of that size, against 1.2 s in order. Up to
three of these ran at a time, on four cores. Alone, README.md's chain took 1.5 s in order, and 83 s for
its middle link.

### What else was tried
All of it ran in separate projects that added the package.
- The time to join and list chains, stars and trees, in order, reversed, shuffled, sorted as text, and
  by one `joined` for each statement.
- 20,381 inputs, in native, JavaScript and Wasm builds, which all agreed. Splits, both kinds of batch,
  `parse`, `to_int`, `to_decimal` and `to_float` also matched Python's exact fractions. They had terms
  near 2^32, 2^53, 2^64 and 2^128, floats that tie, underflow or overflow, and text with signs, tabs,
  underscores and Arabic digits.
- A search for the slowest measured batch of thirty things, at a tolerance of 1/10,000. The worst took
  0.08 s, or 0.5 s in JavaScript.
- Keys that are Decimals, Durations, trees, Nats, Fractions, ranged types or blank text, in a rename and
  its printed refusal. Networks as constants, and calls whose arguments are parts of the same network.
- Building a Fraction from its fields, and editing `terms` or `statements`. The compiler refuses each.
- Releasing a program whose own claims rest on those of `largest_batch` and `add`, and which claims
  never to panic while it parses and prints.

### For the owner to decide
1. **Listing a large group can take gigabytes, even with no chain in it.** A price list of 100,000
   things, each stated against the dollar at a random 1.00 to 999.99, was joined in 0.2 s. `groups()`
   then took 44 s and 2.8 GB, and for 20,000 things, 4 s and 280 MB. The smallest whole numbers really
   are that long, but README.md's limits only warn about chains.
2. **A refusal may not show which source is meant.** `Network.of` starts its labels at 1 each time. So
   joining two such networks can print "statement 1 says sand : cement = 4 : 1, but statement 1 says
   sand : cement = 3 : 1".
