# proportions

This is a Stet package for ratios with many named terms, such as cement : sand : gravel = 1 : 3 : 5.
It joins what different sources say through the terms that they share, reduces the result to whole
numbers, and shows which statements contradict each other. It can then scale a proportion, find the
largest batch that your supplies allow, or measure amounts out in steps, such as 5 g or a whole egg.
Its arithmetic is exact, on numbers of any size, and it only rounds to the steps that you give it.

Add it to your project with `stet add PATH_TO_THIS_FOLDER local/proportions`. A `Proportion` is one
ratio, and a `Network` joins any number of them. This program joins two, uses the result, and is
then given a third that disagrees.

```stet
import local/proportions { Fraction, Network, Proportion }

fn main() {
  var site = Network<Text>.new()
  site.add("the bag", Proportion<Text>([("sand", 3), ("cement", 1)]))
  site.add("the quarry", Proportion<Text>([("gravel", 10), ("sand", 6)]))

  mix = site.group_of("sand") else panic("both sources mention sand")
  Console.print("{mix}")
  Console.print("{mix.scaled("cement", Fraction(5, 2))["gravel"]} kg of gravel")

  batch = mix.largest_batch(Map.of_pairs([("cement", 10), ("sand", 20), ("gravel", 50)]))
  Console.print("{batch.used["sand"]} kg of sand used, and {batch.left_over["sand"]} left over")

  site.add("the foreman", Proportion<Text>([("gravel", 4), ("cement", 1)])) catch contradiction {
    Console.print("{contradiction}")
  }
}
```
```text
sand : cement : gravel = 3 : 1 : 5
25/2 kg of gravel
18 kg of sand used, and 2 left over
the foreman says gravel : cement = 4 : 1, but the quarry says gravel : sand = 5 : 3, and the bag says sand : cement = 3 : 1, which makes gravel : cement = 5 : 1
```
demo/main.stet is a longer example. Build it with `stet build demo/main.stet -o tmp/demo`.

## Proportion
A key can be any value that can be a Map's key and owns its data, such as a Text, a number, a case of
a variant or a record. For text, write `Proportion<Text>(…)`, or a literal may be taken for a Str.

| Call | What it gives |
|-|-|
| `Proportion(terms)` | A proportion from pairs of a key and an Int. It fails with `InvalidTerms` if there are none, a term isn't positive, or a key is repeated |
| `Proportion.of_fractions(terms)` | The same from Fractions, so that 1 : 1.5 : 3 becomes 2 : 3 : 6 |
| `terms`, `to_ints()` | The smallest whole numbers, as a Map to `big.Nat`, or to Int if they all fit |
| `a == b` | Whether they differ only in scale, or in the order of their keys |
| `ratio(key, per)` | How much of one thing there is for each 1 of another, or none |
| `among(keys)` | The proportion among some of the keys |
| `inverted()` | Each term's reciprocal, so that 3 : 4 : 5 becomes 20 : 15 : 12 |
| `compounded(other)` | The product, term by term. Both need the same keys |
| `scaled(key, amount)`, `scaled_to_total(total)` | The amount of each thing, as a Map to Fraction |
| `largest_batch(supplies)` | A `Batch`, with its `count`, what's `used`, what's `left_over`, and the keys that it's `limited_by`. It fails with `NegativeSupply` if a supply is below 0 |

`among`, `compounded` and `scaled` fail with `MissingTerm` if a key has no term.

## Fraction
A `Fraction` is an exact number that's 0 or more, and is always in lowest terms.

| Call | What it gives |
|-|-|
| `Fraction(3)`, `Fraction(3, 2)` | A Fraction from Ints. It panics if the first is negative or the second isn't positive |
| `Fraction.of(numerator, denominator)` | A Fraction from two `big.Nat`s, or none if the denominator is 0 |
| `Fraction.parse(text)` | The number in a text such as "1.5", "3/2" or "1 1/2", or none |
| `numerator`, `denominator` | Its two parts, each as a `big.Nat` |
| `is_zero()` | Whether it's 0 |
| `mul(other)`, `div(divisor)` | The product or the quotient. Dividing by 0 gives none |
| `reciprocal()` | 1 divided by it, or none if it's 0 |
| `to_int()` | The same number as an Int, or none if it isn't whole or doesn't fit |
| `to_float()` | The nearest float, or none if it's too large for one |
| `to_decimal()` | Its exact decimal, such as "16.875", or none if that would never end |

The fraction in a mixed number has to be above 0 and below 1, so "1 3/2" and "1 500/2" give none. A
space is never taken to separate thousands: "1 250/400" is read as 13/8, and not as 1250/400.

## Measuring in steps
Real things come in steps, such as a 25 kg bag of cement or a 10 kg bucket of sand. These calls round
a proportion's amounts to such steps. Their `steps` and `supplies` are Maps from a key to a Fraction.

```stet
import local/proportions { Fraction, Proportion }

fn main() {
  mix = Proportion<Text>([("cement", 1), ("sand", 3), ("gravel", 5)])
  steps = kilos([("cement", 25), ("sand", 10), ("gravel", 10)])

  for name, each in mix.measured("cement", Fraction(25), steps) {
    Console.print("{name}: {each.measured} kg for {each.exact}, with an error of {each.error}")
  }

  supplies = kilos([("cement", 200), ("sand", 400), ("gravel", 1_000)])
  batch = mix.largest_measured_batch(supplies, steps, tolerance: Fraction(1, 16))
  for name, each in batch.measure {
    Console.print("{name}: {each.measured} kg used, and {batch.left_over[name]} left over")
  }

  parts = mix.split(Fraction(200), step: Fraction(10))
  Console.print("200 kg splits into {parts.values()}")
}

fn kilos(amounts: [(Text, Int)]) -> Map<Text, Fraction> {
  Map.of(amounts, ((name, amount)) => (name, Fraction(amount)))
}
```
```text
cement: 25 kg for 25, with an error of 0
sand: 80 kg for 75, with an error of 1/15
gravel: 130 kg for 125, with an error of 1/25
cement: 125 kg used, and 75 left over
sand: 400 kg used, and 0 left over
gravel: 670 kg used, and 330 left over
200 kg splits into [20, 70, 110]
```

| A Proportion's call | What it gives |
|-|-|
| `measured(key, amount, steps)`, `measured_to_total(total, steps)` | The `Measure` of the amounts that scaling gives |
| `largest_measured_batch(supplies, steps, tolerance)` | A `MeasuredBatch`, with its `measure`, what's `left_over` of each supply, and the `scarcest` keys |
| `split(total, step)` | Each thing's part, as a Map to Fraction. The parts are whole steps, and add up to the total |

A `Measure` maps each key, in the proportion's order, to a `Measurement`. That has the `exact` amount,
the `measured` amount, which is the nearest whole number of steps with halfway going up, and the
`error`, which is their distance divided by the exact amount. A thing may come to 0, and the measured
amounts needn't add up to the total.

A measured batch is the largest in which no exact amount is above its usable supply, and no error is
above the tolerance. Only whole steps of a supply are usable, and one that isn't listed is 0. The
scarcest keys are those whose usable supply, divided by their term, is least. A tighter tolerance
may give a smaller batch. In the example above, a tolerance of 0 would use 100, 300 and 500.

**A measured batch can be smaller than one that could really be made, and can even be empty.** That's
because the *exact* amounts have to fit the supplies, though only the measured ones are used.
- Take egg : flour = 1 : 100 in steps of 1, with one egg, 1,000 of flour and a tolerance of 1/10. The
  batch uses 100 of flour, though that tolerance would let the egg stretch to 111.
- Take a : b = 10 : 11 in steps of 1, with 1 of each and a tolerance of 1/20. The batch has 0 of each,
  though 1 of each would be within that tolerance.

A split rounds each share down, and gives the remaining steps to the things that lost most, or on a
tie, to the one listed first. So 100 by 1 : 1 : 1 in steps of 0.01 is 33.34, 33.33 and 33.33.

| Failure | When |
|-|-|
| `InvalidStep`, which is `:missing(key)` or `:zero(key)` | A thing in the proportion has no step above 0. It names the first, in the proportion's order. Other steps are ignored, even if they're 0 |
| `MissingTerm` | `measured` is given an amount for a key with no term |
| `InvalidTolerance` | The tolerance is neither 0, nor at least 1/10,000 and below 1 |
| `InvalidSplit`, which is `:zero_step` or `:uneven_total` | A split's step is 0, or its total isn't a whole number of steps |

To catch a failure that holds a key by its type, first name it for your keys, as in
`type NoTerm = MissingTerm<Text>`, and then write `catch NoTerm(missing) { … }`.

## Network
| Call | What it does |
|-|-|
| `Network.new()`, `Network.of(proportions)` | Starts with nothing, or joins a list |
| `add(source, proportion)` | Joins one more statement. `source` is its label in reports |
| `joined(other)` | Returns a network with the statements of both |
| `rename(from, to)` | Gives a thing another name in every statement |
| `groups()`, `group_of(key)` | Returns one Proportion for each group of linked keys, or for this key's group |
| `ratio(key, per)` | Returns a Fraction, or none if nothing links the two |
| `statements` | Lists what was accepted |

`of`, `add` and `joined` fail with a `Contradiction`, which holds a shortest loop. `refused` is what
the new statement says about two keys, `chain` is the accepted statements that also lead from one to
the other, and `implied` is the ratio that they give. `refused` and each step of `chain` is a `Link`,
with a `statement`, its `place`, `from`, `to` and `ratio`.

Places count from 1, in the order of `statements`. In `a.joined(b)`, b's statements follow a's. A
refused statement has the place that it would have taken. If statements in one printed report share
a label, each of those has its place after it, as in "the bag (no. 3) says sand : cement = 4 : 1, but
the bag (no. 1) says sand : cement = 3 : 1". A `Link` that's printed alone never shows its place.

### Renaming
`site.rename("grit", to: "sand")` puts sand in grit's place in each statement, with the same term. The
statements keep their labels and their order, and the network answers as if they had always read that
way. So grit is unknown afterwards, and may be used for something else. Renaming a thing to its own
name changes nothing.

If the new name is already in use, the two become one thing, and their groups are joined. A statement
that gave both the same term keeps it once, where the earlier of the two stood.

**Such a merge loses something, and the call doesn't say that it happened.**
- The terms aren't added. In sand : grit : cement = 1 : 1 : 1, renaming grit to sand gives
  sand : cement = 1 : 1, so cement goes from a third of the mix to half.
- Renaming back doesn't undo it. That renames the one merged thing, wherever either name stood.
- To tell beforehand, ask for the new name's ratio to itself. `site.ratio("sand", per: "sand")` is
  none exactly when no statement mentions sand, and it's quicker than `group_of`.

| Failure | When |
|-|-|
| `UnknownKey`, with its `key` | No statement mentions the old name |
| `Contradiction` | The two names are already linked, in a ratio other than 1 : 1 |

A failure changes nothing. The contradiction's refused statement is old : new = 1 : 1, as in "the
rename says cement : sand = 1 : 1, but the bag says cement : sand = 1 : 3". Its place comes after all
the statements.

## Limits
The times here are rough, and depend on the machine.
- Joining 200,000 statements takes up to two seconds, if the ratios between their keys stay small.
- The order of the statements affects the time. A long chain usually joins in at most a few times what
  it takes in order, but a very long chain of small ratios loses more. One of 200,000 links takes
  0.3 s in order, and 1.8 s shuffled.
- A rename joins all the statements again. So it takes about as long as that did, and holds two
  networks in memory until it's done.
- If the ratios keep growing along a chain, memory grows with the square of its length, and time at
  least as fast. The table below has figures for three such chains.
- A refusal may read every statement in the groups that it touches. One about a key that 200,000
  statements mention takes about 6 ms.
- A measured batch of thirty things takes up to about 0.15 s, with everyday terms and steps. Its
  search is longest at a tolerance of 1/10,000, with a few thousand steps of each thing.
- A program that says `must not panic` can't be released with this package, since Stet doesn't use a
  package's claims to prove its guards there. `must only panic explicitly` works, and so does
  `claim never panics except ["deep recursion"]`.

### Very long terms
A group's terms are its smallest *whole* numbers, so they have to clear every denominator in it at
once. They get very long if many of its ratios have different prime factors, even where each ratio is
short, or if ratios multiply up along a chain. Joining never works those terms out, but `groups()` and
`group_of` do, and hold one for each key. Scaling then reduces a fraction of that length for each key,
which can take far longer still.

| The group | Digits in a term | Joining | Listing | Scaling |
|-|-|-|-|-|
| 100,000 prices, each a random 1.00 to 999.99 dollars | 34,000 | 0.2 s | 50 s and 2.9 GB | 4 s, by the dollar |
| A chain of 4,000 random six-digit ratios | 11,000 | 0.1 s | 1 s | About a minute |
| A chain of 10,000 daily price ratios | 45,000 | 0.3 s | 15 s and 750 MB | Over four minutes |
| A chain of 40,000 links of 2 : 3 | Up to 19,000 | 0.5 s | 3 s and 1.1 GB | Over four minutes |

To get one ratio without paying for that, ask the network, as in `network.ratio(key, per)`, and not
its group. That takes microseconds in the price list, and up to about 0.2 s between the ends of those
chains. For one scaled amount, multiply that ratio by the amount of `per`, with `mul`.

## What's proved
### Proportions
- A proportion holds the smallest whole numbers in the ratios that it was given. Two are equal exactly
  when they differ only in scale, or in the order of their keys.
- `ratio`, `among`, `inverted`, `compounded` and both kinds of scaling give the exact answer. They
  refuse only a key with no term, or an empty list of keys.
- A new proportion has its keys in the order given. Inverting, compounding, scaling, measuring,
  splitting, `to_ints` and a batch's `used` keep that order.
- `to_ints` and `to_int` are exact, and give none only for a number that no Int equals.
- A `MissingTerm` or a `NegativeSupply` names a key that really is missing or negative, and an
  `InvalidTerms` names a fault that the terms really have.

### Joining
- A network's `ratio` and `group_of` agree with every statement that it accepted, and never relate
  two keys that no chain of statements links.
- Each key that a statement mentions is in exactly one of `groups()`, which equals its `group_of`.
  No other key is in any.
- Those answers are equal in whatever order the statements came, and whichever way round each one's
  keys were written. Only the order in which groups and keys are listed may differ.
- A statement is refused exactly when it contradicts the earlier ones, so statements that disagree
  are refused whatever order they come in. A refusal changes nothing.
- The loop in a `Contradiction` is real. Each link of its chain quotes a statement that was accepted
  earlier, the chain leads from one of the two disputed keys to the other, and its ratios multiply
  out to `implied`, which isn't what the refused statement says.
- Each link's `place` is that of the very statement that it quotes, and the refused statement's is the
  one that it would have taken. That holds for `of`, `joined` and `rename` too.
- That loop is a shortest one. No chain of fewer statements contradicts the refused statement, between
  any two of its keys.

### Renames
- A rename keeps the statements' labels, order and terms, with the new name in the old one's place.
  After a rename to a different name, no statement or group has the old one, and it has no ratio.
- A thing can always be renamed to an unused name and back. The statements are then exactly as they
  were, and each `ratio` and `group_of` is equal to what it was.
- A rename is refused in just two cases. If no statement mentions the old name, the failure names it.
  If the two names are linked in a ratio other than 1 : 1, the failure is a `Contradiction`.
- A refused rename changes nothing, and nor does renaming a thing to its own name.

### Batches, measures and splits
- A whole-number batch is in proportion, never uses more than is available, and couldn't be larger.
  `limited_by` has just the things that there's too little of to raise `count` by one.
- A measure has the exact amounts that scaling gives, each one's nearest whole number of steps, and
  its true error.
- A measured batch is such a measure, never uses more than is available, and has every error within
  the tolerance. `scarcest` has just the keys whose usable supply, divided by their term, is least.
- It's the largest such batch whose *exact* amounts fit the usable supplies. A larger one may still
  fit once it's rounded.
- In both kinds of batch, what's used and what's left add up to the supplies, and `left_over` is in
  the order of the supplies.
- A split's parts are whole steps, and add up to exactly the total. Each is less than one step from
  its exact share. Those that are rounded up are those that would have lost most, or on a tie, are
  listed first.
- Measuring and splitting refuse just the cases in their table of failures, and report a fault that's
  really there. An `InvalidStep` names the first thing that has no step above 0.

### Every call
- No call loops forever or panics, except that `Fraction(n, d)` panics if n is negative or d isn't
  positive. That covers the guards and loops that `stet add` counts as unproved.

### Where the proofs stop
- They take the claims of `big` and of Stet's standard library as given. The proof about renaming a
  thing and renaming it back also assumes that two Maps are the same if they have the same entries in
  the same order.
- They're made for particular kinds of key. What each call answers is proved for Texts, a variant, a
  record and optional Ints. The rest is proved for Int keys: the rules that span several calls, such
  as joining in any order, and that nothing panics or loops forever. If a claim on your own code
  relies on these proofs, Stet makes them again for your keys.
- They say nothing about speed, and don't rule out running out of memory or stack.

## What's only tested
No proof covers these, so they rest on tests alone.
- `groups()`, the keys in a group, `among`, `limited_by` and `scarcest` come in the right order, and a
  chain runs the right way round.
- `Network.of` gives the right labels, and a refused rename has the label "the rename".
- Renaming a thing to an unused name and back also restores the order of groups and their keys, and
  the wording of later reports.
- A renamed statement that had both names has its keys in the right order.
- A bad step is reported ahead of a missing term or a bad tolerance.
- A measured batch in steps of 1, at a tolerance of 0, is the whole-number batch.
- A measured batch is quick, and so is joining or splicing a long chain in any order. test/timing.sh
  times them.
- The rest of a loop's statements agree once any one is left out. That follows from the loop being a
  shortest one, but has no claim of its own.
- Everything prints as described, including which places a report shows. `Fraction.parse`, `to_float`
  and `to_decimal` give the right answers.
- A project that adds the package can be released, and both examples above print what they say.
  test/importer.sh tries that.
- A program that measures in steps and renames, and claims that it never panics, can be released.
  slow/importer_with_claim.sh tries that, with three kinds of key.

tests/model.tests also compares `add`, `of`, `joined` and `rename`, and their loops, with a slow model
that shares no code with Network. It draws up to 40 keys, with up to 12 terms in a statement.
Measured batches and splits have slow models too, in tests/measured_model.tests and tests/split.tests.
`stet test --for 5m` tries new ones.

## Finding your way in the source
proportions.stet names the public types, and the code is in src/. A function's own claims stand at
its top. A file whose name ends in _laws.stet holds the lemmas behind its module's claims, and any
laws that span several calls. `stet prove` proves them all.

| To read about | Start in src/ with | Its laws are in |
|-|-|-|
| Exact numbers | fraction.stet, whole.stet | fraction.stet, divisibility.stet |
| One proportion | proportion.stet, terms.stet | The same files |
| Batches and splits | batch.stet, split.stet, apportion.stet | The same files |
| Measuring | measure.stet, rounding.stet, measured_batch.stet, sizing.stet | rounding_laws.stet, measured_batch_laws.stet, sizing_laws.stet |
| Joining and renaming | network.stet, statement.stet, renaming.stet | network_laws.stet, renaming_laws.stet |
| The ratios that a network knows | groups.stet, adding.stet, merging.stet, tree.stet | group_specs.stet, adding_laws.stet, merging_laws.stet |
| The loop behind a refusal | contradiction.stet, printing.stet, search.stet, tracing.stet | search_laws.stet, tracing_laws.stet |
| The algebra that joining and loops rest on | ratios.stet | The same file |

The tests are in four places.

| Where | What's there | What runs it |
|-|-|-|
| src/*.tests | Each tests the one module beside it, and can see its private names | `stet test` |
| tests/ | These use the package as a caller does. Their shared helpers are in notation.tests, recipes.tests, refusals.tests and sites.tests. The two folders hold programs for the scripts to build | `stet test` |
| test/ | These scripts check what only a built program shows: its speed, and that a project which imports the package can be released | `stet test --scripts` |
| slow/ | This script takes minutes, so nothing runs it for you. Run it after you change a proof | `sh slow/importer_with_claim.sh` |
