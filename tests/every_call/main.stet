// Makes every call with several kinds of key, and panics at a wrong answer.
//
// Generic code is only proved for the types that it's called with, so this has `stet prove` check
// the package's claims for these. test/importer.sh also releases it from a project of its own.

import proportions { Fraction, Network, Proportion }

type Metal = copper | tin | zinc
data Lot { supplier: Text, number: Int }

fn main() {
  lots = [1, 2, 3].map(number => Lot { supplier: "Ames", number })
  check_keys<Text>("sand", "cement", "gravel")
  check_keys<Metal>(:copper, :tin, :zinc)
  check_keys<Lot>(lots[0], lots[1], lots[2])
  check_keys<Int?>(none, 2, 3)
}

fn check_keys<K: Key + Copy + Owned>(a: K, b: K, c: K) {
  check_proportion(a, b, c) catch _ { panic("a valid call of a Proportion failed") }
  check_network(a, b, c) catch _ { panic("a valid call of a Network failed") }
  check_rename(a, b, c) catch _ { panic("a valid rename failed") }
}

fn check_proportion<K: Key + Copy + Owned>(a: K, b: K, c: K) {
  mix = Proportion<K>([(a, 6), (b, 2), (c, 10)])
  confirm([mix.to_ints().map(ints => ints.values())], "[some([3, 1, 5])]")
  confirm([mix.ratio(a, per: c)], "[some(3/5)]")
  confirm(mix.among([c, a]).terms.values(), "[5, 3]")
  confirm(mix.inverted().terms.values(), "[5, 15, 3]")
  confirm(mix.compounded(mix).terms.values(), "[9, 1, 25]")
  confirm(mix.scaled(a, Fraction(1)).values(), "[1, 1/3, 5/3]")
  confirm(mix.scaled_to_total(Fraction(1)).values(), "[1/3, 1/9, 5/9]")

  supplies = Map<K, Int>.of_pairs([(a, 10), (b, 10), (c, 11)])
  confirm(mix.largest_batch(supplies).left_over.values(), "[4, 8, 1]")

  steps = Map<K, Fraction>.of_pairs([(a, Fraction(2)), (b, Fraction(1, 2)), (c, Fraction(1))])
  confirm(mix.measured(a, Fraction(3), steps).map((_, each) => each.measured), "[4, 1, 5]")
  confirm(mix.measured_to_total(Fraction(9), steps).map((_, each) => each.error), "[1/3, 0, 0]")
  confirm(mix.split(Fraction(4), Fraction(1)).values(), "[1, 1, 2]")

  stock = Map<K, Fraction>.of_pairs([(a, Fraction(10)), (b, Fraction(10)), (c, Fraction(11))])
  batch = mix.largest_measured_batch(stock, steps, Fraction(1, 100))
  confirm(
    batch.left_over.values().map(left => left.to_decimal()),
    `[some("4"), some("8"), some("1")]`,
  )
}

fn check_network<K: Key + Copy + Owned>(a: K, b: K, c: K) {
  ours = Network.of([Proportion<K>([(a, 6), (b, 2)])])
  theirs = Network.of([Proportion<K>.of_fractions([(b, Fraction(1, 2)), (c, Fraction(5, 2))])])
  var both = ours.joined(theirs)
  confirm([both.ratio(a, per: c), ours.ratio(a, per: c)], "[some(3/5), none]")
  confirm([both.group_of(c).map(group => group.terms.values())], "[some([3, 1, 5])]")
  confirm(both.groups().map(group => group.terms.values()), "[[3, 1, 5]]")

  wrong = Proportion<K>([(a, 1), (c, 1)])
  both.add("the last", wrong) catch found {
    return confirm(found.chain.map(link => link.ratio), "[3, 1/5]")
  }

  panic("a contradiction was accepted")
}

fn check_rename<K: Key + Copy + Owned>(a: K, b: K, c: K) {
  var network = Network.of([Proportion<K>([(a, 6), (b, 2)])])
  network.rename(a, to: c)
  confirm([network.ratio(c, per: b), network.ratio(a, per: b)], "[some(3), none]")

  // Now a is unknown, and c is 3 times b.
  for from in [a, c] {
    network.rename(from, to: b) catch _ { continue }
    panic("a bad rename was accepted")
  }
}

fn confirm<T: Shown>(answer: T, expected: Str) {
  if "{answer}" != expected { panic("got {answer} in place of {expected}") }
}
