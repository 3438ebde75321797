import big { Nat }
import proportions { Fraction, Network, Proportion }
import random
import ./notation { number }
import ./refusals { refusal_to_add }

// Joins 0 : 1, 1 : 2 and so on up to `length`, in a random order.
fn shuffled_chain(length: Int, terms_at: fn(Int) -> (Int, Int)) -> Network<Int> {
  var links = List<Proportion<Int>>(), rng = random.new(1)
  for at in 0..length {
    (left, right) = terms_at(at)
    links.push(Proportion([(at, left), (at + 1, right)]))
  }

  rng.shuffle(edit links)
  Network.of(links)
}

test "a chain stays exact far beyond an Int" {
  network = shuffled_chain(500, _ => (2, 3))
  group = network.group_of(0) else panic("0 is in the chain")
  expect group.terms[0] == Nat.from_u64(2).pow(500) and group.terms[500] == Nat.from_u64(3).pow(500)
  expect group.among([250, 251]) == Proportion([(250, 2), (251, 3)])
  expect group.scaled(499, Fraction(1))[500] == Fraction(3, 2)
}

test "a loop may run through 50,000 statements" {
  network = shuffled_chain(50_000, at => (at % 12 + 1, (at + 1) % 12 + 1))
  expect network.groups().map(group => group.terms.size) == [50_001]

  found = refusal_to_add(network, "the last", Proportion([(0, 1), (50_000, 10)]))
  expect found.chain.size == 50_000 and found.implied == Fraction(1, 9)
}

test "a rename may close a loop of 50,000 statements" {
  var network = shuffled_chain(50_000, at => (at % 10 + 1, (at + 1) % 10 + 1))
  network.rename(50_000, to: 0)
  expect network.groups().map(group => group.terms.size) == [50_000]
  expect network.statements.size == 50_000 and network.ratio(49_999, per: 0) == Fraction(10)
}

test "one wrong term among 10,000 is traced to a single statement" {
  network = shuffled_chain(9_999, _ => (1, 1))
  wrong = Proportion(List.filled_by(10_000, key => (key, if key == 9_999 { 2 } else { 1 })))
  found = refusal_to_add(network, "the table", wrong)
  expect found.chain.map(link => (link.from, link.to)) == [(9_998, 9_999)]
  expect found.refused.ratio == Fraction(1, 2) and found.implied == Fraction(1)
}

// With a few thousand steps of each thing, most sizes are too far from a step for some thing, and
// the search is at its longest. test/speed.sh times these cases.
test "thirty things stay within any tolerance, with any supplies" {
  digits = Nat.from_u64(7).pow(1_000)
  tolerance = number(each<Text>("0", "0.0001", "0.00015", "0.5", "0.9999", "0.00010{digits}"))
  supply = number(each<Text>("100", "150", "200", "{digits}/3"))

  terms = List.filled_by(30, key => (key, Fraction(10_007 + 37 * key * key % 1_000, 100)))
  supplies = Map.of(terms, term => (term.0, supply))
  steps = Map.of(terms, term => (term.0, Fraction(1, 20)))
  batch = Proportion.of_fractions(terms).largest_measured_batch(supplies, steps, tolerance)
  for _, thing in batch.measure {
    error = thing.error.numerator.mul(tolerance.denominator)
    expect error.compare(tolerance.numerator.mul(thing.error.denominator)) <= 0
  }
}
