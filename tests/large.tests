import big { Nat }
import proportions { Fraction, Network, Proportion }
import ./refusals { refusal_to_add }
import ./timing/chains { arranged, chain_of }
import ./timing/thirty_things { batch_of, supplies, tolerances }

// Joins 0 : 1, 1 : 2 and so on up to `length`, in a random order.
fn shuffled_chain(length: Int, ratio_at: fn(Int) -> Fraction) -> Network<Int> {
  Network.of(arranged(chain_of(length, ratio_at), :shuffled))
}

test "a chain stays exact far beyond an Int" {
  network = shuffled_chain(500, _ => Fraction(2, 3))
  group = network.group_of(0) else panic("0 is in the chain")
  expect group.terms[0] == Nat.from_u64(2).pow(500) and group.terms[500] == Nat.from_u64(3).pow(500)
  expect group.among([250, 251]) == Proportion([(250, 2), (251, 3)])
  expect group.scaled(499, Fraction(1))[500] == Fraction(3, 2)
}

test "a loop may run through 50,000 statements" {
  network = shuffled_chain(50_000, at => Fraction(at % 12 + 1, (at + 1) % 12 + 1))
  expect network.groups().map(group => group.terms.size) == [50_001]

  found = refusal_to_add(network, "the last", Proportion([(0, 1), (50_000, 10)]))
  expect found.chain.size == 50_000 and found.implied == Fraction(1, 9)
}

test "a rename may close a loop of 50,000 statements" {
  var network = shuffled_chain(50_000, at => Fraction(at % 10 + 1, (at + 1) % 10 + 1))
  network.rename(50_000, to: 0)
  expect network.groups().map(group => group.terms.size) == [50_000]
  expect network.statements.size == 50_000 and network.ratio(49_999, per: 0) == Fraction(10)
}

test "one wrong term among 10,000 is traced to a single statement" {
  network = shuffled_chain(9_999, _ => Fraction(1, 1))
  wrong = Proportion(List.filled_by(10_000, key => (key, if key == 9_999 { 2 } else { 1 })))
  found = refusal_to_add(network, "the table", wrong)
  expect found.chain.map(link => (link.from, link.to)) == [(9_998, 9_999)]
  expect found.refused.ratio == Fraction(1, 2) and found.implied == Fraction(1)
}

test "thirty things stay within any tolerance, with any supplies" {
  digits = Nat.from_u64(7).pow(1_000)
  tolerance = each(tolerances(digits))
  batch = batch_of(each(supplies(digits)), tolerance)
  for _, thing in batch.measure {
    error = thing.error.numerator.mul(tolerance.denominator)
    expect error.compare(tolerance.numerator.mul(thing.error.denominator)) <= 0
  }
}
