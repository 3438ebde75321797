// The measured batches whose search is longest. With a few thousand steps of each of thirty things,
// most sizes are too far from a step for some thing. This times them, and tests/large.tests checks
// their answers.

import big { Nat }
import proportions { Fraction, MeasuredBatch, Proportion }
import ./stopwatch { time }

// The aim is about a second. This leaves room for a slow or busy machine.
const time_limit = 3s

pub fn check() {
  digits = Nat.from_u64(7).pow(2_000)
  for tolerance in tolerances(digits) {
    for supply in supplies(digits) {
      taken = time(() => { _ = batch_of(supply, tolerance) })
      Console.print("A batch took {taken}.")
      if taken > time_limit { panic("that's too slow") }
    }
  }
}

// The last tolerance and the last supply are long numbers, which have `digits` in them.
pub fn tolerances(digits: Nat) -> List<Fraction> {
  numbers("0 0.0001 0.00015 0.5 0.9999 0.00010{digits}")
}

pub fn supplies(digits: Nat) -> List<Fraction> { numbers("100 150 200 {digits}/3") }

// Returns the largest batch from the same supply of each thing.
pub fn batch_of(supply: Fraction, tolerance: Fraction) -> MeasuredBatch<Int> {
  terms = List.filled_by(30, key => (key, Fraction(10_007 + 37 * key * key % 1_000, 100)))
  stock = Map.of(terms, term => (term.0, supply))
  steps = Map.of(terms, term => (term.0, Fraction(1, 20)))
  Proportion.of_fractions(terms).largest_measured_batch(stock, steps, tolerance)
}

fn numbers(text: Str) -> List<Fraction> {
  text.words().map(word => Fraction.parse(word) else panic("{word} isn't a number"))
}
