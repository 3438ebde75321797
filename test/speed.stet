// Times the measured batch on thirty things, in the cases that take its search longest.

import big { Nat }
import proportions { Fraction, Proportion }

// The aim is about a second. This leaves room for a slow or busy machine.
const time_limit = 3s

fn main() {
  vast = Fraction.of(Nat.from_u64(10).pow(4_000), Nat.from_u64(7)) else panic("7 isn't 0")
  supplies = [Fraction(100), Fraction(150), Fraction(200), vast]
  long_tolerance = "0.00010{Nat.from_u64(7).pow(1_000)}"
  for text in ["0", "0.0001", "0.00015", "0.5", "0.9999", long_tolerance[..]] {
    tolerance = Fraction.parse(text) else panic("{text} isn't a number")

    // With a few thousand steps of each thing, most sizes are too far from a step for some thing.
    for supply in supplies { time_batch(supply, tolerance) }
  }
}

fn time_batch(supply: Fraction, tolerance: Fraction) {
  terms = List.filled_by(30, key => (key, Fraction(10_007 + 37 * key * key % 1_000, 100)))
  supplies = Map.of(terms, term => (term.0, supply))
  steps = Map.of(terms, term => (term.0, Fraction(1, 20)))
  proportion = Proportion.of_fractions(terms)

  start = Clock.monotonic()
  _ = proportion.largest_measured_batch(supplies, steps, tolerance)
  taken = Clock.monotonic() - start
  Console.print("A batch took {taken}.")
  if taken > time_limit { panic("that is too slow") }
}
