#!/bin/sh
# Times the measured batch in a built program, on thirty things, where its search is longest.
#
# The program is written to tmp/. If the project held one that never builds a Network, `stet prove`
# would leave the laws of Network unproved for it.
set -eu

mkdir -p tmp
cat > tmp/speed.stet <<'END'
import big { Nat }
import proportions { Fraction, Proportion }

// The aim is about a second. This leaves room for a slow or busy machine.
const time_limit = 3s

fn main() {
  digits = Nat.from_u64(7).pow(2_000)
  tolerances: List<Text> = ["0", "0.0001", "0.00015", "0.5", "0.9999", "0.00010{digits}"]
  supplies: List<Text> = ["100", "150", "200", "{digits}/3"]
  for tolerance in tolerances {
    for supply in supplies { time_batch(number(supply), number(tolerance)) }
  }
}

fn number(text: Str) -> Fraction { Fraction.parse(text) else panic("it isn't a number") }

fn time_batch(supply: Fraction, tolerance: Fraction) {
  terms = List.filled_by(30, key => (key, Fraction(10_007 + 37 * key * key % 1_000, 100)))
  supplies = Map.of(terms, term => (term.0, supply))
  steps = Map.of(terms, term => (term.0, Fraction(1, 20)))
  proportion = Proportion.of_fractions(terms)

  start = Clock.monotonic()
  _ = proportion.largest_measured_batch(supplies, steps, tolerance)
  taken = Clock.monotonic() - start
  Console.print("A batch took {taken}.")
  if taken > time_limit { panic("that's too slow") }
}
END

stet build tmp/speed.stet -o tmp/speed
tmp/speed
