// Compares the measured batch with a slow model, which tries every size on a fine grid.

import proportions { Fraction, Proportion }
import random

// Steps and supplies are in halves.
data Thing { term: Int, step: Int, supply: Int }
data Tolerance { top: Int, bottom: Int }

fn Thing.usable(self) -> Int { @supply - @supply % @step }

// Returns the multiple of `step` that's nearest to `exact`, with halfway going up.
fn nearest_multiple(exact: Int, step: Int) -> Int {
  above = exact % step
  if above < step - above { exact - above } else { exact - above + step }
}

// At a size, a thing's exact amount is size * term / grid halves.
fn Thing.allows(self, size: Int, grid: Int, tolerance: Tolerance) -> Bool {
  exact = size * @term
  distance = (nearest_multiple(exact, @step * grid) - exact).abs()
  exact <= @usable() * grid and distance * tolerance.bottom <= tolerance.top * exact
}

fn compare_with_model(things: [Thing], tolerance: Tolerance) {
  // The grid has every size at which a supply runs out, or a growing error reaches the tolerance.
  grid = 60 * (tolerance.bottom - tolerance.top)
  var size = things.map(thing => thing.supply * grid / thing.term).min() else panic("it's empty")
  while not things.all(thing => thing.allows(size, grid, tolerance)) { size -= 1 }

  // The keys count down, so that the proportion's order isn't their own.
  keyed = List.filled_by(things.size, at => (-at, things[at]))
  batch = Proportion(keyed.map(((key, thing)) => (key, thing.term))).largest_measured_batch(
    Map.of(keyed.reversed(), ((key, thing)) => (key, Fraction(thing.supply, 2))),
    Map.of(keyed.reversed(), ((key, thing)) => (key, Fraction(thing.step, 2))),
    Fraction(tolerance.top, tolerance.bottom),
  )

  for (key, thing) in keyed {
    exact = size * thing.term
    measured = nearest_multiple(exact, thing.step * grid)
    expect batch.measure[key].exact == Fraction(exact, 2 * grid)
    expect batch.measure[key].measured == Fraction(measured, 2 * grid)
    expect batch.measure[key].error == Fraction((measured - exact).abs(), max(exact, 1))
    expect batch.left_over[key] == Fraction(thing.supply * grid - measured, 2 * grid)
  }

  scarcest = keyed.filter(((_, thing)) => {
    things.all(other => thing.usable() * other.term <= other.usable() * thing.term)
  })

  expect batch.scarcest == scarcest.map(pair => pair.0)
}

test "the measured batch matches a search of every size" (seed: u64) {
  var rng = random.new(seed), things = List<Thing>()
  for _ in 0..=rng.below(5) {
    things.push(Thing { term: rng.below(6) + 1, step: rng.below(7) + 1, supply: rng.below(80) })
  }

  // Tight tolerances have the most sizes to pass over, and loose ones round the furthest.
  bottom = rng.below(40) + 2
  for top in [0, 1, rng.below(bottom)] { compare_with_model(things, Tolerance { top, bottom }) }
}
