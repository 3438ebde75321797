// Shares out a total in whole steps, as with money.

part of proportion

pub type InvalidSplit = zero_step | uneven_total

pub InvalidSplit is Shown {
  fn text(self) -> Text {
    match self {
      :zero_step => "a total can't be split in steps of 0"
      :uneven_total => "the total isn't a whole number of steps"
    }
  }
}

// Returns each thing's part of the total. Each gets its exact share, rounded down to whole steps.
// The remaining steps go, one each, to the things that lost most by that, and on a tie, to the one
// that's listed first.
pub fn Proportion.split(self, total: Fraction, step: Fraction) -> Map<K, Fraction>
    fails InvalidSplit {
  steps = total.div(step) else fail :zero_step
  if steps.denominator != whole.one() { fail :uneven_total }

  counts = apportion.apportioned(steps.numerator, @terms.values())
  var parts = Map<K, Fraction>()
  for at, key in @terms.keys() { parts[key] = rounding.of_steps(counts[at], step) }
  parts
}
