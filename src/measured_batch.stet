// How much can be measured out in steps from the supplies on hand.

part of proportion

pub data MeasuredBatch<K: Key + Copy + Owned> {
  // Its measured amounts are what's used.
  measure: Measure<K>,
  // What remains of each supply, including those that the proportion has no use for.
  left_over: Map<K, Fraction>,
  // The keys whose usable supply, divided by their term, is least. There's always at least one.
  scarcest: List<K>,
}

pub data InvalidTolerance { tolerance: Fraction }

pub InvalidTolerance is Shown {
  fn text(self) -> Text {
    "the tolerance is {@tolerance}, but has to be 0, or else at least 1/10000 and below 1"
  }
}

// Returns the largest batch in which no exact amount is above its usable supply, and no error is
// above the tolerance. Only whole steps of a supply are usable, and if the supplies don't list a
// key, there's none of it.
pub fn Proportion.largest_measured_batch(
  self,
  supplies: Map<K, Fraction>,
  steps: Map<K, Fraction>,
  tolerance: Fraction,
) -> MeasuredBatch<K> fails InvalidStep<K> | InvalidTolerance {
  @check_steps(steps)
  if not is_allowed(tolerance) { fail InvalidTolerance { tolerance } }

  // How many steps each thing takes at a scale of 1, and the scale at which it runs out.
  rates = @terms.map((key, term) => rate_of(term, steps[key]))
  limits = @terms.map((key, term) => limit_of(term, steps[key], supplies.get(key) else Fraction(0)))
  limit = fraction.least(limits)

  scale = sizing.largest_scale(rates, limit, tolerance)
  measure = measure_of(@shares(scale, whole.one()), steps)

  var scarcest = List<K>()
  for at, key in @terms.keys() {
    if limits[at] == limit { scarcest.push(key) }
  }

  MeasuredBatch { left_over: left_after(supplies, measure), measure, scarcest }
}

fn is_allowed(tolerance: Fraction) -> Bool {
  tolerance.is_zero()
    or (not tolerance.is_below(Fraction(1, 10_000)) and tolerance.is_below(Fraction(1)))
}

fn rate_of(term: Nat, step: Fraction) -> Fraction {
  proved require step.top() > 0

  fraction.reduced(term.mul(step.denominator), step.numerator)
}

fn limit_of(term: Nat, step: Fraction, supply: Fraction) -> Fraction {
  proved require term.value() > 0, step.top() > 0

  rounding.rounded_down(supply, step).mul(fraction.one_over(term))
}

fn left_after<K: Key + Copy + Owned>(
  supplies: Map<K, Fraction>,
  measure: Measure<K>,
) -> Map<K, Fraction> {
  var left = Map<K, Fraction>()
  for key, supply in supplies {
    left[key] = if measure.get(key) is some(used) { supply.minus(used.measured) } else { supply }
  }

  left
}
