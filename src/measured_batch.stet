// How much can be measured out in steps from the supplies on hand.

part of proportion

pub data MeasuredBatch<K: Key + Copy + Owned> {
  // Its measured amounts are what's used.
  measure: Measure<K>,
  // What remains of each supply, including those that the proportion has no use for.
  left_over: Map<K, Fraction>,
  // The keys whose usable supply, divided by their term, is least. There's always at least one.
  scarcest: List<K>,
}

pub data InvalidTolerance { tolerance: Fraction }

pub InvalidTolerance is Shown {
  fn text(self) -> Text {
    "the tolerance is {@tolerance}, but has to be 0, or else at least 1/10000 and below 1"
  }
}

// Returns the largest batch in which no exact amount is above its usable supply, and no error is
// above the tolerance. Only whole steps of a supply are usable, and if the supplies don't list a
// key, there's none of it.
pub fn Proportion.largest_measured_batch(
  self,
  supplies: Map<K, Fraction>,
  steps: Map<K, Fraction>,
  tolerance: Fraction,
) -> MeasuredBatch<K> fails InvalidStep<K> | InvalidTolerance {
  claim succeeds == (@has_steps(steps) and is_in_range(tolerance))
  claim if fails InvalidStep(fault) { fault.is_true_of(@terms.keys(), steps) }
  claim if fails InvalidTolerance(fault) {
    fault.tolerance == tolerance and not is_in_range(tolerance)
  }

  // The batch is in proportion, fits the supplies and the tolerance, and couldn't be larger.
  claim if succeeds {
    any scale: Fraction { @is_measure(result.measure, scale, 1, steps) }
  }

  claim if succeeds {
    every key, each in result.measure { fits(each, key, supplies, steps[key], tolerance) }
  }

  claim if succeeds { @is_largest(result.measure, supplies, steps, tolerance) }

  // Nothing is lost or made up.
  claim if succeeds { are_left(result.left_over, supplies, result.measure) }
  claim if succeeds {
    every key: K {
      result.scarcest.has(key) == @is_scarcest(key, supplies, steps)
    }
  }

  @check_steps(steps)
  if not is_allowed(tolerance) { fail InvalidTolerance { tolerance } }

  (limit, scarcest) = @supply_limit(supplies, steps)
  scale = @largest_scale(limit, steps, tolerance)
  measure = measure_of(@shares(scale, whole.one()), steps)
  proof largest_scale_gives_batch(self, measure, scale, limit, supplies, steps, tolerance)
  MeasuredBatch { left_over: left_after(supplies, measure), measure, scarcest }
}

fn is_allowed(tolerance: Fraction) -> Bool {
  claim result == is_in_range(tolerance)

  tolerance.is_zero()
    or (not tolerance.is_below(Fraction(1, 10_000)) and tolerance.is_below(Fraction(1)))
}

// Returns the largest scale that the usable supplies allow, and the keys that run out there.
fn Proportion.supply_limit(
  self,
  supplies: Map<K, Fraction>,
  steps: Map<K, Fraction>,
) -> (Fraction, List<K>) {
  proved require @has_steps(steps)
  claim @is_limit(result.0, supplies, steps)
  claim every key: K { result.1.has(key) == @is_scarcest(key, supplies, steps) }

  var limits = Map<K, Fraction>()
  for key, term in @terms {
    invariant every done, each in limits {
      @terms.has(done) and @runs_out_at(done, each, supplies, steps)
    }

    invariant every done, _ in @terms { _rest.has(done) or limits.has(done) }

    supply = supplies.get(key) else Fraction(0)
    limits[key] = limit_of(term, steps[key], supply)
  }

  limit = fraction.least(limits.values())
  proof least_limit_binds(self, limits, limit, supplies, steps)
  var scarcest = List<K>()
  for key, each in limits {
    invariant every done: K {
      scarcest.has(done) == (limits.has(done) and not _rest.has(done) and limits[done] == limit)
    }

    if each == limit { scarcest.push(key) }
  }

  (limit, scarcest)
}

// Returns the usable part of a supply, divided by its term.
fn limit_of(term: Nat, step: Fraction, supply: Fraction) -> Fraction {
  proved require term.value() > 0, step.top() > 0
  claim result.is_ratio(steps_in(supply, step) * step.top(), term.value() * step.bottom())

  rounding.rounded_down(supply, step).mul(fraction.one_over(term))
}

// Returns the largest scale, up to `limit`, at which every error is within the tolerance.
fn Proportion.largest_scale(
  self,
  limit: Fraction,
  steps: Map<K, Fraction>,
  tolerance: Fraction,
) -> Fraction {
  proved require @has_steps(steps), tolerance.top() < tolerance.bottom()
  claim @is_best(result, limit, steps, tolerance)

  var rates = Map<K, Fraction>()
  for key, term in @terms {
    invariant every done, rate in rates { @terms.has(done) and @is_rate(done, rate, steps) }
    invariant every done, _ in @terms { _rest.has(done) or rates.has(done) }

    rates[key] = fraction.reduced(term.mul(steps[key].denominator), steps[key].numerator)
  }

  scale = sizing.largest_scale(rates.values(), limit, tolerance)
  proof accurate_by_rates(self, rates, scale.top(), scale.bottom(), steps, tolerance)
  prove every other: Positive {
    @is_accurate(other.top, other.bottom, steps, tolerance)
      == sizing.suits_all(rates.values(), other.top, other.bottom, tolerance)
  } by {
    accurate_by_rates(self, rates, other.top, other.bottom, steps, tolerance)
  }

  scale
}

fn left_after<K: Key + Copy + Owned>(
  supplies: Map<K, Fraction>,
  measure: Measure<K>,
) -> Map<K, Fraction> {
  proved require every key, each in measure { is_available(each.measured, supplies, key) }
  claim are_left(result, supplies, measure)

  var left = Map<K, Fraction>()
  for key, supply in supplies {
    invariant left.keys() + _rest.keys() == supplies.keys()
    invariant every done, each in left {
      supplies.has(done) and not _rest.has(done) and is_left(each, supplies[done], measure, done)
    }

    invariant every done, _ in supplies { _rest.has(done) or left.has(done) }

    left[key] = if measure.get(key) is some(used) { supply.minus(used.measured) } else { supply }
  }

  left
}

pub spec fn is_in_range(tolerance: Fraction) -> Bool {
  tolerance.top() == 0 or tolerance.top() < tolerance.bottom() <= 10_000 * tolerance.top()
}

pub spec fn usable_steps<K: Key>(supplies: Map<K, Fraction>, key: K, step: Fraction) -> Int {
  if supplies.get(key) is some(supply) { steps_in(supply, step) } else { 0 }
}

pub spec fn is_available<K: Key>(amount: Fraction, supplies: Map<K, Fraction>, key: K) -> Bool {
  if supplies.get(key) is some(supply) { amount.is_at_most(supply) } else { amount.top() == 0 }
}

// Whether a key's measurement is whole steps, within its supply and within the tolerance.
pub spec fn fits<K: Key>(
  each: Measurement,
  key: K,
  supplies: Map<K, Fraction>,
  step: Fraction,
  tolerance: Fraction,
) -> Bool {
  usable = usable_steps(supplies, key, step)
  is_whole_steps(each.measured, step)
    and each.exact.top() * step.bottom() <= usable * step.top() * each.exact.bottom()
    and is_available(each.measured, supplies, key)
    and each.error.is_at_most(tolerance)
}

// Whether no scale that's within the usable supplies and the tolerance gives more of any key.
pub spec fn Proportion.is_largest(
  self,
  measure: Map<K, Measurement>,
  supplies: Map<K, Fraction>,
  steps: Map<K, Fraction>,
  tolerance: Fraction,
) -> Bool {
  every other: Positive {
    if @all_last(other.top, other.bottom, supplies, steps)
        and @is_accurate(other.top, other.bottom, steps, tolerance) {
      every key, each in measure {
        other.top * @term(key) * each.exact.bottom() <= each.exact.top() * other.bottom
      }
    }
  }
}

// Whether each term, times top / bottom, is within its usable supply.
pub spec fn Proportion.all_last(
  self,
  top: Int,
  bottom: Int,
  supplies: Map<K, Fraction>,
  steps: Map<K, Fraction>,
) -> Bool {
  every key, _ in @terms { @lasts(key, top, bottom, supplies, steps) }
}

pub spec fn Proportion.lasts(
  self,
  key: K,
  top: Int,
  bottom: Int,
  supplies: Map<K, Fraction>,
  steps: Map<K, Fraction>,
) -> Bool {
  steps.get(key) is some(step)
    and top * (@term(key) * step.bottom())
      <= usable_steps(supplies, key, step) * step.top() * bottom
}

// Whether each term, times top / bottom, can be measured within the tolerance.
pub spec fn Proportion.is_accurate(
  self,
  top: Int,
  bottom: Int,
  steps: Map<K, Fraction>,
  tolerance: Fraction,
) -> Bool {
  every key, _ in @terms {
    steps.get(key) is some(step)
      and is_close(top * @term(key) * step.bottom(), bottom * step.top(), tolerance)
  }
}

// Whether every other key lasts until this one's usable supply runs out.
pub spec fn Proportion.is_scarcest(
  self,
  key: K,
  supplies: Map<K, Fraction>,
  steps: Map<K, Fraction>,
) -> Bool {
  step = steps.get(key) else return false
  usable = usable_steps(supplies, key, step) * step.top()
  @terms.has(key) and @all_last(usable, @term(key) * step.bottom(), supplies, steps)
}

// Whether `left` has just what the measure leaves of each supply, in the supplies' order.
pub spec fn are_left<K: Key + Copy>(
  left: Map<K, Fraction>,
  supplies: Map<K, Fraction>,
  measure: Map<K, Measurement>,
) -> Bool {
  have_same_keys(left, supplies)
    and left.keys() == supplies.keys()
    and every key, each in left { is_left(each, supplies[key], measure, key) }
}

pub spec fn is_left<K: Key>(
  left: Fraction,
  supply: Fraction,
  measure: Map<K, Measurement>,
  key: K,
) -> Bool {
  each = measure.get(key) else return left == supply
  supply.is_ratio(
    left.top() * each.measured.bottom() + each.measured.top() * left.bottom(),
    left.bottom() * each.measured.bottom(),
  )
}
