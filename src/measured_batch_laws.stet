// Ties the search's rates and limit to the terms, steps and supplies that they came from.

part of proportion

// Whether `limit` is a key's usable supply, divided by its term.
spec fn Proportion.runs_out_at(
  self,
  key: K,
  limit: Fraction,
  supplies: Map<K, Fraction>,
  steps: Map<K, Fraction>,
) -> Bool {
  steps.get(key) is some(step)
    and limit.is_ratio(usable_steps(supplies, key, step) * step.top(), @term(key) * step.bottom())
}

// Whether `rate` is a key's term, divided by its step.
spec fn Proportion.is_rate(self, key: K, rate: Fraction, steps: Map<K, Fraction>) -> Bool {
  steps.get(key) is some(step)
    and rate.top() > 0
    and rate.is_ratio(@term(key) * step.bottom(), step.top())
}

// Whether `limit` is the largest scale that the usable supplies allow.
spec fn Proportion.is_limit(
  self,
  limit: Fraction,
  supplies: Map<K, Fraction>,
  steps: Map<K, Fraction>,
) -> Bool {
  @all_last(limit.top(), limit.bottom(), supplies, steps) and every other: Positive {
    if @all_last(other.top, other.bottom, supplies, steps) { is_up_to(other, limit) }
  }
}

// Whether `scale` is the largest one, up to `limit`, at which every error is within the tolerance.
spec fn Proportion.is_best(
  self,
  scale: Fraction,
  limit: Fraction,
  steps: Map<K, Fraction>,
  tolerance: Fraction,
) -> Bool {
  scale.is_at_most(limit)
    and @is_accurate(scale.top(), scale.bottom(), steps, tolerance)
    and every other: Positive {
      if is_up_to(other, limit) and @is_accurate(other.top, other.bottom, steps, tolerance) {
        is_up_to(other, scale)
      }
    }
}

proof fn largest_scale_gives_batch<K: Key + Copy + Owned>(
  mix: Proportion<K>,
  measure: Map<K, Measurement>,
  scale: Fraction,
  limit: Fraction,
  supplies: Map<K, Fraction>,
  steps: Map<K, Fraction>,
  tolerance: Fraction,
) {
  require mix.has_steps(steps), mix.is_limit(limit, supplies, steps)
  require mix.is_best(scale, limit, steps, tolerance), mix.is_measure(measure, scale, 1, steps)
  claim every key, each in measure { fits(each, key, supplies, steps[key], tolerance) }
  claim mix.is_largest(measure, supplies, steps, tolerance)

  prove every key, each in measure { fits(each, key, supplies, steps[key], tolerance) } by {
    step = steps[key]
    usable = usable_steps(supplies, key, step)

    // Each of these is stated, so that the proof is found quickly for any kind of key.
    prove mix.lasts(key, limit.top(), limit.bottom(), supplies, steps)
    prove each.exact.is_ratio(scale.top() * mix.term(key), scale.bottom())
    prove each.is_rounded_to(step) and each.has_true_error()
    one_thing_fits(each, scale, limit, mix.term(key), step, usable, tolerance)
    if supplies.get(key) is some(supply) {
      rounding.steps_are_available(each.measured, supply, step)
    }
  }
}

// The arithmetic for one thing, which is kept apart from keys so that it's only proved once.
proof fn one_thing_fits(
  each: Measurement,
  scale: Fraction,
  limit: Fraction,
  term: Int,
  step: Fraction,
  usable: Int,
  tolerance: Fraction,
) {
  require term > 0, step.top() > 0, scale.is_at_most(limit)
  require limit.top() * (term * step.bottom()) <= usable * step.top() * limit.bottom()
  require is_close(scale.top() * term * step.bottom(), scale.bottom() * step.top(), tolerance)
  require each.exact.is_ratio(scale.top() * term, scale.bottom())
  require each.is_rounded_to(step), each.has_true_error()
  claim each.exact.top() * step.bottom() <= usable * step.top() * each.exact.bottom()
  claim is_whole_steps(each.measured, step) and steps_in(each.measured, step) <= usable
  claim (usable != 0 or each.measured.top() == 0) and each.error.is_at_most(tolerance)

  at_most_in_turn(
    scale.top(),
    scale.bottom(),
    limit.top(),
    limit.bottom(),
    usable * step.top(),
    term * step.bottom(),
  )
  rounding.measurement_fits(each, scale.top() * term, scale.bottom(), step, usable)
  rounding.error_is_within(each, scale.top() * term, scale.bottom(), step, tolerance)
}

// A key lasts at just those scales that are at most its limit.
proof fn lasts_to_limit<K: Key + Copy + Owned>(
  mix: Proportion<K>,
  key: K,
  limit: Fraction,
  top: Int,
  bottom: Int,
  supplies: Map<K, Fraction>,
  steps: Map<K, Fraction>,
) {
  require mix.terms.has(key), mix.runs_out_at(key, limit, supplies, steps), bottom > 0
  claim mix.lasts(key, top, bottom, supplies, steps)
    == (top * limit.bottom() <= limit.top() * bottom)

  usable = usable_steps(supplies, key, steps[key]) * steps[key].top()
  term = mix.term(key) * steps[key].bottom()
  at_most_in_turn(top, bottom, usable, term, limit.top(), limit.bottom())
}

// Every key lasts at just those scales that are at most the least limit.
proof fn all_last_to_least<K: Key + Copy + Owned>(
  mix: Proportion<K>,
  limits: Map<K, Fraction>,
  least: Fraction,
  top: Int,
  bottom: Int,
  supplies: Map<K, Fraction>,
  steps: Map<K, Fraction>,
) {
  require have_same_keys(limits, mix.terms), bottom > 0, any _, limit in limits { limit == least }
  require every key, limit in limits {
    mix.runs_out_at(key, limit, supplies, steps) and least.is_at_most(limit)
  }

  claim (every key, _ in mix.terms { mix.lasts(key, top, bottom, supplies, steps) })
    == (top * least.bottom() <= least.top() * bottom)

  prove every key, limit in limits {
    mix.lasts(key, top, bottom, supplies, steps) == (top * limit.bottom() <= limit.top() * bottom)
      and (top * least.bottom() > least.top() * bottom
        or mix.lasts(key, top, bottom, supplies, steps))
  } by {
    lasts_to_limit(mix, key, limit, top, bottom, supplies, steps)
  }
}

proof fn least_limit_binds<K: Key + Copy + Owned>(
  mix: Proportion<K>,
  limits: Map<K, Fraction>,
  least: Fraction,
  supplies: Map<K, Fraction>,
  steps: Map<K, Fraction>,
) {
  require have_same_keys(limits, mix.terms), any _, limit in limits { limit == least }
  require every key, limit in limits {
    mix.runs_out_at(key, limit, supplies, steps) and least.is_at_most(limit)
  }

  claim mix.is_limit(least, supplies, steps)
  claim every key, limit in limits { mix.is_scarcest(key, supplies, steps) == (limit == least) }

  all_last_to_least(mix, limits, least, least.top(), least.bottom(), supplies, steps)
  prove every other: Positive {
    if every key, _ in mix.terms { mix.lasts(key, other.top, other.bottom, supplies, steps) } {
      is_up_to(other, least)
    }
  } by {
    all_last_to_least(mix, limits, least, other.top, other.bottom, supplies, steps)
  }

  prove every key, limit in limits {
    mix.is_scarcest(key, supplies, steps) == (limit == least)
  } by {
    usable = usable_steps(supplies, key, steps[key]) * steps[key].top()
    term = mix.term(key) * steps[key].bottom()
    all_last_to_least(mix, limits, least, usable, term, supplies, steps)
    at_most_in_turn(limit.top(), limit.bottom(), usable, term, least.top(), least.bottom())
    fraction.equal_by_value(limit, least)
  }
}

proof fn accurate_by_rates<K: Key + Copy + Owned>(
  mix: Proportion<K>,
  rates: Map<K, Fraction>,
  top: Int,
  bottom: Int,
  steps: Map<K, Fraction>,
  tolerance: Fraction,
) {
  require top >= 0, bottom > 0, mix.has_steps(steps), have_same_keys(rates, mix.terms)
  require every key, rate in rates { mix.is_rate(key, rate, steps) }
  claim mix.is_accurate(top, bottom, steps, tolerance)
    == sizing.suits_all(rates.values(), top, bottom, tolerance)

  prove every key, rate in rates {
    is_close(top * mix.term(key) * steps[key].bottom(), bottom * steps[key].top(), tolerance)
      == is_close(top * rate.top(), bottom * rate.bottom(), tolerance)
  } by {
    rounding.close_by_value(
      top * mix.term(key) * steps[key].bottom(),
      bottom * steps[key].top(),
      top * rate.top(),
      bottom * rate.bottom(),
      tolerance,
    )
  }
}
