// Why the search finds the largest scale, and why it ends.

part of sizing

// The least whole number that's at least top / bottom.
spec fn ceiling(top: Int, bottom: Int) -> Int {
  claim result >= 0
  claim if top >= 0 and bottom > 0 { (result - 1) * bottom < top <= result * bottom }

  if top >= 0 and bottom > 0 { (top + bottom - 1) / bottom } else { 0 }
}

// Whether `count` is in the span whose low end is top / bottom.
spec fn is_in_span(count: Int, top: Int, bottom: Int, tolerance: Fraction) -> Bool {
  top <= count * bottom and goes_as_far(count, top, bottom, tolerance)
}

spec fn goes_as_far(count: Int, top: Int, bottom: Int, tolerance: Fraction) -> Bool {
  opaque
  count * bottom * (tolerance.bottom() - tolerance.top())
    <= top * (tolerance.bottom() + tolerance.top())
}

// Whether any whole number is.
spec fn spans(top: Int, bottom: Int, tolerance: Fraction) -> Bool {
  opaque
  is_in_span(ceiling(top, bottom), top, bottom, tolerance)
}

spec fn spans_all(rates: [Fraction], top: Int, bottom: Int, tolerance: Fraction) -> Bool {
  every rate in rates { spans(top * rate.top(), bottom * rate.bottom(), tolerance) }
}

// How many steps a thing takes at a scale, rounded up.
spec fn steps_needed(scale: Fraction, rate: Fraction) -> Int {
  ceiling(scale.top() * rate.top(), scale.bottom() * rate.bottom())
}

spec fn is_largest_for(
  rate: Fraction,
  limit: Fraction,
  low: Fraction,
  tolerance: Fraction,
) -> Bool {
  low.is_at_most(limit)
    and spans(low.top() * rate.top(), low.bottom() * rate.bottom(), tolerance)
    and (low == limit or steps_needed(low, rate) < steps_needed(limit, rate))
    and every other: Positive {
      if is_up_to(other, limit)
          and spans(other.top * rate.top(), other.bottom * rate.bottom(), tolerance) {
        is_up_to(other, low)
      }
    }
}

proof fn span_by_count(count: Int, top: Int, bottom: Int, tolerance: Fraction) {
  require top >= 0, bottom > 0, tolerance.top() < tolerance.bottom()
  claim if is_in_span(count, top, bottom, tolerance) { spans(top, bottom, tolerance) }
}

proof fn limit_is_largest(rate: Fraction, limit: Fraction, count: Int, tolerance: Fraction) {
  spec top = limit.top() * rate.top()
  spec bottom = limit.bottom() * rate.bottom()

  require tolerance.top() < tolerance.bottom(), count == top / bottom + 1
  require goes_as_far(count, top, bottom, tolerance)

  claim is_largest_for(rate, limit, limit, tolerance)

  span_by_count(count, top, bottom, tolerance)
}

// If a span doesn't reach the next whole number, then no lower span does.
proof fn lower_span_stops_short(
  count: Int,
  a: Int,
  b: Int,
  top: Int,
  bottom: Int,
  tolerance: Fraction,
) {
  require a >= 0, b > 0, bottom > 0, a * bottom <= top * b, tolerance.top() < tolerance.bottom()

  spec less = tolerance.bottom() - tolerance.top()
  spec more = tolerance.bottom() + tolerance.top()

  require not goes_as_far(count + 1, top, bottom, tolerance), spans(a, b, tolerance)

  claim a <= count * b

  reached = ceiling(a, b)
  at_most_in_turn(reached * less, 1, a * more, b, top * more, bottom)
  prove reached <= count
}

proof fn whole_steps_are_largest(
  rate: Fraction,
  limit: Fraction,
  low: Fraction,
  tolerance: Fraction,
) {
  require rate.top() > 0, tolerance.top() < tolerance.bottom()

  spec top = limit.top() * rate.top()
  spec bottom = limit.bottom() * rate.bottom()
  spec count = top / bottom

  require low.is_ratio(count * rate.bottom(), rate.top())
  require not goes_as_far(count + 1, top, bottom, tolerance)

  claim is_largest_for(rate, limit, low, tolerance)

  at_most_in_turn(
    low.top(),
    low.bottom(),
    count * rate.bottom(),
    rate.top(),
    limit.top(),
    limit.bottom(),
  )
  span_by_count(count, low.top() * rate.top(), low.bottom() * rate.bottom(), tolerance)
  prove steps_needed(low, rate) == count
  fraction.equal_by_value(low, limit)
  if count * bottom != top { prove steps_needed(limit, rate) > count }

  prove every other: Positive {
    if is_up_to(other, limit)
        and spans(other.top * rate.top(), other.bottom * rate.bottom(), tolerance) {
      is_up_to(other, low)
    }
  } by {
    lower_span_stops_short(
      count,
      other.top * rate.top(),
      other.bottom * rate.bottom(),
      top,
      bottom,
      tolerance,
    )
    at_most_in_turn(
      other.top,
      other.bottom,
      count * rate.bottom(),
      rate.top(),
      low.top(),
      low.bottom(),
    )
  }
}

proof fn less_needs_no_more(lower: Fraction, scale: Fraction, rate: Fraction) {
  require lower.is_at_most(scale)
  claim steps_needed(lower, rate) <= steps_needed(scale, rate)

  at_most_in_turn(
    lower.top() * rate.top(),
    lower.bottom() * rate.bottom(),
    scale.top() * rate.top(),
    scale.bottom() * rate.bottom(),
    steps_needed(scale, rate),
    1,
  )
}

// A round passes over nothing that suits every thing, and either ends the search or saves a step.
proof fn round_makes_progress(
  rates: [Fraction],
  low: Fraction,
  lows: [Fraction],
  lower: Fraction,
  tolerance: Fraction,
) {
  require lows.size == rates.size, lows.has(lower), every each in lows { lower.is_at_most(each) }
  require every at, rate in rates { is_largest_for(rate, low, lows[at], tolerance) }
  claim lower.is_at_most(low)
  claim if lower == low {
    spans_all(rates, low.top(), low.bottom(), tolerance)
  } else {
    rates.sum(rate => steps_needed(lower, rate)) < rates.sum(rate => steps_needed(low, rate))
  }

  claim every other: Positive {
    if is_up_to(other, low) and spans_all(rates, other.top, other.bottom, tolerance) {
      is_up_to(other, lower)
    }
  }

  if lower == low {
    prove every i, each in lows { each == low } by { fraction.equal_by_value(each, low) }
  } else {
    prove every rate in rates { steps_needed(lower, rate) <= steps_needed(low, rate) } by {
      less_needs_no_more(lower, low, rate)
    }
  }
}

// The same whole numbers are close to a / b as are in the span from c / d.
proof fn close_by_span(count: Int, a: Int, b: Int, c: Int, d: Int, tolerance: Fraction) {
  spec less = tolerance.bottom() - tolerance.top()
  spec more = tolerance.bottom() + tolerance.top()

  require a >= 0, b > 0, c >= 0, d > 0, less > 0, c * (b * tolerance.bottom()) == a * less * d

  claim is_close_to(count, a, b, tolerance) == is_in_span(count, c, d, tolerance)

  below = b * tolerance.bottom()
  at_most_in_turn(c, d, a * less, below, count, 1)
  at_most_in_turn(a * less, below, c, d, count, 1)
  at_most_in_turn(count, 1, a * more, below, c * more, d * less)
  at_most_in_turn(count, 1, c * more, d * less, a * more, below)
}

proof fn suits_by_low_end(rates: [Fraction], a: Int, b: Int, c: Int, d: Int, tolerance: Fraction) {
  spec less = tolerance.bottom() - tolerance.top()

  require a >= 0, b > 0, c >= 0, d > 0, less > 0, c * (b * tolerance.bottom()) == a * less * d

  claim suits_all(rates, a, b, tolerance) == spans_all(rates, c, d, tolerance)

  prove every rate in rates {
    is_close(a * rate.top(), b * rate.bottom(), tolerance)
      == spans(c * rate.top(), d * rate.bottom(), tolerance)
  } by {
    close_is_spanning(
      a * rate.top(),
      b * rate.bottom(),
      c * rate.top(),
      d * rate.bottom(),
      tolerance,
    )
  }
}

proof fn close_is_spanning(a: Int, b: Int, c: Int, d: Int, tolerance: Fraction) {
  spec less = tolerance.bottom() - tolerance.top()

  require a >= 0, b > 0, c >= 0, d > 0, less > 0, c * (b * tolerance.bottom()) == a * less * d

  claim is_close(a, b, tolerance) == spans(c, d, tolerance)

  // If it's close, the nearest whole number is in the span.
  close_by_span(nearest_to(a, b), a, b, c, d, tolerance)

  // A user's release has none of our saved proofs, and doesn't find this step by itself.
  span_by_count(nearest_to(a, b), c, d, tolerance)

  // If it spans, the first whole number in the span is close.
  close_by_span(ceiling(c, d), a, b, c, d, tolerance)
  rounding.nearest_is_closest(ceiling(c, d), a, b, tolerance)
}

proof fn low_end_gives_scale(
  rates: [Fraction],
  limit: Fraction,
  low_limit: Fraction,
  low: Fraction,
  scale: Fraction,
  shrink: Fraction,
  tolerance: Fraction,
) {
  require tolerance.top() < tolerance.bottom(),
    shrink.is_ratio(tolerance.bottom() - tolerance.top(), tolerance.bottom())
  require low_limit.is_ratio(limit.top() * shrink.top(), limit.bottom() * shrink.bottom())
  require scale.is_ratio(low.top() * shrink.bottom(), low.bottom() * shrink.top())
  require low.is_at_most(low_limit), spans_all(rates, low.top(), low.bottom(), tolerance)
  require every other: Positive {
    if is_up_to(other, low_limit) and spans_all(rates, other.top, other.bottom, tolerance) {
      is_up_to(other, low)
    }
  }

  claim scale.is_at_most(limit) and suits_all(rates, scale.top(), scale.bottom(), tolerance)
  claim every other: Positive {
    if is_up_to(other, limit) and suits_all(rates, other.top, other.bottom, tolerance) {
      is_up_to(other, scale)
    }
  }

  prove shrink.top() > 0

  at_most_in_turn(
    low.top(),
    low.bottom(),
    low_limit.top(),
    low_limit.bottom(),
    limit.top() * shrink.top(),
    limit.bottom() * shrink.bottom(),
  )
  at_most_in_turn(
    scale.top(),
    scale.bottom(),
    low.top() * shrink.bottom(),
    low.bottom() * shrink.top(),
    limit.top(),
    limit.bottom(),
  )
  suits_by_low_end(rates, scale.top(), scale.bottom(), low.top(), low.bottom(), tolerance)
  prove every other: Positive {
    if is_up_to(other, limit) and suits_all(rates, other.top, other.bottom, tolerance) {
      is_up_to(other, scale)
    }
  } by {
    end = Positive { top: other.top * shrink.top(), bottom: other.bottom * shrink.bottom() }
    suits_by_low_end(rates, other.top, other.bottom, end.top, end.bottom, tolerance)
    at_most_in_turn(
      end.top,
      end.bottom,
      limit.top() * shrink.top(),
      limit.bottom() * shrink.bottom(),
      low_limit.top(),
      low_limit.bottom(),
    )
    prove is_up_to(end, low_limit)
    prove is_up_to(end, low)
    at_most_in_turn(
      other.top,
      other.bottom,
      low.top() * shrink.bottom(),
      low.bottom() * shrink.top(),
      scale.top(),
      scale.bottom(),
    )
  }
}

// Whether every thing takes a whole number of steps at the scale top / bottom.
spec fn is_exact(rates: [Fraction], top: Int, bottom: Int) -> Bool {
  every rate in rates { divides(bottom * rate.bottom(), top * rate.top()) }
}

spec fn is_multiple(scale: Positive, unit: Fraction) -> Bool {
  divides(scale.bottom * unit.top(), scale.top * unit.bottom())
}

// Whether the exact scales are just the multiples of `unit`.
spec fn is_unit(unit: Fraction, rates: [Fraction]) -> Bool {
  every scale: Positive {
    is_exact(rates, scale.top, scale.bottom) == is_multiple(scale, unit)
  }
}

proof fn suits_if_exact(rates: [Fraction], top: Int, bottom: Int, tolerance: Fraction) {
  require top >= 0, bottom > 0, tolerance.top() == 0
  claim suits_all(rates, top, bottom, tolerance) == is_exact(rates, top, bottom)

  prove every rate in rates {
    is_close(top * rate.top(), bottom * rate.bottom(), tolerance)
      == divides(bottom * rate.bottom(), top * rate.top())
  } by {
    close_if_whole(top * rate.top(), bottom * rate.bottom(), tolerance)
  }
}

proof fn close_if_whole(top: Int, bottom: Int, tolerance: Fraction) {
  require top >= 0, bottom > 0, tolerance.top() == 0
  claim is_close(top, bottom, tolerance) == divides(bottom, top)

  rounding.nearest_is_closest(top / bottom, top, bottom, tolerance)
  whole.multiple_is_divisible(bottom, nearest_to(top, bottom))
}

// If a / b is c / d, then either both are whole or neither is.
proof fn whole_by_value(a: Int, b: Int, c: Int, d: Int) {
  require a >= 0, b > 0, c >= 0, d > 0, a * d == c * b
  claim divides(b, a) == divides(d, c)
}

// A thing that takes 3/2 steps for each unit is only exact at multiples of 2 units.
proof fn unit_grows(unit: Fraction, rate: Fraction, steps: Fraction, larger: Fraction) {
  require unit.top() > 0, steps.is_ratio(unit.top() * rate.top(), unit.bottom() * rate.bottom())
  require larger.is_ratio(steps.bottom() * unit.top(), unit.bottom())
  claim larger.top() > 0
  claim every scale: Positive {
    is_multiple(scale, larger)
      == (is_multiple(scale, unit)
        and divides(scale.bottom * rate.bottom(), scale.top * rate.top()))
  }

  prove larger.top() > 0
  prove every scale: Positive {
    is_multiple(scale, larger)
      == (is_multiple(scale, unit)
        and divides(scale.bottom * rate.bottom(), scale.top * rate.top()))
  } by {
    // The scale is top / bottom units.
    top = scale.top * unit.bottom()
    bottom = scale.bottom * unit.top()
    whole_by_value(
      scale.top * larger.bottom(),
      scale.bottom * larger.top(),
      top,
      bottom * steps.bottom(),
    )
    whole_by_value(
      scale.top * rate.top(),
      scale.bottom * rate.bottom(),
      top * steps.top(),
      bottom * steps.bottom(),
    )
    whole_product(top, bottom, steps)
  }
}

proof fn whole_product(top: Int, bottom: Int, steps: Fraction) {
  require top >= 0, bottom > 0

  spec below = bottom * steps.bottom()
  claim divides(below, top) == (divides(bottom, top) and divides(below, top * steps.top()))

  if divides(bottom, top) and divides(below, top * steps.top()) {
    count = top / bottom
    whole.divides_exactly(bottom, top)
    whole.divides_other_factor(steps.bottom(), steps.top(), count)
  }
}

proof fn largest_multiple(unit: Fraction, limit: Fraction, scale: Fraction) {
  require unit.top() > 0, scale.is_ratio(steps_in(limit, unit) * unit.top(), unit.bottom())
  claim scale.is_at_most(limit)
    and divides(scale.bottom() * unit.top(), scale.top() * unit.bottom())
  claim every other: Positive {
    if is_up_to(other, limit) and is_multiple(other, unit) { is_up_to(other, scale) }
  }

  count = steps_in(limit, unit)
  at_most_in_turn(
    scale.top(),
    scale.bottom(),
    count * unit.top(),
    unit.bottom(),
    limit.top(),
    limit.bottom(),
  )
  prove every other: Positive {
    if is_up_to(other, limit) and is_multiple(other, unit) { is_up_to(other, scale) }
  } by {
    times = other.top * unit.bottom() / (other.bottom * unit.top())
    whole.divides_exactly(other.bottom * unit.top(), other.top * unit.bottom())
    at_most_in_turn(
      times * unit.top(),
      unit.bottom(),
      other.top,
      other.bottom,
      limit.top(),
      limit.bottom(),
    )
    at_most_in_turn(
      other.top,
      other.bottom,
      count * unit.top(),
      unit.bottom(),
      scale.top(),
      scale.bottom(),
    )
  }
}
