// Finds the largest scale at which every thing is close enough to a whole number of its steps.
//
// A thing's rate is how many steps it takes at a scale of 1, so it takes scale * rate of them.

import big { Nat }
import ./fraction { Fraction, at_most_in_turn }
import ./ratios { Positive }
import ./rounding { is_close, is_close_to, nearest_to, steps_in }
import ./whole { divides }

part sizing_laws

internal fn largest_scale(rates: [Fraction], limit: Fraction, tolerance: Fraction) -> Fraction {
  proved require rates.size > 0, every rate in rates { rate.top() > 0 }
  proved require tolerance.top() < tolerance.bottom()
  claim result.is_at_most(limit) and suits_all(rates, result.top(), result.bottom(), tolerance)
  claim every other: Positive {
    if is_up_to(other, limit) and suits_all(rates, other.top, other.bottom, tolerance) {
      is_up_to(other, result)
    }
  }

  // The search could take as many rounds here as the limit has steps.
  if tolerance.is_zero() {
    exact = largest_exact_scale(rates, limit)
    proof suits_if_exact(rates, exact.top(), exact.bottom(), tolerance)

    // At a tolerance of 0, a scale suits a thing only if it takes whole steps.
    prove every other: Positive {
      suits_all(rates, other.top, other.bottom, tolerance)
        == is_exact(rates, other.top, other.bottom)
    } by {
      suits_if_exact(rates, other.top, other.bottom, tolerance)
    }

    return exact
  }

  // A scale suits a thing if a whole number of steps lies within the tolerance of its exact amount.
  // The search moves the low end of that span, since it then lands on whole steps. Its numbers stay
  // short that way, however many digits the tolerance has.
  shrink = Fraction(1).minus(tolerance)
  low = largest_low_end(rates, limit.mul(shrink), tolerance)
  scale = low.div(shrink) else never
  proof low_end_gives_scale(rates, limit, limit.mul(shrink), low, scale, shrink, tolerance)
  scale
}

fn largest_low_end(rates: [Fraction], limit: Fraction, tolerance: Fraction) -> Fraction {
  proved require rates.size > 0, every rate in rates { rate.top() > 0 }
  proved require tolerance.top() < tolerance.bottom()
  claim result.is_at_most(limit) and spans_all(rates, result.top(), result.bottom(), tolerance)
  claim every other: Positive {
    if is_up_to(other, limit) and spans_all(rates, other.top, other.bottom, tolerance) {
      is_up_to(other, result)
    }
  }

  // Nothing suits them all if it's above the most that suits one. Each round takes some thing down
  // to fewer steps, and any number from 1 / (2 * tolerance) up would have suited it, so the rounds
  // don't grow with the limit.
  var low = copy limit
  loop {
    // The search only goes down, and never passes a low end that suits every thing.
    invariant low.is_at_most(limit)
    invariant every other: Positive {
      if is_up_to(other, limit) and spans_all(rates, other.top, other.bottom, tolerance) {
        is_up_to(other, low)
      }
    }

    decreases rates.sum(rate => steps_needed(low, rate))

    lows = rates.map(rate => largest_for(rate, low, tolerance))
    lower = fraction.least(lows)
    proof round_makes_progress(rates, low, lows, lower, tolerance)
    proof at_most_in_turn(
      lower.top(),
      lower.bottom(),
      low.top(),
      low.bottom(),
      limit.top(),
      limit.bottom(),
    )
    if lower == low { return low }
    low = lower
  }
}

// Returns the largest low end, up to `limit`, that suits one thing.
fn largest_for(rate: Fraction, limit: Fraction, tolerance: Fraction) -> Fraction {
  proved require rate.top() > 0, tolerance.top() < tolerance.bottom()
  claim is_largest_for(rate, limit, result, tolerance)

  // The span starts at top / bottom steps. Reducing that would take most of the search's time.
  top = limit.numerator.mul(rate.numerator)
  bottom = limit.denominator.mul(rate.denominator)
  count = whole.quotient(top, bottom)
  if reaches(count.add(whole.one()), top, bottom, tolerance) {
    proof limit_is_largest(rate, limit, count.value() + 1, tolerance)
    return limit
  }

  lower = fraction.reduced(count.mul(rate.denominator), rate.numerator)
  proof whole_steps_are_largest(rate, limit, lower, tolerance)
  lower
}

// Whether a span that starts at top / bottom goes as far as `count`. It ends at
// (1 + tolerance) / (1 - tolerance) times its start.
fn reaches(count: Nat, top: Nat, bottom: Nat, tolerance: Fraction) -> Bool {
  proved require tolerance.top() < tolerance.bottom()
  claim result == goes_as_far(count.value(), top.value(), bottom.value(), tolerance)

  more = tolerance.denominator.add(tolerance.numerator)
  less = tolerance.denominator.checked_sub(tolerance.numerator) else never
  count.mul(bottom).mul(less).compare(top.mul(more)) <= 0
}

// Returns the largest scale, up to `limit`, at which every thing takes a whole number of steps.
fn largest_exact_scale(rates: [Fraction], limit: Fraction) -> Fraction {
  proved require rates.size > 0, every rate in rates { rate.top() > 0 }
  claim result.is_at_most(limit) and is_exact(rates, result.top(), result.bottom())
  claim every other: Positive {
    if is_up_to(other, limit) and is_exact(rates, other.top, other.bottom) {
      is_up_to(other, result)
    }
  }

  // The scales that are exact for the things so far are the multiples of this one.
  var unit = rates[0].reciprocal() else never
  for at, rate in rates {
    invariant unit.top() > 0 and is_unit(unit, rates[..max(at, 1)])

    steps = unit.mul(rate)
    larger = rounding.of_steps(steps.denominator, unit)
    proof unit_grows(unit, rate, steps, larger)
    unit = larger
  }

  scale = rounding.rounded_down(limit, unit)
  proof largest_multiple(unit, limit, scale)
  prove if scale.top() > 0 {
    is_multiple(Positive { top: scale.top(), bottom: scale.bottom() }, unit)
  }

  scale
}

// Whether every thing's error is within the tolerance at the scale top / bottom.
pub spec fn suits_all(rates: [Fraction], top: Int, bottom: Int, tolerance: Fraction) -> Bool {
  every rate in rates {
    is_close(top * rate.top(), bottom * rate.bottom(), tolerance)
  }
}

pub spec fn is_up_to(scale: Positive, limit: Fraction) -> Bool {
  scale.top * limit.bottom() <= limit.top() * scale.bottom
}
