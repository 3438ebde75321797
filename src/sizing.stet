// Finds the largest scale at which every thing is close enough to a whole number of its steps.
//
// A thing's rate is how many steps it takes at a scale of 1, so it takes scale * rate of them.

import ./fraction { Fraction }
import ./rounding
import ./whole

internal fn largest_scale(rates: [Fraction], limit: Fraction, tolerance: Fraction) -> Fraction {
  proved require rates.size > 0, every rate in rates { rate.top() > 0 }
  proved require tolerance.top() < tolerance.bottom()

  // The search could take as many rounds here as the limit has steps.
  if tolerance.is_zero() {
    return rounding.rounded_down(limit, smallest_exact_scale(rates))
  }

  // A scale suits a thing if a whole number of steps lies within the tolerance of its exact amount.
  // The search moves the low end of that span, since it then lands on whole steps. Its numbers stay
  // short that way, however many digits the tolerance has.
  shrink = Fraction(1).minus(tolerance)
  largest_low_end(rates, limit.mul(shrink), tolerance).div(shrink) else never
}

fn largest_low_end(rates: [Fraction], limit: Fraction, tolerance: Fraction) -> Fraction {
  proved require rates.size > 0, every rate in rates { rate.top() > 0 }
  proved require tolerance.top() < tolerance.bottom()

  // Nothing suits them all if it's above the most that suits one. Each round takes some thing down
  // to fewer steps, and any number from 1 / (2 * tolerance) up would have suited it, so the rounds
  // don't grow with the limit.
  var low = copy limit
  loop {
    lower = fraction.least(rates.map(rate => largest_for(rate, low, tolerance)))
    if lower == low { return low }
    low = lower
  }
}

// Returns the largest low end, up to `limit`, that suits one thing.
fn largest_for(rate: Fraction, limit: Fraction, tolerance: Fraction) -> Fraction {
  proved require rate.top() > 0, tolerance.top() < tolerance.bottom()

  // The span starts at top / bottom steps. Reducing that would take most of the search's time.
  top = limit.numerator.mul(rate.numerator)
  bottom = limit.denominator.mul(rate.denominator)
  count = whole.quotient(top, bottom)

  // It ends at (1 + tolerance) / (1 - tolerance) times that.
  more = tolerance.denominator.add(tolerance.numerator)
  less = tolerance.denominator.checked_sub(tolerance.numerator) else never
  next = count.add(whole.one()).mul(bottom)
  if next.mul(less).compare(top.mul(more)) <= 0 { return limit }

  fraction.reduced(count.mul(rate.denominator), rate.numerator)
}

// Returns the smallest scale above 0 at which every thing takes a whole number of steps.
fn smallest_exact_scale(rates: [Fraction]) -> Fraction {
  proved require rates.size > 0, every rate in rates { rate.top() > 0 }

  var scale = rates[0].reciprocal() else never
  for rate in rates {
    scale = rounding.of_steps(scale.mul(rate).denominator, scale)
  }

  scale
}
