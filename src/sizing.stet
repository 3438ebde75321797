// Finds the largest scale at which every thing is close enough to a whole number of its steps.
//
// A thing's rate is how many steps it takes at a scale of 1, so it takes scale * rate of them.

import ./fraction { Fraction }
import ./rounding
import ./whole

internal fn largest_scale(rates: [Fraction], limit: Fraction, tolerance: Fraction) -> Fraction {
  proved require rates.size > 0, every rate in rates { rate.top() > 0 }
  proved require tolerance.top() < tolerance.bottom()

  // The search could take as many rounds here as the limit has steps.
  if tolerance.is_zero() {
    return rounding.rounded_down(limit, smallest_exact_scale(rates))
  }

  // No scale suits them all if it's above the largest that suits one. Each round takes some thing
  // down to a lower number of steps, and any number from 1 / (2 * tolerance) up would have suited
  // it, so the rounds don't grow with the limit.
  var scale = copy limit
  loop {
    lower = fraction.least(rates.map(rate => largest_for(rate, scale, tolerance)))
    if lower == scale { return scale }
    scale = lower
  }
}

// Returns the largest scale, up to `limit`, that suits one thing.
fn largest_for(rate: Fraction, limit: Fraction, tolerance: Fraction) -> Fraction {
  proved require rate.top() > 0, tolerance.top() < tolerance.bottom()

  // At the limit, it takes top / bottom steps. Reducing that would take most of the search's time.
  top = limit.numerator.mul(rate.numerator)
  bottom = limit.denominator.mul(rate.denominator)
  distance = whole.distance(rounding.nearest(top, bottom).mul(bottom), top)
  if distance.mul(tolerance.denominator).compare(top.mul(tolerance.numerator)) <= 0 { return limit }

  // The most that can be measured as `count` steps is count / (1 - tolerance) steps.
  count = whole.quotient(top, bottom)
  rest = tolerance.denominator.checked_sub(tolerance.numerator) else never
  fraction.reduced(count.mul(tolerance.denominator).mul(rate.denominator), rest.mul(rate.numerator))
}

// Returns the smallest scale above 0 at which every thing takes a whole number of steps.
fn smallest_exact_scale(rates: [Fraction]) -> Fraction {
  proved require rates.size > 0, every rate in rates { rate.top() > 0 }

  var scale = rates[0].reciprocal() else never
  for rate in rates {
    scale = rounding.of_steps(scale.mul(rate).denominator, scale)
  }

  scale
}
