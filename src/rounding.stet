// Rounds one amount to whole steps.

import big { Nat }
import ./fraction { Fraction }
import ./whole

part rounding_laws

// What one thing comes to when it's measured out in steps.
pub data Measurement {
  exact: Fraction,
  // The nearest whole number of steps, as an amount. Halfway goes up.
  measured: Fraction,
  // The distance between the two, divided by the exact amount, or 0 if that is 0.
  error: Fraction,
}

internal fn measurement(exact: Fraction, step: Fraction) -> Measurement {
  proved require step.top() > 0
  claim result.exact == exact and result.is_rounded_to(step) and result.has_true_error()

  // The exact amount is top / bottom steps.
  top = exact.numerator.mul(step.denominator)
  bottom = exact.denominator.mul(step.numerator)
  count = nearest(top, bottom)
  measured = of_steps(count, step)
  error = Fraction.of(whole.distance(count.mul(bottom), top), top) else Fraction(0)
  proof error_in_steps(Measurement { exact, measured, error }, step, count.value())
  Measurement { exact, measured, error }
}

// Returns as much of the amount as is whole steps.
internal fn rounded_down(amount: Fraction, step: Fraction) -> Fraction {
  proved require step.top() > 0
  claim result.is_ratio(steps_in(amount, step) * step.top(), step.bottom())

  top = amount.numerator.mul(step.denominator)
  of_steps(whole.quotient(top, amount.denominator.mul(step.numerator)), step)
}

// Returns how many steps make the amount, or none if it isn't a whole number of them.
internal fn count_steps(amount: Fraction, step: Fraction) -> Nat? {
  proved require step.top() > 0
  claim (result is not none) == is_whole_steps(amount, step)
  claim if result is some(count) { count.value() == steps_in(amount, step) }

  division =
    try amount.numerator.mul(step.denominator).div_rem(amount.denominator.mul(step.numerator))
  if division.remainder.is_zero() { division.quotient } else { none }
}

// Returns the amount that this many steps make.
internal fn of_steps(count: Nat, step: Fraction) -> Fraction {
  claim result.is_ratio(count.value() * step.top(), step.bottom())
  claim if step.top() > 0 {
    is_whole_steps(result, step) and steps_in(result, step) == count.value()
  }

  fraction.reduced(count.mul(step.numerator), step.denominator)
}

internal fn nearest(top: Nat, bottom: Nat) -> Nat {
  proved require bottom.value() > 0
  claim result.value() == nearest_to(top.value(), bottom.value())

  whole.quotient(top.add(top).add(bottom), bottom.add(bottom))
}

// The whole number that's nearest to top / bottom, with halfway going up.
pub spec fn nearest_to(top: Int, bottom: Int) -> Int {
  claim result >= 0
  claim if top >= 0 and bottom > 0 {
    (2 * result - 1) * bottom <= 2 * top < (2 * result + 1) * bottom
  }

  if top >= 0 and bottom > 0 { (2 * top + bottom) / (2 * bottom) } else { 0 }
}

// Whether top / bottom is within the tolerance of the nearest whole number, relative to itself.
pub spec fn is_close(top: Int, bottom: Int, tolerance: Fraction) -> Bool {
  opaque
  is_close_to(nearest_to(top, bottom), top, bottom, tolerance)
}

pub spec fn is_close_to(count: Int, top: Int, bottom: Int, tolerance: Fraction) -> Bool {
  (count * bottom - top).abs() * tolerance.bottom() <= tolerance.top() * top
}

// How many whole steps there are in an amount.
pub spec fn steps_in(amount: Fraction, step: Fraction) -> Int {
  claim result >= 0

  if step.top() > 0 {
    amount.top() * step.bottom() / (amount.bottom() * step.top())
  } else {
    0
  }
}

pub spec fn is_whole_steps(amount: Fraction, step: Fraction) -> Bool {
  amount.is_ratio(steps_in(amount, step) * step.top(), step.bottom())
}

pub spec fn Measurement.is_rounded_to(self, step: Fraction) -> Bool {
  count = nearest_to(@exact.top() * step.bottom(), @exact.bottom() * step.top())
  @measured.is_ratio(count * step.top(), step.bottom())
}

pub spec fn Measurement.has_true_error(self) -> Bool {
  distance = (@measured.top() * @exact.bottom() - @exact.top() * @measured.bottom()).abs()
  if @exact.top() == 0 {
    @error.top() == 0
  } else {
    @error.is_ratio(distance, @exact.top() * @measured.bottom())
  }
}
