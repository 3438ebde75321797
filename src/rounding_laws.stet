// What rounding to the nearest step does to an amount and its error.

part of rounding

// An error is the same whether it's worked out from amounts or from numbers of steps.
proof fn error_in_steps(each: Measurement, step: Fraction, count: Int) {
  require step.top() > 0, each.measured.is_ratio(count * step.top(), step.bottom())

  spec top = each.exact.top() * step.bottom()
  spec off = count * (each.exact.bottom() * step.top()) - top
  claim if top > 0 { each.has_true_error() == each.error.is_ratio(off.abs(), top) }

  distance = each.measured.top() * each.exact.bottom() - each.exact.top() * each.measured.bottom()
  prove distance.abs() * step.bottom() == off.abs() * each.measured.bottom()
  if top > 0 {
    fraction.same_ratio(
      each.error,
      distance.abs(),
      each.exact.top() * each.measured.bottom(),
      off.abs(),
      top,
    )
  }
}

// If any whole number is within the tolerance, then the nearest one is.
pub proof fn nearest_is_closest(count: Int, top: Int, bottom: Int, tolerance: Fraction) {
  require top >= 0, bottom > 0
  claim if is_close_to(count, top, bottom, tolerance) { is_close(top, bottom, tolerance) }

  nearest = nearest_to(top, bottom)
  prove (nearest * bottom - top).abs() <= (count * bottom - top).abs()
}

// It doesn't matter which terms a number of steps is written in.
pub proof fn close_by_value(a: Int, b: Int, c: Int, d: Int, tolerance: Fraction) {
  require a >= 0, b > 0, c >= 0, d > 0, a * d == c * b
  claim is_close(a, b, tolerance) == is_close(c, d, tolerance)

  count_by_value(nearest_to(a, b), a, b, c, d, tolerance)
  nearest_is_closest(nearest_to(a, b), c, d, tolerance)

  // And the same the other way round.
  count_by_value(nearest_to(c, d), c, d, a, b, tolerance)
  nearest_is_closest(nearest_to(c, d), a, b, tolerance)
}

proof fn count_by_value(count: Int, a: Int, b: Int, c: Int, d: Int, tolerance: Fraction) {
  require b > 0, d > 0, a * d == c * b
  claim if is_close_to(count, a, b, tolerance) { is_close_to(count, c, d, tolerance) }

  prove (count * b - a).abs() * d == (count * d - c).abs() * b
}

// If the exact amount, top / bottom, is at most `usable` steps, then so is the measured one.
pub proof fn measurement_fits(
  each: Measurement,
  top: Int,
  bottom: Int,
  step: Fraction,
  usable: Int,
) {
  require step.top() > 0, bottom > 0, each.exact.is_ratio(top, bottom), each.is_rounded_to(step)
  require top * step.bottom() <= usable * step.top() * bottom
  claim each.exact.top() * step.bottom() <= usable * step.top() * each.exact.bottom()
  claim is_whole_steps(each.measured, step) and steps_in(each.measured, step) <= usable
  claim if usable == 0 { each.measured.top() == 0 }

  fraction.at_most_in_turn(
    each.exact.top(),
    each.exact.bottom(),
    top,
    bottom,
    usable * step.top(),
    step.bottom(),
  )
  count = nearest_to(each.exact.top() * step.bottom(), each.exact.bottom() * step.top())
  prove count <= usable
  whole.multiple_is_divisible(each.measured.bottom() * step.top(), count)
}

pub proof fn steps_are_available(amount: Fraction, supply: Fraction, step: Fraction) {
  require step.top() > 0,
    is_whole_steps(amount, step),
    steps_in(amount, step) <= steps_in(supply, step)
  claim amount.is_at_most(supply)

  fraction.at_most_in_turn(
    amount.top(),
    amount.bottom(),
    steps_in(amount, step) * step.top(),
    step.bottom(),
    supply.top(),
    supply.bottom(),
  )
}

// A measurement's error is within the tolerance just when its exact amount is close to whole steps.
pub proof fn error_is_within(
  each: Measurement,
  top: Int,
  bottom: Int,
  step: Fraction,
  tolerance: Fraction,
) {
  require step.top() > 0,
    top >= 0,
    bottom > 0,
    each.exact.is_ratio(top, bottom),
    each.is_rounded_to(step),
    each.has_true_error()
  claim each.error.is_at_most(tolerance)
    == is_close(top * step.bottom(), bottom * step.top(), tolerance)

  above = each.exact.top() * step.bottom()
  below = each.exact.bottom() * step.top()
  count = nearest_to(above, below)
  close_by_value(above, below, top * step.bottom(), bottom * step.top(), tolerance)
  error_in_steps(each, step, count)
  if above > 0 {
    off = (count * below - above).abs()
    fraction.at_most_in_turn(
      each.error.top(),
      each.error.bottom(),
      off,
      above,
      tolerance.top(),
      tolerance.bottom(),
    )
    fraction.at_most_in_turn(
      off,
      above,
      each.error.top(),
      each.error.bottom(),
      tolerance.top(),
      tolerance.bottom(),
    )
  } else {
    prove count == 0
  }
}
