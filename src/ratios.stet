// What it means for two ratios to be the same, and the algebra that joining rests on.

import big { Nat }
import ./fraction { Fraction }

// Multiplies and divides positive fractions, and says what that does to ratios.
internal fn times(a: Fraction, factor: Fraction) -> Fraction {
  proved require a.top() > 0, factor.top() > 0
  claim result.top() > 0
    and are_alike(from_fraction(result), from_fraction(a), from_fraction(factor), from_int(1))

  a.mul(factor)
}

internal fn over(a: Fraction, b: Fraction) -> Fraction {
  proved require a.top() > 0, b.top() > 0
  claim result.top() > 0
    and are_alike(from_fraction(a), from_fraction(b), from_fraction(result), from_int(1))

  a.div(b) else never
}

// Returns the number that stands to `base` as a does to b.
internal fn in_ratio_to(base: Fraction, a: Fraction, b: Fraction) -> Fraction {
  proved require base.top() > 0, a.top() > 0, b.top() > 0
  claim result.top() > 0
    and are_alike(from_fraction(result), from_fraction(base), from_fraction(a), from_fraction(b))

  ratio = over(a, b)
  scaled = times(base, ratio)
  proof alike_in_turn(
    from_fraction(scaled),
    from_fraction(base),
    from_fraction(ratio),
    from_int(1),
    from_fraction(a),
    from_fraction(b),
  )
  scaled
}

// Whether a : b is x : y.
internal fn is_ratio(a: Fraction, b: Fraction, x: Nat, y: Nat) -> Bool {
  proved require a.top() > 0, b.top() > 0, x.value() > 0, y.value() > 0
  claim result
    == are_alike(from_fraction(a), from_fraction(b), from_int(x.value()), from_int(y.value()))

  a.numerator.mul(b.denominator).mul(y).compare(b.numerator.mul(a.denominator).mul(x)) == 0
}

// A positive number, top / bottom.
pub spec data Positive { top: Int, bottom: Int } where top > 0 and bottom > 0

// These two are only used for positive numbers, but a claim's terms need a value for every input.
pub spec fn from_int(n: Int) -> Positive { Positive { top: max(n, 1), bottom: 1 } }

pub spec fn from_fraction(fraction: Fraction) -> Positive {
  Positive { top: max(fraction.top(), 1), bottom: fraction.bottom() }
}

// Whether a : b is the same ratio as c : d.
pub spec fn are_alike(a: Positive, b: Positive, c: Positive, d: Positive) -> Bool {
  opaque
  a.top * d.top * b.bottom * c.bottom == b.top * c.top * a.bottom * d.bottom
}

pub proof fn alike_by_symmetry(a: Positive, b: Positive, c: Positive, d: Positive) {
  about are_alike(a, b, c, d)
  claim are_alike(a, b, c, d) == are_alike(c, d, a, b)
  claim are_alike(a, b, c, d) == are_alike(b, a, d, c)
  claim if (a == c and b == d) or (a == b and c == d) { are_alike(a, b, c, d) }
}

pub proof fn alike_as_fractions(a: Fraction, b: Fraction, x: Int, y: Int) {
  require a.top() > 0, b.top() > 0, x > 0, y > 0
  claim are_alike(from_fraction(a), from_fraction(b), from_int(x), from_int(y))
    == fraction.stand_as(a, b, x, y)
}

pub proof fn alike_as_equals(x: Int, y: Int) {
  claim if x > 0 and y > 0 and are_alike(from_int(x), from_int(y), from_int(1), from_int(1)) {
    x == y
  }
}

// If a : b is c : d, and that's e : f, then a : b is e : f.
pub proof fn alike_in_turn(
  a: Positive,
  b: Positive,
  c: Positive,
  d: Positive,
  e: Positive,
  f: Positive,
) {
  claim if are_alike(a, b, c, d) and are_alike(c, d, e, f) { are_alike(a, b, e, f) }

  equal_fractions(
    a.top * b.bottom,
    b.top * a.bottom,
    c.top * d.bottom,
    d.top * c.bottom,
    e.top * f.bottom,
    f.top * e.bottom,
  )
}

proof fn equal_fractions(a: Int, b: Int, c: Int, d: Int, e: Int, f: Int) {
  require d > 0
  claim if a * d == c * b and c * f == e * d { a * f == e * b }
}

// Ratios chain through a shared term.
pub proof fn alike_by_chain(
  a: Positive,
  b: Positive,
  c: Positive,
  x: Positive,
  y: Positive,
  z: Positive,
) {
  claim if are_alike(a, b, x, y) and are_alike(b, c, y, z) { are_alike(a, c, x, z) }

  alike_in_turn(a, x, b, y, c, z)
}

// Multiplying a and b by one factor keeps their ratio.
pub proof fn alike_by_scaling(
  new_a: Positive,
  new_b: Positive,
  a: Positive,
  b: Positive,
  factor: Positive,
) {
  claim if are_alike(new_a, a, factor, from_int(1)) and are_alike(new_b, b, factor, from_int(1)) {
    are_alike(new_a, new_b, a, b)
  }

  alike_in_turn(new_a, a, factor, from_int(1), new_b, b)
}

// If a is the same multiple of b as x is of y, and b : c is y : z, then a : c is x : z.
pub proof fn alike_by_step(
  a: Positive,
  b: Positive,
  c: Positive,
  x: Positive,
  y: Positive,
  z: Positive,
  ratio: Positive,
) {
  require are_alike(a, b, ratio, from_int(1)),
    are_alike(x, y, ratio, from_int(1)),
    are_alike(b, c, y, z)
  claim are_alike(a, c, x, z)

  alike_in_turn(a, b, ratio, from_int(1), x, y)
  alike_by_chain(a, b, c, x, y, z)
}

// If x / y reduces to a Fraction, then x : y is its top : bottom, and is that Fraction : 1.
pub proof fn alike_when_reduced(a: Positive, b: Positive, ratio: Fraction, x: Int, y: Int) {
  require x > 0, y > 0, ratio.is_ratio(x, y)
  claim ratio.top() > 0
  claim are_alike(a, b, from_int(x), from_int(y))
    == are_alike(a, b, from_int(ratio.top()), from_int(ratio.bottom()))
  claim are_alike(a, b, from_int(x), from_int(y))
    == are_alike(a, b, from_fraction(ratio), from_int(1))

  alike_in_turn(a, b, from_fraction(ratio), from_int(1), from_int(x), from_int(y))
}

// If a : b is p : q, and b : c is r : s, then a : c is p * r : q * s.
pub proof fn alike_by_product(
  a: Positive,
  b: Positive,
  c: Positive,
  p: Int,
  q: Int,
  r: Int,
  s: Int,
) {
  require p > 0, q > 0, r > 0, s > 0
  require are_alike(a, b, from_int(p), from_int(q)), are_alike(b, c, from_int(r), from_int(s))
  claim p * r > 0 and are_alike(a, c, from_int(p * r), from_int(q * s))

  alike_by_chain(a, b, c, from_int(p * r), from_int(q * r), from_int(q * s))
}

// If a : b is p : q, then it's also r : s exactly when p/q and r/s are the same Fraction.
pub proof fn equal_if_alike(
  a: Positive,
  b: Positive,
  first: Fraction,
  p: Int,
  q: Int,
  second: Fraction,
  r: Int,
  s: Int,
) {
  require p > 0, q > 0, r > 0, s > 0, first.is_ratio(p, q), second.is_ratio(r, s)
  require are_alike(a, b, from_int(p), from_int(q))
  claim (first == second) == are_alike(a, b, from_int(r), from_int(s))

  alike_when_reduced(a, b, first, p, q)
  alike_when_reduced(a, b, second, r, s)
  alike_in_turn(
    from_int(first.top()),
    from_int(first.bottom()),
    a,
    b,
    from_int(second.top()),
    from_int(second.bottom()),
  )
  fraction.equal_by_value(first, second)
}

pub proof fn alike_when_flipped(a: Positive, b: Positive, ratio: Fraction, flipped: Fraction) {
  claim if flipped.top() == ratio.bottom()
      and flipped.bottom() == ratio.top()
      and are_alike(a, b, from_fraction(ratio), from_int(1)) {
    are_alike(b, a, from_fraction(flipped), from_int(1))
  }
}
