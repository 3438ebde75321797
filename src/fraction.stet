// Exact amounts that needn't be whole.

import big { Nat }
import ./whole { gcd_of }

// A number that's 0 or more. It's kept in lowest terms, so `==` compares values.
pub type Fraction { pub readonly numerator: Nat, pub readonly denominator: Nat }
  claim @bottom() > 0 and gcd_of(@top(), @bottom()) == 1

pub Fraction is Equal

// Prints as "3" or "3/2", which `parse` reads back, up to its limit on digits.
pub Fraction is Shown {
  fn text(self) -> Text {
    if @denominator == whole.one() { "{@numerator}" } else { "{@numerator}/{@denominator}" }
  }
}

// Write Fraction(3) or Fraction(3, 2). For numbers from outside, use `parse` or `of`.
pub fn Fraction.new(numerator: Int, denominator: Int = 1) -> Fraction {
  require numerator >= 0, denominator > 0
  claim result.is_ratio(numerator, denominator)

  reduced(Nat.from_u64(u64(numerator)), Nat.from_u64(u64(denominator)))
}

// Returns none if the denominator is 0.
pub fn Fraction.of(numerator: Nat, denominator: Nat) -> Fraction? {
  claim (result is none) == (denominator.value() == 0)
  claim if result is some(fraction) { fraction.is_ratio(numerator.value(), denominator.value()) }

  if denominator.is_zero() { none } else { reduced(numerator, denominator) }
}

internal fn reduced(numerator: Nat, denominator: Nat) -> Fraction {
  proved require denominator.value() > 0
  claim result.is_ratio(numerator.value(), denominator.value())
  claim (result.top() > 0) == (numerator.value() > 0)

  proof whole.cancel_gcd(numerator.value(), denominator.value())
  common = whole.gcd(numerator, denominator)
  Fraction {
    numerator: whole.quotient(numerator, common),
    denominator: whole.quotient(denominator, common),
  }
}

internal fn one_over(denominator: Nat) -> Fraction {
  proved require denominator.value() > 0
  claim result.top() == 1 and result.bottom() == denominator.value()

  Fraction { numerator: whole.one(), denominator }
}

// Reads "3", "1.5", ".5", "3/2" or "1 1/2", and returns none for anything else. Like
// Nat.parse_decimal, it refuses a number of more than `max_digits` digits, which would be slow.
pub fn Fraction.parse(text: Str, max_digits: Size = big.max_decimal_digits) -> Fraction? {
  (before, after) = text.cut('/')
  below = after else return parse_decimal(text, max_digits)
  denominator = try Nat.parse_decimal(below, max_digits)

  (first, second) = before.cut(' ')
  number = try Nat.parse_decimal(first, max_digits)
  above = second else return Fraction.of(number, denominator)
  numerator = try Nat.parse_decimal(above, max_digits)

  // In "1 500/2" or "1 000/3", the space is likelier to separate thousands than a mixed number.
  if numerator.is_zero() or numerator.compare(denominator) >= 0 { return none }
  Fraction.of(number.mul(denominator).add(numerator), denominator)
}

fn parse_decimal(text: Str, max_digits: Size) -> Fraction? {
  (units, after) = text.cut('.')
  places = after else ""
  digits = try Nat.parse_decimal(units + places, max_digits)
  Fraction.of(digits, Nat.from_u64(10).pow(places.size))
}

pub fn Fraction.is_zero(self) -> Bool {
  claim result == (@top() == 0)

  @numerator.is_zero()
}

pub fn Fraction.mul(self, other: Fraction) -> Fraction {
  claim result.is_ratio(@top() * other.top(), @bottom() * other.bottom())
  claim (result.top() > 0) == (@top() > 0 and other.top() > 0)

  // Canceling crosswise first is quick when either fraction is short, as along a chain. Reducing
  // the product would take time in the square of its length.
  left = whole.gcd(@numerator, other.denominator)
  right = whole.gcd(other.numerator, @denominator)
  proof crosswise_product(@top(), @bottom(), other.top(), other.bottom())
  Fraction {
    numerator: whole.quotient(@numerator, left).mul(whole.quotient(other.numerator, right)),
    denominator: whole.quotient(@denominator, right).mul(whole.quotient(other.denominator, left)),
  }
}

// Returns none if the divisor is 0.
pub fn Fraction.div(self, divisor: Fraction) -> Fraction? {
  claim (result is none) == (divisor.top() == 0)
  claim if result is some(quotient) {
    quotient.is_ratio(@top() * divisor.bottom(), @bottom() * divisor.top())
      and (quotient.top() > 0) == (@top() > 0)
  }

  @mul(try divisor.reciprocal())
}

// Returns 1 divided by this number, or none if it's 0.
pub fn Fraction.reciprocal(self) -> Fraction? {
  claim (result is none) == (@top() == 0)
  claim if result is some(flipped) { flipped.top() == @bottom() and flipped.bottom() == @top() }

  if @is_zero() { return none }
  Fraction { numerator: @denominator, denominator: @numerator }
}

// Becomes its reciprocal, without the copies that `reciprocal` makes.
internal fn Fraction.flip(edit self) {
  proved require @top() > 0
  claim @top() == (old self).bottom() and @bottom() == (old self).top()

  swap(edit @numerator, edit @denominator)
}

internal fn Fraction.minus(self, other: Fraction) -> Fraction {
  proved require other.is_at_most(self)
  claim result.is_ratio(
    @top() * other.bottom() - other.top() * @bottom(),
    @bottom() * other.bottom(),
  )

  left = @numerator.mul(other.denominator).checked_sub(other.numerator.mul(@denominator)) else never
  reduced(left, @denominator.mul(other.denominator))
}

internal fn Fraction.is_below(self, other: Fraction) -> Bool {
  claim result == not other.is_at_most(self)

  @numerator.mul(other.denominator).compare(other.numerator.mul(@denominator)) < 0
}

// Returns how many words the numerator and the denominator take.
internal fn Fraction.length(self) -> Int { @numerator.limbs.size + @denominator.limbs.size }

internal fn least(numbers: [Fraction]) -> Fraction {
  proved require numbers.size > 0
  claim numbers.has(result) and every number in numbers { result.is_at_most(number) }

  var lowest = 0
  for at, number in numbers {
    if number.is_below(numbers[lowest]) { lowest = at }
  }

  numbers[lowest]
}

// Returns none if the number isn't whole, or doesn't fit in an Int.
pub fn Fraction.to_int(self) -> Int? {
  claim (result is not none) == (@bottom() == 1 and @top() <= Int.max_value())
  claim if result is some(number) { number == @top() }

  proof @denominator.equals_by_value(whole.one())
  if @denominator == whole.one() { @numerator.to_integer().to_int() } else { none }
}

// Returns the nearest float, or none if the number is too large for one.
pub fn Fraction.to_float(self) -> F64? {
  @numerator.to_integer().divide_to_float(@denominator.to_integer())
}

// Returns the exact decimal, such as "16.875" or "100", or none if it would never end.
pub fn Fraction.to_decimal(self) -> Text? {
  // A decimal that ends needs a place for each factor of 2 in the denominator, or each factor of 5,
  // and the denominator has more bits than it has of either.
  places = @denominator.bit_length()
  shifted = try @numerator.mul(Nat.from_u64(10).pow(places)).div_rem(@denominator)
  if not shifted.remainder.is_zero() { return none }

  digits = shifted.quotient.decimal().pad_start(places + 1, '0')
  point = digits.size - places
  "{digits[..point]}.{digits[point..]}".without_trailing_zeros()
}

// The numerator and the denominator, as numbers for claims.
pub spec fn Fraction.top(self) -> Int { @numerator.value() }
pub spec fn Fraction.bottom(self) -> Int { @denominator.value() }

// Whether this is exactly top / bottom.
pub spec fn Fraction.is_ratio(self, top: Int, bottom: Int) -> Bool {
  @top() * bottom == top * @bottom()
}

pub spec fn Fraction.is_at_most(self, other: Fraction) -> Bool {
  @top() * other.bottom() <= other.top() * @bottom()
}

// Whether a : b is the same ratio as x : y.
pub spec fn stand_as(a: Fraction, b: Fraction, x: Int, y: Int) -> Bool {
  a.top() * b.bottom() * y == b.top() * a.bottom() * x
}

// Fractions are equal exactly when their values are.
pub proof fn equal_by_value(a: Fraction, b: Fraction) {
  claim (a == b) == a.is_ratio(b.top(), b.bottom())

  if a.is_ratio(b.top(), b.bottom()) {
    // Each denominator is no larger than the other.
    bottom_is_least(a, b)
    bottom_is_least(b, a)
    a.numerator.equals_by_value(b.numerator)
    a.denominator.equals_by_value(b.denominator)
  }
}

// It doesn't matter which terms a ratio is written in.
pub proof fn same_ratio(number: Fraction, a: Int, b: Int, c: Int, d: Int) {
  require b > 0, d > 0, a * d == c * b
  claim number.is_ratio(a, b) == number.is_ratio(c, d)
}

// This is apart from its one use, so that it has no keys in it, and a user's release finds its
// proof whatever their keys are.
pub proof fn ones_are_equal(a: Fraction, b: Fraction, term: Int) {
  require term > 0
  claim if a.is_ratio(1, 1) and b.is_ratio(term, term) { a == b }

  equal_by_value(a, b)
}

// A product doesn't depend on which terms its first factor is written in.
pub proof fn product_of_ratio(a: Fraction, top: Int, bottom: Int, b: Fraction, both: Fraction) {
  require a.is_ratio(top, bottom), both.is_ratio(a.top() * b.top(), a.bottom() * b.bottom())
  claim both.is_ratio(top * b.top(), bottom * b.bottom())
}

// If a/b is at most c/d, and that's at most e/f, then a/b is at most e/f.
pub proof fn at_most_in_turn(a: Int, b: Int, c: Int, d: Int, e: Int, f: Int) {
  require b > 0, d > 0, f > 0
  claim if a * d <= c * b and c * f <= e * d { a * f <= e * b }
}

proof fn bottom_is_least(a: Fraction, b: Fraction) {
  require a.is_ratio(b.top(), b.bottom())
  claim a.bottom() <= b.bottom()

  whole.divides_other_factor(a.bottom(), a.top(), b.bottom())
}

// Canceling a/b times c/d crosswise gives their product in lowest terms.
proof fn crosswise_product(a: Int, b: Int, c: Int, d: Int) {
  require a >= 0, b > 0, c >= 0, d > 0, gcd_of(a, b) == 1, gcd_of(c, d) == 1

  spec left = gcd_of(a, d)
  spec right = gcd_of(c, b)
  spec top = (a / left) * (c / right)
  spec bottom = (b / right) * (d / left)
  claim bottom > 0 and gcd_of(top, bottom) == 1
  claim top * (b * d) == a * c * bottom and (top > 0) == (a > 0 and c > 0)

  whole.cancel_gcd(a, d)
  whole.cancel_gcd(c, b)
  whole.coprime_divisors(a / left, left, b / right, right)
  whole.coprime_divisors(c / right, right, d / left, left)

  // The top shares no factor with either half of the bottom.
  whole.coprime_product(a / left, c / right, d / left)
  whole.coprime_product(a / left, c / right, b / right)

  // So it shares none with their product.
  whole.coprime_product(b / right, d / left, top)
}
