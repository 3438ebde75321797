// Division and common divisors for whole numbers of any size.

import big { Nat }

part divisibility

pub fn one() -> Nat {
  claim result.value() == 1

  Nat.from_u64(1)
}

// Divides, and rounds down.
internal fn quotient(dividend: Nat, divisor: Nat) -> Nat {
  proved require divisor.value() > 0
  claim result.value() == dividend.value() / divisor.value()

  // Most of the time, canceling finds no common factor.
  if divisor.to_u64() == 1 { return dividend }
  division = dividend.div_rem(divisor) else never
  division.quotient
}

pub fn sum(numbers: [Nat]) -> Nat {
  claim result.value() == sum_of(numbers)
  claim every number in numbers { number.value() <= result.value() }

  var total = Nat.zero()
  for number in numbers { total = total.add(number) }
  total
}

// Returns the larger number minus the smaller.
pub fn distance(a: Nat, b: Nat) -> Nat {
  claim result.value() == (a.value() - b.value()).abs()

  a.checked_sub(b) else b.checked_sub(a) else never
}

// Returns the greatest common divisor. This is used in place of Nat.gcd, which has no claims for a
// proof of lowest terms to rest on.
pub fn gcd(a: Nat, b: Nat) -> Nat {
  claim result.value() == gcd_of(a.value(), b.value())

  // Copying two short numbers would take longer than finding their gcd.
  if gcd_in_words(a, b) is some(common) { return common }
  var x = copy a, y = copy b
  loop {
    invariant gcd_of(x.value(), y.value()) == gcd_of(a.value(), b.value())
    decreases y.value()

    division = x.div_rem(y) else return x
    x = y
    y = division.remainder
    if gcd_in_words(x, y) is some(common) { return common }
  }
}

// Returns the least common multiple.
internal fn lcm(a: Nat, b: Nat) -> Nat {
  proved require a.value() > 0, b.value() > 0
  claim result.value() > 0
    and divides(a.value(), result.value())
    and divides(b.value(), result.value())

  common = gcd(a, b)
  rest = quotient(b, common)
  proof cancel_gcd(a.value(), b.value())
  a.mul(rest)
}

// Most numbers fit in a word, where the steps need no memory.
fn gcd_in_words(a: Nat, b: Nat) -> Nat? {
  claim if result is some(common) { common.value() == gcd_of(a.value(), b.value()) }

  var x = try a.to_u64(), y = try b.to_u64()
  while y != 0 {
    decreases y

    remainder = x % y
    x = y
    y = remainder
  }

  Nat.from_u64(x)
}

// Euclid's definition. The lemmas in divisibility.stet show that it's the greatest common divisor.
pub spec fn gcd_of(a: Int, b: Int) -> Int {
  decreases max(b, 0)
  claim if a >= 0 and b >= 0 { result >= 0 and (result == 0) == (a == 0 and b == 0) }

  if a < 0 or b <= 0 { a } else { gcd_of(b, a % b) }
}

pub spec fn divides(divisor: Int, n: Int) -> Bool { divisor > 0 and n >= 0 and n % divisor == 0 }

pub spec fn sum_of(numbers: [Nat]) -> Int { numbers.sum(number => number.value()) }
