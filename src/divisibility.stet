// The number theory behind lowest terms.

part of whole

pub proof fn multiple_is_divisible(divisor: Int, times: Int) {
  require divisor > 0, times >= 0
  claim divides(divisor, divisor * times) and divisor * times / divisor == times
}

pub proof fn divides_exactly(divisor: Int, n: Int) {
  require divides(divisor, n)
  claim n == divisor * (n / divisor) and n / divisor >= 0
  claim if n > 0 { n / divisor > 0 and divisor <= n }
}

pub proof fn divides_multiple(divisor: Int, n: Int, times: Int) {
  require divides(divisor, n), times >= 0
  claim divides(divisor, n * times)
}

// The common divisors of two numbers are exactly the divisors of their gcd.
pub proof fn common_divisors(divisor: Int, a: Int, b: Int) {
  require a >= 0, b >= 0
  decreases b
  claim divides(divisor, gcd_of(a, b)) == (divides(divisor, a) and divides(divisor, b))

  if b > 0 {
    common_divisors(divisor, b, a % b)
    if divides(divisor, b) { divides_multiple(divisor, b, a / b) }
  }
}

pub proof fn gcd_divides(a: Int, b: Int) {
  require a >= 0, b >= 0, a > 0 or b > 0
  claim divides(gcd_of(a, b), a) and divides(gcd_of(a, b), b)
}

pub proof fn gcd_scales(a: Int, b: Int, factor: Int) {
  require a >= 0, b >= 0, factor > 0
  decreases b
  claim gcd_of(a * factor, b * factor) == gcd_of(a, b) * factor

  if b > 0 { gcd_scales(b, a % b, factor) }
}

// Dividing two numbers by their gcd leaves them with no common factor.
pub proof fn cancel_gcd(a: Int, b: Int) {
  require a >= 0, b >= 0, a > 0 or b > 0

  spec common = gcd_of(a, b)
  claim a == a / common * common and b == b / common * common
  claim a / common >= 0 and b / common >= 0 and gcd_of(a / common, b / common) == 1

  gcd_divides(a, b)
  gcd_scales(a / common, b / common, common)
}

// Euclid's lemma.
pub proof fn divides_other_factor(divisor: Int, a: Int, b: Int) {
  require a >= 0, b >= 0, divides(divisor, a * b), gcd_of(a, divisor) == 1
  claim divides(divisor, b)

  if b > 0 {
    common_divisors(divisor, a * b, divisor * b)
    gcd_scales(a, divisor, b)
  }
}

// Divisors of numbers with no common factor have none either.
pub proof fn coprime_divisors(a: Int, a_rest: Int, b: Int, b_rest: Int) {
  require a >= 0, a_rest > 0, b >= 0, b_rest > 0, gcd_of(a * a_rest, b * b_rest) == 1
  claim gcd_of(a, b) == 1 and gcd_of(b, a) == 1

  gcd_divides(a, b)
  divides_multiple(gcd_of(a, b), a, a_rest)
  divides_multiple(gcd_of(a, b), b, b_rest)
  common_divisors(gcd_of(a, b), a * a_rest, b * b_rest)
}

pub proof fn coprime_product(a: Int, b: Int, c: Int) {
  require a >= 0, b >= 0, c >= 0, gcd_of(a, c) == 1, gcd_of(b, c) == 1
  claim gcd_of(a * b, c) == 1 and gcd_of(c, a * b) == 1

  spec common = gcd_of(a * b, c)
  gcd_commutes(a * b, c)
  gcd_divides(a * b, c)
  if c > 0 {
    coprime_divisors(a, 1, common, c / common)
    divides_other_factor(common, a, b)
    common_divisors(common, b, c)
  }
}

pub proof fn gcd_commutes(a: Int, b: Int) {
  require a >= 0, b >= 0
  claim gcd_of(a, b) == gcd_of(b, a)
}
