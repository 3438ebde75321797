// Reduces named numbers to the smallest whole numbers that are in the same ratios.

import big { Nat }
import ./fraction { Fraction, stand_as }
import ./whole { divides, gcd_of }

// Divides the terms by their greatest common divisor.
internal fn reduced<K: Key + Copy>(terms: Map<K, Nat>) -> Map<K, Nat> {
  proved require terms.size > 0, are_positive(terms)
  claim result.size > 0 and are_lowest(result) and are_in_ratio(result, terms)
  claim result.keys() == terms.keys()

  common = common_divisor(terms)
  proof whole.multiple_is_divisible(common.value(), 1)
  var smallest = Map<K, Nat>()
  for key, term in terms {
    invariant every done, _ in smallest { terms.has(done) and not _rest.has(done) }
    invariant every done, _ in terms {
      _rest.has(done)
        or (smallest.has(done) and smallest[done].value() * common.value() == terms[done].value())
    }

    smallest[key] = whole.quotient(term, common)
  }

  proof canceled_terms_are_lowest(smallest, common.value(), terms)
  smallest
}

// Returns the smallest whole numbers that are in the same ratios as the amounts.
internal fn cleared<K: Key + Copy>(amounts: Map<K, Fraction>) -> Map<K, Nat> {
  proved require amounts.size > 0, every _, amount in amounts { amount.top() > 0 }
  claim result.size > 0 and are_lowest(result) and fit_ratio(amounts, result)
  claim result.keys() == amounts.keys()

  common = common_denominator(amounts)
  var terms = Map<K, Nat>()
  for key, amount in amounts {
    invariant terms.keys() + _rest.keys() == amounts.keys()
    invariant every done, _ in terms { amounts.has(done) and not _rest.has(done) }
    invariant every done, each in amounts {
      _rest.has(done)
        or (terms.has(done) and terms[done].value() * each.bottom() == each.top() * common.value())
    }

    proof whole.divides_exactly(amount.bottom(), common.value())
    terms[key] = amount.numerator.mul(whole.quotient(common, amount.denominator))
  }

  smallest = reduced(terms)
  proof cleared_terms_fit(amounts, common.value(), terms, smallest)
  smallest
}

fn common_denominator<K: Key>(amounts: Map<K, Fraction>) -> Nat {
  claim result.value() > 0
    and every _, amount in amounts { divides(amount.bottom(), result.value()) }

  var common = whole.one()
  for _, amount in amounts { common = whole.lcm(common, amount.denominator) }
  common
}

fn common_divisor<K: Key>(terms: Map<K, Nat>) -> Nat {
  proved require terms.size > 0, are_positive(terms)
  claim result.value() > 0
  claim every d: Divisor {
    divides(d.value, result.value()) == divides_all(d.value, terms)
  }

  var common = Nat.zero()
  for _, term in terms {
    invariant every d: Divisor {
      if d.value > 0 {
        divides(d.value, common.value())
          == every key, done in terms { _rest.has(key) or divides(d.value, done.value()) }
      }
    }

    prove every d: Divisor {
      divides(d.value, gcd_of(term.value(), common.value()))
        == (divides(d.value, term.value()) and divides(d.value, common.value()))
    } by {
      whole.common_divisors(d.value, term.value(), common.value())
    }

    common = whole.gcd(term, common)
  }

  common
}

pub spec data Divisor { value: Int }

pub spec fn are_positive<K: Key>(terms: Map<K, Nat>) -> Bool {
  every _, term in terms { term.value() > 0 }
}

pub spec fn divides_all<K: Key>(divisor: Int, terms: Map<K, Nat>) -> Bool {
  every _, term in terms { divides(divisor, term.value()) }
}

// The terms are positive, and no number above 1 divides them all.
pub spec fn are_lowest<K: Key>(terms: Map<K, Nat>) -> Bool {
  are_positive(terms) and every d: Divisor {
    if d.value > 1 { not divides_all(d.value, terms) }
  }
}

pub spec fn have_same_keys<K: Key, A, B>(a: Map<K, A>, b: Map<K, B>) -> Bool {
  (every key, _ in a { b.has(key) }) and every key, _ in b { a.has(key) }
}

// The two differ only in scale.
pub spec fn are_in_ratio<K: Key>(a: Map<K, Nat>, b: Map<K, Nat>) -> Bool {
  have_same_keys(a, b) and every x, _ in a {
    every y, _ in a { a[x].value() * b[y].value() == a[y].value() * b[x].value() }
  }
}

// The amounts and the terms differ only in scale.
pub spec fn fit_ratio<K: Key>(amounts: Map<K, Fraction>, terms: Map<K, Nat>) -> Bool {
  have_same_keys(amounts, terms) and every x, _ in terms {
    every y, _ in terms {
      stand_as(amounts[x], amounts[y], terms[x].value(), terms[y].value())
    }
  }
}

proof fn cleared_terms_fit<K: Key>(
  amounts: Map<K, Fraction>,
  common: Int,
  terms: Map<K, Nat>,
  smallest: Map<K, Nat>,
) {
  require common > 0, have_same_keys(amounts, terms), are_in_ratio(smallest, terms)
  require every key, amount in amounts {
    terms[key].value() * amount.bottom() == amount.top() * common
  }

  claim fit_ratio(amounts, smallest)

  prove every x, a in smallest {
    every y, b in smallest { stand_as(amounts[x], amounts[y], a.value(), b.value()) }
  } by {
    same_factor(
      amounts[x],
      amounts[y],
      common,
      terms[x].value(),
      terms[y].value(),
      a.value(),
      b.value(),
    )
  }
}

proof fn same_factor(
  a: Fraction,
  b: Fraction,
  factor: Int,
  x: Int,
  y: Int,
  small_x: Int,
  small_y: Int,
) {
  require factor > 0, x * a.bottom() == a.top() * factor, y * b.bottom() == b.top() * factor
  require small_x * y == small_y * x
  claim stand_as(a, b, small_x, small_y)
}

proof fn canceled_terms_are_lowest<K: Key>(smallest: Map<K, Nat>, common: Int, terms: Map<K, Nat>) {
  require common > 0, are_positive(terms), have_same_keys(smallest, terms)
  require every key, term in terms { smallest[key].value() * common == term.value() }
  require every d: Divisor { divides(d.value, common) == divides_all(d.value, terms) }
  claim are_lowest(smallest) and are_in_ratio(smallest, terms)

  prove every d: Divisor {
    if d.value > 1 { not divides_all(d.value, smallest) }
  } by {
    larger = Divisor { value: d.value * common }
    if divides_all(d.value, smallest) {
      prove every key, term in terms { divides(larger.value, term.value()) }

      whole.divides_exactly(larger.value, common)
    }
  }

  prove every x, a in smallest {
    every y, b in smallest { a.value() * terms[y].value() == b.value() * terms[x].value() }
  } by {
    multiples_are_in_ratio(a.value(), b.value(), common, terms[x].value(), terms[y].value())
  }
}

proof fn multiples_are_in_ratio(a: Int, b: Int, factor: Int, x: Int, y: Int) {
  require a * factor == x, b * factor == y
  claim a * y == b * x
}

// Any whole numbers in the same ratios as lowest terms are at least as large.
pub proof fn lowest_are_smallest<K: Key>(lowest: Map<K, Nat>, other: Map<K, Nat>, key: K) {
  require are_lowest(lowest), are_positive(other), are_in_ratio(lowest, other), lowest.has(key)
  claim lowest[key].value() <= other[key].value()

  a = lowest[key].value()
  b = other[key].value()
  common = gcd_of(a, b)
  rest = Divisor { value: a / common }
  whole.cancel_gcd(a, b)
  whole.gcd_commutes(a / common, b / common)
  prove every each, term in lowest { divides(rest.value, term.value()) } by {
    prove term.value() * b == a * other[each].value()
    whole.multiple_is_divisible(rest.value, other[each].value())
    whole.divides_other_factor(rest.value, b / common, term.value())
  }

  // It divides every term, so it's 1, and a divides b.
  prove rest.value == 1
}

// There's only one way to write given ratios in lowest terms.
pub proof fn lowest_are_unique<K: Key>(a: Map<K, Nat>, b: Map<K, Nat>) {
  require are_lowest(a), are_lowest(b), are_in_ratio(a, b)
  claim a == b

  prove every key, term in a { term == b[key] } by {
    // Each is no larger than the other.
    lowest_are_smallest(a, b, key)
    lowest_are_smallest(b, a, key)
    term.equals_by_value(b[key])
  }
}
