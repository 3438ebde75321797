// One ratio among any number of named things.

import big { Nat }
import ./apportion
import ./fraction { Fraction, at_most_in_turn, stand_as }
import ./ratios { Positive }
import ./rounding { Measurement, is_close, is_whole_steps, steps_in }
import ./sizing { is_up_to }
import ./terms as lowest { are_in_ratio, are_lowest, have_same_keys }
import ./whole

part batch, measure, measured_batch, measured_batch_laws, renaming, split

// A ratio such as cement : sand : gravel = 1 : 3 : 5. `terms` holds its smallest whole numbers, in
// the order that they were given. `==` ignores that order, and the scale that they were given in.
pub type Proportion<K: Key + Copy + Owned> { pub readonly terms: Map<K, Nat> }
  claim @terms.size > 0 and are_lowest(@terms)

pub Proportion is Equal

// Prints as "sand : cement = 3 : 1".
pub Proportion<K: Shown> is Shown {
  fn text(self) -> Text {
    keys = @terms.map((key, _) => "{key}").join(" : ")
    numbers = @terms.map((_, term) => "{term}").join(" : ")
    "{keys} = {numbers}"
  }
}

// A term of 0 couldn't be inverted or chained through. A key that's repeated might mean the sum of
// its terms, or might be a slip.
pub type InvalidTerms<K> = empty | not_positive(K) | repeated(K)

pub InvalidTerms<K: Shown> is Shown {
  fn text(self) -> Text {
    match self {
      :empty => "a proportion needs at least one term"
      :not_positive(key) => "the term for {key} isn't more than 0"
      :repeated(key) => "{key} has more than one term"
    }
  }
}

// A key was asked for that the proportion has no term for.
pub data MissingTerm<K> { key: K }

pub MissingTerm<K: Shown> is Shown {
  fn text(self) -> Text { "there's no term for {@key}" }
}

// Write Proportion<Text>([("sand", 3), ("cement", 1)]).
pub fn Proportion.new(terms: [(K, Int)]) -> Proportion<K> fails InvalidTerms<K> {
  claim succeeds == (terms.size > 0 and are_distinct(terms) and every term in terms { term.1 > 0 })
  claim if fails InvalidTerms(fault) { fault.is_true_of(terms, number => number > 0) }
  claim if succeeds { has_keys_of(result.terms, terms) }
  claim if succeeds { result.terms.keys() == terms.map(term => term.0) }
  claim if succeeds {
    every x in terms {
      every y in terms { result.term(x.0) * y.1 == result.term(y.0) * x.1 }
    }
  }

  amounts = by_key(terms, number => number > 0)
  var numbers = Map<K, Nat>()
  for key, number in amounts { numbers[key] = Nat.from_u64(u64(number)) }
  smallest = lowest.reduced(numbers)
  prove every x in terms { numbers[x.0].value() == x.1 and smallest.has(x.0) }
  Proportion { terms: smallest }
}

// Makes a proportion from terms that needn't be whole, so that 1 : 1.5 : 3 becomes 2 : 3 : 6.
pub fn Proportion.of_fractions(terms: [(K, Fraction)]) -> Proportion<K> fails InvalidTerms<K> {
  claim succeeds
    == (terms.size > 0 and are_distinct(terms) and every term in terms { term.1.top() > 0 })
  claim if fails InvalidTerms(fault) { fault.is_true_of(terms, amount => amount.top() > 0) }
  claim if succeeds { has_keys_of(result.terms, terms) }
  claim if succeeds { result.terms.keys() == terms.map(term => term.0) }
  claim if succeeds {
    every x in terms {
      every y in terms { stand_as(x.1, y.1, result.term(x.0), result.term(y.0)) }
    }
  }

  Proportion { terms: lowest.cleared(by_key(terms, amount => not amount.is_zero())) }
}

// The same, for amounts that are known to be valid.
internal fn of_amounts<K: Key + Copy + Owned>(amounts: Map<K, Fraction>) -> Proportion<K> {
  proved require amounts.size > 0, every _, amount in amounts { amount.top() > 0 }
  claim lowest.fit_ratio(amounts, result.terms)

  Proportion { terms: lowest.cleared(amounts) }
}

// Checks a caller's terms, and puts them in a Map.
fn by_key<K: Key + Copy + Owned, V: Copy>(
  terms: [(K, V)],
  is_positive: pure fn(V) -> Bool,
) -> Map<K, V> fails InvalidTerms<K> {
  claim succeeds
    == (terms.size > 0 and are_distinct(terms) and every term in terms { is_positive(term.1) })
  claim if fails InvalidTerms(fault) { fault.is_true_of(terms, is_positive) }
  claim if succeeds { result.size > 0 and has_keys_of(result, terms) }
  claim if succeeds { result.keys() == terms.map(term => term.0) }
  claim if succeeds {
    every term in terms { identical(result[term.0], term.1) }
  }

  if terms.is_empty() { fail :empty }
  var amounts = Map<K, V>()
  for at, (key, amount) in terms {
    invariant amounts.keys() == terms[..at].map(term => term.0)
    invariant every i in 0..at {
      is_positive(terms[i].1) and identical(amounts.get(terms[i].0), some(terms[i].1))
    }

    // A key can only be in the Map if an earlier term had it.
    invariant every done, _ in amounts {
      any i in 0..at { terms[i].0 == done }
    }

    if not is_positive(amount) { fail :not_positive(key) }
    if amounts.has(key) { fail :repeated(key) }
    amounts[key] = amount
  }

  amounts
}

// Returns how much of `key` there is for each 1 of `per`, or none if either isn't a term.
pub fn Proportion.ratio(self, key: K, per: K) -> Fraction? {
  claim (result is not none) == (@terms.has(key) and @terms.has(per))
  claim if result is some(ratio) { ratio.is_ratio(@term(key), @term(per)) }

  fraction.reduced(try @terms.get(key), try @terms.get(per))
}

// Returns the terms as Ints, or none if one is too large for an Int.
pub fn Proportion.to_ints(self) -> Map<K, Int>? {
  claim (result is not none) == every _, term in @terms { term.value() <= Int.max_value() }
  claim if result is some(numbers) {
    numbers.keys() == @terms.keys() and every key, number in numbers { number == @term(key) }
  }

  var ints = Map<K, Int>()
  for key, term in @terms { ints[key] = try term.to_integer().to_int() }
  ints
}

// Replaces each term with its reciprocal, so that speeds of 3 : 4 : 5 give times of 20 : 15 : 12.
pub fn Proportion.inverted(self) -> Proportion<K> {
  claim have_same_keys(result.terms, @terms)
  claim result.terms.keys() == @terms.keys()
  claim every x, _ in @terms {
    every y, _ in @terms { result.term(x) * @term(x) == result.term(y) * @term(y) }
  }

  var reciprocals = Map<K, Fraction>()
  for key, term in @terms {
    invariant reciprocals.keys() + _rest.keys() == @terms.keys()
    invariant every done, _ in reciprocals { @terms.has(done) and not _rest.has(done) }
    invariant every done, each in @terms {
      _rest.has(done)
        or (reciprocals.has(done)
          and reciprocals[done].top() == 1
          and reciprocals[done].bottom() == each.value())
    }

    reciprocals[key] = fraction.one_over(term)
  }

  Proportion { terms: lowest.cleared(reciprocals) }
}

// Multiplies term by term, as hours and wages give pay. Both need the same keys, in any order.
pub fn Proportion.compounded(self, other: Proportion<K>) -> Proportion<K> fails MissingTerm<K> {
  claim succeeds == have_same_keys(@terms, other.terms)
  claim if fails MissingTerm(missing) { @terms.has(missing.key) != other.terms.has(missing.key) }
  claim if succeeds { have_same_keys(result.terms, @terms) }
  claim if succeeds { result.terms.keys() == @terms.keys() }
  claim if succeeds {
    every x, _ in @terms {
      every y, _ in @terms {
        result.term(x) * (@term(y) * other.term(y)) == result.term(y) * (@term(x) * other.term(x))
      }
    }
  }

  for key, _ in other.terms {
    if not @terms.has(key) { fail MissingTerm { key } }
  }

  var products = Map<K, Nat>()
  for key, term in @terms {
    invariant products.keys() + _rest.keys() == @terms.keys()
    invariant every done, _ in products { @terms.has(done) and not _rest.has(done) }
    invariant every done, each in @terms {
      _rest.has(done)
        or (other.terms.has(done)
          and products.has(done)
          and products[done].value() == each.value() * other.term(done))
    }

    factor = other.terms.get(key) else fail MissingTerm { key }
    products[key] = term.mul(factor)
  }

  smallest = lowest.reduced(products)
  prove every key, _ in @terms {
    smallest.has(key) and products[key].value() == @term(key) * other.term(key)
  }

  prove every x, _ in @terms {
    every y, _ in @terms {
      smallest[x].value() * products[y].value() == smallest[y].value() * products[x].value()
    }
  }

  Proportion { terms: smallest }
}

// Returns the proportion among just these keys, in this order.
pub fn Proportion.among(self, keys: [K]) -> Proportion<K> fails MissingTerm<K> | InvalidTerms<K> {
  claim succeeds == (keys.size > 0 and keys.all(key => @terms.has(key)))
  claim if fails MissingTerm(missing) { keys.has(missing.key) and not @terms.has(missing.key) }
  claim if fails InvalidTerms(fault) { fault is :empty and keys.is_empty() }
  claim if succeeds {
    (every key, _ in result.terms { keys.has(key) }) and every key in keys { result.terms.has(key) }
  }

  claim if succeeds {
    every x, a in result.terms {
      every y, b in result.terms { a.value() * @term(y) == b.value() * @term(x) }
    }
  }

  if keys.is_empty() { fail InvalidTerms<K>.empty }
  var chosen = Map<K, Nat>()
  for at, key in keys {
    invariant every done, term in chosen { keys.has(done) and @terms.get(done) == term }
    invariant every i in 0..at { chosen.has(keys[i]) }

    chosen[key] = @terms.get(key) else fail MissingTerm { key }
  }

  Proportion { terms: lowest.reduced(chosen) }
}

// Returns how much there is of each thing, if there's `amount` of the one named `key`.
pub fn Proportion.scaled(self, key: K, amount: Fraction) -> Map<K, Fraction> fails MissingTerm<K> {
  claim succeeds == @terms.has(key)
  claim if fails MissingTerm(missing) { missing.key == key }
  claim if succeeds { @is_scaled(result, amount, @term(key)) }

  parts = @terms.get(key) else fail MissingTerm { key }
  @shares(amount, parts)
}

// Returns how much there is of each thing, if they add up to `total`.
pub fn Proportion.scaled_to_total(self, total: Fraction) -> Map<K, Fraction> {
  claim @is_scaled(result, total, @terms.values().sum(term => term.value()))

  @shares(total, whole.sum(@terms.values()))
}

fn Proportion.shares(self, amount: Fraction, parts: Nat) -> Map<K, Fraction> {
  proved require parts.value() > 0
  claim @is_scaled(result, amount, parts.value())

  denominator = amount.denominator.mul(parts)
  var shares = Map<K, Fraction>()
  for key, term in @terms {
    invariant shares.keys() + _rest.keys() == @terms.keys()
    invariant every done, _ in shares { @terms.has(done) and not _rest.has(done) }
    invariant every done, each in @terms {
      _rest.has(done)
        or (shares.has(done)
          and shares[done].is_ratio(amount.top() * each.value(), denominator.value()))
    }

    shares[key] = fraction.reduced(amount.numerator.mul(term), denominator)
  }

  shares
}

// Whether each key's share is exactly amount * term / parts.
pub spec fn Proportion.is_scaled(
  self,
  shares: Map<K, Fraction>,
  amount: Fraction,
  parts: Int,
) -> Bool {
  have_same_keys(shares, @terms) and shares.keys() == @terms.keys() and every key, term in @terms {
    shares[key].is_ratio(amount.top() * term.value(), amount.bottom() * parts)
  }
}

// A key's term as a number for claims, or 0 if it has none.
pub spec fn Proportion.term(self, key: K) -> Int {
  if @terms.get(key) is some(term) { term.value() } else { 0 }
}

// Whether the terms really have this fault, at the key that it names.
pub spec fn InvalidTerms.is_true_of<K: Key, V>(
  self,
  terms: [(K, V)],
  is_positive: fn(V) -> Bool,
) -> Bool {
  match self {
    :empty => terms.is_empty()
    :not_positive(key) => any term in terms { term.0 == key and not is_positive(term.1) }
    :repeated(key) => any i in 0..terms.size {
      any j in 0..i { terms[i].0 == key and terms[j].0 == key }
    }
  }
}

pub spec fn are_distinct<K: Key, V>(terms: [(K, V)]) -> Bool {
  every i in 0..terms.size {
    every j in 0..i { terms[i].0 != terms[j].0 }
  }
}

pub spec fn has_keys_of<K: Key, A, B>(map: Map<K, A>, terms: [(K, B)]) -> Bool {
  (every term in terms { map.has(term.0) }) and every key, _ in map {
    any term in terms { term.0 == key }
  }
}

// Proportions are equal exactly when they differ only in scale.
pub proof fn scale_is_ignored<K: Key + Copy + Owned>(a: Proportion<K>, b: Proportion<K>) {
  claim (a == b) == are_in_ratio(a.terms, b.terms)

  if are_in_ratio(a.terms, b.terms) { lowest.lowest_are_unique(a.terms, b.terms) }
}
