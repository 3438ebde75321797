// Keys keep the order that they were first given in. `==` on a Map or a Proportion can't see that,
// so these compare lists.

import proportions { Fraction, Proportion }

fn distinct(keys: [u8]) -> List<u8> {
  var firsts = List<u8>()
  for key in keys { firsts.push_unique(key) }
  firsts
}

fn proportion_of(keys: [u8]) -> Proportion<u8> {
  Proportion(keys.map(key => (key, 2 * (Int(key) % 7 + 1))))
}

test "what's made from a proportion has its keys in the same order" (first: u8, rest: [u8]) {
  keys = distinct([first] + rest)
  mix = proportion_of(keys)
  expect mix.terms.keys() == keys
  expect mix.to_ints().map(ints => ints.keys()) == keys
  expect mix.inverted().terms.keys() == keys
  expect mix.compounded(proportion_of(keys.reversed())).terms.keys() == keys
  expect mix.scaled(keys[keys.size / 2], Fraction(5, 2)).keys() == keys

  shares = mix.scaled_to_total(Fraction(1))
  expect shares.keys() == keys
  expect Proportion.of_fractions(shares.into_list()).terms.keys() == keys
}

test "among uses the order of its own list, and ignores a repeat" (first: u8, rest: [u8]) {
  wanted = [first] + rest + [first]
  mix = proportion_of(distinct([0] + wanted).sorted())
  expect mix.among(wanted).terms.keys() == distinct(wanted)
}

test "what's used is in the proportion's order, and what's left in the supplies'" (rest: [u8]) {
  keys = distinct([9, 3] + rest)
  stocked = distinct([5] + keys.reversed())
  batch = proportion_of(keys).largest_batch(Map.of(stocked, key => (key, 100 + Int(key))))
  expect batch.used.keys() == keys and batch.left_over.keys() == stocked
}
