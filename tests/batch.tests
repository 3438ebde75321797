import proportions { NegativeSupply, Proportion }

fn mortar() -> Proportion<Text> { Proportion([("sand", 6), ("cement", 2)]) }

test "the scarcest supply sets the batch, and the rest is left over" {
  batch = mortar().largest_batch(Map.of_pairs([("cement", 5), ("sand", 14), ("lime", 2)]))
  expect batch.count == 4 and batch.limited_by == ["sand"]
  expect batch.used.into_list() == [("sand", 12), ("cement", 4)]
  expect batch.left_over.into_list() == [("cement", 1), ("sand", 2), ("lime", 2)]
}

test "supplies that run out together are all named" {
  batch = mortar().largest_batch(Map.of_pairs([("cement", 4), ("sand", 12)]))
  expect batch.count == 4 and batch.limited_by == ["sand", "cement"]
}

test "nothing can be made without one of the things" {
  batch = mortar().largest_batch(Map.of_pairs([("sand", 14)]))
  expect batch.count == 0 and batch.limited_by == ["cement"]
  expect batch.left_over == Map.of_pairs([("sand", 14)])
}

test "a supply below zero is refused" {
  supplies: Map<Text, Int> = Map.of_pairs([("sand", 14), ("cement", -1)])
  expect mortar().largest_batch(supplies) fails NegativeSupply { key: "cement" }
}

test "the largest supplies and terms don't overflow" {
  most = Int.max_value()
  supplies = Map.of_pairs([(1, most), (2, most)])
  expect Proportion([(1, 1), (2, 1)]).largest_batch(supplies).count == most
  large = Proportion([(1, most), (2, 1)])
  expect large.largest_batch(supplies).count == 1
  expect large.compounded(large).largest_batch(supplies).left_over.into_list()
    == supplies.into_list()
}

test "it matches taking out one lot at a time" (stock: [(u8, u8)]) {
  var terms = List<(Int, Int)>(), left = Map<Int, Int>()
  for key, (term, supply) in stock {
    terms.push((key, Int(term) % 12 + 1))
    left[key] = supply
  }

  if terms.is_empty() { return }
  proportion = Proportion(terms)
  batch = proportion.largest_batch(left)

  lot = proportion.to_ints() else panic("the terms are small")
  var count = 0
  while lot.all((key, term) => left[key] >= term) {
    for key, term in lot { left[key] -= term }
    count += 1
  }

  expect batch.count == count and batch.left_over.into_list() == left.into_list()
  expect batch.limited_by == lot.keys().filter(key => left[key] < lot[key])
}
