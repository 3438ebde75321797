fn singles(count: Int) -> Groups<Int> {
  var groups = Groups<Int>.new()
  for key in 0..count { groups.insert(key) }
  groups
}

test "merging two groups rescales one of them, whichever is named first" {
  var groups = singles(6)
  groups.merge(0, 1, Nat.from_u64(3), Nat.from_u64(1))
  groups.merge(2, 3, Nat.from_u64(1), Nat.from_u64(5))
  groups.merge(3, 4, Nat.from_u64(2), Nat.from_u64(1))
  expect groups.ratio(0, 4) is none

  if each(true, false) {
    groups.merge(1, 2, Nat.from_u64(2), Nat.from_u64(7))
  } else {
    groups.merge(2, 1, Nat.from_u64(7), Nat.from_u64(2))
  }

  expect groups.ratio(0, 4) == Fraction(12, 35) and groups.ratio(0, 1) == Fraction(3)
  expect groups.ratio(0, 5) is none and groups.ratio(5, 5) == Fraction(1)
  expect groups.ratio(6, 6) is none

  // It's the smaller group that moved.
  expect groups.trees[0].ties.is_empty() and groups.trees[1].ties.is_empty()
}

test "a proportion is admitted unless it changes a ratio inside a group" {
  var groups = Groups<Int>.new()
  groups.add(Proportion([(0, 3), (1, 1)]))
  groups.add(Proportion([(2, 1), (3, 5)]))
  expect not groups.admits(Proportion([(9, 1), (0, 6), (2, 1), (1, 2), (3, 4)]))

  bridge = Proportion([(9, 1), (0, 6), (2, 1), (1, 2), (3, 5)])
  expect groups.admits(bridge)
  groups.add(bridge)
  expect groups.ratio(0, 3) == Fraction(6, 5) and groups.ratio(1, 9) == Fraction(2)
}

test "groups and their keys come out in the order they were added, however they were merged" {
  var groups = Groups<Int>.new()
  groups.add(Proportion([(5, 3), (4, 1)]))
  groups.add(Proportion([(8, 2), (9, 4)]))
  groups.add(Proportion([(3, 2), (2, 3), (1, 4)]))
  groups.add(Proportion([(2, 1), (4, 2)]))
  expect "{groups.all()}" == "[5 : 4 : 3 : 2 : 1 = 18 : 6 : 2 : 3 : 4, 8 : 9 = 1 : 2]"
  expect groups.group_of(9) == Proportion([(8, 1), (9, 2)]) and groups.group_of(0) is none
}

// The weights are worked out from the ties, or from the factor if that's shorter.
test "a group keeps its ratios when it's moved, whichever of them are long" {
  long = Nat.from_u64(7).pow(200)
  var groups = singles(8)
  for key in 4..7 { groups.merge(key + 1, key, Nat.from_u64(2), Nat.from_u64(3)) }
  groups.merge(1, 0, long, Nat.from_u64(6))
  groups.merge(2, 1, Nat.from_u64(5), long)
  groups.merge(3, 1, Nat.from_u64(3), Nat.from_u64(14))
  before = copy groups

  key = each(0..4)
  term = each(Nat.from_u64(10), long)
  groups.merge(key, 6, term, Nat.from_u64(9))
  expect groups.ratio(key, 6) == Fraction.of(term, Nat.from_u64(9))
  expect every other in 0..4 { groups.ratio(other, key) == before.ratio(other, key) }
}
