// What joining guarantees, stated in terms of the answers that a caller gets.

part of network

// Every statement that was accepted is still true of the answers.
pub proof fn statements_are_kept<K: Key + Copy + Owned>(
  network: Network<K>,
  said: Proportion<K>,
  x: K,
  y: K,
) {
  require is_among(said, network.statements), said.terms.has(x), said.terms.has(y)
  claim network.ratio(x, y) is some(ratio) and ratio.is_ratio(said.term(x), said.term(y))
  claim network.group_of(x) is some(group)
    and group.terms.has(x)
    and group.terms.has(y)
    and group.term(x) * said.term(y) == group.term(y) * said.term(x)

  known = network.known
  held_however_written(network, said)
  prove known.confirms(said, x, y)
  if network.ratio(x, y) is some(ratio) {
    ratios.alike_in_turn(
      from_fraction(ratio),
      from_int(1),
      known.weight(x),
      known.weight(y),
      from_int(said.term(x)),
      from_int(said.term(y)),
    )
  }

  if network.group_of(x) is some(group) {
    prove known.confirms(group, x, y)
    ratios.alike_in_turn(
      from_int(group.term(x)),
      from_int(group.term(y)),
      known.weight(x),
      known.weight(y),
      from_int(said.term(x)),
      from_int(said.term(y)),
    )
  }
}

// Networks that were given the same proportions give the same answers, whatever the order of the
// statements or of the keys in each, and however often each was repeated.
pub proof fn order_is_ignored<K: Key + Copy + Owned>(a: Network<K>, b: Network<K>, x: K, y: K) {
  require every statement in a.statements { is_among(statement.proportion, b.statements) }
  require every statement in b.statements { is_among(statement.proportion, a.statements) }
  claim a.ratio(x, y) == b.ratio(x, y)
  claim a.group_of(x) == b.group_of(x)

  knows_as_much(a, b)
  knows_as_much(b, a)

  if a.ratio(x, y) is some(first) and b.ratio(x, y) is some(second) {
    groups.still_says(b.known, a.known, x, y, from_fraction(first), from_int(1))
    ratios.alike_in_turn(
      from_fraction(first),
      from_int(1),
      b.known.weight(x),
      b.known.weight(y),
      from_fraction(second),
      from_int(1),
    )
    fraction.equal_by_value(first, second)
  }

  if a.group_of(x) is some(first) and b.group_of(x) is some(second) {
    groups.still_keeps(b.known, a.known, first)
    kept_alike(b.known, first, second)
  }
}

// Proportions that can be joined in one order can't be refused in another.
pub proof fn refusal_ignores_order<K: Key + Copy + Owned>(a: [Proportion<K>], b: [Proportion<K>]) {
  require every said in b { a.has(said) }
  claim if Network.of(a) returns _ { not (Network.of(b) fails Contradiction) }

  if Network.of(a) returns network {
    prove every said in b { network.holds(said) } by { held_however_written(network, said) }
  }
}

// If no statement has a key on each side of a divide, then no answer does.
pub proof fn groups_stay_separate<K: Key + Copy + Owned>(
  network: Network<K>,
  side: SpecSet<K>,
  x: K,
  y: K,
) {
  require none_cross(network.statements, side), side.has(x) != side.has(y)
  claim network.ratio(x, y) is none
  claim if network.group_of(x) is some(group) { not group.terms.has(y) }
}

// Each key that a statement mentions is in exactly one of `groups()`, and no other key is in any.
// That one is its `group_of`, so the laws above cover the list too.
pub proof fn groups_are_listed_once<K: Key + Copy + Owned>(network: Network<K>, x: K) {
  claim groups.times_listed(x, network.groups())
    == if is_mentioned(x, network.statements) { 1 } else { 0 }
  claim (network.group_of(x) is not none) == is_mentioned(x, network.statements)
  claim if network.group_of(x) is some(own) {
    every group in network.groups() {
      if group.terms.has(x) { group == own }
    }
  }

  if network.group_of(x) is some(own) {
    prove every group in network.groups() {
      if group.terms.has(x) { group == own }
    } by {
      kept_alike(network.known, group, own)
    }
  }
}

// This is `==`, and not `identical`, so that the keys may be written in another order.
pub spec fn is_among<K: Key + Copy + Owned>(
  proportion: Proportion<K>,
  statements: [Statement<K>],
) -> Bool {
  any statement in statements { statement.proportion == proportion }
}

proof fn knows_as_much<K: Key + Copy + Owned>(a: Network<K>, b: Network<K>) {
  require every statement in b.statements { is_among(statement.proportion, a.statements) }
  claim a.known.extends(b.known)

  prove every statement in b.statements { a.holds(statement.proportion) } by {
    held_however_written(a, statement.proportion)
  }
}

proof fn held_however_written<K: Key + Copy + Owned>(network: Network<K>, said: Proportion<K>) {
  require is_among(said, network.statements)
  claim network.holds(said)

  prove every statement in network.statements {
    if statement.proportion == said { network.holds(said) }
  } by {
    equal_is_kept(network.known, statement.proportion, said)
  }
}

proof fn equal_is_kept<K: Key + Copy + Owned>(
  known: Groups<K>,
  a: Proportion<K>,
  b: Proportion<K>,
) {
  require known.keeps(a), a == b
  claim known.keeps(b)

  prove every key, _ in b.terms { a.terms.has(key) and a.term(key) == b.term(key) }
}

// Two proportions over the same keys that are both known must be equal.
proof fn kept_alike<K: Key + Copy + Owned>(known: Groups<K>, a: Proportion<K>, b: Proportion<K>) {
  require known.keeps(a), known.keeps(b), terms.have_same_keys(a.terms, b.terms)
  claim a == b

  prove every x, _ in a.terms {
    every y, _ in a.terms { a.term(x) * b.term(y) == a.term(y) * b.term(x) }
  } by {
    ratios.alike_in_turn(
      from_int(a.term(x)),
      from_int(a.term(y)),
      known.weight(x),
      known.weight(y),
      from_int(b.term(x)),
      from_int(b.term(y)),
    )
  }

  proportion.scale_is_ignored(a, b)
}
