// Why adding a proportion a pair of keys at a time learns what it says, and nothing more.

part of groups

// Whether this knows all that `before` does, and only what follows from that and the proportion.
spec fn Groups.follows_from(self, before: Groups<K>, proportion: Proportion<K>) -> Bool {
  @extends(before) and every other: Groups<K> {
    if other.extends(before) and other.keeps(proportion) { other.extends(self) }
  }
}

pub proof fn confirmed_by_chain<K: Key + Copy + Owned>(
  groups: Groups<K>,
  proportion: Proportion<K>,
  x: K,
  y: K,
  z: K,
) {
  claim if groups.confirms(proportion, y, x) and groups.confirms(proportion, y, z) {
    groups.confirms(proportion, x, z)
  }

  ratios.alike_by_chain(
    groups.weight(x),
    groups.weight(y),
    groups.weight(z),
    from_int(proportion.term(x)),
    from_int(proportion.term(y)),
    from_int(proportion.term(z)),
  )
}

// What's known stays known in anything that extends it.
pub proof fn still_says<K: Key + Copy + Owned>(
  after: Groups<K>,
  before: Groups<K>,
  x: K,
  y: K,
  a: Positive,
  b: Positive,
) {
  claim if after.extends(before) and before.says(x, y, a, b) { after.says(x, y, a, b) }

  ratios.alike_in_turn(after.weight(x), after.weight(y), before.weight(x), before.weight(y), a, b)
}

pub proof fn still_keeps<K: Key + Copy + Owned>(
  after: Groups<K>,
  before: Groups<K>,
  proportion: Proportion<K>,
) {
  require after.extends(before), before.keeps(proportion)
  claim after.keeps(proportion)

  prove every x, _ in proportion.terms {
    every y, _ in proportion.terms { after.confirms(proportion, x, y) }
  } by {
    still_says(after, before, x, y, from_int(proportion.term(x)), from_int(proportion.term(y)))
  }
}

// If anything that extends `before` keeps a proportion, `before` has no quarrel with it.
pub proof fn agreed_all_along<K: Key + Copy + Owned>(
  after: Groups<K>,
  before: Groups<K>,
  proportion: Proportion<K>,
) {
  claim if after.extends(before) and after.keeps(proportion) { before.agrees_with(proportion) }

  if after.extends(before) and after.keeps(proportion) {
    prove every x, _ in proportion.terms {
      every y, _ in proportion.terms {
        if before.links(x, y) { before.confirms(proportion, x, y) }
      }
    } by {
      ratios.alike_in_turn(
        before.weight(x),
        before.weight(y),
        after.weight(x),
        after.weight(y),
        from_int(proportion.term(x)),
        from_int(proportion.term(y)),
      )
    }
  }
}

proof fn follows_in_turn<K: Key + Copy + Owned>(
  last: Groups<K>,
  middle: Groups<K>,
  first: Groups<K>,
  proportion: Proportion<K>,
) {
  require last.follows_from(middle, proportion), middle.follows_from(first, proportion)
  claim last.follows_from(first, proportion)

  prove every x: K {
    every y: K {
      if first.links(x, y) { last.says(x, y, first.weight(x), first.weight(y)) }
    }
  } by {
    still_says(last, middle, x, y, first.weight(x), first.weight(y))
  }
}

proof fn insertion_follows<K: Key + Copy + Owned>(
  after: Groups<K>,
  before: Groups<K>,
  proportion: Proportion<K>,
  key: K,
) {
  require before.agrees_with(proportion), proportion.terms.has(key), after.extends(before)
  require every x: K {
    every y: K {
      after.links(x, y) == (before.links(x, y) or (x == key and y == key))
    }
  }

  claim after.agrees_with(proportion) and after.follows_from(before, proportion)

  prove every x, _ in proportion.terms {
    every y, _ in proportion.terms {
      if after.links(x, y) { after.confirms(proportion, x, y) }
    }
  } by {
    still_says(after, before, x, y, from_int(proportion.term(x)), from_int(proportion.term(y)))
  }

  prove every other: Groups<K> {
    if other.extends(before) and other.keeps(proportion) { other.extends(after) }
  } by {
    prove every x: K {
      every y: K {
        if after.links(x, y) { other.says(x, y, after.weight(x), after.weight(y)) }
      }
    } by {
      still_says(other, before, x, y, after.weight(x), after.weight(y))
    }
  }
}

proof fn merger_follows<K: Key + Copy + Owned>(
  after: Groups<K>,
  before: Groups<K>,
  proportion: Proportion<K>,
  a: K,
  b: K,
) {
  require before.agrees_with(proportion), proportion.terms.has(a), proportion.terms.has(b)
  require after.is_merger_of(before, a, b), after.confirms(proportion, a, b)
  claim after.agrees_with(proportion) and after.follows_from(before, proportion)

  prove every x, _ in proportion.terms {
    every y, _ in proportion.terms {
      if after.links(x, y) { after.confirms(proportion, x, y) }
    }
  } by {
    still_says(after, before, x, y, from_int(proportion.term(x)), from_int(proportion.term(y)))
    confirmed_across(after, before, proportion, x, a, b, y)
    confirmed_across(after, before, proportion, x, b, a, y)
  }

  prove every other: Groups<K> {
    if other.extends(before) and other.keeps(proportion) { other.extends(after) }
  } by {
    prove other.confirms(proportion, a, b)
    ratios.alike_in_turn(
      other.weight(a),
      other.weight(b),
      from_int(proportion.term(a)),
      from_int(proportion.term(b)),
      after.weight(a),
      after.weight(b),
    )
    prove every x: K {
      every y: K {
        if after.links(x, y) { other.says(x, y, after.weight(x), after.weight(y)) }
      }
    } by {
      still_says(other, before, x, y, after.weight(x), after.weight(y))
      shared_across(other, after, before, x, a, b, y)
      shared_across(other, after, before, x, b, a, y)
    }
  }
}

// These two follow a chain from x to a, over the new link to b, and on to y.
proof fn confirmed_across<K: Key + Copy + Owned>(
  after: Groups<K>,
  before: Groups<K>,
  proportion: Proportion<K>,
  x: K,
  a: K,
  b: K,
  y: K,
) {
  require after.extends(before), after.confirms(proportion, a, b)
  claim if before.confirms(proportion, a, x) and before.confirms(proportion, b, y) {
    after.confirms(proportion, x, y)
  }

  still_says(after, before, a, x, from_int(proportion.term(a)), from_int(proportion.term(x)))
  still_says(after, before, b, y, from_int(proportion.term(b)), from_int(proportion.term(y)))
  confirmed_by_chain(after, proportion, b, a, x)
  confirmed_by_chain(after, proportion, x, b, y)
}

proof fn shared_across<K: Key + Copy + Owned>(
  other: Groups<K>,
  after: Groups<K>,
  before: Groups<K>,
  x: K,
  a: K,
  b: K,
  y: K,
) {
  require after.extends(before),
    other.extends(before),
    other.says(a, b, after.weight(a), after.weight(b))
  claim if before.links(x, a) and before.links(b, y) {
    other.says(x, y, after.weight(x), after.weight(y))
  }

  still_says(other, before, x, a, after.weight(x), after.weight(a))
  still_says(other, before, b, y, after.weight(b), after.weight(y))
  ratios.alike_by_chain(
    other.weight(x),
    other.weight(a),
    other.weight(b),
    after.weight(x),
    after.weight(a),
    after.weight(b),
  )
  ratios.alike_by_chain(
    other.weight(x),
    other.weight(b),
    other.weight(y),
    after.weight(x),
    after.weight(b),
    after.weight(y),
  )
}
