// The words in which claims say what a Groups knows. None of this is built into a program.

part of groups

spec fn weight_in<K: Key>(standings: Map<K, Standing>, key: K) -> Positive {
  if standings.get(key) is some(standing) { from_fraction(standing.weight) } else { from_int(1) }
}

// Whether each of the tree's keys has a weight, and each tie gives the ratio between two of those.
spec fn ties_hold<K: Key + Copy + Owned>(tree: Tree<K>, standings: Map<K, Standing>) -> Bool {
  every key, tie in tree.ties {
    standings.has(key)
      and if tie is some(up) {
        are_alike(
          weight_in(standings, key),
          weight_in(standings, up.per),
          from_fraction(up.ratio),
          from_int(1),
        )
      }
  }
}

pub spec fn Groups.has(self, key: K) -> Bool { @standings.has(key) }

// Whether two keys are in one group.
pub spec fn Groups.links(self, x: K, y: K) -> Bool {
  @standings.has(x) and @standings.has(y) and @standings[x].group == @standings[y].group
}

pub spec fn Groups.weight(self, key: K) -> Positive { weight_in(@standings, key) }

// Whether x : y is known to be a : b.
pub spec fn Groups.says(self, x: K, y: K, a: Positive, b: Positive) -> Bool {
  @links(x, y) and are_alike(@weight(x), @weight(y), a, b)
}

// Whether this knows every ratio that `other` does.
pub spec fn Groups.extends(self, other: Groups<K>) -> Bool {
  every x: K {
    every y: K {
      if other.links(x, y) { @says(x, y, other.weight(x), other.weight(y)) }
    }
  }
}

// Whether this is `before`, with the groups of a and b made into one.
pub spec fn Groups.is_merger_of(self, before: Groups<K>, a: K, b: K) -> Bool {
  @extends(before) and every x: K {
    every y: K {
      @links(x, y)
        == (before.links(x, y)
          or (before.links(x, a) and before.links(y, b))
          or (before.links(x, b) and before.links(y, a)))
    }
  }
}

// Whether x : y is known to be what the proportion says.
pub spec fn Groups.confirms(self, proportion: Proportion<K>, x: K, y: K) -> Bool {
  @says(x, y, from_int(proportion.term(x)), from_int(proportion.term(y)))
}

// Whether every ratio in the proportion is known.
pub spec fn Groups.keeps(self, proportion: Proportion<K>) -> Bool {
  every x, _ in proportion.terms {
    every y, _ in proportion.terms { @confirms(proportion, x, y) }
  }
}

// Whether no ratio in the proportion is known to be something else.
pub spec fn Groups.agrees_with(self, proportion: Proportion<K>) -> Bool {
  every x, _ in proportion.terms {
    every y, _ in proportion.terms {
      if @links(x, y) { @confirms(proportion, x, y) }
    }
  }
}

// Whether a proportion has just the keys that are linked to `key`, in their known ratios.
pub spec fn Groups.is_group_of(self, key: K, group: Proportion<K>) -> Bool {
  @keeps(group) and every x: K { group.terms.has(x) == @links(x, key) }
}

pub spec fn Groups.are_groups(self, groups: [Proportion<K>]) -> Bool {
  every group in groups {
    every key, _ in group.terms { @is_group_of(key, group) }
  }
}

// Whether the list has each group once, and nothing else.
pub spec fn Groups.is_listed_by(self, groups: [Proportion<K>]) -> Bool {
  @are_groups(groups) and every x: K {
    times_listed(x, groups) == if @has(x) { 1 } else { 0 }
  }
}

pub spec fn times_listed<K: Key + Copy + Owned>(key: K, groups: [Proportion<K>]) -> Int {
  groups.count(group => group.terms.has(key))
}

// Whether some group has keys both in `side` and outside it.
pub spec fn Groups.crosses(self, side: SpecSet<K>) -> Bool {
  any x: K {
    any y: K { @links(x, y) and side.has(x) != side.has(y) }
  }
}

pub spec fn straddles<K: Key + Copy + Owned>(proportion: Proportion<K>, side: SpecSet<K>) -> Bool {
  any x, _ in proportion.terms {
    any y, _ in proportion.terms { side.has(x) != side.has(y) }
  }
}

// Whether every divide that this crosses was crossed by `before`, or by the proportion.
pub spec fn Groups.only_bridges(self, before: Groups<K>, proportion: Proportion<K>) -> Bool {
  every side: SpecSet<K> {
    if @crosses(side) { before.crosses(side) or straddles(proportion, side) }
  }
}
