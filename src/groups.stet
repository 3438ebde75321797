// Keys sorted into groups, where the ratio between any two keys of a group is known.
//
// This file has the type and its queries. adding.stet adds a proportion, merging.stet makes two
// groups into one, and group_specs.stet defines the words that their claims use.

import big { Nat }
import ./fraction { Fraction }
import ./proportion as proportions { Proportion }
import ./ratios { Positive, are_alike, from_fraction, from_int, over, times }
import ./tree { Tie, Tree, rank }

part adding, adding_laws, group_specs, merging, merging_laws

// A key's group, and its weight, which only means something beside the others in that group.
type Standing { group: Size, weight: Fraction }
  claim @weight.top() > 0

// Each group has a tree in `trees`, and is known by its position there. The tree holds the
// group's keys, and the ratios that first tied them together, which always agree with the weights.
// A group that has been merged into another keeps an empty tree.
pub type Groups<K: Key + Copy + Owned> { standings: Map<K, Standing>, trees: List<Tree<K>> }
  claim every key, standing in @standings {
    standing.group < @trees.size and @trees[standing.group].ties.has(key)
  }
  claim every group, tree in @trees {
    every key, _ in tree.ties { @standings.has(key) and @standings[key].group == group }
  }
  claim every tree in @trees { ties_hold(tree, @standings) }

pub fn Groups.new() -> Groups<K> {
  claim every x: K { not result.has(x) }

  Groups { standings: Map(), trees: [] }
}

// Returns how much of `key` there is for each 1 of `per`, or none if they aren't in one group.
pub fn Groups.ratio(self, key: K, per: K) -> Fraction? {
  claim (result is not none) == @links(key, per)
  claim if result is some(ratio) {
    ratio.top() > 0 and @says(key, per, from_fraction(ratio), from_int(1))
  }

  a = try @standings.get(key)
  b = try @standings.get(per)
  if a.group == b.group { over(a.weight, b.weight) } else { none }
}

// Returns the proportion among a key and all that are linked to it, in the order they were added.
pub fn Groups.group_of(self, key: K) -> Proportion<K>? {
  claim (result is not none) == @has(key)
  claim if result is some(group) { @is_group_of(key, group) }

  standing = try @standings.get(key)
  keys = @sorted_as_added(@trees[standing.group].ties.keys())
  prove every member: K { keys.has(member) == @links(member, key) }

  var weights = Map<K, Fraction>()
  for at, member in keys {
    invariant every done, weight in weights {
      @links(done, key) and weight == @standings[done].weight
    }

    invariant every i in 0..at { weights.has(keys[i]) }

    weights[member] = @standings[member].weight
  }

  prove weights.has(key)
  group = proportions.of_amounts(weights)
  prove every x, _ in group.terms {
    every y, _ in group.terms { @confirms(group, x, y) }
  } by {
    ratios.alike_as_fractions(weights[x], weights[y], group.term(x), group.term(y))
  }

  group
}

// Puts keys in the order that they were added.
fn Groups.sorted_as_added(self, keys: [K]) -> List<K> {
  proved require every key in keys { @has(key) }
  claim every key: K { result.has(key) == keys.has(key) }

  positions = keys.map(key => @standings.position(key) else never)
  prove every i, at in positions {
    0 <= at < @standings.size and @standings.key_at(at) == keys[i]
  }

  sorted = positions.sorted()
  sorted.map(at => copy @standings.key_at(at))
}

// Returns each group's proportion, in the order that their first keys were added.
pub fn Groups.all(self) -> List<Proportion<K>> {
  claim @is_listed_by(result)

  var seen = Set<Size>(), groups = List<Proportion<K>>()
  for key, standing in @standings {
    invariant @are_groups(groups)
    invariant every done, its in @standings { _rest.has(done) or seen.has(its.group) }
    invariant every x: K {
      times_listed(x, groups) == if @has(x) and seen.has(@standings[x].group) { 1 } else { 0 }
    }

    if seen.add(standing.group) { groups.push(@group_of(key) else never) }
  }

  groups
}

// Whether two of a proportion's keys are already in one group, in another ratio than it gives them.
pub fn Groups.disputes(self, proportion: Proportion<K>, x: K, y: K) -> Bool {
  require proportion.terms.has(x), proportion.terms.has(y)
  claim result == (@links(x, y) and not @confirms(proportion, x, y))

  a = @standings.get(x) else return false
  b = @standings.get(y) else return false
  a.group == b.group
    and not ratios.is_ratio(a.weight, b.weight, proportion.terms[x], proportion.terms[y])
}

// Whether a proportion can be added without changing a ratio that's already known.
pub fn Groups.admits(self, proportion: Proportion<K>) -> Bool {
  claim result == @agrees_with(proportion)

  // If each key agrees with the first one from its group, they all agree with each other.
  var firsts = Map<Size, K>()
  for key, _ in proportion.terms {
    invariant every group, first in firsts {
      proportion.terms.has(first) and @has(first) and @standings[first].group == group
    }

    invariant every done, _ in proportion.terms {
      if @has(done) and not _rest.has(done) {
        firsts.get(@standings[done].group) is some(first) and @confirms(proportion, first, done)
      }
    }

    standing = @standings.get(key) else continue
    if firsts.get(standing.group) is some(first) {
      if @disputes(proportion, first, key) { return false }
    } else {
      firsts[standing.group] = key
    }
  }

  prove every x, _ in proportion.terms {
    every y, _ in proportion.terms {
      if @links(x, y) { @confirms(proportion, x, y) }
    }
  } by {
    confirmed_by_chain(self, proportion, x, firsts[@standings[x].group], y)
  }

  true
}
