// Keys sorted into groups, where the ratio between any two keys of a group is known.
//
// Each key has a weight, which only means something beside the others in its group. Linking two
// groups rescales the smaller one, so among n keys, none is rescaled more than log2(n) times.
//
// Along a chain, weights grow to thousands of digits, and so does the factor that rescales them.
// Multiplying two such numbers in lowest terms is very slow. So each group keeps the ratios that
// linked its keys, and a key's new weight is worked out from its neighbor's, as it was at first.

import big { Nat }
import ./fraction { Fraction }
import ./proportion as proportions { Proportion }
import ./ratios { Share, are_alike, over, share, times, whole }
import ./tree { Tie, Tree, rank }

part joining_laws, moving_laws

type Place { group: Size, weight: Fraction }
  claim @weight.top() > 0

// A group is an index in `members`. One that has been merged into another stays empty.
pub type Groups<K: Key + Copy + Owned> { places: Map<K, Place>, members: List<Tree<K>> }
  claim every key, place in @places {
    place.group < @members.size and @members[place.group].ties.has(key)
  }
  claim every group, tree in @members {
    every key, _ in tree.ties { @places.has(key) and @places[key].group == group }
  }
  claim every tree in @members { fits(tree, @places) }

pub fn Groups.new() -> Groups<K> {
  claim every x: K { not result.has(x) }

  Groups { places: Map(), members: [] }
}

// Returns how much of `key` there is for each 1 of `per`, or none if they aren't in one group.
pub fn Groups.ratio(self, key: K, per: K) -> Fraction? {
  claim (result is not none) == @links(key, per)
  claim if result is some(ratio) { ratio.top() > 0 and @says(key, per, share(ratio), whole(1)) }

  a = try @places.get(key)
  b = try @places.get(per)
  if a.group == b.group { over(a.weight, b.weight) } else { none }
}

// Returns the proportion among a key and all that are linked to it, in the order they were added.
pub fn Groups.group_of(self, key: K) -> Proportion<K>? {
  claim (result is not none) == @has(key)
  claim if result is some(group) { @is_group_of(key, group) }

  place = try @places.get(key)
  keys = @in_order(@members[place.group].ties.keys())
  prove every member: K { keys.has(member) == @links(member, key) }

  var weights = Map<K, Fraction>()
  for at, member in keys {
    invariant every done, weight in weights { @links(done, key) and weight == @places[done].weight }
    invariant every i in 0..at { weights.has(keys[i]) }

    weights[member] = @places[member].weight
  }

  prove weights.has(key)
  group = proportions.of_amounts(weights)
  prove every x, _ in group.terms {
    every y, _ in group.terms { @confirms(group, x, y) }
  } by {
    ratios.alike_as_fractions(weights[x], weights[y], group.term(x), group.term(y))
  }

  group
}

// Puts keys in the order that they were added.
fn Groups.in_order(self, keys: [K]) -> List<K> {
  proved require every key in keys { @has(key) }
  claim every key: K { result.has(key) == keys.has(key) }

  positions = keys.map(key => @places.position(key) else never)
  prove every i, at in positions { 0 <= at < @places.size and @places.key_at(at) == keys[i] }
  sorted = positions.sorted()
  sorted.map(at => copy @places.key_at(at))
}

// Returns each group's proportion, in the order that their first keys were added.
pub fn Groups.all(self) -> List<Proportion<K>> {
  claim @is_listed_by(result)

  var seen = Set<Size>(), groups = List<Proportion<K>>()
  for key, place in @places {
    invariant @are_groups(groups)
    invariant every done, its in @places { _rest.has(done) or seen.has(its.group) }
    invariant every x: K {
      times_listed(x, groups) == if @has(x) and seen.has(@places[x].group) { 1 } else { 0 }
    }

    if seen.add(place.group) { groups.push(@group_of(key) else never) }
  }

  groups
}

// Whether two of a proportion's keys are already in one group, in another ratio than it gives them.
pub fn Groups.disputes(self, proportion: Proportion<K>, x: K, y: K) -> Bool {
  require proportion.terms.has(x), proportion.terms.has(y)
  claim result == (@links(x, y) and not @confirms(proportion, x, y))

  a = @places.get(x) else return false
  b = @places.get(y) else return false
  a.group == b.group
    and not ratios.is_ratio(a.weight, b.weight, proportion.terms[x], proportion.terms[y])
}

// Whether a proportion can be added without changing a ratio that's already known.
pub fn Groups.admits(self, proportion: Proportion<K>) -> Bool {
  claim result == @agrees_with(proportion)

  // If each key agrees with the first one from its group, they all agree with each other.
  var firsts = Map<Size, K>()
  for key, _ in proportion.terms {
    invariant every group, first in firsts {
      proportion.terms.has(first) and @has(first) and @places[first].group == group
    }

    invariant every done, _ in proportion.terms {
      if @has(done) and not _rest.has(done) {
        firsts.get(@places[done].group) is some(first) and @confirms(proportion, first, done)
      }
    }

    place = @places.get(key) else continue
    if firsts.get(place.group) is some(first) {
      if @disputes(proportion, first, key) { return false }
    } else {
      firsts[place.group] = key
    }
  }

  prove every x, _ in proportion.terms {
    every y, _ in proportion.terms {
      if @links(x, y) { @confirms(proportion, x, y) }
    }
  } by {
    confirmed_by_chain(self, proportion, x, firsts[@places[x].group], y)
  }

  true
}

// Brings all of a proportion's keys into one group.
internal fn Groups.add(edit self, proportion: Proportion<K>) {
  proved require @agrees_with(proportion)
  claim @extends(old self) and @keeps(proportion)
  claim every x: K { @has(x) == ((old self).has(x) or proportion.terms.has(x)) }

  // Nothing more is learned than has to be.
  claim every other: Groups<K> {
    if other.extends(old self) and other.keeps(proportion) { other.extends(self) }
  }

  claim @only_bridges(old self, proportion)

  first = proportion.terms.key_at(0)
  for key, _ in proportion.terms {
    invariant @agrees_with(proportion) and @follows_from(old self, proportion)
    invariant @only_bridges(old self, proportion)
    invariant every x: K {
      if @has(x) { (old self).has(x) or proportion.terms.has(x) }
    }

    invariant every done, _ in proportion.terms { _rest.has(done) or @links(done, first) }

    spec before = self
    @add_pair(proportion, key, first)
    proof follows_in_turn(self, before, old self, proportion)
  }

  prove @keeps(proportion)
}

fn Groups.add_pair(edit self, proportion: Proportion<K>, a: K, b: K) {
  proved require @agrees_with(proportion), proportion.terms.has(a), proportion.terms.has(b)
  claim @agrees_with(proportion) and @follows_from(old self, proportion) and @links(a, b)
  claim @only_bridges(old self, proportion)
  claim every x: K {
    if @has(x) { (old self).has(x) or x == a or x == b }
  }

  @insert(b)
  spec with_b = self
  proof insertion_follows(self, old self, proportion, b)
  @insert(a)
  spec with_both = self
  proof {
    insertion_follows(self, with_b, proportion, a)
    follows_in_turn(self, with_b, old self, proportion)
  }

  if @places[a].group == @places[b].group { return }
  @link(a, b, proportion.terms[a], proportion.terms[b])
  proof {
    merger_follows(self, with_both, proportion, a, b)
    follows_in_turn(self, with_both, old self, proportion)
  }
}

// Puts a key in a group of its own, unless it's already in one.
fn Groups.insert(edit self, key: K) {
  claim @extends(old self)
  claim every x: K { @has(x) == ((old self).has(x) or x == key) }
  claim every x: K {
    every y: K {
      @links(x, y) == ((old self).links(x, y) or (x == key and y == key))
    }
  }

  if @places.has(key) { return }
  @places[key] = Place { group: @members.size, weight: Fraction(1) }
  @members.push(Tree(key))
}

// Merges the groups of two keys, so that a : b is a_term : b_term.
fn Groups.link(edit self, a: K, b: K, a_term: Nat, b_term: Nat) {
  proved require @has(a), @has(b), not @links(a, b), a_term.value() > 0, b_term.value() > 0
  claim @is_merger_of(old self, a, b) and @says(a, b, whole(a_term.value()), whole(b_term.value()))

  if @members[@places[a].group].ties.size <= @members[@places[b].group].ties.size {
    @move_group(a, b, a_term, b_term)
  } else {
    @move_group(b, a, b_term, a_term)
  }
}

// Rescales a's group, and moves it into b's.
fn Groups.move_group(edit self, a: K, b: K, a_term: Nat, b_term: Nat) {
  proved require @has(a), @has(b), not @links(a, b), a_term.value() > 0, b_term.value() > 0
  claim @is_merger_of(old self, a, b) and @says(a, b, whole(a_term.value()), whole(b_term.value()))

  source = @places[a].group
  target = @places[b].group
  joint = Tie { per: b, ratio: fraction.reduced(a_term, b_term) }
  wanted = times(@places[b].weight, joint.ratio)
  moved = replace(edit @members[source], Tree.empty()).rerooted(a)
  prove every key: K { moved.ties.has(key) == (old self).links(key, a) }
  proof rerooted_fits(moved, (old @members)[source], @places)

  rescale(edit @places, moved, a, Place { group: target, weight: wanted })
  spec branch = moved
  @members[target].graft(moved, joint)

  // The rest is proof: where each key is now, that the old ratios hold, and that the new one does.
  prove every key: K {
    @members[target].ties.has(key) == ((old self).links(key, a) or (old self).links(key, b))
  }

  prove every key: K { @places.has(key) == (old @places).has(key) }
  prove every key, place in @places {
    place.group == if branch.ties.has(key) { target } else { (old @places)[key].group }
  }

  prove every key, place in @places {
    place.group < @members.size and @members[place.group].ties.has(key)
  }

  proof {
    rescaled_fits(branch, @places, old @places, a)
    untouched_fits((old @members)[target], @places, old @places)
    grafted_fits(@members[target], (old @members)[target], branch, joint, a, @places)
  }

  prove every group, tree in @members { fits(tree, @places) } by {
    if group != source and group != target { untouched_fits(tree, @places, old @places) }
  }

  prove @extends(old self) by {
    prove every x: K {
      every y: K {
        if (old self).links(x, y) { @says(x, y, (old self).weight(x), (old self).weight(y)) }
      }
    } by {
      ratios.alike_by_chain(
        @weight(x),
        @weight(a),
        @weight(y),
        (old self).weight(x),
        (old self).weight(a),
        (old self).weight(y),
      )
    }
  }

  proof ratios.alike_as_terms(@weight(a), @weight(b), joint.ratio, a_term.value(), b_term.value())
}

// Gives a tree's root a new place, and moves the other keys with it, in the same ratios.
fn rescale<K: Key + Copy + Owned>(
  edit places: Map<K, Place>,
  tree: Tree<K>,
  root: K,
  take place: Place,
) {
  proved require tree.is_root(root), fits(tree, places)
  claim every key: K { places.has(key) == (old places).has(key) }
  claim places[root] == old place
  claim every key, each in places {
    if tree.ties.has(key) {
      moves_with(key, root, places, old places)
    } else {
      each == (old places)[key]
    }
  }

  group = place.group
  before = replace(edit places[root], place).weight

  // The factor itself would be slow to work out, but it's no longer than this.
  factor_length = before.length() + places[root].weight.length()
  for at in 1..tree.ties.size {
    invariant every key: K { places.has(key) == (old places).has(key) }
    invariant places[root] == old place
    invariant every key, each in places {
      if 0 <= rank(tree.ties, key) < at {
        moves_with(key, root, places, old places)
      } else {
        each == (old places)[key]
      }
    }

    key = tree.ties.key_at(at)
    tie = tree.ties.value_at(at) else never

    // Both ways give the same weight, so this takes the one with the shorter multiplier.
    is_short = tie.ratio.length() <= factor_length
    weight = if is_short {
      times(places[tie.per].weight, tie.ratio)
    } else {
      times(places[root].weight, over(places[key].weight, before))
    }

    spec per = if is_short { tie.per } else { root }
    spec ratio = if is_short { tie.ratio } else { over(places[key].weight, before) }
    proof ratios.alike_by_step(
      share(weight),
      weight_in(places, per),
      weight_in(places, root),
      weight_in(old places, key),
      weight_in(old places, per),
      share(before),
      share(ratio),
    )

    places[key] = Place { group, weight }
  }
}

spec fn weight_in<K: Key>(places: Map<K, Place>, key: K) -> Share {
  if places.get(key) is some(place) { share(place.weight) } else { whole(1) }
}

// Whether a key is in the root's group, and stands to it as it did before.
spec fn moves_with<K: Key>(key: K, root: K, after: Map<K, Place>, before: Map<K, Place>) -> Bool {
  after.has(key)
    and after.has(root)
    and after[key].group == after[root].group
    and are_alike(
      weight_in(after, key),
      weight_in(after, root),
      weight_in(before, key),
      weight_in(before, root),
    )
}

// Whether each of the tree's keys has a weight, and each tie gives the ratio between two of those.
spec fn fits<K: Key + Copy + Owned>(tree: Tree<K>, places: Map<K, Place>) -> Bool {
  every key, tie in tree.ties {
    places.has(key)
      and if tie is some(up) {
        are_alike(weight_in(places, key), weight_in(places, up.per), share(up.ratio), whole(1))
      }
  }
}

pub spec fn Groups.has(self, key: K) -> Bool { @places.has(key) }

// Whether two keys are in one group.
pub spec fn Groups.links(self, x: K, y: K) -> Bool {
  @places.has(x) and @places.has(y) and @places[x].group == @places[y].group
}

pub spec fn Groups.weight(self, key: K) -> Share { weight_in(@places, key) }

// Whether x : y is known to be a : b.
pub spec fn Groups.says(self, x: K, y: K, a: Share, b: Share) -> Bool {
  @links(x, y) and are_alike(@weight(x), @weight(y), a, b)
}

// Whether this knows every ratio that `other` does.
pub spec fn Groups.extends(self, other: Groups<K>) -> Bool {
  every x: K {
    every y: K {
      if other.links(x, y) { @says(x, y, other.weight(x), other.weight(y)) }
    }
  }
}

// Whether this is `before`, with the groups of a and b made into one.
pub spec fn Groups.is_merger_of(self, before: Groups<K>, a: K, b: K) -> Bool {
  @extends(before) and every x: K {
    every y: K {
      @links(x, y)
        == (before.links(x, y)
          or (before.links(x, a) and before.links(y, b))
          or (before.links(x, b) and before.links(y, a)))
    }
  }
}

// Whether x : y is known to be what the proportion says.
pub spec fn Groups.confirms(self, proportion: Proportion<K>, x: K, y: K) -> Bool {
  @says(x, y, whole(proportion.term(x)), whole(proportion.term(y)))
}

// Whether every ratio in the proportion is known.
pub spec fn Groups.keeps(self, proportion: Proportion<K>) -> Bool {
  every x, _ in proportion.terms {
    every y, _ in proportion.terms { @confirms(proportion, x, y) }
  }
}

// Whether no ratio in the proportion is known to be something else.
pub spec fn Groups.agrees_with(self, proportion: Proportion<K>) -> Bool {
  every x, _ in proportion.terms {
    every y, _ in proportion.terms {
      if @links(x, y) { @confirms(proportion, x, y) }
    }
  }
}

// Whether a proportion has just the keys that are linked to `key`, in their known ratios.
pub spec fn Groups.is_group_of(self, key: K, group: Proportion<K>) -> Bool {
  @keeps(group) and every x: K { group.terms.has(x) == @links(x, key) }
}

pub spec fn Groups.are_groups(self, groups: [Proportion<K>]) -> Bool {
  every group in groups {
    every key, _ in group.terms { @is_group_of(key, group) }
  }
}

// Whether the list has each group once, and nothing else.
pub spec fn Groups.is_listed_by(self, groups: [Proportion<K>]) -> Bool {
  @are_groups(groups) and every x: K {
    times_listed(x, groups) == if @has(x) { 1 } else { 0 }
  }
}

pub spec fn times_listed<K: Key + Copy + Owned>(key: K, groups: [Proportion<K>]) -> Int {
  groups.count(group => group.terms.has(key))
}

// Whether some group has keys both in `side` and outside it.
pub spec fn Groups.crosses(self, side: SpecSet<K>) -> Bool {
  any x: K {
    any y: K { @links(x, y) and side.has(x) != side.has(y) }
  }
}

pub spec fn straddles<K: Key + Copy + Owned>(proportion: Proportion<K>, side: SpecSet<K>) -> Bool {
  any x, _ in proportion.terms {
    any y, _ in proportion.terms { side.has(x) != side.has(y) }
  }
}

// Whether every divide that this crosses was crossed by `before`, or by the proportion.
pub spec fn Groups.only_bridges(self, before: Groups<K>, proportion: Proportion<K>) -> Bool {
  every side: SpecSet<K> {
    if @crosses(side) { before.crosses(side) or straddles(proportion, side) }
  }
}
