// Keys sorted into groups, where the ratio between any two keys of a group is known.
//
// Each key has a weight, which only means something beside the others in its group. Linking two
// groups rescales the smaller one, so among n keys, none is rescaled more than log2(n) times.

import big { Nat }
import ./fraction { Fraction }
import ./ratios { Share, are_alike, over, share, times, whole }

type Place { group: Size, weight: Fraction }
  claim @weight.top() > 0

// A group is an index in `members`. One that has been merged into another stays empty.
pub type Groups<K: Key + Copy + Owned> { places: Map<K, Place>, members: List<Set<K>> }
  claim every key, place in @places {
    place.group < @members.size and @members[place.group].has(key)
  }
  claim every group, keys in @members {
    every key in keys { @places.has(key) and @places[key].group == group }
  }

pub fn Groups.new() -> Groups<K> {
  claim every x: K { not result.has(x) }

  Groups { places: Map(), members: [] }
}

// Returns how much of `key` there is for each 1 of `per`, or none if they aren't in one group.
pub fn Groups.ratio(self, key: K, per: K) -> Fraction? {
  claim (result is not none) == @links(key, per)
  claim if result is some(ratio) { ratio.top() > 0 and @says(key, per, share(ratio), whole(1)) }

  a = try @places.get(key)
  b = try @places.get(per)
  if a.group == b.group { over(a.weight, b.weight) } else { none }
}

// Puts a key in a group of its own, unless it's already in one.
pub fn Groups.insert(edit self, key: K) {
  claim @extends(old self)
  claim every x: K {
    every y: K {
      @links(x, y) == ((old self).links(x, y) or (x == key and y == key))
    }
  }

  if @places.has(key) { return }
  @places[key] = Place { group: @members.size, weight: Fraction(1) }
  @members.push(Set.of([key]))
}

// Merges the groups of two keys, so that a : b is a_term : b_term.
pub fn Groups.link(edit self, a: K, b: K, a_term: Nat, b_term: Nat) {
  proved require @has(a), @has(b), not @links(a, b), a_term.value() > 0, b_term.value() > 0
  claim @is_merger_of(old self, a, b) and @says(a, b, whole(a_term.value()), whole(b_term.value()))

  if @members[@places[a].group].size <= @members[@places[b].group].size {
    @move_group(a, b, a_term, b_term)
  } else {
    @move_group(b, a, b_term, a_term)
  }
}

// Rescales a's group, and moves it into b's.
fn Groups.move_group(edit self, a: K, b: K, a_term: Nat, b_term: Nat) {
  proved require @has(a), @has(b), not @links(a, b), a_term.value() > 0, b_term.value() > 0
  claim @is_merger_of(old self, a, b) and @says(a, b, whole(a_term.value()), whole(b_term.value()))

  source = @places[a].group
  target = @places[b].group
  wanted = times(@places[b].weight, fraction.reduced(a_term, b_term))
  factor = over(wanted, @places[a].weight)
  moved = replace(edit @members[source], Set())
  prove every key: K { moved.has(key) == (old self).links(key, a) }
  rescale(edit @places, moved, factor, target)
  @members[target].add_all(moved)

  prove every key: K {
    @members[target].has(key) == ((old self).links(key, a) or (old self).links(key, b))
  }

  prove every key: K { @places.has(key) == (old @places).has(key) }
  prove every key, place in @places {
    place.group == if moved.has(key) { target } else { (old @places)[key].group }
  }

  prove every key: K {
    if moved.has(key) {
      are_alike(@weight(key), (old self).weight(key), share(factor), whole(1))
    } else {
      @weight(key) == (old self).weight(key)
    }
  }

  prove @extends(old self) by {
    prove every x: K {
      every y: K {
        if (old self).links(x, y) { @says(x, y, (old self).weight(x), (old self).weight(y)) }
      }
    } by {
      ratios.alike_by_scaling(
        @weight(x),
        @weight(y),
        (old self).weight(x),
        (old self).weight(y),
        share(factor),
      )
    }
  }

  proof {
    was = (old self).weight(a)
    ratio = share(fraction.reduced(a_term, b_term))
    prove are_alike(ratio, whole(1), whole(a_term.value()), whole(b_term.value())) by {
      unfold are_alike
    }

    ratios.alike_in_turn(@weight(a), was, share(factor), whole(1), share(wanted), was)
    ratios.alike_by_chain(@weight(a), was, @weight(b), share(wanted), was, @weight(b))
    ratios.alike_in_turn(@weight(a), @weight(b), share(wanted), @weight(b), ratio, whole(1))
    ratios.alike_in_turn(
      @weight(a),
      @weight(b),
      ratio,
      whole(1),
      whole(a_term.value()),
      whole(b_term.value()),
    )
  }
}

fn rescale<K: Key + Copy + Owned>(
  edit places: Map<K, Place>,
  keys: Set<K>,
  factor: Fraction,
  group: Size,
) {
  proved require factor.top() > 0, every key in keys { places.has(key) }
  claim every key: K { places.has(key) == (old places).has(key) }
  claim every key, place in places {
    if keys.has(key) {
      place.is_rescaled((old places)[key], factor, group)
    } else {
      place == (old places)[key]
    }
  }

  for key in keys {
    invariant every each: K { places.has(each) == (old places).has(each) }
    invariant every each, place in places {
      if keys.has(each) and not _rest.has(each) {
        place.is_rescaled((old places)[each], factor, group)
      } else {
        place == (old places)[each]
      }
    }

    places[key] = Place { group, weight: times(places[key].weight, factor) }
  }
}

spec fn Place.is_rescaled(self, before: Place, factor: Fraction, group: Int) -> Bool {
  @group == group and are_alike(share(@weight), share(before.weight), share(factor), whole(1))
}

pub spec fn Groups.has(self, key: K) -> Bool { @places.has(key) }

// Whether two keys are in one group.
pub spec fn Groups.links(self, x: K, y: K) -> Bool {
  @places.has(x) and @places.has(y) and @places[x].group == @places[y].group
}

pub spec fn Groups.weight(self, key: K) -> Share {
  if @places.get(key) is some(place) { share(place.weight) } else { whole(1) }
}

// Whether x : y is known to be a : b.
pub spec fn Groups.says(self, x: K, y: K, a: Share, b: Share) -> Bool {
  @links(x, y) and are_alike(@weight(x), @weight(y), a, b)
}

// Whether this knows every ratio that `other` does.
pub spec fn Groups.extends(self, other: Groups<K>) -> Bool {
  every x: K {
    every y: K {
      if other.links(x, y) { @says(x, y, other.weight(x), other.weight(y)) }
    }
  }
}

// Whether this is `before`, with the groups of a and b made into one.
pub spec fn Groups.is_merger_of(self, before: Groups<K>, a: K, b: K) -> Bool {
  @extends(before) and every x: K {
    every y: K {
      @links(x, y)
        == (before.links(x, y)
          or (before.links(x, a) and before.links(y, b))
          or (before.links(x, b) and before.links(y, a)))
    }
  }
}
