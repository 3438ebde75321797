// Makes two groups into one.
//
// It's the smaller one that's rescaled, so among n keys, none is rescaled more than log2(n) times.
//
// Along a chain, weights grow to thousands of digits, and so does the factor that rescales them.
// Multiplying two such numbers in lowest terms is very slow. So each group keeps the ratios that
// linked its keys, and a key's new weight is worked out from its neighbor's, as it was at first.

part of groups

// Merges the groups of two keys, so that a : b is a_term : b_term.
fn Groups.link(edit self, a: K, b: K, a_term: Nat, b_term: Nat) {
  proved require @has(a), @has(b), not @links(a, b), a_term.value() > 0, b_term.value() > 0
  claim @is_merger_of(old self, a, b) and @says(a, b, whole(a_term.value()), whole(b_term.value()))

  if @members[@places[a].group].ties.size <= @members[@places[b].group].ties.size {
    @move_group(a, b, a_term, b_term)
  } else {
    @move_group(b, a, b_term, a_term)
  }
}

// Rescales a's group, and moves it into b's.
fn Groups.move_group(edit self, a: K, b: K, a_term: Nat, b_term: Nat) {
  proved require @has(a), @has(b), not @links(a, b), a_term.value() > 0, b_term.value() > 0
  claim @is_merger_of(old self, a, b) and @says(a, b, whole(a_term.value()), whole(b_term.value()))

  source = @places[a].group
  target = @places[b].group
  joint = Tie { per: b, ratio: fraction.reduced(a_term, b_term) }
  wanted = times(@places[b].weight, joint.ratio)
  moved = replace(edit @members[source], Tree.empty()).rerooted(a)
  proof rerooted_fits(moved, (old @members)[source], @places)
  rescale(edit @places, moved, a, Place { group: target, weight: wanted })
  spec branch = moved
  @members[target].graft(moved, joint)

  proof {
    move_is_sound(@places, @members, old self, branch, joint, a)
    move_is_merger(self, old self, a, b)
    ratios.alike_as_terms(@weight(a), @weight(b), joint.ratio, a_term.value(), b_term.value())
  }
}

// Gives a tree's root a new place, and moves the other keys with it, in the same ratios.
fn rescale<K: Key + Copy + Owned>(
  edit places: Map<K, Place>,
  tree: Tree<K>,
  root: K,
  take place: Place,
) {
  proved require tree.is_root(root), fits(tree, places)
  claim places[root] == old place and is_rescaled(places, old places, tree, root)

  group = place.group
  before = replace(edit places[root], place).weight

  // The factor itself would be slow to work out, but it's no longer than this.
  factor_length = before.length() + places[root].weight.length()
  for at in 1..tree.ties.size {
    invariant every key: K { places.has(key) == (old places).has(key) }
    invariant places[root] == old place
    invariant every key, each in places {
      if 0 <= rank(tree.ties, key) < at {
        moves_with(key, root, places, old places)
      } else {
        each == (old places)[key]
      }
    }

    key = tree.ties.key_at(at)
    tie = tree.ties.value_at(at) else never

    // Both ways give the same weight, so this takes the one with the shorter multiplier.
    step = if tie.ratio.length() <= factor_length {
      tie
    } else {
      Tie { per: root, ratio: over(places[key].weight, before) }
    }

    weight = times(places[step.per].weight, step.ratio)
    proof step_keeps_ratio(weight, step, key, root, places, old places)
    places[key] = Place { group, weight }
  }
}
