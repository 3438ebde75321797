// Makes two groups into one.
//
// It's the smaller one that's rescaled, so among n keys, none is rescaled more than log2(n) times.
//
// Along a chain, weights grow to thousands of digits, and so does the factor that rescales them.
// Multiplying two such numbers in lowest terms is very slow. So each group keeps the ratios that
// linked its keys, and a key's new weight is worked out from its neighbor's, as it was at first.

part of groups

// Merges the groups of two keys, so that a : b is a_term : b_term.
fn Groups.merge(edit self, a: K, b: K, a_term: Nat, b_term: Nat) {
  proved require @has(a), @has(b), not @links(a, b), a_term.value() > 0, b_term.value() > 0
  claim @is_merger_of(old self, a, b)
    and @says(a, b, from_int(a_term.value()), from_int(b_term.value()))

  if @trees[@standings[a].group].ties.size <= @trees[@standings[b].group].ties.size {
    @move_group(a, b, a_term, b_term)
  } else {
    @move_group(b, a, b_term, a_term)
  }
}

// Rescales a's group, and moves it into b's.
fn Groups.move_group(edit self, a: K, b: K, a_term: Nat, b_term: Nat) {
  proved require @has(a), @has(b), not @links(a, b), a_term.value() > 0, b_term.value() > 0
  claim @is_merger_of(old self, a, b)
    and @says(a, b, from_int(a_term.value()), from_int(b_term.value()))

  source = @standings[a].group
  target = @standings[b].group
  joint = Tie { per: b, ratio: fraction.reduced(a_term, b_term) }
  wanted = times(@standings[b].weight, joint.ratio)
  moved = replace(edit @trees[source], Tree.empty()).rerooted(a)
  proof rerooted_ties_hold(moved, (old @trees)[source], @standings)
  rescale(edit @standings, moved, a, Standing { group: target, weight: wanted })
  spec branch = moved
  @trees[target].graft(moved, joint)

  proof {
    move_is_sound(@standings, @trees, old self, branch, joint, a)
    move_is_merger(self, old self, a, b)
    ratios.alike_when_reduced(@weight(a), @weight(b), joint.ratio, a_term.value(), b_term.value())
  }
}

// Gives a tree's root a new standing, and moves the other keys with it, in the same ratios.
fn rescale<K: Key + Copy + Owned>(
  edit standings: Map<K, Standing>,
  tree: Tree<K>,
  root: K,
  take standing: Standing,
) {
  proved require tree.is_root(root), ties_hold(tree, standings)
  claim standings[root] == old standing and is_rescaled(standings, old standings, tree, root)

  group = standing.group
  before = replace(edit standings[root], standing).weight

  // The factor itself would be slow to work out, but it's no longer than this.
  factor_length = before.length() + standings[root].weight.length()
  for at in 1..tree.ties.size {
    invariant every key: K { standings.has(key) == (old standings).has(key) }
    invariant standings[root] == old standing
    invariant every key, each in standings {
      if 0 <= rank(tree.ties, key) < at {
        moves_with(key, root, standings, old standings)
      } else {
        each == (old standings)[key]
      }
    }

    key = tree.ties.key_at(at)
    tie = tree.ties.value_at(at) else never

    // Both ways give the same weight, so this takes the one with the shorter multiplier.
    weight = if tie.ratio.length() <= factor_length {
      times(standings[tie.per].weight, tie.ratio)
    } else {
      ratios.in_ratio_to(standings[root].weight, standings[key].weight, before)
    }

    proof tie_keeps_ratio(weight, tie, key, root, standings, old standings)
    standings[key] = Standing { group, weight }
  }
}
