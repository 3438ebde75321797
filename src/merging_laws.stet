// Why moving one group into another keeps every ratio, and leaves the ties true to the weights.

part of groups

// Whether a key is in the root's group, and stands to it as it did before.
spec fn moves_with<K: Key>(
  key: K,
  root: K,
  after: Map<K, Standing>,
  before: Map<K, Standing>,
) -> Bool {
  after.has(key)
    and after.has(root)
    and after[key].group == after[root].group
    and are_alike(
      weight_in(after, key),
      weight_in(after, root),
      weight_in(before, key),
      weight_in(before, root),
    )
}

// Whether the tree's keys have all moved with its root, and nothing else has changed.
spec fn is_rescaled<K: Key + Copy + Owned>(
  after: Map<K, Standing>,
  before: Map<K, Standing>,
  tree: Tree<K>,
  root: K,
) -> Bool {
  (every key: K { after.has(key) == before.has(key) }) and every key, each in after {
    if tree.ties.has(key) { moves_with(key, root, after, before) } else { before.get(key) == each }
  }
}

// A key keeps its ratio to the root if it keeps its tie to another key that has.
proof fn tie_keeps_ratio<K: Key + Copy + Owned>(
  weight: Fraction,
  tie: Tie<K>,
  key: K,
  root: K,
  after: Map<K, Standing>,
  before: Map<K, Standing>,
) {
  spec new = from_fraction(weight)
  spec ratio = from_fraction(tie.ratio)

  require moves_with(tie.per, root, after, before)
  require are_alike(weight_in(before, key), weight_in(before, tie.per), ratio, from_int(1))

  claim if are_alike(new, weight_in(after, tie.per), ratio, from_int(1)) {
    are_alike(new, weight_in(after, root), weight_in(before, key), weight_in(before, root))
  }

  if are_alike(new, weight_in(after, tie.per), ratio, from_int(1)) {
    ratios.alike_by_step(
      new,
      weight_in(after, tie.per),
      weight_in(after, root),
      weight_in(before, key),
      weight_in(before, tie.per),
      weight_in(before, root),
      ratio,
    )
  }
}

// The fields meet the claims of Groups again, once the root's group has been rescaled, and grafted
// onto another as `branch`. They're passed one by one, since they aren't a Groups until then.
proof fn move_is_sound<K: Key + Copy + Owned>(
  standings: Map<K, Standing>,
  trees: [Tree<K>],
  before: Groups<K>,
  branch: Tree<K>,
  joint: Tie<K>,
  root: K,
) {
  require before.has(root), before.has(joint.per), not before.links(root, joint.per)

  spec source = before.standings[root].group
  spec target = before.standings[joint.per].group

  require branch.is_root(root), ties_hold(branch, before.standings)
  require every key: K { branch.ties.has(key) == before.links(key, root) }
  require is_rescaled(standings, before.standings, branch, root), standings[root].group == target
  require are_alike(
    weight_in(standings, root),
    weight_in(standings, joint.per),
    from_fraction(joint.ratio),
    from_int(1),
  )
  require trees.size == before.trees.size, trees[source].ties.size == 0
  require trees[target].is_graft_of(before.trees[target], branch, joint)
  require every group, tree in trees {
    group == source or group == target or identical(tree, before.trees[group])
  }

  claim every key, standing in standings {
    standing.group < trees.size and trees[standing.group].ties.has(key)
  }

  claim every group, tree in trees {
    every key, _ in tree.ties { standings.has(key) and standings[key].group == group }
  }

  claim every tree in trees { ties_hold(tree, standings) }

  prove every key, standing in standings {
    standing.group == if branch.ties.has(key) { target } else { before.standings[key].group }
  }

  rescaled_ties_hold(branch, standings, before.standings, root)
  untouched_ties_hold(before.trees[target], standings, before.standings)
  grafted_ties_hold(trees[target], before.trees[target], branch, joint, root, standings)
  prove every group, tree in trees { ties_hold(tree, standings) } by {
    if group != source and group != target {
      untouched_ties_hold(tree, standings, before.standings)
    }
  }
}

// If the keys of a's group move with it into b's, and the rest stay, then no ratio is lost.
proof fn move_is_merger<K: Key + Copy + Owned>(after: Groups<K>, before: Groups<K>, a: K, b: K) {
  require before.has(a), before.has(b), not before.links(a, b), after.links(a, b)
  require is_rescaled(after.standings, before.standings, before.trees[before.standings[a].group], a)
  claim after.is_merger_of(before, a, b)

  prove every x: K {
    every y: K {
      if before.links(x, y) { after.says(x, y, before.weight(x), before.weight(y)) }
    }
  } by {
    ratios.alike_by_chain(
      after.weight(x),
      after.weight(a),
      after.weight(y),
      before.weight(x),
      before.weight(a),
      before.weight(y),
    )
  }
}

proof fn rerooted_ties_hold<K: Key + Copy + Owned>(
  after: Tree<K>,
  before: Tree<K>,
  standings: Map<K, Standing>,
) {
  require after.is_part_of(before), ties_hold(before, standings)
  claim ties_hold(after, standings)

  prove every key, tie in after.ties {
    if tie is some(up) {
      are_alike(
        weight_in(standings, key),
        weight_in(standings, up.per),
        from_fraction(up.ratio),
        from_int(1),
      )
    }
  } by {
    if tie is some(up) and before.ties.get(up.per) is some(some(back)) {
      ratios.alike_when_flipped(
        weight_in(standings, up.per),
        weight_in(standings, key),
        back.ratio,
        up.ratio,
      )
    }
  }
}

proof fn rescaled_ties_hold<K: Key + Copy + Owned>(
  tree: Tree<K>,
  after: Map<K, Standing>,
  before: Map<K, Standing>,
  root: K,
) {
  require ties_hold(tree, before),
    every key, _ in tree.ties { moves_with(key, root, after, before) }
  claim ties_hold(tree, after)

  prove every key, tie in tree.ties {
    if tie is some(up) {
      are_alike(
        weight_in(after, key),
        weight_in(after, up.per),
        from_fraction(up.ratio),
        from_int(1),
      )
    }
  } by {
    if tie is some(up) {
      ratios.alike_by_chain(
        weight_in(after, key),
        weight_in(after, root),
        weight_in(after, up.per),
        weight_in(before, key),
        weight_in(before, root),
        weight_in(before, up.per),
      )
      ratios.alike_in_turn(
        weight_in(after, key),
        weight_in(after, up.per),
        weight_in(before, key),
        weight_in(before, up.per),
        from_fraction(up.ratio),
        from_int(1),
      )
    }
  }
}

proof fn untouched_ties_hold<K: Key + Copy + Owned>(
  tree: Tree<K>,
  after: Map<K, Standing>,
  before: Map<K, Standing>,
) {
  require ties_hold(tree, before), every key, _ in tree.ties { after.get(key) == before.get(key) }
  claim ties_hold(tree, after)
}

proof fn grafted_ties_hold<K: Key + Copy + Owned>(
  both: Tree<K>,
  trunk: Tree<K>,
  branch: Tree<K>,
  joint: Tie<K>,
  root: K,
  standings: Map<K, Standing>,
) {
  require both.is_graft_of(trunk, branch, joint),
    ties_hold(trunk, standings),
    ties_hold(branch, standings)
  require branch.is_root(root)
  require are_alike(
    weight_in(standings, root),
    weight_in(standings, joint.per),
    from_fraction(joint.ratio),
    from_int(1),
  )
  claim ties_hold(both, standings)

  // Going case by case shortens the search in a user's release.
  prove every key, tie in both.ties {
    if tie is some(up) {
      are_alike(
        weight_in(standings, key),
        weight_in(standings, up.per),
        from_fraction(up.ratio),
        from_int(1),
      )
    }
  } by {
    if key == root {
      prove tie == joint
    } else if branch.ties.has(key) {
      prove tie == branch.ties[key]
    } else {
      prove trunk.ties.has(key) and tie == trunk.ties[key]
    }
  }
}
