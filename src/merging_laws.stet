// Why the ties of every group still fit the weights, once one group has been moved into another.

part of groups

// Whether a key is in the root's group, and stands to it as it did before.
spec fn moves_with<K: Key>(key: K, root: K, after: Map<K, Place>, before: Map<K, Place>) -> Bool {
  after.has(key)
    and after.has(root)
    and after[key].group == after[root].group
    and are_alike(
      weight_in(after, key),
      weight_in(after, root),
      weight_in(before, key),
      weight_in(before, root),
    )
}

proof fn rerooted_fits<K: Key + Copy + Owned>(
  after: Tree<K>,
  before: Tree<K>,
  places: Map<K, Place>,
) {
  require after.is_part_of(before), fits(before, places)
  claim fits(after, places)

  prove every key, tie in after.ties {
    if tie is some(up) {
      are_alike(weight_in(places, key), weight_in(places, up.per), share(up.ratio), whole(1))
    }
  } by {
    if tie is some(up) and before.ties.get(up.per) is some(some(back)) {
      ratios.alike_when_flipped(
        weight_in(places, up.per),
        weight_in(places, key),
        back.ratio,
        up.ratio,
      )
    }
  }
}

proof fn rescaled_fits<K: Key + Copy + Owned>(
  tree: Tree<K>,
  after: Map<K, Place>,
  before: Map<K, Place>,
  root: K,
) {
  require fits(tree, before), every key, _ in tree.ties { moves_with(key, root, after, before) }
  claim fits(tree, after)

  prove every key, tie in tree.ties {
    if tie is some(up) {
      are_alike(weight_in(after, key), weight_in(after, up.per), share(up.ratio), whole(1))
    }
  } by {
    if tie is some(up) {
      ratios.alike_by_chain(
        weight_in(after, key),
        weight_in(after, root),
        weight_in(after, up.per),
        weight_in(before, key),
        weight_in(before, root),
        weight_in(before, up.per),
      )
      ratios.alike_in_turn(
        weight_in(after, key),
        weight_in(after, up.per),
        weight_in(before, key),
        weight_in(before, up.per),
        share(up.ratio),
        whole(1),
      )
    }
  }
}

proof fn untouched_fits<K: Key + Copy + Owned>(
  tree: Tree<K>,
  after: Map<K, Place>,
  before: Map<K, Place>,
) {
  require fits(tree, before), every key, _ in tree.ties { after.get(key) == before.get(key) }
  claim fits(tree, after)
}

proof fn grafted_fits<K: Key + Copy + Owned>(
  both: Tree<K>,
  trunk: Tree<K>,
  branch: Tree<K>,
  joint: Tie<K>,
  root: K,
  places: Map<K, Place>,
) {
  require both.is_graft_of(trunk, branch, joint), fits(trunk, places), fits(branch, places)
  require branch.is_root(root)
  require are_alike(
    weight_in(places, root),
    weight_in(places, joint.per),
    share(joint.ratio),
    whole(1),
  )
  claim fits(both, places)

  // Going case by case shortens the search in a user's release.
  prove every key, tie in both.ties {
    if tie is some(up) {
      are_alike(weight_in(places, key), weight_in(places, up.per), share(up.ratio), whole(1))
    }
  } by {
    if key == root {
      prove tie == joint
    } else if branch.ties.has(key) {
      prove tie == branch.ties[key]
    } else {
      prove trunk.ties.has(key) and tie == trunk.ties[key]
    }
  }
}
