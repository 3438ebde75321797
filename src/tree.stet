// The ratios that first linked the keys of a group, as a tree.

import ./fraction { Fraction }

// There's `ratio` of some key for each 1 of `per`.
pub data Tie<K> { per: K, ratio: Fraction }

// The first key is the root, and each of the others is tied to one that comes before it.
pub type Tree<K: Key + Copy + Owned> { pub readonly ties: Map<K, Tie<K>?> }
  claim every key, tie in @ties {
    match tie {
      none => rank(@ties, key) == 0
      some(up) => up.ratio.top() > 0 and 0 <= rank(@ties, up.per) < rank(@ties, key)
    }
  }

pub fn Tree.empty() -> Tree<K> {
  claim result.ties.size == 0

  Tree { ties: Map() }
}

pub fn Tree.new(root: K) -> Tree<K> {
  claim result.is_root(root) and every key: K { result.ties.has(key) == (key == root) }

  var ties = Map<K, Tie<K>?>()
  ties[root] = none
  Tree { ties }
}

fn Tree.hang(edit self, key: K, take tie: Tie<K>) {
  proved require not @ties.has(key), @ties.has(tie.per), tie.ratio.top() > 0
  claim @ties.has(key) and @ties[key] == old tie
  claim every other: K { other == key or @ties.get(other) == (old @ties).get(other) }

  @ties[key] = tie
}

// Returns a tree with the same keys and links, but another root.
internal fn Tree.rerooted(take self, root: K) -> Tree<K> {
  proved require @ties.has(root)
  claim result.is_root(root) and result.is_part_of(old self)
  claim every key, _ in old @ties { result.ties.has(key) }

  if @ties[root] is none { return self }

  // The ties on the way up to the old root are turned round, and the rest stay as they are.
  var turned = Tree<K>(root), at = root
  turned.ties.reserve(@ties.size)
  while @ties[at] is some(tie) {
    invariant @ties.has(at) and turned.ties.has(at)
    invariant turned.is_root(root) and turned.is_part_of(self)
    invariant every key, _ in turned.ties { rank(@ties, key) >= rank(@ties, at) }
    decreases rank(@ties, at)

    turned.hang(tie.per, Tie { per: at, ratio: tie.ratio.reciprocal() else never })
    at = tie.per
  }

  spec before = self
  for done, (key, tie) in take @ties.into_list() {
    invariant turned.is_root(root) and turned.is_part_of(before) and turned.ties.has(at)
    invariant every each, _ in before.ties {
      rank(before.ties, each) >= done or turned.ties.has(each)
    }

    prove rank(before.ties, key) == done and before.ties[key] == tie
    if not turned.ties.has(key) { turned.hang(key, tie else never) }
  }

  turned
}

// Takes in another tree, whose root gets the tie `joint`.
internal fn Tree.graft(edit self, take branch: Tree<K>, joint: Tie<K>) {
  proved require @ties.has(joint.per), joint.ratio.top() > 0
  proved require every key, _ in branch.ties { not @ties.has(key) }
  claim @is_graft_of(old self, old branch, joint)

  spec ties = branch.ties
  for done, (key, tie) in take branch.ties.into_list() {
    invariant every each: K {
      if 0 <= rank(ties, each) < done {
        @ties.has(each) and @ties[each] == (ties[each] else joint)
      } else {
        @ties.get(each) == (old @ties).get(each)
      }
    }

    @hang(key, tie else joint)
  }
}

pub spec fn Tree.is_root(self, key: K) -> Bool { @ties.has(key) and @ties[key] is none }

// Whether `other` has all of this one's keys and ties, though a tie may run the other way there.
pub spec fn Tree.is_part_of(self, other: Tree<K>) -> Bool {
  every key, tie in @ties {
    other.ties.has(key)
      and if tie is some(up) {
        other.ties[key] == tie
          or (other.ties.get(up.per) is some(some(back))
            and back.per == key
            and back.ratio.top() == up.ratio.bottom()
            and back.ratio.bottom() == up.ratio.top())
      }
  }
}

pub spec fn Tree.is_graft_of(self, trunk: Tree<K>, branch: Tree<K>, joint: Tie<K>) -> Bool {
  every key: K {
    if branch.ties.get(key) is some(tie) {
      @ties.has(key) and @ties[key] == (tie else joint)
    } else {
      @ties.get(key) == trunk.ties.get(key)
    }
  }
}

// How many keys come before this one, or -1 if it isn't there.
pub spec fn rank<K: Key>(ties: Map<K, Tie<K>?>, key: K) -> Int { ties.position(key) else -1 }
