// Adds a proportion to the groups, a pair of keys at a time.

part of groups

// Brings all of a proportion's keys into one group.
internal fn Groups.add(edit self, proportion: Proportion<K>) {
  proved require @agrees_with(proportion)
  claim @extends(old self) and @keeps(proportion)
  claim every x: K { @has(x) == ((old self).has(x) or proportion.terms.has(x)) }

  // Nothing more is learned than has to be.
  claim every other: Groups<K> {
    if other.extends(old self) and other.keeps(proportion) { other.extends(self) }
  }

  claim @only_bridges(old self, proportion)

  first = proportion.terms.key_at(0)
  for key, _ in proportion.terms {
    invariant @agrees_with(proportion) and @follows_from(old self, proportion)
    invariant @only_bridges(old self, proportion)
    invariant every x: K {
      if @has(x) { (old self).has(x) or proportion.terms.has(x) }
    }

    invariant every done, _ in proportion.terms { _rest.has(done) or @links(done, first) }

    spec before = self
    @add_pair(proportion, key, first)
    proof follows_in_turn(self, before, old self, proportion)
  }

  prove @keeps(proportion)
}

fn Groups.add_pair(edit self, proportion: Proportion<K>, a: K, b: K) {
  proved require @agrees_with(proportion), proportion.terms.has(a), proportion.terms.has(b)
  claim @agrees_with(proportion) and @follows_from(old self, proportion) and @links(a, b)
  claim @only_bridges(old self, proportion)
  claim every x: K {
    if @has(x) { (old self).has(x) or x == a or x == b }
  }

  @insert(b)
  spec with_b = self
  proof insertion_follows(self, old self, proportion, b)
  @insert(a)
  spec with_both = self
  proof {
    insertion_follows(self, with_b, proportion, a)
    follows_in_turn(self, with_b, old self, proportion)
  }

  if @standings[a].group == @standings[b].group { return }
  @merge(a, b, proportion.terms[a], proportion.terms[b])
  proof {
    merger_follows(self, with_both, proportion, a, b)
    follows_in_turn(self, with_both, old self, proportion)
  }
}

// Puts a key in a group of its own, unless it's already in one.
fn Groups.insert(edit self, key: K) {
  claim @extends(old self)
  claim every x: K { @has(x) == ((old self).has(x) or x == key) }
  claim every x: K {
    every y: K {
      @links(x, y) == ((old self).links(x, y) or (x == key and y == key))
    }
  }

  if @standings.has(key) { return }
  @standings[key] = Standing { group: @trees.size, weight: Fraction(1) }
  @trees.push(Tree(key))
}
