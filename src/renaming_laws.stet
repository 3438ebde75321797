// What renaming guarantees, and why the renamed statements can't be refused.
//
// The first two laws are ordinary functions, since neither a claim nor a proof function can make a
// call that edits its argument, as `rename` does. Each makes the calls, returns whether its rule
// held, and claims that it did. Nothing calls them, but `stet prove` proves them like any other.

part of network

// Once a thing has been renamed to a different name, no statement or answer has the old one.
pub fn old_name_is_gone<K: Key + Copy + Owned>(
  take network: Network<K>,
  from: K,
  to: K,
  other: K,
) -> Bool fails UnknownKey<K> | Contradiction<K> {
  claim if succeeds and from != to { result }

  network.rename(from, to)
  network.statements.all(statement => not statement.proportion.terms.has(from))
    and network.groups().all(group => not group.terms.has(from))
    and network.group_of(from) is none
    and network.ratio(from, per: other) is none
    and network.ratio(other, per: from) is none
}

// A thing can always be renamed to an unused name and back, and then the statements are as they
// were, and the answers about any x and y are equal.
pub fn renaming_back_restores<K: Key + Copy + Owned>(
  before: Network<K>,
  key: K,
  unused: K,
  x: K,
  y: K,
) -> ProofOnly<Bool> fails UnknownKey<K> | Contradiction<K> {
  claim if is_mentioned(key, before.statements) and not is_mentioned(unused, before.statements) {
    succeeds and result
  }

  var after = copy before
  after.rename(key, to: unused)
  spec between = after
  after.rename(unused, to: key)
  proof if not is_mentioned(unused, before.statements) {
    prove every index, statement in after.statements {
      identical(statement, before.statements[index])
    } by {
      proportion.renaming_is_undone(
        statement.proportion,
        between.statements[index].proportion,
        before.statements[index].proportion,
        key,
        unused,
      )
    }

    prove identical(after.statements, before.statements)
    order_is_ignored(after, before, x, y)
  }

  answers_agree =
    after.ratio(x, y) == before.ratio(x, y) and after.group_of(x) == before.group_of(x)
  proof_only(identical(after.statements, before.statements) and answers_agree)
}

// Whether these are the same statements, in the same order, with `to` in the place of `from`.
pub spec fn are_renamed<K: Key + Copy + Owned>(
  after: [Statement<K>],
  before: [Statement<K>],
  from: K,
  to: K,
) -> Bool {
  after.size == before.size and every index, statement in after {
    statement.source == before[index].source
      and statement.proportion.is_renaming_of(before[index].proportion, from, to)
  }
}

// Two keys that are known to be 1 : 1 have the same term wherever both appear.
proof fn terms_are_equal<K: Key + Copy + Owned>(known: Groups<K>, said: Proportion<K>, a: K, b: K) {
  require known.keeps(said), known.says(a, b, from_int(1), from_int(1))
  claim if said.terms.has(a) and said.terms.has(b) { said.term(a) == said.term(b) }

  ratios.alike_in_turn(
    from_int(said.term(a)),
    from_int(said.term(b)),
    known.weight(a),
    known.weight(b),
    from_int(1),
    from_int(1),
  )
  ratios.alike_as_equals(said.term(a), said.term(b))
}

// So one can stand for the other in anything that's known.
proof fn renaming_is_kept<K: Key + Copy + Owned>(
  known: Groups<K>,
  after: Proportion<K>,
  before: Proportion<K>,
  from: K,
  to: K,
) {
  require known.keeps(before), known.says(from, to, from_int(1), from_int(1))
  require after.is_renaming_of(before, from, to)
  claim known.keeps(after)

  prove every x, _ in after.terms {
    every y, _ in after.terms { known.confirms(after, x, y) }
  } by {
    old_x = if x == to and before.terms.has(from) { from } else { x }
    old_y = if y == to and before.terms.has(from) { from } else { y }
    prove known.confirms(before, old_x, old_y)
    prove after.term(x) == before.term(old_x) and after.term(y) == before.term(old_y)
    ratios.alike_by_scaling(
      known.weight(x),
      known.weight(y),
      known.weight(old_x),
      known.weight(old_y),
      from_int(1),
    )
    ratios.alike_in_turn(
      known.weight(x),
      known.weight(y),
      known.weight(old_x),
      known.weight(old_y),
      from_int(after.term(x)),
      from_int(after.term(y)),
    )
  }
}
