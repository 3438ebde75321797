// What a network needs from a proportion in order to rename a key.

part of proportion

// Returns a : b = 1 : 1.
internal fn one_to_one<K: Key + Copy + Owned>(a: K, b: K) -> Proportion<K> {
  claim result.is_one_to_one(a, b)

  var terms = Map<K, Nat>()
  terms[a] = whole.one()
  terms[b] = whole.one()
  Proportion { terms }
}

// Puts `to` in the place of `from`. If it has both, their one term is kept where the earlier stood.
internal fn Proportion.renamed(self, from: K, to: K) -> Proportion<K> {
  proved require if @terms.has(from) and @terms.has(to) { @term(from) == @term(to) }
  claim result.is_renaming_of(self, from, to)

  var terms = Map<K, Nat>()
  for key, term in @terms {
    invariant every done, each in @terms {
      _rest.has(done)
        or (terms.get(new_name(done, from, to)) is some(kept) and kept.value() == each.value())
    }

    invariant every name, _ in terms {
      (name != from and @terms.has(name) and not _rest.has(name))
        or (name == to and @terms.has(from) and not _rest.has(from))
    }

    invariant if not (@terms.has(from) and @terms.has(to)) {
      terms.size + _rest.size() == @terms.size
        and every at in 0..terms.size { terms.key_at(at) == new_name(@terms.key_at(at), from, to) }
    }

    terms[if key == from { to } else { key }] = term
  }

  Proportion { terms }
}

pub spec fn Proportion.is_one_to_one(self, a: K, b: K) -> Bool {
  @term(a) == 1 and @term(b) == 1 and every key, _ in @terms { key == a or key == b }
}

pub spec fn new_name<K: Key + Copy + Owned>(key: K, from: K, to: K) -> K {
  if key == from { to } else { key }
}

// Whether this has each of `before`'s terms under its new name, and no others. Unless two keys
// became one, each is in the same position too.
pub spec fn Proportion.is_renaming_of(self, before: Proportion<K>, from: K, to: K) -> Bool {
  (every key, _ in before.terms { @term(new_name(key, from, to)) == before.term(key) })
    and (every key: K {
      @terms.has(key)
        == ((key != from and before.terms.has(key)) or (key == to and before.terms.has(from)))
    })
    and if not (before.terms.has(from) and before.terms.has(to)) {
      @terms.size == before.terms.size and every at in 0..@terms.size {
        @terms.key_at(at) == new_name(before.terms.key_at(at), from, to)
      }
    }
}

pub proof fn renaming_is_undone<K: Key + Copy + Owned>(
  after: Proportion<K>,
  between: Proportion<K>,
  before: Proportion<K>,
  key: K,
  unused: K,
) {
  require between.is_renaming_of(before, key, unused), after.is_renaming_of(between, unused, key)
  require not before.terms.has(unused)
  claim identical(after, before)

  maps_go_by_entries()
  prove after.terms.size == before.terms.size
  prove every at in 0..after.terms.size { after.terms.key_at(at) == before.terms.key_at(at) }
  prove every name, term in before.terms { after.terms.get(name) == term } by {
    prove between.terms.has(new_name(name, key, unused))
    prove after.term(name) == before.term(name)
    term.equals_by_value(after.terms[name])
  }
}
