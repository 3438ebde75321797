// What a network needs from a proportion in order to rename a key.

part of proportion

// Returns a : b = 1 : 1.
internal fn one_to_one<K: Key + Copy + Owned>(a: K, b: K) -> Proportion<K> {
  var terms = Map<K, Nat>()
  terms[a] = whole.one()
  terms[b] = whole.one()
  Proportion { terms }
}

// Puts `to` in the place of `from`. If it has both, their one term is kept at the earlier place.
internal fn Proportion.renamed(self, from: K, to: K) -> Proportion<K> {
  var terms = Map<K, Nat>()
  for key, term in @terms {
    terms[if key == from { to } else { key }] = term
  }

  Proportion { terms }
}
