// Turns what the search found into the loop of statements behind a refusal.

import ./contradiction { Contradiction, Link, bottom_product, is_chain, leads, top_product }
import ./fraction { Fraction }
import ./groups { Groups }
import ./ratios { from_int }
import ./search { Dispute, Search }
import ./statement { Statement, keeps_all }

part tracing_laws

// Explains why a proportion was refused. `source` is its label.
internal fn explain<K: Key + Copy + Owned>(source: Str, dispute: Dispute<K>) -> Contradiction<K> {
  proved require dispute.is_sound()
  claim result.is_shortest(Statement { source, proportion: dispute.refused }, dispute.statements)

  chain = shortest_chain(dispute)
  statement = Statement<K> { source, proportion: dispute.refused }
  prove every other: Contradiction<K> {
    if other.refutes(statement, dispute.statements) { chain.size <= other.chain.size }
  } by {
    loop_is_disputed(dispute, statement, other)
  }

  refused = link(statement, dispute.statements.size, chain[0].from, chain[chain.size - 1].to)
  implied = product(chain)
  proof disagrees_if_disputed(dispute, refused, chain, implied)
  Contradiction { refused, chain, implied }
}

fn shortest_chain<K: Key + Copy + Owned>(dispute: Dispute<K>) -> List<Link<K>> {
  proved require dispute.is_sound()
  claim terminates
  claim is_disputed(result, dispute)
  claim every other: List<Link<K>> {
    if is_disputed(other, dispute) { result.size <= other.size }
  }

  found = Search<K>.run(dispute)
  proof search.always_meets(found, dispute)
  meeting = found.best else never
  prove every other: List<Link<K>> {
    if is_disputed(other, dispute) { meeting.length <= other.size }
  } by {
    none_is_shorter(found, dispute, other)
  }

  // The chain runs in the order that the refused statement names the two keys.
  var start = copy meeting.hop.from, end = copy meeting.to
  if found.visits[end].origin < found.visits[start].origin { swap(edit start, edit end) }

  var chain = trail_from(start, found, dispute)
  turn_round(edit chain, dispute.statements)
  chain.push(accepted_link(dispute.statements, meeting.hop.index, start, end))
  chain.append(trail_from(end, found, dispute))
  chain
}

// Returns the links that lead back from a key to its origin.
fn trail_from<K: Key + Copy + Owned>(
  key: K,
  found: Search<K>,
  dispute: Dispute<K>,
) -> List<Link<K>> {
  proved require found.is_sound(dispute), found.visits.has(key)
  claim is_chain(result, dispute.statements) and result.size == found.visits[key].distance
  claim leads(result, key, dispute.key(found.visits[key].origin))

  var trail = List<Link<K>>(), at = key
  while found.visits[at].came_by is some(hop) {
    invariant found.is_behind(at, key, trail.size)
    invariant is_chain(trail, dispute.statements) and leads(trail, key, at)
    decreases found.visits[at].distance

    trail.push(accepted_link(dispute.statements, hop.index, at, hop.from))
    at = hop.from
  }

  trail
}

// Makes a chain lead from its end to its start.
fn turn_round<K: Key + Copy + Owned>(edit chain: List<Link<K>>, statements: [Statement<K>]) {
  proved require is_chain(chain, statements)
  claim is_chain(chain, statements) and chain.size == (old chain).size
  claim if chain.size > 0 {
    leads(chain, (old chain)[chain.size - 1].to, (old chain)[0].from)
  }

  chain.reverse()
  spec reversed = chain
  for edit step in chain { swap_ends(edit step) }

  // This shortens the search in a user's release.
  prove every at, step in chain {
    step.is_from(statements) and step.from == reversed[at].to and step.to == reversed[at].from
  }
}

fn swap_ends<K: Key + Copy + Owned>(edit step: Link<K>) {
  proved require step.is_true()
  claim step.is_true() and step.from == old step.to and step.to == old step.from
  claim identical(step.statement, old step.statement) and step.place == old step.place

  swap(edit step.from, edit step.to)
  step.ratio.flip()
}

fn product<K: Key + Copy + Owned>(chain: [Link<K>]) -> Fraction {
  claim result.is_ratio(top_product(chain), bottom_product(chain))

  var implied = Fraction(1)
  for at, step in chain {
    // The spec's products aren't reduced, but they stay in the same ratio.
    invariant implied.is_ratio(top_product(chain[..at]), bottom_product(chain[..at]))

    spec before = implied
    implied = implied.mul(step.ratio)
    proof fraction.product_of_ratio(
      before,
      top_product(chain[..at]),
      bottom_product(chain[..at]),
      step.ratio,
      implied,
    )
  }

  implied
}

fn accepted_link<K: Key + Copy + Owned>(
  statements: [Statement<K>],
  index: Size,
  from: K,
  to: K,
) -> Link<K> {
  proved require index < statements.size, statements[index].has(from), statements[index].has(to)
  claim result.is_from(statements) and result.from == from and result.to == to

  link(statements[index], index, from, to)
}

// Quotes a statement on two of its keys. A refused one has the index that it would have taken.
fn link<K: Key + Copy + Owned>(
  take statement: Statement<K>,
  index: Size,
  from: K,
  to: K,
) -> Link<K> {
  proved require statement.has(from), statement.has(to)
  claim identical(result.statement, old statement) and result.from == from and result.to == to
  claim result.place == index + 1 and result.is_true()

  ratio = statement.proportion.ratio(from, per: to) else never
  Link { statement, place: index + 1, from, to, ratio }
}
