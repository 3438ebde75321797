// Searches for the shortest chain of statements between two keys that are in dispute.
//
// It goes breadth first from all of the refused statement's keys at once. A search from just one of
// them could find a loop with a smaller contradiction inside it, and so blame a statement that has
// no part in it.

import ./groups { Groups }
import ./proportion { Proportion }
import ./statement { Mentions, Statement }

// A refused proportion, and the parts of the network that refused it.
pub data Dispute<K: Key + Copy + Owned> {
  refused: read Proportion<K>,
  statements: [Statement<K>],
  mentions: read Mentions<K>,
  known: read Groups<K>,
}

// A key that the search has reached through `distance` statements. `origin` is the position, among
// the refused terms, of the key that it set out from.
pub data Visit<K> { origin: Size, distance: Int, came_by: Hop<K>? }
pub data Hop<K> { statement: Size, from: K }

// Where the searches from two keys met. `length` counts the statements between those keys.
pub data Meeting<K> { hop: Hop<K>, to: K, length: Int }

pub data Search<K: Key + Copy + Owned> { visits: Map<K, Visit<K>>, best: Meeting<K>? }

pub fn Search.run(dispute: Dispute<K>) -> Search<K> {
  var search = Search<K>.start(dispute), followed = Set<Size>(), next = 0

  // A Map keeps its entries in order, so `visits` is also the queue.
  while next < search.visits.size {
    from = copy search.visits.key_at(next)
    visit = copy search.visits.value_at(next)
    for statement in dispute.mentions[from] {
      // No later meeting can be shorter than this.
      if search.has_met_within(2 * visit.distance + 1) { return search }
      if followed.add(statement) { search.follow(dispute, Hop { statement, from }, visit) }
    }

    next += 1
  }

  search
}

fn Search.start(dispute: Dispute<K>) -> Search<K> {
  var visits = Map<K, Visit<K>>()
  for origin in 0..dispute.refused.terms.size {
    key = dispute.refused.terms.key_at(origin)
    if dispute.mentions.has(key) { visits[key] = Visit { origin, distance: 0, came_by: none } }
  }

  Search { visits, best: none }
}

// Goes from a key to each of the others in a statement. `last` is the visit to that key.
fn Search.follow(edit self, dispute: Dispute<K>, hop: Hop<K>, last: Visit<K>) {
  for to, _ in dispute.statements[hop.statement].proportion.terms { @reach(dispute, hop, last, to) }
}

// Visits a key if it's new, and otherwise sees whether this is the best meeting yet.
fn Search.reach(edit self, dispute: Dispute<K>, hop: Hop<K>, last: Visit<K>, to: K) {
  met = @visits.get(to) else {
    @visits[to] = Visit { origin: last.origin, distance: last.distance + 1, came_by: hop }
    return
  }

  length = last.distance + 1 + met.distance
  if not @has_met_within(length) and dispute.is_between(last.origin, met.origin) {
    @best = Meeting { hop, to, length }
  }
}

fn Search.has_met_within(self, length: Int) -> Bool {
  @best is some(best) and best.length <= length
}

// Whether the refused terms at two positions are known to be in another ratio.
fn Dispute.is_between(self, a: Size, b: Size) -> Bool {
  a != b and @known.disputes(@refused, @refused.terms.key_at(a), @refused.terms.key_at(b))
}
