// Searches for the shortest chain of statements between two keys that are in dispute.
//
// It goes breadth first from all of the refused statement's keys at once. A search from just one of
// them could find a loop with a smaller contradiction inside it, and so blame a statement that has
// no part in it.

import ./groups { Groups }
import ./proportion { Proportion }
import ./statement { Mentions, Statement, is_index, keeps_all, lists }

// A refused proportion, and the parts of the network that refused it.
pub data Dispute<K: Key + Copy + Owned> {
  refused: read Proportion<K>,
  statements: [Statement<K>],
  mentions: read Mentions<K>,
  known: read Groups<K>,
}

// A key that the search has reached through `distance` statements. `origin` is the position, among
// the refused terms, of the key that it set out from.
pub data Visit<K> { origin: Size, distance: Int, came_by: Hop<K>? }
pub data Hop<K> { statement: Size, from: K }

// Where the searches from two keys met. `length` counts the statements between those keys.
pub data Meeting<K> { hop: Hop<K>, to: K, length: Int }

pub data Search<K: Key + Copy + Owned> { visits: Map<K, Visit<K>>, best: Meeting<K>? }

pub fn Search.run(dispute: Dispute<K>) -> Search<K> {
  proved require dispute.is_sound()
  claim result.is_sound(dispute)

  var search = Search<K>.start(dispute), followed = Set<Size>(), next = 0

  // A Map keeps its entries in order, so `visits` is also the queue.
  while next < search.visits.size {
    invariant search.is_sound(dispute)

    from = copy search.visits.key_at(next)
    visit = copy search.visits.value_at(next)
    for statement in dispute.mentions[from] {
      invariant search.is_sound(dispute) and search.visits.get(from) == visit

      prove lists(dispute.mentions, from, statement)

      // No later meeting can be shorter than this.
      if search.has_met_within(2 * visit.distance + 1) { return search }
      if followed.add(statement) { search.follow(dispute, Hop { statement, from }, visit) }
    }

    next += 1
  }

  search
}

fn Search.start(dispute: Dispute<K>) -> Search<K> {
  claim result.is_sound(dispute)

  var visits = Map<K, Visit<K>>()
  for origin in 0..dispute.refused.terms.size {
    invariant every done, visit in visits {
      visit.came_by is none
        and visit.distance == 0
        and visit.origin < origin
        and dispute.key(visit.origin) == done
    }

    key = dispute.refused.terms.key_at(origin)
    if dispute.mentions.has(key) { visits[key] = Visit { origin, distance: 0, came_by: none } }
  }

  Search { visits, best: none }
}

// Goes from a key to each of the others in a statement. `last` is the visit to that key.
fn Search.follow(edit self, dispute: Dispute<K>, hop: Hop<K>, last: Visit<K>) {
  proved require @is_sound(dispute), @visits.get(hop.from) == last, dispute.joins(hop, hop.from)
  claim @is_sound(dispute) and @extends(old self)

  for to, _ in dispute.statements[hop.statement].proportion.terms {
    invariant @is_sound(dispute) and @extends(old self)

    @reach(dispute, hop, last, to)
  }
}

// Visits a key if it's new, and otherwise sees whether this is the best meeting yet.
fn Search.reach(edit self, dispute: Dispute<K>, hop: Hop<K>, last: Visit<K>, to: K) {
  proved require @is_sound(dispute), @visits.get(hop.from) == last, dispute.joins(hop, to)
  claim @is_sound(dispute) and @extends(old self)

  met = @visits.get(to) else {
    @visits[to] = Visit { origin: last.origin, distance: last.distance + 1, came_by: hop }
    return
  }

  length = last.distance + 1 + met.distance
  if not @has_met_within(length) and dispute.is_between(last.origin, met.origin) {
    @best = Meeting { hop, to, length }
  }
}

fn Search.has_met_within(self, length: Int) -> Bool {
  @best is some(best) and best.length <= length
}

// Whether the refused terms at two positions are known to be in another ratio.
fn Dispute.is_between(self, a: Size, b: Size) -> Bool {
  proved require a < @refused.terms.size, b < @refused.terms.size
  claim result == @divides(@key(a), @key(b))

  a != b and @known.disputes(@refused, @refused.terms.key_at(a), @refused.terms.key_at(b))
}

pub spec fn Dispute.is_sound(self) -> Bool {
  is_index(@mentions, @statements) and keeps_all(@known, @statements)
}

// The key of one of the refused terms. A claim's terms need a value for every position.
pub spec fn Dispute.key(self, position: Size) -> K {
  @refused.terms.key_at(if position < @refused.terms.size { position } else { 0 })
}

// Whether x : y is known to be something other than the refused proportion says.
pub spec fn Dispute.divides(self, x: K, y: K) -> Bool {
  @refused.terms.has(x)
    and @refused.terms.has(y)
    and @known.links(x, y)
    and not @known.confirms(@refused, x, y)
}

// Whether a hop's statement has both the key that it leaves and `to`.
pub spec fn Dispute.joins(self, hop: Hop<K>, to: K) -> Bool {
  hop.statement < @statements.size
    and @statements[hop.statement].has(hop.from)
    and @statements[hop.statement].has(to)
}

// Whether each visit can be traced back to its origin, and any meeting is a real one.
pub spec fn Search.is_sound(self, dispute: Dispute<K>) -> Bool {
  (every key, visit in @visits { @can_trace(dispute, key, visit) })
    and if @best is some(best) { @is_meeting(dispute, best) }
}

pub spec fn Search.can_trace(self, dispute: Dispute<K>, key: K, visit: Visit<K>) -> Bool {
  visit.origin < dispute.refused.terms.size and visit.distance >= 0 and match visit.came_by {
    none => visit.distance == 0 and key == dispute.key(visit.origin)
    some(hop) => dispute.joins(hop, key)
      and @visits.get(hop.from) is some(last)
      and last.origin == visit.origin
      and last.distance + 1 == visit.distance
  }
}

pub spec fn Search.is_meeting(self, dispute: Dispute<K>, meeting: Meeting<K>) -> Bool {
  dispute.joins(meeting.hop, meeting.to)
    and @visits.get(meeting.hop.from) is some(a)
    and @visits.get(meeting.to) is some(b)
    and meeting.length == a.distance + 1 + b.distance
    and dispute.divides(dispute.key(a.origin), dispute.key(b.origin))
}

// Whether this has all of the visits that `before` had.
spec fn Search.extends(self, before: Search<K>) -> Bool {
  every key, visit in before.visits { @visits.get(key) == visit }
}

// Whether `earlier` was reached from the same origin as `key`, and `steps` statements sooner.
pub spec fn Search.is_behind(self, earlier: K, key: K, steps: Int) -> Bool {
  @visits.get(earlier) is some(a)
    and @visits.get(key) is some(b)
    and a.origin == b.origin
    and a.distance + steps == b.distance
}
