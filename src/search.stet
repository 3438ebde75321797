// Searches for the shortest chain of statements between two keys that are in dispute.
//
// It goes breadth first from all of the refused statement's keys at once. A search from just one of
// them could find a loop with a smaller contradiction inside it, and so blame a statement that has
// no part in it.

import ./groups { Groups }
import ./proportion { Proportion }
import ./statement {
  Mentions, Statement, are_mentions_of, is_mentioned, keeps_all, lists, none_cross,
}

part search_laws

// A refused proportion, and the parts of the network that refused it.
pub data Dispute<K: Key + Copy + Owned> {
  refused: read Proportion<K>,
  statements: [Statement<K>],
  mentions: read Mentions<K>,
  known: read Groups<K>,
}

// A key that the search has reached through `distance` statements. `origin` is the position, among
// the refused terms, of the key that it set out from.
pub data Visit<K> { origin: Size, distance: Int, came_by: Hop<K>? }

// A step out of a key, through the statement at `index`.
pub data Hop<K> { index: Size, from: K }

// Where the searches from two keys met. `length` counts the statements between those keys.
pub data Meeting<K> { hop: Hop<K>, to: K, length: Int }

pub data Search<K: Key + Copy + Owned> { visits: Map<K, Visit<K>>, best: Meeting<K>? }

// Stops once no better meeting is possible. `always_meets` shows that it has found one by then.
internal fn Search.run(dispute: Dispute<K>) -> Search<K> {
  proved require dispute.is_sound()
  claim result.is_sound(dispute) and result.is_finished(dispute)

  var search = Search<K>.start(dispute), followed = Set<Size>(), next = 0

  // A Map keeps its entries in order, so `visits` is also the queue.
  while next < search.visits.size {
    invariant search.is_sound(dispute) and search.has_origins(dispute)
    invariant 0 <= next <= search.visits.size
    invariant if next < search.visits.size {
      search.is_queued_up_to(search.visits.value_at(next).distance + 1)
    }

    invariant search.has_explored(dispute, next, followed)
    decreases Size.max_items() - next

    from = copy search.visits.key_at(next)
    visit = copy search.visits.value_at(next)
    prove search.can_trace(dispute, from, visit)
    for done, index in dispute.mentions[from] {
      invariant search.is_sound(dispute) and search.has_origins(dispute)
      invariant next < search.visits.size and search.visits.key_at(next) == from
      invariant search.visits.get(from) == visit and search.is_queued_up_to(visit.distance + 1)
      invariant search.has_explored(dispute, next, followed)
      invariant every i in 0..done { followed.has(dispute.mentions[from][i]) }

      prove lists(dispute.mentions, from, index)

      // No later meeting can be shorter than this.
      if search.has_met_within(2 * visit.distance + 1) {
        proof finished_early(search, dispute, next, followed)
        return search
      }

      spec before = search
      spec followed_before = followed
      if followed.add(index) {
        proof nearest_comes_first(search, dispute, next, followed_before, index)
        search.follow(dispute, Hop { index, from }, visit)
        proof still_explored(search, before, dispute, next, followed_before)
      }
    }

    prove every index, statement in dispute.statements {
      if statement.has(from) { lists(dispute.mentions, from, index) and followed.has(index) }
    }

    next += 1
  }

  proof finished_early(search, dispute, next, followed)
  search
}

fn Search.start(dispute: Dispute<K>) -> Search<K> {
  claim result.is_sound(dispute) and result.has_origins(dispute)
  claim every _, visit in result.visits { visit.distance == 0 }

  var visits = Map<K, Visit<K>>()
  for origin in 0..dispute.refused.terms.size {
    invariant every done, visit in visits {
      visit.came_by is none
        and visit.distance == 0
        and visit.origin < origin
        and dispute.key(visit.origin) == done
        and dispute.mentions.has(done)
    }

    invariant every i in 0..origin {
      if dispute.mentions.has(dispute.refused.terms.key_at(i)) {
        visits.has(dispute.refused.terms.key_at(i))
      }
    }

    key = dispute.refused.terms.key_at(origin)
    if dispute.mentions.has(key) { visits[key] = Visit { origin, distance: 0, came_by: none } }
  }

  Search { visits, best: none }
}

// Goes from a key to each of the others in a statement. `last` is the visit to that key.
fn Search.follow(edit self, dispute: Dispute<K>, hop: Hop<K>, last: Visit<K>) {
  proved require dispute.is_sound(), @is_sound(dispute), @is_queued_up_to(last.distance + 1)
  proved require @visits.get(hop.from) == last, dispute.joins(hop, hop.from)
  proved require @is_no_nearer(dispute.statements[hop.index], last.distance)
  claim @is_sound(dispute) and @extends(old self) and @is_queued_up_to(last.distance + 1)
  claim @has_settled(dispute, dispute.statements[hop.index])

  statement = dispute.statements[hop.index]
  for to, _ in statement.proportion.terms {
    invariant @is_sound(dispute) and @extends(old self) and @is_queued_up_to(last.distance + 1)
    invariant every done, _ in statement.proportion.terms {
      _rest.has(done) or @has_compared(dispute, hop.from, done)
    }

    @reach(dispute, hop, last, to)
  }

  proof settled_from_nearest(self, dispute, hop.index, hop.from)
}

// Visits a key if it's new, and otherwise sees whether this is the best meeting yet.
fn Search.reach(edit self, dispute: Dispute<K>, hop: Hop<K>, last: Visit<K>, to: K) {
  proved require dispute.is_sound(), @is_sound(dispute), @is_queued_up_to(last.distance + 1)
  proved require @visits.get(hop.from) == last, dispute.joins(hop, to)
  claim @is_sound(dispute) and @extends(old self) and @is_queued_up_to(last.distance + 1)
  claim @has_compared(dispute, hop.from, to)

  prove lists(dispute.mentions, to, hop.index)
  met = @visits.get(to) else {
    @visits[to] = Visit { origin: last.origin, distance: last.distance + 1, came_by: hop }
    return
  }

  length = last.distance + 1 + met.distance
  if not @has_met_within(length) and dispute.is_between(last.origin, met.origin) {
    @best = Meeting { hop, to, length }
  }
}

fn Search.has_met_within(self, length: Int) -> Bool {
  claim result == @is_within(length)

  @best is some(best) and best.length <= length
}

// Whether the refused terms at two positions are known to be in another ratio.
fn Dispute.is_between(self, a: Size, b: Size) -> Bool {
  proved require a < @refused.terms.size, b < @refused.terms.size
  claim result == @is_about(@key(a), @key(b))

  a != b and @known.disputes(@refused, @refused.terms.key_at(a), @refused.terms.key_at(b))
}

// Whether the parts fit together as a Network's do, and really don't admit the refused proportion.
pub spec fn Dispute.is_sound(self) -> Bool {
  are_mentions_of(@mentions, @statements)
    and keeps_all(@known, @statements)
    and not @known.agrees_with(@refused)
    and (every key: K { @known.has(key) == is_mentioned(key, @statements) })
    and every side: SpecSet<K> {
      if none_cross(@statements, side) { not @known.crosses(side) }
    }
}

// The key of one of the refused terms. A claim's terms need a value for every position.
pub spec fn Dispute.key(self, position: Size) -> K {
  @refused.terms.key_at(if position < @refused.terms.size { position } else { 0 })
}

// Whether x : y is known to be something other than the refused proportion says.
pub spec fn Dispute.is_about(self, x: K, y: K) -> Bool {
  @refused.terms.has(x)
    and @refused.terms.has(y)
    and @known.links(x, y)
    and not @known.confirms(@refused, x, y)
}

// Whether a hop's statement has both the key that it leaves and `to`.
pub spec fn Dispute.joins(self, hop: Hop<K>, to: K) -> Bool {
  hop.index < @statements.size
    and @statements[hop.index].has(hop.from)
    and @statements[hop.index].has(to)
}

// Whether each visit can be traced back to its origin, and any meeting is a real one.
pub spec fn Search.is_sound(self, dispute: Dispute<K>) -> Bool {
  (every key, visit in @visits { @can_trace(dispute, key, visit) })
    and if @best is some(best) { @is_meeting(dispute, best) }
}

pub spec fn Search.can_trace(self, dispute: Dispute<K>, key: K, visit: Visit<K>) -> Bool {
  visit.origin < dispute.refused.terms.size
    and dispute.mentions.has(key)
    and 0 <= visit.distance < @visits.size
    and match visit.came_by {
      none => visit.distance == 0 and key == dispute.key(visit.origin)
      some(hop) => dispute.joins(hop, key)
        and @visits.get(hop.from) is some(last)
        and last.origin == visit.origin
        and last.distance + 1 == visit.distance
    }
}

pub spec fn Search.is_meeting(self, dispute: Dispute<K>, meeting: Meeting<K>) -> Bool {
  dispute.joins(meeting.hop, meeting.to)
    and @visits.get(meeting.hop.from) is some(a)
    and @visits.get(meeting.to) is some(b)
    and meeting.length == a.distance + 1 + b.distance
    and dispute.is_about(dispute.key(a.origin), dispute.key(b.origin))
}

// Whether `earlier` was reached from the same origin as `key`, and `steps` statements sooner.
pub spec fn Search.is_behind(self, earlier: K, key: K, steps: Int) -> Bool {
  @visits.get(earlier) is some(a)
    and @visits.get(key) is some(b)
    and a.origin == b.origin
    and a.distance + steps == b.distance
}

// Whether the search has gone as far from each origin as a shorter chain could reach.
pub spec fn Search.is_finished(self, dispute: Dispute<K>) -> Bool {
  @has_origins(dispute) and every key, visit in @visits {
    @is_within(2 * visit.distance + 1) or every statement in dispute.statements {
      if statement.has(key) { @has_settled(dispute, statement) }
    }
  }
}

// Whether it set out from each refused key that a statement mentions.
pub spec fn Search.has_origins(self, dispute: Dispute<K>) -> Bool {
  every key, _ in dispute.refused.terms {
    if dispute.mentions.has(key) { @visits.get(key) is some(visit) and visit.distance == 0 }
  }
}

pub spec fn Search.has_settled(self, dispute: Dispute<K>, statement: Statement<K>) -> Bool {
  every x, _ in statement.proportion.terms {
    every y, _ in statement.proportion.terms { @has_compared(dispute, x, y) }
  }
}

// Whether going straight from x to y would give neither a shorter way to y nor a better meeting.
pub spec fn Search.has_compared(self, dispute: Dispute<K>, x: K, y: K) -> Bool {
  @visits.get(x) is some(a)
    and @visits.get(y) is some(b)
    and b.distance <= a.distance + 1
    and if dispute.is_about(dispute.key(a.origin), dispute.key(b.origin)) {
      @is_within(a.distance + 1 + b.distance)
    }
}

pub spec fn Search.is_within(self, length: Int) -> Bool {
  @best is some(best) and best.length <= length
}

// The key that the search set out from, to reach this one.
pub spec fn Search.origin(self, dispute: Dispute<K>, key: K) -> K {
  if @visits.get(key) is some(visit) { dispute.key(visit.origin) } else { key }
}
