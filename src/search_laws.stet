// Why the search misses no chain between two keys that are in dispute.

part of search

// Whether this has the visits that `before` had, in the same order, and as good a meeting.
spec fn Search.extends(self, before: Search<K>) -> Bool {
  @visits.size >= before.visits.size
    and (every key, visit in before.visits { @visits.get(key) == visit })
    and (every i in 0..before.visits.size { @visits.key_at(i) == before.visits.key_at(i) })
    and if before.best is some(best) { @is_within(best.length) }
}

// Whether the visits are in order of distance, and none is farther than this.
spec fn Search.is_queued_up_to(self, distance: Int) -> Bool {
  (every _, visit in @visits { visit.distance <= distance }) and every j in 0..@visits.size {
    every i in 0..j { @visits.value_at(i).distance <= @visits.value_at(j).distance }
  }
}

// Whether the followed statements are settled, and include all that mention the first `count` keys.
spec fn Search.has_explored(self, dispute: Dispute<K>, count: Int, followed: Set<Size>) -> Bool {
  count <= @visits.size and every index, statement in dispute.statements {
    if followed.has(index) {
      @has_settled(dispute, statement)
    } else {
      every i in 0..count { not statement.has(@visits.key_at(i)) }
    }
  }
}

// Whether none of a statement's keys has been reached in fewer steps than this.
spec fn Search.is_no_nearer(self, statement: Statement<K>, distance: Int) -> Bool {
  every key, visit in @visits {
    if statement.has(key) { visit.distance >= distance }
  }
}

// A statement is followed from the nearest of its keys.
proof fn nearest_comes_first<K: Key + Copy + Owned>(
  search: Search<K>,
  dispute: Dispute<K>,
  next: Int,
  followed: Set<Size>,
  index: Size,
) {
  require 0 <= next < search.visits.size,
    search.is_queued_up_to(search.visits.value_at(next).distance + 1)
  require search.has_explored(dispute, next, followed),
    index < dispute.statements.size,
    not followed.has(index)
  claim search.is_no_nearer(dispute.statements[index], search.visits.value_at(next).distance)
}

proof fn still_explored<K: Key + Copy + Owned>(
  after: Search<K>,
  before: Search<K>,
  dispute: Dispute<K>,
  next: Int,
  followed: Set<Size>,
) {
  require after.extends(before),
    before.has_explored(dispute, next, followed),
    before.has_origins(dispute)
  claim after.has_explored(dispute, next, followed) and after.has_origins(dispute)
}

// The keys that are still in the queue are no nearer than the next one.
proof fn finished_early<K: Key + Copy + Owned>(
  search: Search<K>,
  dispute: Dispute<K>,
  next: Int,
  followed: Set<Size>,
) {
  require next >= 0, search.has_origins(dispute), search.has_explored(dispute, next, followed)
  require if next < search.visits.size {
    search.is_queued_up_to(search.visits.value_at(next).distance + 1)
      and search.is_within(2 * search.visits.value_at(next).distance + 1)
  }

  claim search.is_finished(dispute)
}

// A key is in the same group as its origin.
proof fn linked_to_origin<K: Key + Copy + Owned>(search: Search<K>, dispute: Dispute<K>, key: K) {
  require dispute.is_sound(), search.is_sound(dispute), search.visits.has(key)
  decreases search.visits[key].distance
  claim search.origin(dispute, key) == key or dispute.known.links(search.origin(dispute, key), key)

  if search.visits[key].came_by is some(hop) {
    linked_to_origin(search, dispute, hop.from)
    prove dispute.known.confirms(dispute.statements[hop.index].proportion, hop.from, key)
  }
}

// If the origins of two linked keys agree, then what's in dispute with one is with the other too.
pub proof fn dispute_carries_over<K: Key + Copy + Owned>(
  search: Search<K>,
  dispute: Dispute<K>,
  x: K,
  y: K,
  other: K,
) {
  require dispute.is_sound(), search.is_sound(dispute)
  require search.visits.has(x), search.visits.has(y), dispute.known.links(x, y)

  spec a = search.origin(dispute, x)
  spec b = search.origin(dispute, y)
  claim dispute.is_about(a, b) or dispute.is_about(a, other) == dispute.is_about(b, other)

  // Both origins are in the group of x and y.
  linked_to_origin(search, dispute, y)
  linked_to_origin(search, dispute, x)
  groups.confirmed_by_chain(dispute.known, dispute.refused, a, b, other)
}

// It's enough to compare a statement's nearest key with the rest. If the origins of two others are
// in dispute, then one of them is with the nearest key's, and that meeting is no longer.
proof fn settled_from_nearest<K: Key + Copy + Owned>(
  search: Search<K>,
  dispute: Dispute<K>,
  index: Size,
  nearest: K,
) {
  require dispute.is_sound(), search.is_sound(dispute), search.visits.has(nearest)
  require index < dispute.statements.size, dispute.statements[index].has(nearest)
  require search.is_no_nearer(dispute.statements[index], search.visits[nearest].distance)
  require every key, _ in dispute.statements[index].proportion.terms {
    search.has_compared(dispute, nearest, key)
  }

  claim search.has_settled(dispute, dispute.statements[index])

  said = dispute.statements[index].proportion
  prove every x, _ in said.terms {
    every y, _ in said.terms { search.has_compared(dispute, x, y) }
  } by {
    prove search.has_compared(dispute, nearest, x) and search.has_compared(dispute, nearest, y)
    dispute_carries_over(search, dispute, nearest, x, search.origin(dispute, y))
  }
}

pub proof fn disputed_keys_are_origins<K: Key + Copy + Owned>(
  search: Search<K>,
  dispute: Dispute<K>,
  key: K,
) {
  require dispute.is_sound(), search.is_sound(dispute), search.has_origins(dispute)
  require dispute.refused.terms.has(key), dispute.known.has(key)
  claim search.visits.has(key)
    and search.visits[key].distance == 0
    and search.origin(dispute, key) == key

  prove every index, statement in dispute.statements {
    if statement.has(key) { lists(dispute.mentions, key, index) }
  }
}

// Without a meeting, no statement would lead out of the keys whose origins are in dispute with x.
// But y is one of those and x isn't, and only statements can have linked the two.
pub proof fn always_meets<K: Key + Copy + Owned>(search: Search<K>, dispute: Dispute<K>) {
  require dispute.is_sound(), search.is_sound(dispute), search.is_finished(dispute)
  claim search.best is not none

  if search.best is none {
    prove every x: K {
      every y: K { not dispute.is_about(x, y) }
    } by {
      side = SpecSet.of(search.visits.keys())
        .filter(key => dispute.is_about(search.origin(dispute, key), x))
      prove every key: K {
        side.has(key)
          == (search.visits.has(key) and dispute.is_about(search.origin(dispute, key), x))
      }

      prove every statement in dispute.statements {
        every a, _ in statement.proportion.terms {
          every b, _ in statement.proportion.terms {
            if side.has(a) { side.has(b) }
          }
        }
      } by {
        prove search.has_compared(dispute, a, b)
          and dispute.known.confirms(statement.proportion, a, b)
        dispute_carries_over(search, dispute, a, b, x)
      }

      prove none_cross(dispute.statements, side)
      disputed_keys_are_origins(search, dispute, x)
      disputed_keys_are_origins(search, dispute, y)
      prove side.has(y) and not side.has(x)
    }
  }
}
