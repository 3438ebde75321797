// Finds the loop of statements behind a refusal.

import ./fraction { Fraction }
import ./groups { Groups }
import ./statement { Mentions, Statement }

// One step of a loop: a statement says that there's `ratio` of `from` for each 1 of `to`.
pub data Link<K: Key + Copy + Owned> { statement: Statement<K>, from: K, to: K, ratio: Fraction }

// Prints as "the bag says sand : cement = 3 : 1".
pub Link<K: Shown> is Shown {
  fn text(self) -> Text {
    "{@statement.source} says {@from} : {@to} = {as_terms(@ratio)}"
  }
}

// A shortest loop of statements that disagree, so that without any one of them, the rest agree.
pub data Contradiction<K: Key + Copy + Owned> {
  // What the refused statement says about two of its keys.
  refused: Link<K>,
  // The accepted statements that also lead from `refused.from` to `refused.to`, in order.
  chain: List<Link<K>>,
  // The product of the chain's ratios.
  implied: Fraction,
} where implied != refused.ratio

pub Contradiction<K: Shown> is Shown {
  fn text(self) -> Text {
    disagreement = "{@refused}, but {@chain.map(link => "{link}").join(", and ")}"
    if @chain.size == 1 { return disagreement }
    "{disagreement}, which makes {@refused.from} : {@refused.to} = {as_terms(@implied)}"
  }
}

fn as_terms(ratio: Fraction) -> Text { "{ratio.numerator} : {ratio.denominator}" }

// A key that the search has reached through `distance` statements. `origin` is the position, among
// the visits, of the key that it set out from.
type Visit<K> { origin: Size, distance: Int, came_by: Hop<K>? }
type Hop<K> { statement: Size, from: K }

// Where the searches from two keys met. `length` counts the statements between those keys.
type Meeting<K> { hop: Hop<K>, to: K, length: Int }

// Explains why `known`, which was built from `statements`, doesn't admit the refused one.
pub fn explain<K: Key + Copy + Owned>(
  refused: Statement<K>,
  statements: [Statement<K>],
  mentions: Mentions<K>,
  known: Groups<K>,
) -> Contradiction<K> {
  var visits = Map<K, Visit<K>>()
  for key, _ in refused.proportion.terms {
    if mentions.has(key) {
      visits[key] = Visit { origin: visits.size, distance: 0, came_by: none }
    }
  }

  meeting = search(
    edit visits,
    statements,
    mentions,
    (a, b) => known.disputes(refused.proportion, a, b),
  ) else panic("a chain of statements links any two keys of one group")

  // The chain runs in the order that the refused statement names the two keys.
  var start = meeting.hop.from, end = meeting.to
  if visits[end].origin < visits[start].origin { swap(edit start, edit end) }
  middle = link(statements[meeting.hop.statement], start, end)

  // Both halves are traced back from the middle, so the first has to be turned around.
  var chain = List<Link<K>>()
  while visits[start].came_by is some(hop) {
    chain.push(link(statements[hop.statement], hop.from, start))
    start = hop.from
  }

  chain.reverse()
  chain.push(middle)
  while visits[end].came_by is some(hop) {
    chain.push(link(statements[hop.statement], end, hop.from))
    end = hop.from
  }

  var implied = Fraction(1)
  for step in chain { implied = implied.mul(step.ratio) }
  Contradiction { refused: link(refused, start, end), chain, implied }
}

// Searches breadth first from all of the keys in `visits` at once, for the shortest chain between
// two that are in dispute. A search from just one of them could find a loop with a smaller
// contradiction inside it, and so blame a statement that has no part in it.
fn search<K: Key + Copy + Owned>(
  edit visits: Map<K, Visit<K>>,
  statements: [Statement<K>],
  mentions: Mentions<K>,
  are_disputed: fn(K, K) -> Bool,
) -> Meeting<K>? {
  var best: Meeting<K>? = none
  var followed = Set<Size>(), next = 0

  // A Map keeps its entries in order, so `visits` is also the queue.
  while next < visits.size {
    from = copy visits.key_at(next)
    Visit { origin, distance, .. } = copy visits.value_at(next)
    next += 1

    for statement in mentions[from] {
      // No later meeting can be shorter than this.
      if best is some(found) and found.length <= 2 * distance + 1 { return best }
      if not followed.add(statement) { continue }

      hop = Hop { statement, from }
      for to, _ in statements[statement].proportion.terms {
        met = visits.get(to) else {
          visits[to] = Visit { origin, distance: distance + 1, came_by: hop }
          continue
        }

        length = distance + 1 + met.distance
        if best is some(found) and found.length <= length { continue }
        if met.origin != origin and are_disputed(visits.key_at(origin), visits.key_at(met.origin)) {
          best = Meeting { hop, to, length }
        }
      }
    }
  }

  best
}

fn link<K: Key + Copy + Owned>(statement: Statement<K>, from: K, to: K) -> Link<K> {
  ratio =
    statement.proportion.ratio(from, per: to) else panic("a link joins two keys of its statement")
  Link { statement, from, to, ratio }
}
