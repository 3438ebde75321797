// Finds the loop of statements behind a refusal.

import ./fraction { Fraction }
import ./search { Dispute, Search }
import ./statement { Statement }

// One step of a loop: a statement says that there's `ratio` of `from` for each 1 of `to`.
pub data Link<K: Key + Copy + Owned> { statement: Statement<K>, from: K, to: K, ratio: Fraction }

// Prints as "the bag says sand : cement = 3 : 1".
pub Link<K: Shown> is Shown {
  fn text(self) -> Text {
    "{@statement.source} says {@from} : {@to} = {as_terms(@ratio)}"
  }
}

// A shortest loop of statements that disagree, so that without any one of them, the rest agree.
pub data Contradiction<K: Key + Copy + Owned> {
  // What the refused statement says about two of its keys.
  refused: Link<K>,
  // The accepted statements that also lead from `refused.from` to `refused.to`, in order.
  chain: List<Link<K>>,
  // The product of the chain's ratios.
  implied: Fraction,
} where implied != refused.ratio

pub Contradiction<K: Shown> is Shown {
  fn text(self) -> Text {
    disagreement = "{@refused}, but {@chain.map(link => "{link}").join(", and ")}"
    if @chain.size == 1 { return disagreement }
    "{disagreement}, which makes {@refused.from} : {@refused.to} = {as_terms(@implied)}"
  }
}

fn as_terms(ratio: Fraction) -> Text { "{ratio.numerator} : {ratio.denominator}" }

// Explains why a proportion was refused. `source` is its label.
pub fn explain<K: Key + Copy + Owned>(source: Str, dispute: Dispute<K>) -> Contradiction<K> {
  chain = shortest_chain(dispute)
  refused = Statement<K> { source, proportion: dispute.refused }
  Contradiction {
    refused: link(refused, chain[0].from, chain[chain.size - 1].to),
    implied: product(chain),
    chain,
  }
}

fn shortest_chain<K: Key + Copy + Owned>(dispute: Dispute<K>) -> List<Link<K>> {
  found = Search<K>.run(dispute)
  meeting = found.best else panic("a chain of statements links any two keys of one group")

  // The chain runs in the order that the refused statement names the two keys.
  var start = copy meeting.hop.from, end = copy meeting.to
  if found.visits[end].origin < found.visits[start].origin { swap(edit start, edit end) }

  var chain = trail_to(start, found, dispute)
  chain.push(link(dispute.statements[meeting.hop.statement], start, end))
  chain.append(trail_from(end, found, dispute))
  chain
}

// Returns the links by which the search came to a key from its origin.
fn trail_to<K: Key + Copy + Owned>(key: K, found: Search<K>, dispute: Dispute<K>) -> List<Link<K>> {
  var trail = List<Link<K>>(), at = key
  while found.visits[at].came_by is some(hop) {
    trail.push(link(dispute.statements[hop.statement], hop.from, at))
    at = hop.from
  }

  trail.reverse()
  trail
}

// Returns the links that lead back from a key to its origin.
fn trail_from<K: Key + Copy + Owned>(
  key: K,
  found: Search<K>,
  dispute: Dispute<K>,
) -> List<Link<K>> {
  var trail = List<Link<K>>(), at = key
  while found.visits[at].came_by is some(hop) {
    trail.push(link(dispute.statements[hop.statement], at, hop.from))
    at = hop.from
  }

  trail
}

fn product<K: Key + Copy + Owned>(chain: [Link<K>]) -> Fraction {
  var implied = Fraction(1)
  for step in chain { implied = implied.mul(step.ratio) }
  implied
}

fn link<K: Key + Copy + Owned>(take statement: Statement<K>, from: K, to: K) -> Link<K> {
  ratio =
    statement.proportion.ratio(from, per: to) else panic("a link joins two keys of its statement")
  Link { statement, from, to, ratio }
}
