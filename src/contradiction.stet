// Finds the loop of statements behind a refusal.

import ./fraction { Fraction }
import ./groups { Groups }
import ./ratios { Positive, are_alike, from_int }
import ./search { Dispute, Search }
import ./statement { Statement, keeps_all }

part loop_laws

// One step of a loop: a statement says that there's `ratio` of `from` for each 1 of `to`.
pub data Link<K: Key + Copy + Owned> {
  statement: Statement<K>,
  // Where the statement is among the network's, counting from 1. A refused one comes after them.
  place: Int,
  from: K,
  to: K,
  ratio: Fraction,
}

// Prints as "the bag says sand : cement = 3 : 1".
pub Link<K: Shown> is Shown {
  fn text(self) -> Text { quote(self, shows_place: false) }
}

// A shortest loop of statements that disagree, so that without any one of them, the rest agree.
pub data Contradiction<K: Key + Copy + Owned> {
  // What the refused statement says about two of its keys.
  refused: Link<K>,
  // The accepted statements that also lead from `refused.from` to `refused.to`, in order.
  chain: List<Link<K>>,
  // The product of the chain's ratios.
  implied: Fraction,
} where implied != refused.ratio

// Statements that share a label are told apart by their places, as in "the bag (no. 3) says".
pub Contradiction<K: Shown> is Shown {
  fn text(self) -> Text {
    repeated = @repeated_labels()
    refused = quote(@refused, shows_place: repeated.has(@refused.statement.source))
    chain = @chain.map(link => quote(link, shows_place: repeated.has(link.statement.source)))
    disagreement = "{refused}, but {chain.join(", and ")}"
    if @chain.size == 1 { return disagreement }
    "{disagreement}, which makes {@refused.from} : {@refused.to} = {as_terms(@implied)}"
  }
}

// Returns the labels that two or more of the loop's statements have.
fn Contradiction.repeated_labels(self) -> Set<Str> {
  var seen = Set<Str>(), repeated = Set<Str>()
  seen.add(@refused.statement.source)
  for step in @chain {
    if not seen.add(step.statement.source) { repeated.add(step.statement.source) }
  }

  repeated
}

fn quote<K: Key + Copy + Owned + Shown>(step: Link<K>, shows_place: Bool) -> Text {
  place = if shows_place { " (no. {step.place})" } else { "" }
  "{step.statement.source}{place} says {step.from} : {step.to} = {as_terms(step.ratio)}"
}

fn as_terms(ratio: Fraction) -> Text { "{ratio.numerator} : {ratio.denominator}" }

// Explains why a proportion was refused. `source` is its label.
internal fn explain<K: Key + Copy + Owned>(source: Str, dispute: Dispute<K>) -> Contradiction<K> {
  proved require dispute.is_sound()
  claim result.is_shortest(Statement { source, proportion: dispute.refused }, dispute.statements)

  chain = shortest_chain(dispute)
  statement = Statement<K> { source, proportion: dispute.refused }
  prove every other: Contradiction<K> {
    if other.refutes(statement, dispute.statements) { chain.size <= other.chain.size }
  } by {
    loop_is_disputed(dispute, statement, other)
  }

  refused = link(statement, dispute.statements.size, chain[0].from, chain[chain.size - 1].to)
  implied = product(chain)
  proof disagrees_if_disputed(dispute, refused, chain, implied)
  Contradiction { refused, chain, implied }
}

fn shortest_chain<K: Key + Copy + Owned>(dispute: Dispute<K>) -> List<Link<K>> {
  proved require dispute.is_sound()
  claim terminates
  claim is_disputed(result, dispute)
  claim every other: List<Link<K>> {
    if is_disputed(other, dispute) { result.size <= other.size }
  }

  found = Search<K>.run(dispute)
  proof search.always_meets(found, dispute)
  meeting = found.best else never
  prove every other: List<Link<K>> {
    if is_disputed(other, dispute) { meeting.length <= other.size }
  } by {
    none_is_shorter(found, dispute, other)
  }

  // The chain runs in the order that the refused statement names the two keys.
  var start = copy meeting.hop.from, end = copy meeting.to
  if found.visits[end].origin < found.visits[start].origin { swap(edit start, edit end) }

  var chain = trail_to(start, found, dispute)
  chain.push(link(dispute.statements[meeting.hop.index], meeting.hop.index, start, end))
  chain.append(trail_from(end, found, dispute))
  chain
}

// Returns the links by which the search came to a key from its origin.
fn trail_to<K: Key + Copy + Owned>(key: K, found: Search<K>, dispute: Dispute<K>) -> List<Link<K>> {
  proved require found.is_sound(dispute), found.visits.has(key)
  claim is_chain(result, dispute.statements) and result.size == found.visits[key].distance
  claim leads(result, dispute.key(found.visits[key].origin), key)

  var trail = List<Link<K>>(), at = key
  while found.visits[at].came_by is some(hop) {
    invariant found.is_behind(at, key, trail.size)
    invariant every step in trail { step.is_from(dispute.statements) }
    invariant every i in 1..trail.size { trail[i].to == trail[i - 1].from }
    invariant if trail.is_empty() {
      at == key
    } else {
      trail[0].to == key and trail[trail.size - 1].from == at
    }

    decreases found.visits[at].distance

    trail.push(link(dispute.statements[hop.index], hop.index, hop.from, at))
    at = hop.from
  }

  trail.reverse()
  trail
}

// Returns the links that lead back from a key to its origin.
fn trail_from<K: Key + Copy + Owned>(
  key: K,
  found: Search<K>,
  dispute: Dispute<K>,
) -> List<Link<K>> {
  proved require found.is_sound(dispute), found.visits.has(key)
  claim is_chain(result, dispute.statements) and result.size == found.visits[key].distance
  claim leads(result, key, dispute.key(found.visits[key].origin))

  var trail = List<Link<K>>(), at = key
  while found.visits[at].came_by is some(hop) {
    invariant found.is_behind(at, key, trail.size)
    invariant is_chain(trail, dispute.statements) and leads(trail, key, at)
    decreases found.visits[at].distance

    trail.push(link(dispute.statements[hop.index], hop.index, at, hop.from))
    at = hop.from
  }

  trail
}

fn product<K: Key + Copy + Owned>(chain: [Link<K>]) -> Fraction {
  claim result.is_ratio(top_product(chain), bottom_product(chain))

  var implied = Fraction(1)
  for at, step in chain {
    // The spec's products aren't reduced, but they stay in the same ratio.
    invariant implied.is_ratio(top_product(chain[..at]), bottom_product(chain[..at]))

    spec before = implied
    implied = implied.mul(step.ratio)
    proof product_of_ratio(
      before,
      top_product(chain[..at]),
      bottom_product(chain[..at]),
      step.ratio,
      implied,
    )
  }

  implied
}

// `index` is the number of statements before this one.
fn link<K: Key + Copy + Owned>(
  take statement: Statement<K>,
  index: Size,
  from: K,
  to: K,
) -> Link<K> {
  proved require statement.has(from), statement.has(to)
  claim identical(result.statement, old statement) and result.from == from and result.to == to
  claim result.place == index + 1 and result.is_true()

  ratio = statement.proportion.ratio(from, per: to) else never
  Link { statement, place: index + 1, from, to, ratio }
}

// Whether this is a real loop: a chain of the accepted statements leads from one key of the refused
// statement to another, and its ratios multiply out to something other than that statement says.
pub spec fn Contradiction.refutes(self, refused: Statement<K>, accepted: [Statement<K>]) -> Bool {
  identical(@refused.statement, refused)
    and @refused.place == accepted.size + 1
    and @refused.is_true()
    and is_chain(@chain, accepted)
    and leads(@chain, @refused.from, @refused.to)
    and @implied.is_ratio(top_product(@chain), bottom_product(@chain))
    and @implied != @refused.ratio
}

// Whether this is a real loop, and no other has fewer statements, between any two of the keys.
pub spec fn Contradiction.is_shortest(
  self,
  refused: Statement<K>,
  accepted: [Statement<K>],
) -> Bool {
  @refutes(refused, accepted) and every other: Contradiction<K> {
    if other.refutes(refused, accepted) { @chain.size <= other.chain.size }
  }
}

// Whether the link's statement has both of its keys, in its ratio.
pub spec fn Link.is_true(self) -> Bool {
  @statement.has(@from)
    and @statement.has(@to)
    and @ratio.is_ratio(@statement.proportion.term(@from), @statement.proportion.term(@to))
}

// Whether the link is true, and quotes the very statement that's at its place.
pub spec fn Link.is_from(self, statements: [Statement<K>]) -> Bool {
  @is_true() and 1 <= @place <= statements.size and identical(statements[@place - 1], @statement)
}

// Whether each link is from one of the statements, and starts where the one before it ended.
pub spec fn is_chain<K: Key + Copy + Owned>(chain: [Link<K>], statements: [Statement<K>]) -> Bool {
  (every step in chain { step.is_from(statements) })
    and every i in 1..chain.size { chain[i - 1].to == chain[i].from }
}

pub spec fn leads<K: Key + Copy + Owned>(chain: [Link<K>], from: K, to: K) -> Bool {
  if chain.size == 0 {
    from == to
  } else {
    chain[0].from == from and chain[chain.size - 1].to == to
  }
}

// The products of the ratios' numerators, and of their denominators.
pub spec fn top_product<K: Key + Copy + Owned>(chain: [Link<K>]) -> Int {
  last = chain.last() else return 1
  top_product(chain[..chain.size - 1]) * last.ratio.top()
}

pub spec fn bottom_product<K: Key + Copy + Owned>(chain: [Link<K>]) -> Int {
  claim result > 0

  last = chain.last() else return 1
  bottom_product(chain[..chain.size - 1]) * last.ratio.bottom()
}
