// The loop of statements behind a refusal, and what it means for one to be real and shortest.
//
// printing.stet puts it into words, and tracing.stet finds it.

import ./fraction { Fraction }
import ./statement { Statement }

part printing

// One step of a loop: a statement says that there's `ratio` of `from` for each 1 of `to`.
pub data Link<K: Key + Copy + Owned> {
  statement: Statement<K>,
  // Where the statement is among the network's, counting from 1. A refused one comes after them.
  place: Int,
  from: K,
  to: K,
  ratio: Fraction,
}

// A shortest loop of statements that disagree, so that without any one of them, the rest agree.
pub data Contradiction<K: Key + Copy + Owned> {
  // What the refused statement says about two of its keys.
  refused: Link<K>,
  // The accepted statements that also lead from `refused.from` to `refused.to`, in order.
  chain: List<Link<K>>,
  // The product of the chain's ratios.
  implied: Fraction,
} where implied != refused.ratio

// Whether this is a real loop: a chain of the accepted statements leads from one key of the refused
// statement to another, and its ratios multiply out to something other than that statement says.
pub spec fn Contradiction.refutes(self, refused: Statement<K>, accepted: [Statement<K>]) -> Bool {
  identical(@refused.statement, refused)
    and @refused.place == accepted.size + 1
    and @refused.is_true()
    and is_chain(@chain, accepted)
    and leads(@chain, @refused.from, @refused.to)
    and @implied.is_ratio(top_product(@chain), bottom_product(@chain))
    and @implied != @refused.ratio
}

// Whether this is a real loop, and no other has fewer statements, between any two of the keys.
pub spec fn Contradiction.is_shortest(
  self,
  refused: Statement<K>,
  accepted: [Statement<K>],
) -> Bool {
  @refutes(refused, accepted) and every other: Contradiction<K> {
    if other.refutes(refused, accepted) { @chain.size <= other.chain.size }
  }
}

// Whether the link's statement has both of its keys, in its ratio.
pub spec fn Link.is_true(self) -> Bool {
  @statement.has(@from)
    and @statement.has(@to)
    and @ratio.is_ratio(@statement.proportion.term(@from), @statement.proportion.term(@to))
}

// Whether the link is true, and quotes the very statement that's at its place.
pub spec fn Link.is_from(self, statements: [Statement<K>]) -> Bool {
  @is_true() and 1 <= @place <= statements.size and identical(statements[@place - 1], @statement)
}

// Whether each link is from one of the statements, and starts where the one before it ended.
pub spec fn is_chain<K: Key + Copy + Owned>(chain: [Link<K>], statements: [Statement<K>]) -> Bool {
  (every step in chain { step.is_from(statements) })
    and every i in 1..chain.size { chain[i - 1].to == chain[i].from }
}

pub spec fn leads<K: Key + Copy + Owned>(chain: [Link<K>], from: K, to: K) -> Bool {
  if chain.size == 0 {
    from == to
  } else {
    chain[0].from == from and chain[chain.size - 1].to == to
  }
}

// The products of the ratios' numerators, and of their denominators.
pub spec fn top_product<K: Key + Copy + Owned>(chain: [Link<K>]) -> Int {
  last = chain.last() else return 1
  top_product(chain[..chain.size - 1]) * last.ratio.top()
}

pub spec fn bottom_product<K: Key + Copy + Owned>(chain: [Link<K>]) -> Int {
  claim result > 0

  last = chain.last() else return 1
  bottom_product(chain[..chain.size - 1]) * last.ratio.bottom()
}
