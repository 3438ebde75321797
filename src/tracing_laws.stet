// Why the chain that the search finds disagrees with the refused statement, and no shorter one
// does.

part of tracing

// Whether a chain of the accepted statements leads between two keys that are in dispute.
spec fn is_disputed<K: Key + Copy + Owned>(chain: [Link<K>], dispute: Dispute<K>) -> Bool {
  chain.size > 0
    and is_chain(chain, dispute.statements)
    and dispute.is_about(chain[0].from, chain[chain.size - 1].to)
}

proof fn none_is_shorter<K: Key + Copy + Owned>(
  found: Search<K>,
  dispute: Dispute<K>,
  chain: [Link<K>],
) {
  require dispute.is_sound(), found.is_sound(dispute), found.is_finished(dispute)
  require is_disputed(chain, dispute)
  claim found.is_within(chain.size)

  from = chain[0].from
  to = chain[chain.size - 1].to
  search.disputed_keys_are_origins(found, dispute, from)
  search.disputed_keys_are_origins(found, dispute, to)
  met_along(found, dispute, chain, from, to)
}

// If a chain joins keys whose origins are in dispute, the search has a meeting that's no longer
// than the way through that chain. Each step takes a link off whichever end is nearer its origin.
proof fn met_along<K: Key + Copy + Owned>(
  found: Search<K>,
  dispute: Dispute<K>,
  chain: [Link<K>],
  from: K,
  to: K,
) {
  require dispute.is_sound(), found.is_sound(dispute), found.is_finished(dispute)
  require is_chain(chain, dispute.statements), leads(chain, from, to)
  require found.visits.has(from), found.visits.has(to)
  require dispute.is_about(found.origin(dispute, from), found.origin(dispute, to))
  decreases chain.size

  spec before = found.visits[from].distance
  spec after = found.visits[to].distance
  claim found.is_within(before + chain.size + after)

  prove chain.size > 0
  if found.is_within(2 * min(before, after) + 1) { return }

  step = if before <= after { chain[0] } else { chain[chain.size - 1] }
  link_was_compared(found, dispute, step, if before <= after { from } else { to })
  if dispute.is_about(found.origin(dispute, step.from), found.origin(dispute, step.to)) { return }

  if before <= after {
    search.dispute_carries_over(found, dispute, step.from, step.to, found.origin(dispute, to))
    met_along(found, dispute, chain[1..], step.to, to)
  } else {
    search.dispute_carries_over(found, dispute, step.from, step.to, found.origin(dispute, from))
    met_along(found, dispute, chain[..chain.size - 1], from, step.from)
  }
}

proof fn link_was_compared<K: Key + Copy + Owned>(
  found: Search<K>,
  dispute: Dispute<K>,
  step: Link<K>,
  end: K,
) {
  require dispute.is_sound(), found.is_finished(dispute), step.is_from(dispute.statements)
  require end == step.from or end == step.to
  require found.visits.has(end), not found.is_within(2 * found.visits[end].distance + 1)
  claim found.has_compared(dispute, step.from, step.to)
    and found.has_compared(dispute, step.to, step.from)
  claim dispute.known.links(step.from, step.to)

  prove found.has_settled(dispute, step.statement)
}

proof fn loop_is_disputed<K: Key + Copy + Owned>(
  dispute: Dispute<K>,
  refused: Statement<K>,
  found: Contradiction<K>,
) {
  require dispute.is_sound(), identical(refused.proportion, dispute.refused)
  require found.refutes(refused, dispute.statements)
  claim is_disputed(found.chain, dispute)

  // With no links, both ratios would be 1.
  prove found.chain.size > 0 by {
    term = found.refused.statement.proportion.term(found.refused.from)

    // These spell out the two ratios, which shortens the search in a user's release.
    prove term > 0
    prove if found.chain.size == 0 { found.implied.is_ratio(1, 1) }
    prove if found.chain.size == 0 { found.refused.ratio.is_ratio(term, term) }
    fraction.ones_are_equal(found.implied, found.refused.ratio, term)
  }

  disagrees_if_disputed(dispute, found.refused, found.chain, found.implied)
}

// A chain disagrees with the refused statement exactly when its ends are in dispute.
proof fn disagrees_if_disputed<K: Key + Copy + Owned>(
  dispute: Dispute<K>,
  refused: Link<K>,
  chain: [Link<K>],
  implied: Fraction,
) {
  require dispute.is_sound(),
    refused.is_true(),
    identical(refused.statement.proportion, dispute.refused)
  require chain.size > 0,
    is_chain(chain, dispute.statements),
    leads(chain, refused.from, refused.to)
  require implied.is_ratio(top_product(chain), bottom_product(chain))
  claim (implied != refused.ratio) == dispute.is_about(refused.from, refused.to)

  product_is_known(dispute.known, dispute.statements, chain)
  ratios.equal_if_alike(
    dispute.known.weight(refused.from),
    dispute.known.weight(refused.to),
    implied,
    top_product(chain),
    bottom_product(chain),
    refused.ratio,
    dispute.refused.term(refused.from),
    dispute.refused.term(refused.to),
  )
}

proof fn product_is_known<K: Key + Copy + Owned>(
  known: Groups<K>,
  statements: [Statement<K>],
  chain: [Link<K>],
) {
  require keeps_all(known, statements), chain.size > 0, is_chain(chain, statements)
  decreases chain.size
  claim top_product(chain) > 0
  claim known.says(
    chain[0].from,
    chain[chain.size - 1].to,
    from_int(top_product(chain)),
    from_int(bottom_product(chain)),
  )

  last = chain[chain.size - 1]
  rest = chain[..chain.size - 1]
  link_is_known(known, statements, last)
  if rest.size > 0 {
    product_is_known(known, statements, rest)
    ratios.alike_by_product(
      known.weight(chain[0].from),
      known.weight(last.from),
      known.weight(last.to),
      top_product(rest),
      bottom_product(rest),
      last.ratio.top(),
      last.ratio.bottom(),
    )
  }
}

proof fn link_is_known<K: Key + Copy + Owned>(
  known: Groups<K>,
  statements: [Statement<K>],
  step: Link<K>,
) {
  require keeps_all(known, statements), step.is_from(statements)
  claim step.ratio.top() > 0
  claim known.says(step.from, step.to, from_int(step.ratio.top()), from_int(step.ratio.bottom()))

  said = step.statement.proportion
  prove known.confirms(said, step.from, step.to)
  ratios.alike_when_reduced(
    known.weight(step.from),
    known.weight(step.to),
    step.ratio,
    said.term(step.from),
    said.term(step.to),
  )
}
