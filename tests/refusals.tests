// Helpers for the tests of calls that should be refused. Each panics if its call is accepted.

import proportions { Contradiction, Network, Proportion }

// Returns the failure that `attempt` ends in.
pub fn refusal<E>(attempt: fn() fails E) -> E {
  attempt() catch failure { return failure }
  panic("it was accepted")
}

pub fn refusal_to_add<K: Key + Copy + Owned>(
  take network: Network<K>,
  source: Str,
  proportion: Proportion<K>,
) -> Contradiction<K> {
  refusal(() => network.add(source, proportion))
}

pub fn refusal_to_join<K: Key + Copy + Owned>(
  ours: Network<K>,
  theirs: Network<K>,
) -> Contradiction<K> {
  refusal(() => { _ = ours.joined(theirs) })
}

type Loop = Contradiction<Text>

// A rename can fail in two ways. This returns the one, and passes an UnknownKey on.
pub fn refusal_to_rename(take network: Network<Text>, from: Text, to: Text) -> Loop {
  network.rename(from, to) catch Loop(found) { return found }
  panic("it was accepted")
}
