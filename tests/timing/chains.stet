// Makes, reorders and splices long chains, for the timings and for tests/large.tests.

import proportions { Fraction, Network, Proportion }
import random

// In order, the proportion at n is between the keys n and n + 1.
pub type Chain = List<Proportion<Int>>

pub type Order =
  | reversed
  | shuffled
  | middle_last
  | pairwise
  | in_blocks
  | inward
  | outward
  | as_text

// A key that no chain has.
pub const spare_key = -1

pub fn chain_of(length: Int, ratio_at: fn(Int) -> Fraction) -> Chain {
  List.filled_by(length, at => pair(at, at + 1, ratio_at(at)))
}

// Says that there's `ratio` of `from` for each 1 of `to`.
pub fn pair(from: Int, to: Int, ratio: Fraction) -> Proportion<Int> {
  Proportion.of_fractions([(from, ratio), (to, Fraction(1))])
}

pub fn arranged(chain: Chain, order: Order) -> Chain {
  count = chain.size
  var indexes = List.filled_by(count, at => at), rng = random.new(1)
  match order {
    :reversed => indexes.reverse()
    :shuffled => rng.shuffle(edit indexes)
    :middle_last => indexes.sort_by(at => at == count / 2)
    :pairwise => indexes.sort_by(at => (at + 1) & -(at + 1))
    :in_blocks => indexes.sort_by(at => at % 50 == 49)
    :inward => indexes.sort_by(at => -(at - count / 2).abs())
    :outward => indexes.sort_by(at => (at - count / 2).abs())
    :as_text => indexes.sort_by(at => "{at}")
  }

  indexes.map(at => chain[at])
}

// Joins a chain as two separate pieces, the second of which has `spare_key` in place of `key`.
pub fn cut_at(take chain: Chain, key: Int) -> Network<Int> {
  ratio = chain[key].ratio(key, per: key + 1) else panic("the chain isn't in order")
  chain[key] = pair(spare_key, key + 1, ratio)
  Network.of(chain)
}

// Makes the two pieces one again, by renaming either end of the cut to the other.
pub fn spliced(take pieces: Network<Int>, from: Int, to: Int) -> Network<Int> {
  pieces.rename(from, to)
  pieces
}
