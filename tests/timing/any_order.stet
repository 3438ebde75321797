// Checks that a chain takes at most a few times as long in any order as it does in order: to join,
// to splice by a rename, and then to use.

import big { Nat }
import proportions { Fraction, Network }
import random
import ./chains { Chain, Order, arranged, chain_of, cut_at, pair, spare_key, spliced }
import ./stopwatch { time }

// The slowest of these take about three times as long. This leaves room for a busy machine.
const most_times = 6

// Each term is drawn from the `spread` numbers that start at 10 to the power `digits`.
table Kind | length: Int | digits: Size | spread: Int {
  steady   | 20_000      | 0            | 1
  small    | 10_000      | 0            | 30
  prices   | 6_000       | 5            | 900_000
  words    | 2_000       | 18           | 1 << 60
  long     | 200         | 300          | 1 << 60
}

pub fn check() {
  var rng = random.new(1)
  for kind in Kind.all {
    chain = chain_of(kind.length, _ => draw_ratio(edit rng, kind))

    // Listing takes far longer than joining, so it's tried on fewer links.
    fewer = copy chain[..chain.size / 4]
    for order in Order.all {
      name = "{kind.name}, {order.name}"
      mixed = arranged(chain, order)
      compare(name, () => join(chain), () => join(mixed))
      fewer_mixed = arranged(fewer, order)
      compare("{name}, and used", () => join_and_use(fewer), () => join_and_use(fewer_mixed))
    }

    for cut in [chain.size / 3, chain.size / 2] {
      pieces = cut_at(copy chain, cut)
      for (from, to) in [(cut, spare_key), (spare_key, cut)] {
        name = "{kind.name}, {from} to {to}"
        compare(name, () => join(chain), () => { _ = spliced(copy pieces, from, to) })
      }
    }
  }
}

// Adding 1 to the second term makes a steady chain's ratios 1 : 2.
fn draw_ratio(edit rng: random.Rng, kind: Kind) -> Fraction {
  least = Nat.from_u64(10).pow(kind.digits)
  first = least.add(Nat.from_u64(u64(rng.below(kind.spread))))
  second = least.add(Nat.from_u64(u64(rng.below(kind.spread) + 1)))
  Fraction.of(first, second) else panic("a term is 0")
}

fn join(chain: Chain) { _ = Network.of(chain) }

// Asks for a ratio, a listing and a refusal, so that the wait can't just move to one of those.
fn join_and_use(chain: Chain) {
  var network = Network.of(chain)
  ratio = network.ratio(0, per: chain.size) else panic("the ends aren't linked")
  if network.groups().size != 1 { panic("there's more than one group") }
  wrong = pair(0, chain.size, ratio.mul(Fraction(1, 2)))
  network.add("the last", wrong) catch _ { return }
  panic("a contradiction was accepted")
}

// A busy machine can hold up any one run, so there are three tries.
fn compare<E>(name: Str, in_order: fn() fails E, work: fn() fails E) fails E {
  for _ in 0..3 {
    usual = time(in_order)
    taken = time(work)
    Console.print("{name}: {taken}, against {usual} in order")
    if taken <= usual * most_times { return }
  }

  panic("that's too slow")
}
