#!/bin/sh
# Checks that a chain takes at most a few times as long in any order as it does in order: to join,
# to splice by a rename, and then to use. The program is written to tmp/, as in speed.sh.
set -eu

mkdir -p tmp
cat > tmp/any_order.stet <<'END'
import big { Nat }
import proportions { Fraction, Network, Proportion }
import random

// The slowest of these take about three times as long. This leaves room for a busy machine.
const most_times = 6

// Each term is drawn from the `spread` numbers that start at 10 to the power `digits`.
table Chain | links: Int | digits: Size | spread: Int {
  steady    | 20_000     | 0            | 1
  small     | 10_000     | 0            | 30
  prices    | 6_000      | 5            | 900_000
  words     | 2_000      | 18           | 1 << 60
  long      | 200        | 300          | 1 << 60
}

type Order = reversed | shuffled | middle_last | pairwise | in_blocks | inward | outward | as_text

type Links = List<Proportion<Int>>

fn main() {
  var rng = random.new(1)
  for chain in Chain.all {
    terms = List.filled_by(chain.links, _ => (term(edit rng, chain, 0), term(edit rng, chain, 1)))
    links = List.filled_by(chain.links, at => link(at, at + 1, terms[at]))

    // Listing takes far longer than joining, so it's tried on fewer links.
    fewer = copy links[..links.size / 4]
    for order in Order.all {
      name = "{chain.name}, {order.name}"
      mixed = arranged(edit rng, order, links)
      compare(name, () => join(links), () => join(mixed))
      fewer_mixed = arranged(edit rng, order, fewer)
      compare("{name}, and used", () => join_and_use(fewer), () => join_and_use(fewer_mixed))
    }

    for cut in [links.size / 3, links.size / 2] {
      var halves = copy links
      halves[cut] = link(-1, cut + 1, terms[cut])
      apart = Network.of(halves)
      for (from, to) in [(cut, -1), (-1, cut)] {
        compare("{chain.name}, {from} to {to}", () => join(links), () => splice(apart, from, to))
      }
    }
  }
}

// The offset makes a steady chain's links 1 : 2.
fn term(edit rng: random.Rng, chain: Chain, offset: Int) -> Fraction {
  extra = Nat.from_u64(u64(rng.below(chain.spread) + offset))
  number = Nat.from_u64(10).pow(chain.digits).add(extra)
  Fraction.of(number, Nat.from_u64(1)) else panic("1 isn't 0")
}

fn link(from: Int, to: Int, terms: (Fraction, Fraction)) -> Proportion<Int> {
  Proportion.of_fractions([(from, terms.0), (to, terms.1)])
}

fn arranged(edit rng: random.Rng, order: Order, chain: Links) -> Links {
  count = chain.size
  var links = List.filled_by(count, at => at)
  match order {
    :reversed => links.reverse()
    :shuffled => rng.shuffle(edit links)
    :middle_last => links.sort_by(at => at == count / 2)
    :pairwise => links.sort_by(at => (at + 1) & -(at + 1))
    :in_blocks => links.sort_by(at => at % 50 == 49)
    :inward => links.sort_by(at => -(at - count / 2).abs())
    :outward => links.sort_by(at => (at - count / 2).abs())
    :as_text => links.sort_by(at => "{at}")
  }

  links.map(at => chain[at])
}

fn join(links: Links) { _ = Network.of(links) }

fn splice(take network: Network<Int>, from: Int, to: Int) { network.rename(from, to) }

// Asks for a ratio, a listing and a refusal, so that the wait can't just move to one of those.
fn join_and_use(links: Links) {
  var network = Network.of(links)
  ratio = network.ratio(0, per: links.size) else panic("the ends aren't linked")
  if network.groups().size != 1 { panic("there's more than one group") }
  wrong = link(0, links.size, (ratio, Fraction(2)))
  network.add("the last", wrong) catch _ { return }
  panic("a contradiction was accepted")
}

fn time<E>(work: fn() fails E) -> Duration fails E {
  start = Clock.monotonic()
  work()
  Clock.monotonic() - start
}

// A busy machine can hold up any one run, so there are three tries.
fn compare<E>(name: Str, in_order: fn() fails E, work: fn() fails E) fails E {
  for _ in 0..3 {
    usual = time(in_order)
    taken = time(work)
    Console.print("{name}: {taken}, against {usual} in order")
    if taken <= usual * most_times { return }
  }

  panic("that's too slow")
}
END

stet build tmp/any_order.stet -o tmp/any_order
tmp/any_order
