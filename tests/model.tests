// Compares Network with a slow model, which shares no code with it.

import proportions { Contradiction, Fraction, Network, Proportion }
import random

const key_count = 10

type Terms = List<(Int, Int)>

// How much there is of a key for each 1 of another, and how many statements it takes to know that.
data Reach { top: Int, bottom: Int, distance: Int }

// Goes over all the statements once for each distance.
fn reach_from(statements: [Terms], start: Int) -> Map<Int, Reach> {
  var reached = Map<Int, Reach>()
  if statements.any(terms => terms.any(term => term.0 == start)) {
    reached[start] = Reach { top: 1, bottom: 1, distance: 0 }
  }

  for distance in 0..key_count {
    for terms in statements {
      for (from, from_term) in terms {
        known = copy (reached.get(from) else continue)
        if known.distance != distance { continue }
        for (to, to_term) in terms {
          if reached.has(to) { continue }
          reached[to] = Reach {
            top: known.top * to_term,
            bottom: known.bottom * from_term,
            distance: distance + 1,
          }
        }
      }
    }
  }

  reached
}

// Returns the fewest statements that it takes to contradict `terms`, or none if they don't.
fn shortest_dispute(statements: [Terms], terms: Terms) -> Int? {
  var lengths = List<Int>()
  for (from, from_term) in terms {
    reached = reach_from(statements, from)
    for (to, to_term) in terms {
      if reached.get(to) is some(known) and known.top * from_term != known.bottom * to_term {
        lengths.push(known.distance)
      }
    }
  }

  lengths.min()
}

// Most statements are drawn from one set of amounts, so that long chains agree.
fn draw_statements(edit rng: random.Rng) -> List<Terms> {
  amounts = List.filled_by(key_count, _ => 1 + rng.below(6))
  var keys = List.filled_by(key_count, key => key), statements = List<Terms>()
  for _ in 0..rng.below(16) {
    rng.shuffle(edit keys)
    size = if rng.below(3) == 0 { 1 + rng.below(4) } else { 2 }
    statements.push(
      keys[..size].map(key => (key, amounts[key] * if rng.below(8) == 0 { 2 } else { 1 }))
    )
  }

  statements
}

fn expect_same_answers(network: Network<Int>, accepted: [Terms]) {
  var groups = List<Proportion<Int>>()
  for key in accepted.flat_map(terms => terms.map(term => term.0)) {
    if groups.any(group => group.terms.has(key)) { continue }
    reached = reach_from(accepted, key)
    groups.push(
      Proportion.of_fractions(reached.map((other, it) => (other, Fraction(it.top, it.bottom))))
    )
  }

  expect network.groups() == groups
  for per in 0..key_count {
    reached = reach_from(accepted, per)
    for key in 0..key_count {
      expect network.ratio(key, per) == reached.get(key).map(it => Fraction(it.top, it.bottom))
    }
  }
}

fn term_of(terms: Terms, key: Int) -> Int {
  (terms.first_where(term => term.0 == key) else panic("the statement doesn't mention {key}")).1
}

// A statement's source is its position in `accepted`.
fn expect_true_loop(found: Contradiction<Int>, accepted: [Terms], refused: Terms) {
  expect found.refused.statement.proportion == Proportion(refused)
  expect found.chain.size == shortest_dispute(accepted, refused)

  var at = found.refused.from, top = 1, bottom = 1, blamed = List<Terms>()
  for link in found.chain {
    terms = accepted[link.statement.source.to_int() else panic("the source isn't a position")]
    expect link.from == at and link.statement.proportion == Proportion(terms)
    expect link.ratio == Fraction(term_of(terms, link.from), term_of(terms, link.to))
    top *= term_of(terms, link.from)
    bottom *= term_of(terms, link.to)
    at = link.to
    blamed.push(terms)
  }

  stated = Fraction(term_of(refused, found.refused.from), term_of(refused, found.refused.to))
  expect at == found.refused.to and found.refused.ratio == stated
  expect found.implied == Fraction(top, bottom) and found.implied != stated

  // No statement is blamed that the contradiction could do without.
  for dropped in 0..blamed.size {
    expect shortest_dispute(blamed[..dropped] + blamed[dropped + 1..], refused) is none
  }
}

test "a network accepts, refuses and answers as the model does" {
  var rng = random.new(1), longest_chain = 0
  for _ in 0..1_000 {
    var network = Network<Int>.new(), accepted = List<Terms>()
    for terms in draw_statements(edit rng) {
      proportion = Proportion(terms)
      network.add("{accepted.size}", proportion) catch found {
        expect_true_loop(found, accepted, terms)
        longest_chain = max(longest_chain, found.chain.size)
        continue
      }

      expect shortest_dispute(accepted, terms) is none
      accepted.push(terms)
    }

    expect_same_answers(network, accepted)
  }

  expect longest_chain >= 6
}

// Returns each key's group, or none if the statements contradict each other.
fn outcome(proportions: [Proportion<Int>]) -> List<Proportion<Int>?>? {
  network = Network.of(proportions) catch _ { return none }
  List.filled_by(key_count, key => network.group_of(key))
}

test "the outcome is the same in any order" (seed: u64) {
  var rng = random.new(seed)
  var proportions = draw_statements(edit rng).map(terms => Proportion(terms))
  first = outcome(proportions)
  rng.shuffle(edit proportions)
  expect outcome(proportions) == first
}
