// Compares Network with a slow model, which shares no code with it.

import proportions { Contradiction, Fraction, Network, Proportion, UnknownKey }
import random
import ./refusals { refusal }

// Sparse networks have long loops, and dense ones have many to choose from. About one statement in
// `wide_odds` may have up to `widest` terms, and one term in `wrong_odds` is doubled.
table Shape | keys: Int | statements: Int | widest: Int | wide_odds: Int | wrong_odds: Int {
  small     | 10        | 16              | 4           | 3              | 8
  dense     | 5         | 20              | 5           | 2              | 8
  wide      | 24        | 16              | 12          | 2              | 20
  sparse    | 40        | 60              | 8           | 10             | 8
}

type Terms = List<(Int, Int)>

// The statements that the model has accepted, by their sources.
type Accepted = Map<Text, Terms>

// How much there is of a key for each 1 of another, and how many statements it takes to know that.
data Reach { top: Int, bottom: Int, distance: Int }

// Goes over all the statements once for each distance.
fn reach_from(statements: [Terms], start: Int) -> Map<Int, Reach> {
  var reached = Map<Int, Reach>()
  if statements.any(terms => terms.any(term => term.0 == start)) {
    reached[start] = Reach { top: 1, bottom: 1, distance: 0 }
  }

  for distance in 0..statements.size {
    if reached.all((_, known) => known.distance < distance) { break }
    for terms in statements {
      for (from, from_term) in terms {
        known = copy (reached.get(from) else continue)
        if known.distance != distance { continue }
        for (to, to_term) in terms {
          if reached.has(to) { continue }
          top = known.top * to_term
          bottom = known.bottom * from_term
          common = top.gcd(bottom)
          reached[to] = Reach { top: top / common, bottom: bottom / common, distance: distance + 1 }
        }
      }
    }
  }

  reached
}

// Returns the fewest statements that it takes to contradict `terms`, or none if they don't.
fn shortest_dispute(statements: [Terms], terms: Terms) -> Int? {
  var lengths = List<Int>()
  for (from, from_term) in terms {
    reached = reach_from(statements, from)
    for (to, to_term) in terms {
      if reached.get(to) is some(known) and known.top * from_term != known.bottom * to_term {
        lengths.push(known.distance)
      }
    }
  }

  lengths.min()
}

// Most statements are drawn from one set of amounts, so that long chains agree.
fn draw_statements(edit rng: random.Rng, shape: Shape) -> List<Terms> {
  amounts = List.filled_by(shape.keys, _ => 1 + rng.below(6))
  var keys = List.filled_by(shape.keys, key => key), statements = List<Terms>()
  for _ in 0..rng.below(shape.statements) {
    rng.shuffle(edit keys)
    size = if rng.below(shape.wide_odds) == 0 { 1 + rng.below(shape.widest) } else { 2 }
    statements.push(
      keys[..size].map(
        key => (key, amounts[key] * if rng.below(shape.wrong_odds) == 0 { 2 } else { 1 })
      )
    )
  }

  statements
}

// Groups are compared as they print, since `==` ignores the order of their keys.
fn expect_same_answers(network: Network<Int>, accepted: Accepted, shape: Shape) {
  expect network.statements.map(statement => statement.source) == accepted.keys()

  statements = accepted.values()
  var mentioned = List<Int>(), groups = List<Proportion<Int>>()
  for terms in statements {
    for (key, _) in terms { mentioned.push_unique(key) }
  }

  for key in mentioned {
    if groups.any(group => group.terms.has(key)) { continue }
    reached = reach_from(statements, key)
    amounts = mentioned.filter_map(
      other => reached.get(other).map(it => (other, Fraction(it.top, it.bottom)))
    )
    groups.push(Proportion.of_fractions(amounts))
  }

  expect network.groups() == groups and "{network.groups()}" == "{groups}"
  for per in 0..shape.keys {
    expect network.group_of(per).map(group => "{group}")
      == groups.first_where(group => group.terms.has(per)).map(group => "{group}")

    reached = reach_from(statements, per)
    for key in 0..shape.keys {
      expect network.ratio(key, per) == reached.get(key).map(it => Fraction(it.top, it.bottom))
    }
  }
}

fn term_of(terms: Terms, key: Int) -> Int {
  (terms.first_where(term => term.0 == key) else panic("the statement doesn't mention {key}")).1
}

fn expect_true_loop(found: Contradiction<Int>, accepted: Accepted, source: Str, refused: Terms) {
  expect found.refused.statement.source == source
  expect found.refused.statement.proportion == Proportion(refused)
  expect found.refused.place == accepted.size + 1
  expect found.chain.size == shortest_dispute(accepted.values(), refused)

  // The chain runs in the order that the refused statement names its two keys.
  ends = [found.refused.from, found.refused.to]
  expect refused.map(term => term.0).filter(key => ends.has(key)) == ends

  var at = found.refused.from, top = 1, bottom = 1, blamed = List<Terms>()
  for link in found.chain {
    terms = accepted[link.statement.source]
    expect accepted.key_at(link.place - 1) == link.statement.source
    expect link.from == at and link.statement.proportion == Proportion(terms)
    expect link.ratio == Fraction(term_of(terms, link.from), term_of(terms, link.to))
    top *= term_of(terms, link.from)
    bottom *= term_of(terms, link.to)
    common = top.gcd(bottom)
    top /= common
    bottom /= common
    at = link.to
    blamed.push(terms)
  }

  stated = Fraction(term_of(refused, found.refused.from), term_of(refused, found.refused.to))
  expect at == found.refused.to and found.refused.ratio == stated
  expect found.implied == Fraction(top, bottom) and found.implied != stated

  // No statement is blamed that the contradiction could do without.
  for dropped in 0..blamed.size {
    expect shortest_dispute(blamed[..dropped] + blamed[dropped + 1..], refused) is none
  }
}

// Adds a statement, or returns the loop if it's refused.
fn offer(edit network: Network<Int>, source: Str, terms: Terms) -> Contradiction<Int>? {
  proportion = Proportion(terms)
  network.add(source, proportion) catch found { return found }
  none
}

data Run { network: Network<Int>, accepted: Accepted, longest_chain: Int = 0 }

// Offers each statement to a network and to the model, which have to agree on it.
fn offer_all(name: Str, statements: [Terms]) -> Run {
  var run = Run { network: Network(), accepted: Map() }
  for at, terms in statements {
    source = "{name} {at}"
    if offer(edit run.network, source, terms) is some(found) {
      expect_true_loop(found, run.accepted, source, terms)
      run.longest_chain = max(run.longest_chain, found.chain.size)
      continue
    }

    expect shortest_dispute(run.accepted.values(), terms) is none
    run.accepted[source] = terms
  }

  run
}

// The seed is fixed here, so that the draws are sure to have long loops.
test "a network accepts, refuses and answers as the model does" {
  (shape, rounds, length) = each((Shape.small, 1_000, 6), (Shape.sparse, 30, 10))
  var rng = random.new(1), longest_chain = 0
  for _ in 0..rounds {
    run = offer_all("source", draw_statements(edit rng, shape))
    expect_same_answers(run.network, run.accepted, shape)
    longest_chain = max(longest_chain, run.longest_chain)
  }

  expect longest_chain >= length
}

test "it does so for any seed and shape" (seed: u64) {
  var rng = random.new(seed)
  for shape in Shape.all {
    run = offer_all("source", draw_statements(edit rng, shape))
    expect_same_answers(run.network, run.accepted, shape)
  }
}

// `join` has to refuse the first of the statements that the model does, or else accept them all.
fn expect_joined_in_turn(
  statements: [(Text, Terms)],
  shape: Shape,
  join: fn() -> Network<Int> fails Contradiction<Int>,
) {
  var accepted = Accepted()
  for (source, terms) in statements {
    if shortest_dispute(accepted.values(), terms) is not none {
      return expect_true_loop(refusal(() => { _ = join() }), accepted, source, terms)
    }

    accepted[source] = terms
  }

  expect_same_answers(join(), accepted, shape)
}

test "joining a list gives the model's answers, or its loop" (seed: u64) {
  var rng = random.new(seed)
  for shape in Shape.all {
    drawn = draw_statements(edit rng, shape)
    proportions = drawn.map(terms => Proportion(terms))
    labeled = List.filled_by(drawn.size, at => ("statement {at + 1}", drawn[at]))
    expect_joined_in_turn(labeled, shape, () => Network.of(proportions))
  }
}

test "joining two networks gives the model's answers, or its loop" (seed: u64) {
  var rng = random.new(seed)
  for shape in Shape.all {
    drawn = draw_statements(edit rng, shape)
    split = rng.below(drawn.size + 1)
    ours = offer_all("ours", drawn[..split])
    theirs = offer_all("theirs", drawn[split..])
    for (first, second) in [(ours, theirs), (theirs, ours)] {
      both = first.accepted.into_list() + second.accepted.into_list()
      expect_joined_in_turn(both, shape, () => first.network.joined(second.network))
    }
  }
}

// Returns each key's group, or none if the statements contradict each other.
fn outcome(statements: [Terms], shape: Shape) -> List<Proportion<Int>?>? {
  proportions = statements.map(terms => Proportion(terms))
  network = Network.of(proportions) catch _ { return none }
  List.filled_by(shape.keys, key => network.group_of(key))
}

test "the outcome is the same in any order, however each statement is written" (seed: u64) {
  var rng = random.new(seed)
  for shape in Shape.all {
    var statements = draw_statements(edit rng, shape)
    first = outcome(statements, shape)
    rng.shuffle(edit statements)
    expect outcome(statements, shape) == first

    for edit terms in statements {
      scale = 1 + rng.below(5)
      terms = terms.map(((key, term)) => (key, term * scale))
      rng.shuffle(edit terms)
    }

    expect outcome(statements, shape) == first
  }
}

type Unknown = UnknownKey<Int>
type Loop = Contradiction<Int>

fn mentions(accepted: Accepted, key: Int) -> Bool {
  accepted.any((_, terms) => terms.any(term => term.0 == key))
}

// Enters every statement again with the new name. Returns none if they then disagree.
fn reentered(accepted: Accepted, from: Int, to: Int) -> Accepted? {
  var again = Accepted()
  for source, terms in accepted {
    var reworded = Terms()
    for (key, term) in terms {
      reworded.push_unique((if key == from { to } else { key }, term))
    }

    if reworded.count(term => term.0 == to) > 1 { return none }
    if shortest_dispute(again.values(), reworded) is not none { return none }
    again[source] = reworded
  }

  again
}

// Offers a rename to a network and to the model, which have to agree on it.
fn offer_rename(edit run: Run, from: Int, to: Int) {
  expected = reentered(run.accepted, from, to)
  run.network.rename(from, to) catch failure {
    match failure {
      Unknown(unknown) => expect unknown.key == from and not mentions(run.accepted, from)
      Loop(found) => {
        expect expected is none
        expect_true_loop(found, run.accepted, "the rename", [(from, 1), (to, 1)])
      }
    }

    return
  }

  expect mentions(run.accepted, from)
  run.accepted = expected else panic("a contradiction was accepted")
}

test "renames give the model's statements and answers, or its loop" (seed: u64) {
  var rng = random.new(seed)
  for shape in Shape.all {
    var run = offer_all("source", draw_statements(edit rng, shape))
    for _ in 0..6 {
      offer_rename(edit run, rng.below(shape.keys), rng.below(shape.keys))
    }

    expect_same_answers(run.network, run.accepted, shape)
    expect run.network.statements.map(statement => "{statement.proportion}")
      == run.accepted.map((_, terms) => "{Proportion(terms)}")
  }
}

// Returns the report, if the statement is refused.
fn report_on(take network: Network<Int>, terms: Terms) -> Text? {
  offer(edit network, "the next", terms).map(found => "{found}")
}

test "renaming to an unused name and back leaves every answer, and every later report" (seed: u64) {
  var rng = random.new(seed)
  for shape in Shape.all {
    run = offer_all("source", draw_statements(edit rng, shape))
    key = rng.below(shape.keys)
    if not mentions(run.accepted, key) { continue }

    var network = copy run.network
    network.rename(key, to: shape.keys)
    network.rename(shape.keys, to: key)
    expect_same_answers(network, run.accepted, shape)
    expect "{network.statements}" == "{run.network.statements}"
    for terms in draw_statements(edit rng, shape) {
      expect report_on(network, terms) == report_on(run.network, terms)
    }
  }
}

// A twin network has each statement's place written into its label, so its reports are the ones to
// expect, once the places are taken off the labels that appear only once.
test "a report gives the places of just the statements that share a label" (seed: u64) {
  var rng = random.new(seed)
  for shape in Shape.all {
    var network = Network<Int>.new(), twin = Network<Int>.new()
    for terms in draw_statements(edit rng, shape) {
      label = "source {rng.below(4)}"
      numbered = offer(edit twin, "{label} (no. {twin.statements.size + 1})", terms)
      found = offer(edit network, label, terms) else continue
      twin_found = numbered else panic("the twin accepted it")

      links = [found.refused] + found.chain
      var expected = "{twin_found}"
      for at, twin_link in [twin_found.refused] + twin_found.chain {
        source = links[at].statement.source
        if links.count(link => link.statement.source == source) == 1 {
          expected = expected.replace(twin_link.statement.source, source)
        }
      }

      expect "{found}" == expected
    }
  }
}
