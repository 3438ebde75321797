// Statements from several sources, joined through the keys that they share.

import ./contradiction { Contradiction }
import ./fraction { Fraction }
import ./groups { Groups }
import ./proportion { Proportion }
import ./ratios { from_fraction, from_int }
import ./search { Dispute }
import ./statement {
  Mentions, Statement, are_mentions_of, is_mentioned, keeps_all, none_cross, record,
}
import ./terms
import ./tracing

part network_laws, renaming_laws

// Keys that no chain of statements links are in separate groups, and have no ratio to each other.
pub type Network<K: Key + Copy + Owned> {
  // The statements that were accepted, in order.
  pub readonly statements: List<Statement<K>>,
  mentions: Mentions<K>,
  known: Groups<K>,
}
  // What's known is all that the statements say, and nothing that doesn't follow from them.
  claim keeps_all(@known, @statements)
  claim every other: Groups<K> {
    if keeps_all(other, @statements) { other.extends(@known) }
  }

  claim every key: K { @known.has(key) == is_mentioned(key, @statements) }

  // The search for a loop relies on this to find its way from one statement to the next.
  claim are_mentions_of(@mentions, @statements)

  // Only a statement can link two keys.
  claim every side: SpecSet<K> {
    if none_cross(@statements, side) { not @known.crosses(side) }
  }

pub fn Network.new() -> Network<K> {
  claim result.statements.is_empty()

  Network { statements: [], mentions: Map(), known: Groups() }
}

// Joins proportions that have no names of their own. They're called "statement 1" and so on.
pub fn Network.of(proportions: [Proportion<K>]) -> Network<K> fails Contradiction<K> {
  claim if succeeds {
    identical(result.statements.map(statement => statement.proportion), proportions)
  }

  claim if fails {
    every other: Network<K> {
      not every proportion in proportions { other.holds(proportion) }
    }
  }

  // The loop is between one of the proportions and a network of those before it.
  claim if fails Contradiction(found) {
    any earlier: Network<K> {
      earlier.statements.size < proportions.size
        and (every index, statement in earlier.statements {
          identical(statement.proportion, proportions[index])
        })
        and identical(found.refused.statement.proportion, proportions[earlier.statements.size])
        and found.is_shortest(found.refused.statement, earlier.statements)
    }
  }

  var network = Network<K>.new()
  for index, proportion in proportions {
    invariant network.statements.size == index
    invariant every i, statement in network.statements {
      identical(statement.proportion, proportions[i])
    }

    network.add("statement {index + 1}", proportion)
  }

  network
}

// Returns a network with the statements of both, or fails if they contradict each other.
pub fn Network.joined(self, other: Network<K>) -> Network<K> fails Contradiction<K> {
  claim if succeeds { identical(result.statements, @statements + other.statements) }
  claim if fails {
    every third: Network<K> {
      not (third.holds_all(@statements) and third.holds_all(other.statements))
    }
  }

  // The loop is between one of the other's statements and all that came before it, from either.
  claim if fails Contradiction(found) {
    any index, refused in other.statements {
      found.is_shortest(refused, @statements + other.statements[..index])
    }
  }

  var both = self
  for index, statement in other.statements {
    invariant identical(both.statements, @statements + other.statements[..index])

    both.add(statement.source, statement.proportion)
  }

  both
}

// Joins a proportion to the rest. If it contradicts them, this fails and changes nothing.
pub fn Network.add(edit self, source: Str, take proportion: Proportion<K>) fails Contradiction<K> {
  claim if succeeds {
    identical(@statements, old @statements + [Statement { source, proportion: old proportion }])
  }

  claim if fails { identical(self, old self) }
  claim if fails Contradiction(found) {
    found.is_shortest(Statement { source, proportion: old proportion }, @statements)
  }

  // It's refused only if no network, built in any order, could hold it with the others.
  claim if fails {
    every other: Network<K> {
      not (other.holds_all(@statements) and other.holds(old proportion))
    }
  }

  if not @known.admits(proportion) {
    prove every other: Network<K> {
      not (other.holds_all(@statements) and other.holds(proportion))
    } by {
      groups.agreed_all_along(other.known, @known, proportion)
    }

    dispute = Dispute {
      refused: proportion,
      statements: @statements,
      mentions: @mentions,
      known: @known,
    }

    fail tracing.explain(source, dispute)
  }

  @known.add(proportion)
  prove every earlier in @statements { @known.keeps(earlier.proportion) } by {
    groups.still_keeps(@known, old @known, earlier.proportion)
  }

  record(edit @statements, edit @mentions, Statement { source, proportion })
}

// No statement mentions the key that was to be renamed.
pub data UnknownKey<K> { key: K }

pub UnknownKey<K: Shown> is Shown {
  fn text(self) -> Text { "no statement mentions {@key}" }
}

// Puts `to` in the place of `from` in every statement. If `to` is already in use, the two become
// one thing, unless they're known to be in another ratio than 1 : 1. A failure changes nothing.
pub fn Network.rename(edit self, from: K, to: K) fails UnknownKey<K> | Contradiction<K> {
  claim if succeeds { are_renamed(@statements, old @statements, from, to) }
  claim if fails or from == to { identical(self, old self) }
  claim (fails UnknownKey) == not is_mentioned(from, old @statements)
  claim if fails UnknownKey(unknown) { unknown.key == from }
  claim (fails Contradiction)
    == ((old @known).links(from, to) and not (old @known).says(from, to, from_int(1), from_int(1)))
  claim if fails Contradiction(found) {
    found.refused.statement.proportion.is_one_to_one(from, to)
      and found.is_shortest(found.refused.statement, @statements)
  }

  // Every key that's mentioned has a ratio to itself.
  if @ratio(from, per: from) is none { fail UnknownKey { key: from } }
  if from == to { return }

  // The renamed statements agree exactly if these agree with from : to = 1 : 1, which isn't kept.
  count = @statements.size
  @add("the rename", proportion.one_to_one(from, to))
  prove @known.confirms(@statements[count].proportion, from, to)
  prove @known.says(from, to, from_int(1), from_int(1))

  var renamed = Network<K>.new()
  for index, statement in @statements[..count] {
    invariant are_renamed(renamed.statements, (old @statements)[..index], from, to)
    invariant @holds_all(renamed.statements)

    proof terms_are_equal(@known, statement.proportion, from, to)
    reworded = statement.proportion.renamed(from, to)
    proof renaming_is_kept(@known, reworded, statement.proportion, from, to)
    renamed.add(statement.source, reworded) catch _ { never }
  }

  self = renamed
}

// Returns how much of `key` there is for each 1 of `per`, or none if nothing links them.
pub fn Network.ratio(self, key: K, per: K) -> Fraction? {
  claim (result is not none) == @known.links(key, per)
  claim if result is some(ratio) {
    ratio.top() > 0 and @known.says(key, per, from_fraction(ratio), from_int(1))
  }

  @known.ratio(key, per)
}

// Returns the one proportion among a key and all that are linked to it, in the order that they
// were first mentioned. Returns none if no statement mentions the key.
pub fn Network.group_of(self, key: K) -> Proportion<K>? {
  claim (result is not none) == @known.has(key)
  claim if result is some(group) { @known.is_group_of(key, group) }

  @known.group_of(key)
}

// Returns a proportion for each separate group, in the order that they were first mentioned.
pub fn Network.groups(self) -> List<Proportion<K>> {
  claim @known.is_listed_by(result)

  @known.all()
}

// Whether every ratio in a proportion is known.
pub spec fn Network.holds(self, proportion: Proportion<K>) -> Bool { @known.keeps(proportion) }

pub spec fn Network.holds_all(self, statements: [Statement<K>]) -> Bool {
  keeps_all(@known, statements)
}
