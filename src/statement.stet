// What a source says, and which statements mention a key.
//
// A statement's `index` is its number in a network's list, counting from 0. Users only see its
// `place`, which counts from 1.

import ./groups { Groups }
import ./proportion { Proportion }

// `source` is only a label for reports, so several statements may share one.
pub data Statement<K: Key + Copy + Owned> { source: Text, proportion: Proportion<K> }

// For each key, the indexes of the statements that mention it.
pub type Mentions<K: Key> = Map<K, List<Size>>

// Adds a statement to the end of the list, and to the mentions of each of its keys.
internal fn record<K: Key + Copy + Owned>(
  edit statements: List<Statement<K>>,
  edit mentions: Mentions<K>,
  take statement: Statement<K>,
) {
  proved require are_mentions_of(mentions, statements)
  claim identical(statements, old statements + [old statement])
    and are_mentions_of(mentions, statements)

  new_index = statements.size
  for key, _ in statement.proportion.terms {
    invariant every x: K {
      every index: Size {
        lists(mentions, x, index)
          == (lists(old mentions, x, index)
            or (index == new_index and statement.has(x) and not _rest.has(x)))
      }
    }

    mentions.get_or_insert(key, []).push(new_index)
  }

  statements.push(statement)
}

pub spec fn Statement.has(self, key: K) -> Bool { @proportion.terms.has(key) }

pub spec fn keeps_all<K: Key + Copy + Owned>(known: Groups<K>, statements: [Statement<K>]) -> Bool {
  every statement in statements { known.keeps(statement.proportion) }
}

pub spec fn is_mentioned<K: Key + Copy + Owned>(key: K, statements: [Statement<K>]) -> Bool {
  any statement in statements { statement.proportion.terms.has(key) }
}

// Whether each statement has all of its keys in `side`, or none of them.
pub spec fn none_cross<K: Key + Copy + Owned>(
  statements: [Statement<K>],
  side: SpecSet<K>,
) -> Bool {
  every statement in statements { not groups.straddles(statement.proportion, side) }
}

// Whether each key's list has all of the statements that mention it, and no others.
pub spec fn are_mentions_of<K: Key + Copy + Owned>(
  mentions: Mentions<K>,
  statements: [Statement<K>],
) -> Bool {
  every key: K {
    every index: Size {
      lists(mentions, key, index) == (index < statements.size and statements[index].has(key))
    }
  }
}

pub spec fn lists<K: Key>(mentions: Mentions<K>, key: K, index: Int) -> Bool {
  mentions.get(key) is some(indexes) and any listed in indexes { listed == index }
}
