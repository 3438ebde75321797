// What a source says, and which statements mention a key.

import ./groups { Groups }
import ./proportion { Proportion }

// `source` is only a label for reports, so several statements may share one.
pub data Statement<K: Key + Copy + Owned> { source: Text, proportion: Proportion<K> }

// For each key, the positions of the statements that mention it.
pub type Mentions<K: Key> = Map<K, List<Size>>

// Adds a statement to the end of the list, and to the mentions of each of its keys.
internal fn record<K: Key + Copy + Owned>(
  edit statements: List<Statement<K>>,
  edit mentions: Mentions<K>,
  take statement: Statement<K>,
) {
  proved require is_index(mentions, statements)
  claim identical(statements, old statements + [old statement]) and is_index(mentions, statements)

  position = statements.size
  for key, _ in statement.proportion.terms {
    invariant every x: K {
      every at: Size {
        lists(mentions, x, at)
          == (lists(old mentions, x, at)
            or (at == position and statement.has(x) and not _rest.has(x)))
      }
    }

    mentions.get_or_insert(key, []).push(position)
  }

  statements.push(statement)
}

pub spec fn Statement.has(self, key: K) -> Bool { @proportion.terms.has(key) }

pub spec fn keeps_all<K: Key + Copy + Owned>(known: Groups<K>, statements: [Statement<K>]) -> Bool {
  every statement in statements { known.keeps(statement.proportion) }
}

pub spec fn is_mentioned<K: Key + Copy + Owned>(key: K, statements: [Statement<K>]) -> Bool {
  any statement in statements { statement.proportion.terms.has(key) }
}

// Whether each statement has all of its keys in `side`, or none of them.
pub spec fn none_cross<K: Key + Copy + Owned>(
  statements: [Statement<K>],
  side: SpecSet<K>,
) -> Bool {
  every statement in statements { not groups.straddles(statement.proportion, side) }
}

// Whether each key's list has all of the statements that mention it, and no others.
pub spec fn is_index<K: Key + Copy + Owned>(
  mentions: Mentions<K>,
  statements: [Statement<K>],
) -> Bool {
  every key: K {
    every at: Size {
      lists(mentions, key, at) == (at < statements.size and statements[at].has(key))
    }
  }
}

pub spec fn lists<K: Key>(mentions: Mentions<K>, key: K, at: Int) -> Bool {
  mentions.get(key) is some(positions) and any position in positions { position == at }
}
