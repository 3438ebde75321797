// Shares out a whole number by weights, so that the parts are whole and add up to it.

import big { Nat }
import ./whole

// What the share at this index loses by being rounded down, times the sum of the weights.
data Loss { at: Size, amount: Nat }

// Rounds each share down, and gives what remains, one each, to those that lost most by that.
internal fn apportioned(total: Nat, weights: [Nat]) -> List<Nat> {
  proved require weights.size > 0, every weight in weights { weight.value() > 0 }

  spec all = whole.sum_of(weights)
  claim all > 0 and result.size == weights.size and whole.sum_of(result) == total.value()
  claim every at, part in result {
    (part.value() * all - total.value() * weights[at].value()).abs() < all
  }

  claim every i, a in result {
    every j, b in result {
      is_fair(
        a.value() * all - total.value() * weights[i].value(),
        b.value() * all - total.value() * weights[j].value(),
        all,
        i < j,
      )
    }
  }

  all_weights = whole.sum(weights)
  var parts = List<Nat>(), losses = List<Loss>()
  for at, weight in weights {
    invariant parts.size == at and losses.size == at
    invariant whole.sum_of(parts) * all + lost(losses)
      == total.value() * whole.sum_of(weights[..at])
    invariant every i, loss in losses {
      loss.at == i
        and loss.amount.value() < all
        and parts[i].value() * all + loss.amount.value() == total.value() * weights[i].value()
    }

    share = total.mul(weight).div_rem(all_weights) else never
    parts.push(share.quotient)
    losses.push(Loss { at, amount: share.remainder })
  }

  spare = total.checked_sub(whole.sum(parts)) else never
  hand_out(edit parts, spare, losses, all_weights)
  parts
}

// Adds 1 to each of the `count` parts that lost most. `unit` is the sum of the weights, which only
// the proof needs.
fn hand_out(edit parts: List<Nat>, count: Nat, losses: [Loss], unit: Nat) {
  proved require losses.size == parts.size,
    lost(losses) == count.value() * unit.value(),
    unit.value() > 0
  proved require every i, loss in losses { loss.at == i and loss.amount.value() < unit.value() }
  claim parts.size == (old parts).size
    and whole.sum_of(parts) == whole.sum_of(old parts) + count.value()
  claim every i, part in parts {
    part.value() == (old parts)[i].value()
      or (part.value() == (old parts)[i].value() + 1 and losses[i].amount.value() > 0)
  }

  claim every i, raised in parts {
    every j, other in parts {
      if raised.value() > (old parts)[i].value() and other.value() == (old parts)[j].value() {
        comes_before(losses[i], losses[j])
      }
    }
  }

  var queue = copy losses, spare = copy count
  queue.sort_with(comes_before)
  prove every loss in queue { loss.at < losses.size and identical(losses[loss.at], loss) }
  prove every i in 0..queue.size {
    every j in 0..i {
      comes_before(queue[j], queue[i]) and queue[j].at != queue[i].at
    }
  }

  for turn, loss in queue {
    invariant whole.sum_of(parts) + spare.value() == whole.sum_of(old parts) + count.value()
    invariant spare.value() * unit.value() <= lost(queue[turn..])
    invariant every i in 0..turn {
      parts[queue[i].at].value() > (old parts)[queue[i].at].value()
    }

    invariant every i in turn..queue.size {
      parts[queue[i].at].value() == (old parts)[queue[i].at].value()
    }

    spare = spare.checked_sub(whole.one()) else break
    proof sum_bounds(queue[turn..], each => each.amount.value(), 0, loss.amount.value())
    prove loss.amount.value() > 0
    parts[loss.at] = parts[loss.at].add(whole.one())
  }
}

fn comes_before(a: Loss, b: Loss) -> Bool {
  claim result
    == (a.amount.value() > b.amount.value()
      or (a.amount.value() == b.amount.value() and a.at < b.at))

  order = a.amount.compare(b.amount)
  order > 0 or (order == 0 and a.at < b.at)
}

spec fn lost(losses: [Loss]) -> Int { losses.sum(loss => loss.amount.value()) }

// Two parts are above their shares by a / unit and b / unit. If only the first was rounded up, then
// it would have lost more than the second does, or as much and it's listed first.
pub spec fn is_fair(a: Int, b: Int, unit: Int, is_first: Bool) -> Bool {
  if a > 0 and b <= 0 { unit - a > -b or (unit - a == -b and is_first) } else { true }
}
