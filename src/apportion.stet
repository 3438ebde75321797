// Shares out a whole number by weights, so that the parts are whole and add up to it.

import big { Nat }
import ./whole

// What the share at this index loses by being rounded down, times the sum of the weights.
data Loss { at: Size, amount: Nat }

// Rounds each share down, and gives what remains, one each, to those that lost most by that.
internal fn apportioned(total: Nat, weights: [Nat]) -> List<Nat> {
  proved require weights.size > 0, every weight in weights { weight.value() > 0 }

  all_weights = whole.sum(weights)
  var parts = List<Nat>(), losses = List<Loss>()
  for at, weight in weights {
    share = total.mul(weight).div_rem(all_weights) else never
    parts.push(share.quotient)
    losses.push(Loss { at, amount: share.remainder })
  }

  losses.sort_with(comes_before)
  var spare = total.checked_sub(whole.sum(parts)) else never
  for loss in losses {
    spare = spare.checked_sub(whole.one()) else break
    parts[loss.at] = parts[loss.at].add(whole.one())
  }

  parts
}

fn comes_before(a: Loss, b: Loss) -> Bool {
  order = a.amount.compare(b.amount)
  order > 0 or (order == 0 and a.at < b.at)
}
