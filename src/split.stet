// Shares out a total in whole steps, as with money.

part of proportion

pub type InvalidSplit = zero_step | uneven_total

pub InvalidSplit is Shown {
  fn text(self) -> Text {
    match self {
      :zero_step => "a total can't be split in steps of 0"
      :uneven_total => "the total isn't a whole number of steps"
    }
  }
}

// Returns each thing's part of the total. Each gets its exact share, rounded down to whole steps.
// The remaining steps go, one each, to the things that lost most by that, and on a tie, to the one
// that's listed first.
pub fn Proportion.split(self, total: Fraction, step: Fraction) -> Map<K, Fraction>
    fails InvalidSplit {
  claim succeeds == (step.top() > 0 and is_whole_steps(total, step))
  claim if fails InvalidSplit(fault) { (fault is :zero_step) == (step.top() == 0) }
  claim if succeeds { result.keys() == @terms.keys() }

  // The parts are whole steps, and add up to the total.
  claim if succeeds {
    every part in result.values() { is_whole_steps(part, step) }
  }

  claim if succeeds {
    result.values().sum(part => steps_in(part, step)) == steps_in(total, step)
  }

  // Each is less than one step from its exact share, and those that lost most were rounded up.
  spec all = whole.sum_of(@terms.values())
  claim if succeeds {
    every at, part in result.values() { @excess(at, part, total, step).abs() < all }
  }

  claim if succeeds {
    every i, a in result.values() {
      every j, b in result.values() {
        apportion.is_fair(@excess(i, a, total, step), @excess(j, b, total, step), all, i < j)
      }
    }
  }

  if step.is_zero() { fail :zero_step }
  steps = rounding.count_steps(total, step) else fail :uneven_total

  counts = apportion.apportioned(steps, @terms.values())
  keys = @terms.keys()
  var parts = Map<K, Fraction>()
  for at, key in keys {
    invariant parts.keys() == keys[..at]
    invariant every i, part in parts.values() {
      is_whole_steps(part, step) and steps_in(part, step) == counts[i].value()
    }

    invariant parts.values().sum(part => steps_in(part, step)) == whole.sum_of(counts[..at])

    prove not parts.has(key)
    parts[key] = rounding.of_steps(counts[at], step)
  }

  parts
}

// How many steps a part is above the exact share of the term at this index, times the terms' sum.
pub spec fn Proportion.excess(
  self,
  at: Int,
  part: Fraction,
  total: Fraction,
  step: Fraction,
) -> Int {
  term = if @terms.values().get(at) is some(found) { found.value() } else { 0 }
  steps_in(part, step) * whole.sum_of(@terms.values()) - steps_in(total, step) * term
}
