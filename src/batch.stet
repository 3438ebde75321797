// How much can be made from the supplies on hand.

part of proportion

pub data Batch<K: Key + Copy + Owned> {
  // How many times the proportion's smallest whole numbers fit in the supplies.
  count: Int,
  // How much that takes, for each of the proportion's keys.
  used: Map<K, Int>,
  // What remains of each supply, including those that the proportion has no use for.
  left_over: Map<K, Int>,
  // The keys that there isn't enough of to raise the count by one. There's always at least one.
  limited_by: List<K>,
}

pub data NegativeSupply<K> { key: K }

pub NegativeSupply<K: Shown> is Shown {
  fn text(self) -> Text { "the supply of {@key} is less than 0" }
}

// Returns the largest batch that has a whole number of each thing. If the supplies don't list a
// key, there's none of it.
pub fn Proportion.largest_batch(self, supplies: Map<K, Int>) -> Batch<K> fails NegativeSupply<K> {
  claim succeeds == every _, supply in supplies { supply >= 0 }
  claim if fails NegativeSupply(negative) { amount_of(supplies, negative.key) < 0 }

  // The batch is in proportion, never uses more than is available, and couldn't be larger.
  claim if succeeds { result.count >= 0 and have_same_keys(result.used, @terms) }
  claim if succeeds {
    every key, used in result.used { used == result.count * @term(key) }
  }

  claim if succeeds {
    every key, used in result.used { 0 <= used <= amount_of(supplies, key) }
  }

  claim if succeeds {
    any key, _ in @terms { @runs_out(key, result.count + 1, supplies) }
  }

  // Nothing is lost or made up.
  claim if succeeds { have_same_keys(result.left_over, supplies) }
  claim if succeeds {
    every key, left in result.left_over {
      left >= 0 and left + amount_of(result.used, key) == supplies[key]
    }
  }

  claim if succeeds {
    every key: K {
      result.limited_by.has(key) == @runs_out(key, result.count + 1, supplies)
    }
  }

  claim if succeeds {
    result.used.keys() == @terms.keys() and result.left_over.keys() == supplies.keys()
  }

  for key, supply in supplies {
    if supply < 0 { fail NegativeSupply { key } }
  }

  count = @largest_count(supplies)
  var used = Map<K, Int>(), limited_by = List<K>()
  for key, term in @terms {
    invariant used.keys() + _rest.keys() == @terms.keys()
    invariant every done, amount in used {
      @terms.has(done) and not _rest.has(done) and amount == count * @term(done)
    }

    invariant every done, _ in @terms { _rest.has(done) or used.has(done) }
    invariant every done: K {
      limited_by.has(done) == (used.has(done) and @runs_out(done, count + 1, supplies))
    }

    needed = term.to_integer().mul_int(count)
    used[key] = needed.to_int() else never
    if times_within(term, supplies.get(key) else 0) == count { limited_by.push(key) }
  }

  Batch { count, used, left_over: subtracted(supplies, used), limited_by }
}

fn Proportion.largest_count(self, supplies: Map<K, Int>) -> Int {
  proved require every _, supply in supplies { supply >= 0 }
  claim result >= 0 and every key, _ in @terms { not @runs_out(key, result, supplies) }
  claim any key, _ in @terms { @runs_out(key, result + 1, supplies) }

  var least: Int? = none
  for key, term in @terms {
    invariant every done, _ in @terms {
      _rest.has(done) or (least is some(count) and not @runs_out(done, count, supplies))
    }

    invariant if least is some(count) {
      count >= 0 and any done, _ in @terms { @runs_out(done, count + 1, supplies) }
    }

    times = times_within(term, supplies.get(key) else 0)
    least = min(least else times, times)
  }

  least else never
}

// Returns how many whole times a term fits in a supply.
fn times_within(term: Nat, supply: Int) -> Int {
  proved require term.value() > 0, supply >= 0
  claim result >= 0 and result * term.value() <= supply < (result + 1) * term.value()

  // A term that's too large for an Int is larger than any supply.
  if term.to_integer().to_int() is some(small) { supply / small } else { 0 }
}

fn subtracted<K: Key + Copy>(supplies: Map<K, Int>, used: Map<K, Int>) -> Map<K, Int> {
  proved require every key, supply in supplies { 0 <= amount_of(used, key) <= supply }
  claim have_same_keys(result, supplies) and result.keys() == supplies.keys()
  claim every key, left in result { left == supplies[key] - amount_of(used, key) }

  var left = Map<K, Int>()
  for key, supply in supplies { left[key] = supply - (used.get(key) else 0) }
  left
}

pub spec fn amount_of<K: Key>(amounts: Map<K, Int>, key: K) -> Int { amounts.get(key) else 0 }

// Whether a batch of this count would need more of a key than there is.
pub spec fn Proportion.runs_out(self, key: K, count: Int, supplies: Map<K, Int>) -> Bool {
  @terms.has(key) and count * @term(key) > amount_of(supplies, key)
}
