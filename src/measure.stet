// Scaled amounts, rounded to the steps that each thing comes in.

part of proportion

// Each thing's exact amount, measured amount and error, in the proportion's order.
pub type Measure<K: Key + Copy + Owned> = Map<K, Measurement>

// This names the first thing in the proportion that can't be measured.
pub type InvalidStep<K> = missing(K) | zero(K)

pub InvalidStep<K: Shown> is Shown {
  fn text(self) -> Text {
    match self {
      :missing(key) => "there's no step for {key}"
      :zero(key) => "the step for {key} is 0"
    }
  }
}

// Measures each thing in its steps, if there's exactly `amount` of the one named `key`.
pub fn Proportion.measured(self, key: K, amount: Fraction, steps: Map<K, Fraction>) -> Measure<K>
    fails InvalidStep<K> | MissingTerm<K> {
  claim succeeds == (@has_steps(steps) and @terms.has(key))
  claim if fails InvalidStep(fault) { fault.is_true_of(@terms.keys(), steps) }
  claim if fails MissingTerm(missing) { missing.key == key and not @terms.has(key) }
  claim if succeeds { @is_measure(result, amount, @term(key), steps) }

  @check_steps(steps)
  measure_of(@scaled(key, amount), steps)
}

// Measures each thing in its steps, if the exact amounts add up to `total`. The measured ones may
// not.
pub fn Proportion.measured_to_total(self, total: Fraction, steps: Map<K, Fraction>) -> Measure<K>
    fails InvalidStep<K> {
  claim succeeds == @has_steps(steps)
  claim if fails InvalidStep(fault) { fault.is_true_of(@terms.keys(), steps) }
  claim if succeeds {
    @is_measure(result, total, @terms.values().sum(term => term.value()), steps)
  }

  @check_steps(steps)
  measure_of(@scaled_to_total(total), steps)
}

fn Proportion.check_steps(self, steps: Map<K, Fraction>) fails InvalidStep<K> {
  claim succeeds == @has_steps(steps)
  claim if fails InvalidStep(fault) { fault.is_true_of(@terms.keys(), steps) }

  for key in @terms.keys() {
    step = steps.get(key) else fail :missing(key)
    if step.is_zero() { fail :zero(key) }
  }
}

fn measure_of<K: Key + Copy + Owned>(
  amounts: Map<K, Fraction>,
  steps: Map<K, Fraction>,
) -> Measure<K> {
  proved require every key, _ in amounts { has_step(steps, key) }
  claim have_same_keys(result, amounts) and result.keys() == amounts.keys()
  claim every key, each in result {
    each.exact == amounts[key] and each.is_rounded_to(steps[key]) and each.has_true_error()
  }

  var measure = Map<K, Measurement>()
  for key, exact in amounts {
    invariant measure.keys() + _rest.keys() == amounts.keys()
    invariant every done, _ in measure { amounts.has(done) and not _rest.has(done) }
    invariant every done, _ in amounts { _rest.has(done) or measure.has(done) }
    invariant every done, each in measure {
      each.exact == amounts[done] and each.is_rounded_to(steps[done]) and each.has_true_error()
    }

    measure[key] = rounding.measurement(exact, steps[key])
  }

  measure
}

pub spec fn has_step<K: Key>(steps: Map<K, Fraction>, key: K) -> Bool {
  steps.has(key) and steps[key].top() > 0
}

pub spec fn Proportion.has_steps(self, steps: Map<K, Fraction>) -> Bool {
  every key, _ in @terms { has_step(steps, key) }
}

// Whether each key's exact amount is amount * term / parts, and is measured in its step.
pub spec fn Proportion.is_measure(
  self,
  measure: Map<K, Measurement>,
  amount: Fraction,
  parts: Int,
  steps: Map<K, Fraction>,
) -> Bool {
  have_same_keys(measure, @terms)
    and measure.keys() == @terms.keys()
    and every key, each in measure {
      each.exact.is_ratio(amount.top() * @term(key), amount.bottom() * parts)
        and steps.has(key)
        and each.is_rounded_to(steps[key])
        and each.has_true_error()
    }
}

// Whether it names the first key that has no usable step, and says truly why.
pub spec fn InvalidStep.is_true_of<K: Key>(self, keys: [K], steps: Map<K, Fraction>) -> Bool {
  any at in 0..keys.size {
    (every earlier in 0..at { has_step(steps, keys[earlier]) }) and match self {
      :missing(key) => key == keys[at] and not steps.has(key)
      :zero(key) => key == keys[at] and steps.has(key) and steps[key].top() == 0
    }
  }
}
