import proportions { Fraction, InvalidStep, MissingTerm }
import ./notation { amounts, mix, number, numbers }
import ./recipes { bread, bread_steps, concrete, concrete_steps, errors, exact, measured }

test "bread is measured for an amount of flour" {
  measure = bread().measured("flour", number("12.5"), bread_steps())
  expect measure.keys() == ["flour", "water", "salt", "yeast"]
  expect exact(measure) == numbers("12.5 8.4375 0.2625 0.04375")
  expect measured(measure) == numbers("12.5 8.45 0.265 0.044")
  expect errors(measure) == numbers("0 1/675 1/105 1/175")
}

test "a thing may come to 0, and the total may be missed" {
  measure = concrete().measured_to_total(Fraction(90), concrete_steps())
  expect exact(measure) == numbers("10 30 50")
  expect measured(measure) == numbers("0 30 50")
  expect errors(measure) == numbers("1 0 0")
}

test "halfway goes up, even for the thing whose amount was given" {
  measure = mix("a=1 b=3 c=0.999").measured("a", Fraction(5), amounts("c=10 b=10 a=10"))
  expect measured(measure) == numbers("10 20 0")
  expect errors(measure) == numbers("1 1/3 1")
}

test "an amount of 0 has no error" {
  measure = concrete().measured("sand", Fraction(0), concrete_steps())
  expect measured(measure) == numbers("0 0 0") and errors(measure) == numbers("0 0 0")
}

test "the first thing in the proportion with a missing or zero step is named" {
  expect concrete().measured("cement", Fraction(5), amounts("cement=25 sand=0")) fails :zero("sand")
  expect concrete().measured_to_total(Fraction(5), amounts("gravel=0 cement=25")) fails :missing(
    "sand"
  )
}

// A pattern can't name a generic alias, so a caller tells these failures apart by aliases like
// these.
type NoTerm = MissingTerm<Text>
type BadStep = InvalidStep<Text>

fn outcome_of(key: Text, steps: Map<Text, Fraction>) -> Text {
  mixture = concrete()
  _ = mixture.measured(key, Fraction(5), steps) catch e {
    return match e {
      NoTerm(missing) => "term: {missing.key}"
      BadStep(fault) => "step: {fault}"
    }
  }

  "accepted"
}

test "an amount for a thing with no term is refused, unless a step is refused first" {
  expect outcome_of("lime", concrete_steps()) == "term: lime"
  expect outcome_of("lime", amounts("")) == "step: there's no step for cement"
  expect outcome_of("lime", amounts("cement=0")) == "step: the step for cement is 0"
}

test "a step for a thing outside the proportion is ignored" {
  steps = amounts("lime=0 cement=25 sand=10 gravel=10")
  expect concrete().measured_to_total(Fraction(90), steps)
    == concrete().measured_to_total(Fraction(90), concrete_steps())
}
