// Bread and concrete, for the tests of measuring in steps.

import proportions { Fraction, Measure, Proportion }

pub fn number(text: Str) -> Fraction { Fraction.parse(text) else panic("{text} isn't a number") }

// Reads words such as "flour=12.5 salt=21/80".
pub fn amounts(text: Str) -> Map<Text, Fraction> {
  var found = Map<Text, Fraction>()
  for word in text.words() {
    (name, after) = word.cut('=')
    found[name] = number(after else panic("{word} has no amount"))
  }

  found
}

pub fn mix(text: Str) -> Proportion<Text> { Proportion.of_fractions(amounts(text).into_list()) }

pub fn bread() -> Proportion<Text> { mix("flour=100 water=67.5 salt=2.1 yeast=0.35") }

pub fn bread_steps() -> Map<Text, Fraction> {
  amounts("flour=0.05 water=0.05 salt=0.005 yeast=0.001")
}

pub fn concrete() -> Proportion<Text> { mix("cement=1 sand=3 gravel=5") }
pub fn concrete_steps() -> Map<Text, Fraction> { amounts("cement=25 sand=10 gravel=10") }

pub fn numbers(text: Str) -> List<Fraction> { text.words().map(word => number(word)) }
pub fn exact(measure: Measure<Text>) -> List<Fraction> { measure.map((_, each) => each.exact) }

pub fn measured(measure: Measure<Text>) -> List<Fraction> {
  measure.map((_, each) => each.measured)
}

pub fn errors(measure: Measure<Text>) -> List<Fraction> { measure.map((_, each) => each.error) }
