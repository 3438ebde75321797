// Bread and concrete, and the columns of a Measure, for the tests of measuring in steps.

import proportions { Fraction, Measure, Proportion }
import ./notation { amounts, mix }

pub fn bread() -> Proportion<Text> { mix("flour=100 water=67.5 salt=2.1 yeast=0.35") }

pub fn bread_steps() -> Map<Text, Fraction> {
  amounts("flour=0.05 water=0.05 salt=0.005 yeast=0.001")
}

pub fn concrete() -> Proportion<Text> { mix("cement=1 sand=3 gravel=5") }
pub fn concrete_steps() -> Map<Text, Fraction> { amounts("cement=25 sand=10 gravel=10") }

pub fn exact(measure: Measure<Text>) -> List<Fraction> { measure.map((_, each) => each.exact) }

pub fn measured(measure: Measure<Text>) -> List<Fraction> {
  measure.map((_, each) => each.measured)
}

pub fn errors(measure: Measure<Text>) -> List<Fraction> { measure.map((_, each) => each.error) }
