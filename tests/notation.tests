// Reads numbers, amounts and proportions from short texts, for any test.

import proportions { Fraction, Proportion }

pub fn number(text: Str) -> Fraction { Fraction.parse(text) else panic("{text} isn't a number") }
pub fn numbers(text: Str) -> List<Fraction> { text.words().map(word => number(word)) }

// Reads words such as "flour=12.5 salt=21/80".
pub fn amounts(text: Str) -> Map<Text, Fraction> {
  var found = Map<Text, Fraction>()
  for word in text.words() {
    (name, after) = word.cut('=')
    found[name] = number(after else panic("{word} has no amount"))
  }

  found
}

pub fn mix(text: Str) -> Proportion<Text> { Proportion.of_fractions(amounts(text).into_list()) }
