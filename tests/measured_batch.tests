import proportions { Fraction, InvalidTolerance, MeasuredBatch, Proportion }
import ./notation { amounts, mix, number, numbers }
import ./recipes { bread, bread_steps, concrete, concrete_steps, errors, exact, measured }

fn concrete_from(supplies: Str, tolerance: Str) -> MeasuredBatch<Text> {
  concrete().largest_measured_batch(amounts(supplies), concrete_steps(), number(tolerance))
}

const yard = "cement=200 sand=400 gravel=1000"

test "only whole steps of a supply are used, and the rest is left in the supplies' order" {
  supplies = amounts("sugar=2 yeast=1 flour=25.02 water=100 salt=5")
  batch = bread().largest_measured_batch(supplies, bread_steps(), Fraction(1, 50))
  expect measured(batch.measure) == numbers("25 16.9 0.525 0.088")
  expect batch.left_over.into_list()
    == amounts("sugar=2 yeast=0.912 flour=0.02 water=83.1 salt=4.475").into_list()
  expect batch.scarcest == ["flour"]
}

test "an error may equal the tolerance" {
  batch = concrete_from(yard, "1/16")
  expect measured(batch.measure) == numbers("125 400 670")
  expect errors(batch.measure) == numbers("1/16 0 1/200")
  expect batch.scarcest == ["sand"]
}

test "a tighter tolerance shrinks the batch until every thing meets it" {
  batch = concrete_from(yard, "1/50")
  expect exact(batch.measure) == numbers("6250/49 18750/49 31250/49")
  expect measured(batch.measure) == numbers("125 380 640")
  expect batch.left_over.values() == numbers("75 20 360")
  expect batch.scarcest == ["sand"]
}

test "a tolerance of 0 gives exact amounts" {
  batch = concrete_from(yard, "0")
  expect measured(batch.measure) == numbers("100 300 500") and batch.scarcest == ["sand"]
}

test "nothing can be made without a whole step of each thing" {
  batch = concrete_from("cement=24 sand=400", "1/10")
  expect measured(batch.measure) == numbers("0 0 0") and errors(batch.measure) == numbers("0 0 0")
  expect batch.left_over == amounts("cement=24 sand=400")
  expect batch.scarcest == ["cement", "gravel"]
}

test "large terms are answered at once" {
  pair = mix("a=1000000007 b=1000000009")
  supplies = amounts("a=1000000000 b=1000000000")
  ones = amounts("a=1 b=1")
  expect measured(pair.largest_measured_batch(supplies, ones, Fraction(0)).measure)
    == numbers("0 0")
  expect measured(pair.largest_measured_batch(supplies, ones, Fraction(1, 10_000)).measure)
    == numbers("999999998 1000000000")
}

test "concrete in steps of 1 is the whole-number batch" {
  supplies = amounts("cement=10 sand=20 gravel=50")
  batch =
    concrete().largest_measured_batch(supplies, amounts("cement=1 sand=1 gravel=1"), Fraction(0))
  expect measured(batch.measure) == numbers("6 18 30")
}

test "any batch in steps of 1 at a tolerance of 0 is the whole-number batch" (stock: [(u8, u16?)]) {
  var terms = List<(Int, Int)>(), supplies = Map<Int, Int>(), fractions = Map<Int, Fraction>()
  for key, (term, listed) in stock {
    if term > 0 { terms.push((key, Int(term) % 12 + 1)) }
    supply = listed else continue
    supplies[key] = supply
    fractions[key] = Fraction(supply)
  }

  if terms.is_empty() { return }
  ones = Map.of(terms, term => (term.0, Fraction(1)))
  batch = Proportion(terms).largest_measured_batch(fractions, ones, Fraction(0))
  plain = Proportion(terms).largest_batch(supplies)
  expect batch.measure.map((key, each) => (key, each.measured))
    == plain.used.map((key, used) => (key, Fraction(used)))
  expect batch.left_over.into_list() == plain.left_over.map((key, left) => (key, Fraction(left)))
}

test "a tolerance out of range is refused" {
  tolerance = each("1", "2", "1/10001")
  expect concrete_from(yard, tolerance) fails InvalidTolerance { .. }
  expect concrete_from(yard, each("1/10000", "0.99999")) succeeds
  expect "{InvalidTolerance { tolerance: Fraction(2) }}"
    == "the tolerance is 2, but has to be 0, or else at least 1/10000 and below 1"
}

test "a bad step is refused before a bad tolerance, unless its thing has no term" {
  expect concrete().largest_measured_batch(
    amounts(yard),
    amounts("cement=25 sand=0"),
    Fraction(each(0, 2)),
  ) fails :zero("sand")

  steps = amounts("lime=0 cement=25 sand=10 gravel=10")
  batch = concrete().largest_measured_batch(amounts("lime=7 {yard}"), steps, Fraction(0))
  expect batch.left_over.values() == numbers("7 100 100 500")
}

test "a batch is empty if only its measured amounts would fit the supplies" {
  ones = amounts("a=1 b=1")
  batch = mix("a=10 b=11").largest_measured_batch(ones, ones, Fraction(1, 20))
  expect measured(batch.measure) == numbers("0 0")
  expect batch.left_over == ones and batch.scarcest == ["b"]
}

test "the tolerance doesn't stretch a scarce thing" {
  supplies = amounts("egg=1 flour=1000")
  steps = amounts("egg=1 flour=1")
  batch = mix("egg=1 flour=100").largest_measured_batch(supplies, steps, Fraction(1, 10))
  expect measured(batch.measure) == numbers("1 100") and errors(batch.measure) == numbers("0 0")
  expect batch.left_over == amounts("egg=0 flour=900") and batch.scarcest == ["egg"]
}
