test "terms reduce to the smallest whole numbers, in the order given" {
  sides = Proportion([("short", 9), ("long", 12), ("slant", 15)])
  expect "{sides}" == "short : long : slant = 3 : 4 : 5"
  expect sides.to_ints() == Map.of_pairs([("short", 3), ("long", 4), ("slant", 5)])
  expect sides.ratio("long", per: "short") == Fraction(4, 3)
  expect sides.ratio("long", per: "wide") is none
}

test "equality ignores scale and order, but not names or ratios" {
  mix = Proportion([("sand", 3), ("cement", 1)])
  expect mix == Proportion([("cement", 25), ("sand", 75)])
  expect mix != Proportion([("sand", 1), ("cement", 3)])
  expect mix != Proportion([("sand", 3), ("lime", 1)])
  expect mix != Proportion([("sand", 3), ("cement", 1), ("lime", 1)])
}

test "terms that make no proportion are refused" {
  expect Proportion<Text>.new([]) fails :empty
  lime = each(0, -1, Int.min_value())
  expect Proportion<Text>([("sand", 3), ("lime", lime)]) fails :not_positive("lime")
  expect Proportion([("sand", 3), ("sand", 3)]) fails :repeated("sand")
}

test "terms that aren't whole are made whole" {
  mix = Proportion<Text>.of_fractions([
    ("cement", Fraction(1)),
    ("sand", Fraction(3, 2)),
    ("gravel", Fraction(3)),
  ])
  expect "{mix}" == "cement : sand : gravel = 2 : 3 : 6"
  expect Proportion.of_fractions([(1, Fraction(4, 9)), (2, Fraction(10, 21))])
    == Proportion([(1, 14), (2, 15)])
  expect Proportion.of_fractions([(1, Fraction(1, 2)), (2, Fraction(0))]) fails :not_positive(2)
}

type Metal = copper | tin
data Lot { supplier: Text, number: Int }

test "any kind of key can name a term" {
  expect "{Proportion([(Metal.copper, 88), (Metal.tin, 12)])}" == "copper : tin = 22 : 3"
  lot = Lot { supplier: "Ames", number: 1 }
  expect Proportion([(lot, 4), (Lot { ..lot, number: 2 }, 2)]).terms[lot] == Nat.from_u64(2)
}

test "inverting takes each term's reciprocal" {
  speeds = Proportion([("walk", 3), ("jog", 4), ("run", 5)])
  expect "{speeds.inverted()}" == "walk : jog : run = 20 : 15 : 12"
  expect speeds.inverted().inverted() == speeds
}

test "compounding multiplies the terms that have the same key" {
  hours = Proportion([("Ann", 2), ("Bo", 3)])
  wages = Proportion([("Bo", 4), ("Ann", 9)])
  expect "{hours.compounded(wages)}" == "Ann : Bo = 3 : 2"
  expect "{hours.compounded(hours.inverted())}" == "Ann : Bo = 1 : 1"
}

test "compounding refuses a key that only one side has" {
  two = Proportion([("Ann", 2), ("Bo", 3)])
  three = Proportion([("Ann", 2), ("Bo", 3), ("Cy", 5)])
  expect two.compounded(three) fails MissingTerm { key: "Cy" }
  expect three.compounded(two) fails MissingTerm { key: "Cy" }
}

test "terms may outgrow an Int" {
  large = Proportion([(1, Int.max_value()), (2, 1)])
  squared = large.compounded(large)
  expect "{squared}" == "1 : 2 = 85070591730234615847396907784232501249 : 1"
  expect squared.to_ints() is none
  expect squared.compounded(large.inverted()) == large
}

test "some of the terms reduce further" {
  mix = Proportion([("cement", 1), ("sand", 2), ("gravel", 4)])
  expect "{mix.among(["gravel", "sand"])}" == "gravel : sand = 2 : 1"
  expect "{mix.among(["gravel", "sand", "gravel"])}" == "gravel : sand = 2 : 1"
  expect mix.among(["sand", "lime"]) fails MissingTerm { key: "lime" }
  expect mix.among([]) fails :empty
}

test "one known amount gives the others exactly" {
  mix = Proportion([("cement", 2), ("sand", 3), ("gravel", 6)])
  amounts = mix.scaled("sand", Fraction(10))
  expect amounts.keys() == ["cement", "sand", "gravel"]
  expect amounts.values() == [Fraction(20, 3), Fraction(10), Fraction(20)]
  expect mix.scaled("sand", Fraction(0)).all((_, amount) => amount.is_zero())
  expect mix.scaled("lime", Fraction(1)) fails MissingTerm { key: "lime" }
}

test "a known total is shared out exactly" {
  mix = Proportion([("cement", 1), ("sand", 2), ("gravel", 3)])
  expect mix.scaled_to_total(Fraction(9, 2)).values()
    == [Fraction(3, 4), Fraction(3, 2), Fraction(9, 4)]
}

test "a proportion may have just one term" {
  single = Proportion<Text>([("a", 7)])
  expect "{single}" == "a = 1" and "{single.inverted()}" == "a = 1"
  expect single.split(Fraction(10), Fraction(1, 2)).into_list() == [("a", Fraction(10))]

  batch = single.largest_batch(Map.of_pairs([("a", 10)]))
  expect batch.count == 10 and batch.left_over["a"] == 0 and batch.limited_by == ["a"]
}

test "each failure says what's wrong, and with which key" {
  expect "{InvalidTerms<Text>.empty}" == "a proportion needs at least one term"
  expect "{InvalidTerms<Text>.not_positive("lime")}" == "the term for lime isn't more than 0"
  expect "{InvalidTerms<Text>.repeated("lime")}" == "lime has more than one term"
  expect "{MissingTerm<Text> { key: "lime" }}" == "there's no term for lime"
  expect "{NegativeSupply<Text> { key: "lime" }}" == "the supply of lime is less than 0"
}
