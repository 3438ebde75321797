expect Fraction(6, 4) == Fraction(3, 2)
expect "{Fraction(6, 4)} {Fraction(6, 3)} {Fraction(0, 7)}" == "3/2 2 0"
expect Fraction.of(whole.one(), Nat.zero()) is none
expect Fraction(2, 3).reciprocal() == Fraction(3, 2) and Fraction(0).reciprocal() is none
expect Fraction(2, 3).div(Fraction(4, 9)) == Fraction(3, 2) and Fraction(1).div(Fraction(0)) is none
expect Fraction(6, 3).to_int() == 2 and Fraction(3, 2).to_int() is none
expect Fraction(Int.max_value()).mul(Fraction(2)).to_int() is none
expect Fraction(3, 8).to_float() == 0.375

test "a number is read as people write it" {
  expect Fraction.parse(each("1.5", "01.50", "3/2", "6/4", "1 1/2")) == Fraction(3, 2)
  expect Fraction.parse(".1") == Fraction(1, 10)
  expect Fraction.parse("12") == Fraction(12)
}

test "a bare point and leading zeros are read, but a stray point or space isn't" {
  expect Fraction.parse("1.") == Fraction(1) and Fraction.parse("1 001/2") == Fraction(3, 2)
  expect Fraction.parse(each("1.5/2", "1  1/2", "1/2 ")) is none
}

test "a decimal is read exactly, with any zeros after its point" (units: u32, thousandths: u16) {
  places = Int(thousandths) % 1_000
  exact = Fraction(Int(units) * 1_000 + places, 1_000)
  expect Fraction.parse("{units}.{places.zero_pad(3)}") == exact
}

test "a mixed number is the sum of its parts, or else none" (units: u16, above: u16, below: u16) {
  sum = if 0 < above < below { some(Fraction(Int(units) * below + above, below)) } else { none }
  expect Fraction.parse("{units} {above}/{below}") == sum
}

test "a mixed number's fraction has to be above 0 and below 1" {
  expect Fraction.parse(each("1 500/2", "1 000/3", "1 0/2", "1 2/2", "1 3/2")) is none
}

expect Fraction.parse("0 1/2") == Fraction(1, 2) and Fraction.parse("1 250/400") == Fraction(13, 8)
expect Fraction.parse("1500/2") == Fraction(750) and Fraction.parse("0/2") == Fraction(0)

// Every text of up to seven of these characters, so that spaces turn up in every position.
test "a text with a space is only read as between its first number and the next" {
  var texts: List<Text> = [""]
  for _ in 0..7 {
    texts = texts.flat_map(text => ["0", "2", "5", " ", "/", "."].map(next => text + next))
    for text in texts {
      (first, rest) = text.cut(' ')
      if rest is none { continue }
      number = Fraction.parse(text) else continue
      units = first.to_int() else panic("{text} doesn't start with a whole number")
      expect Fraction(units).is_below(number) and number.is_below(Fraction(units + 1))
    }
  }
}

test "what isn't a number of 0 or more is refused" {
  text = each("", ".", "-1", "+1", "1/0", "1/", "/2", "1.2.3", "1/2/3", "1 2", " 1/2", "1e3", "1,5")
  expect Fraction.parse(text) is none
}

test "the limit on digits can be raised" {
  expect Fraction.parse("7".repeat(5_000)) is not none
  long = "7".repeat(5_001)
  expect Fraction.parse(long) is none and Fraction.parse(long, 5_001) is not none
}

test "the limit applies to each number, and counts the digits on both sides of a point" {
  form = each("7#", "7#/3", "3/7#", "7# 1/3", "1 0#/9999", "1 1/7#", "7.#", "#.7", ".7#")
  expect Fraction.parse(form.replace("#", "777"), 4) is not none
  expect Fraction.parse(form.replace("#", "7777"), 4) is none
}

test "what's printed reads back" (numerator: Nat, denominator: Nat) {
  fraction = Fraction.of(numerator, denominator) else return
  expect Fraction.parse("{fraction}", Size.max_items()) == fraction
}

test "a product is the reduced product of the parts" (a: u8, b: u8, c: u8, d: u8) {
  product = Fraction(a, Int(b) + 1).mul(Fraction(c, Int(d) + 1))
  expect product == Fraction(Int(a) * c, (Int(b) + 1) * (Int(d) + 1))
}

test "to_float gives the nearest float" (above: u32, below: u32) {
  expect Fraction(above, Int(below) + 1).to_float() == F64(above) / (F64(below) + 1.0)
}

test "to_float goes by the value, even if its parts are too large for floats" {
  huge = Nat.from_u64(10).pow(400)
  expect reduced(huge.add(whole.one()), huge).to_float() == 1.0
  expect reduced(whole.one(), huge).to_float() == 0.0
  expect reduced(huge, whole.one()).to_float() is none
}

test "a decimal has just the digits that it needs" {
  expect Fraction(135, 8).to_decimal() == "16.875"
  expect Fraction(11, 125).to_decimal() == "0.088"
  expect Fraction(100).to_decimal() == "100"
  expect Fraction(0).to_decimal() == "0"
  expect Fraction(1, 1_024).to_decimal() == "0.0009765625"
  expect Fraction(20, 3).to_decimal() is none
}

test "a decimal reads back, however many places it has" (above: Nat, twos: u8, fives: u8) {
  number = reduced(above, Nat.from_u64(5).pow(fives).shl(twos))
  text = number.to_decimal() else panic("it has no decimal")
  expect Fraction.parse(text, Size.max_items()) == number

  (units, after) = text.cut('.')
  expect units == whole.quotient(number.numerator, number.denominator).decimal()
  if after is some(places) { expect not places.is_empty() and not places.ends_with("0") }
}

test "only a denominator made of 2s and 5s gives a decimal" {
  for below in 1..=1_000 {
    expect (Fraction(1, below).to_decimal() is not none) == (1_000_000_000 % below == 0)
  }
}
