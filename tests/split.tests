import proportions { Fraction, InvalidSplit, Proportion }
import ./notation { mix, number, numbers }

fn parts_of(total: Str, terms: Str, step: Str) -> List<Fraction> {
  mix(terms).split(number(total), number(step)).values()
}

test "the remaining steps go to the things that lost most" {
  expect parts_of("10", "a=3 b=4 c=5", "1") == numbers("3 3 4")
  expect parts_of("4", "a=5 b=3 c=1", "1") == numbers("2 1 1")
}

test "on a tie, the thing that's listed first wins" {
  expect parts_of("100", "c=1 b=1 a=1", "0.01") == numbers("33.34 33.33 33.33")
  expect parts_of("5", "a=5 b=3 c=1", "1") == numbers("3 2 0")
  expect parts_of("2", "a=1 b=3", "1") == numbers("1 1")
  expect parts_of("2", "b=3 a=1", "1") == numbers("2 0")
}

test "a total of 0 is allowed" { expect parts_of("0", "a=1 b=2", "3") == numbers("0 0") }

test "a step of 0 is refused, and so is a total that isn't whole steps" {
  expect parts_of(each("10", "0"), "a=1 b=2", "0") fails :zero_step
  expect parts_of(each("10", "1", "1.5"), "a=1 b=2", "3") fails :uneven_total
  expect "{InvalidSplit.zero_step}" == "a total can't be split in steps of 0"
  expect "{InvalidSplit.uneven_total}" == "the total isn't a whole number of steps"
}

test "a total may be far beyond an Int" {
  threes = "3".repeat(99)
  expect parts_of("1{"0".repeat(100)}", "a=1 b=1 c=1", "1")
    == numbers("{threes}4 {threes}3 {threes}3")
}

// Gives each remaining step to whichever thing is then furthest below its share.
fn model_split(total: Int, terms: [Int]) -> List<Int> {
  all = terms.sum()
  var counts = terms.map(term => total * term / all)
  while counts.sum() < total {
    var neediest = 0
    for at in 1..terms.size {
      shortfall = total * terms[at] - counts[at] * all
      if shortfall > total * terms[neediest] - counts[neediest] * all { neediest = at }
    }

    counts[neediest] += 1
  }

  counts
}

test "it matches handing out one step at a time" (drawn: [u8], steps: u16, above: u8, below: u8) {
  terms = drawn.map(term => Int(term) % 12 + 1)
  if terms.is_empty() { return }

  // The keys count down, so that their own order can't settle a tie.
  proportion = Proportion(List.filled_by(terms.size, at => (-at, terms[at])))
  step = Fraction(Int(above) + 1, Int(below) + 1)
  parts = proportion.split(step.mul(Fraction(steps)), step)
  expect parts.keys() == proportion.terms.keys()
  expect parts.values() == model_split(steps, terms).map(count => step.mul(Fraction(count)))
}
