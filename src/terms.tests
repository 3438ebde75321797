fn numbered(numbers: [u64]) -> Map<Int, Nat> {
  var terms = Map<Int, Nat>()
  for at, number in numbers { terms[at] = Nat.from_u64(number) }
  terms
}

expect reduced(numbered([12, 16, 20])) == numbered([3, 4, 5])
expect reduced(numbered([7])) == numbered([1])

// Each pair has a common factor, but all three have none.
expect reduced(numbered([6, 10, 15])) == numbered([6, 10, 15])
