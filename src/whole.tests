test "gcd agrees with the library's" (a: Nat, b: Nat, factor: Nat) {
  expect gcd(a, b) == a.gcd(b)
  expect gcd(a.mul(factor), b.mul(factor)) == a.gcd(b).mul(factor)
}

expect gcd(Nat.from_u64(12), Nat.from_u64(18)) == Nat.from_u64(6)
expect gcd(Nat.zero(), one().shl(200)) == one().shl(200)
expect lcm(Nat.from_u64(12), Nat.from_u64(18)) == Nat.from_u64(36)
expect quotient(Nat.from_u64(7), Nat.from_u64(2)) == Nat.from_u64(3)
