import proportions { Contradiction, Fraction, Network, Proportion }

fn site() -> Network<Text> {
  var network = Network<Text>.new()
  network.add("the bag", Proportion([("sand", 3), ("cement", 1)]))
  network.add("the quarry", Proportion([("gravel", 5), ("sand", 2)]))
  network
}

test "statements chain through a shared term" {
  expect "{site().groups()}" == "[sand : cement : gravel = 6 : 2 : 15]"
  expect site().ratio("gravel", per: "cement") == Fraction(15, 2)
  expect site().group_of("lime") is none and site().ratio("lime", per: "sand") is none
}

test "unrelated groups stay separate until something links them" {
  var network = site()
  dye = Proportion([("water", 20), ("dye", 1)])
  network.add("the tin", dye)
  expect network.groups().size == 2 and network.group_of("dye") == dye
  expect network.ratio("water", per: "cement") is none

  network.add("the foreman", Proportion([("water", 1), ("cement", 2)]))
  expect "{network.groups()}" == "[sand : cement : gravel : water : dye = 120 : 40 : 300 : 20 : 1]"
}

test "a statement that agrees with the rest is accepted" {
  var network = site()
  network.add("the foreman", Proportion([("cement", 4), ("gravel", 30)]))
  expect network.groups() == site().groups() and network.statements.size == 3
}

test "a refused statement leaves no trace, even of its new keys" {
  var network = site()
  wrong = Proportion([("lime", 1), ("cement", 1), ("gravel", 7)])
  expect network.add("the foreman", wrong) fails Contradiction { .. }
  expect network.groups() == site().groups() and network.statements == site().statements
}

test "an empty network has no groups" { expect Network<Text>.new().groups().is_empty() }
