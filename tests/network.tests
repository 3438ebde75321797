import proportions { Contradiction, Fraction, Network, Proportion }
import ./refusals { refusal, refusal_to_join }
import ./sites { rescaled_site }

test "statements chain through a shared term" {
  expect "{rescaled_site().groups()}" == "[sand : cement : gravel = 6 : 2 : 15]"
  expect rescaled_site().ratio("gravel", per: "cement") == Fraction(15, 2)
  expect rescaled_site().group_of("lime") is none
    and rescaled_site().ratio("lime", per: "sand") is none
}

test "unrelated groups stay separate until something links them" {
  var network = rescaled_site()
  dye = Proportion([("water", 20), ("dye", 1)])
  network.add("the tin", dye)
  expect network.groups().size == 2 and network.group_of("dye") == dye
  expect network.ratio("water", per: "cement") is none

  network.add("the foreman", Proportion([("water", 1), ("cement", 2)]))
  expect "{network.groups()}" == "[sand : cement : gravel : water : dye = 120 : 40 : 300 : 20 : 1]"
}

test "a statement that agrees with the rest is accepted" {
  var network = rescaled_site()
  network.add("the foreman", Proportion([("cement", 4), ("gravel", 30)]))
  expect network.groups() == rescaled_site().groups() and network.statements.size == 3
}

test "a refused statement leaves no trace, even of its new keys" {
  var network = rescaled_site()
  wrong = Proportion([("lime", 1), ("cement", 1), ("gravel", 7)])
  expect network.add("the foreman", wrong) fails Contradiction { .. }
  expect network.groups() == rescaled_site().groups()
    and network.statements == rescaled_site().statements
}

test "an empty network has no groups" { expect Network<Text>.new().groups().is_empty() }

test "proportions can be joined without naming their sources" {
  ab = Proportion([("a", 2), ("b", 3)])
  bc = Proportion([("b", 4), ("c", 5)])
  expect "{Network.of([ab, bc]).groups()}" == "[a : b : c = 8 : 12 : 15]"

  wrong = ab.inverted()
  found = refusal(() => { _ = Network.of([ab, bc, wrong]) })
  expect "{found}" == "statement 3 says a : b = 3 : 2, but statement 1 says a : b = 2 : 3"
}

test "two networks can be joined either way round" {
  wet = Network.of([Proportion([("water", 1), ("cement", 2)])])
  expect rescaled_site().joined(wet).group_of("sand")
    == wet.joined(rescaled_site()).group_of("sand")
  expect rescaled_site().joined(wet).ratio("sand", per: "water") == Fraction(6)

  runny = wet.joined(Network.of([Proportion([("water", 1), ("sand", 1)])]))
  expect rescaled_site().joined(runny) fails Contradiction { .. }
  expect runny.joined(rescaled_site()) fails Contradiction { .. }
}

test "a loop between two networks may run through both, and keeps their sources" {
  var runny = Network<Text>.new()
  runny.add("the manual", Proportion([("water", 1), ("cement", 2)]))
  runny.add("the foreman", Proportion([("water", 1), ("sand", 1)]))

  expect "{refusal_to_join(rescaled_site(), runny)}"
    == "the foreman says water : sand = 1 : 1, but the manual says water : cement = 1 : 2, "
      + "and the bag says cement : sand = 1 : 3, which makes water : sand = 1 : 6"
  expect "{refusal_to_join(runny, rescaled_site())}"
    == "the bag says sand : cement = 3 : 1, but the foreman says sand : water = 1 : 1, "
      + "and the manual says water : cement = 1 : 2, which makes sand : cement = 1 : 2"
}

test "a statement with one term only puts its key in a group of its own" {
  var network = rescaled_site()
  network.add("the bag", Proportion([("lime", 7)]))
  network.add("the bag", Proportion([("sand", 7)]))
  expect "{network.groups()}" == "[sand : cement : gravel = 6 : 2 : 15, lime = 1]"
}
