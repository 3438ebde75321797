import proportions { Fraction, Network, UnknownKey }
import ./notation { mix }
import ./refusals { refusal, refusal_to_add, refusal_to_rename }
import ./sites { unlinked_site }

type Unknown = UnknownKey<Text>

fn renamed(take network: Network<Text>, from: Text, to: Text) -> Network<Text> {
  network.rename(from, to)
  network
}

// Statements are compared as they print, since `==` ignores the order of their keys.
fn quotes(network: Network<Text>) -> List<Text> {
  network.statements.map(statement => "{statement.source}: {statement.proportion}")
}

fn expect_same(a: Network<Text>, b: Network<Text>) {
  expect quotes(a) == quotes(b) and "{a.groups()}" == "{b.groups()}"
}

// Returns what the failure prints, and checks that it changed nothing.
fn report_on_rename(before: Network<Text>, from: Text, to: Text) -> Text {
  var network = copy before
  failure = refusal(() => network.rename(from, to))
  expect_same(network, before)
  "{failure}"
}

test "a thing can be renamed to an unused name, and back" {
  network = renamed(unlinked_site(), "cement", to: "lime")
  expect "{network.groups()}" == "[sand : lime = 3 : 1, gravel : grit = 5 : 3]"
  expect network.group_of("cement") is none and network.ratio("cement", per: "sand") is none
  expect_same(renamed(network, "lime", to: "cement"), unlinked_site())
}

test "renaming to a name in another group joins the two" {
  network = renamed(unlinked_site(), "grit", to: "sand")
  expect "{network.groups()}" == "[sand : cement : gravel = 3 : 1 : 5]"
  expect quotes(network) == ["the bag: sand : cement = 3 : 1", "the quarry: gravel : sand = 5 : 3"]
}

test "a later report quotes the new name" {
  network = renamed(unlinked_site(), "grit", to: "sand")
  expect "{refusal_to_add(network, "the foreman", mix("gravel=4 cement=1"))}"
    == "the foreman says gravel : cement = 4 : 1, but the quarry says gravel : sand = 5 : 3, "
      + "and the bag says sand : cement = 3 : 1, which makes gravel : cement = 5 : 1"
}

test "the old name may be used for something else" {
  var network = renamed(unlinked_site(), "grit", to: "sand")
  network.add("the depot", mix("grit=2 salt=1"))
  expect "{network.groups()}" == "[sand : cement : gravel = 3 : 1 : 5, grit : salt = 2 : 1]"
  expect network.ratio("grit", per: "sand") is none
}

test "groups and keys are in the order of first mention, as the statements now read" {
  network = Network.of([mix("a=1 b=2"), mix("x=1 y=7"), mix("d=4 c=3")])
  expect "{renamed(network, "b", to: "c").groups()}" == "[a : c : d = 3 : 6 : 8, x : y = 1 : 7]"
}

test "a thing that no statement mentions can't be renamed" {
  to = each<Text>("sand", "chalk", "lime")
  expect report_on_rename(unlinked_site(), "chalk", to) == "no statement mentions chalk"
  expect report_on_rename(Network(), "chalk", to) == "no statement mentions chalk"
}

test "renaming a thing to its own name changes nothing" {
  expect_same(renamed(unlinked_site(), "sand", to: "sand"), unlinked_site())
}

test "two things that a statement gives different terms can't become one" {
  expect report_on_rename(unlinked_site(), "cement", to: "sand")
    == "the rename says cement : sand = 1 : 1, but the bag says cement : sand = 1 : 3"
}

test "nor can two that a chain puts in another ratio than 1 : 1" {
  var network = unlinked_site()
  network.add("the foreman", mix("gravel=4 cement=1"))
  expect report_on_rename(network, "grit", to: "sand")
    == "the rename says grit : sand = 1 : 1, but the quarry says grit : gravel = 3 : 5, "
      + "and the foreman says gravel : cement = 4 : 1, and the bag says cement : sand = 1 : 3, "
      + "which makes grit : sand = 4 : 5"
}

test "two things that a chain puts at 1 : 1 can become one" {
  var network = unlinked_site()
  network.add("the foreman", mix("gravel=5 cement=1"))
  network.rename("grit", to: "sand")
  expect "{network.groups()}" == "[sand : cement : gravel = 3 : 1 : 5]"
  expect network.statements.size == 3
}

test "a statement that gives both names the same term keeps it once, at the earlier place" {
  network = Network.of([mix("a=2 b=3 c=2"), mix("c=1 a=1")])
  expect quotes(renamed(network, "a", to: "c"))
    == ["statement 1: c : b = 2 : 3", "statement 2: c = 1"]
  expect quotes(renamed(network, "c", to: "a"))
    == ["statement 1: a : b = 2 : 3", "statement 2: a = 1"]
}

test "a merge doesn't add the terms, and renaming back doesn't undo it" {
  network = Network.of([mix("sand=1 grit=1 cement=1")])
  merged = renamed(network, "grit", to: "sand")
  expect quotes(merged) == ["statement 1: sand : cement = 1 : 1"]
  expect quotes(renamed(merged, "sand", to: "grit")) == ["statement 1: grit : cement = 1 : 1"]
}

test "a name is in use if it has a ratio to itself" {
  expect unlinked_site().ratio("sand", per: "sand") == Fraction(1)
  expect unlinked_site().ratio("lime", per: "lime") is none
}

test "a caller can tell the two failures apart" {
  expect renamed(unlinked_site(), "chalk", to: "sand") fails Unknown { key: "chalk" }
  expect refusal_to_rename(unlinked_site(), "sand", to: "cement").implied == Fraction(3)
}
