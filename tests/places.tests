import proportions { Contradiction, Network }
import ./notation { mix }
import ./refusals { refusal_to_add, refusal_to_join, refusal_to_rename }
import ./sites { linked_site, unlinked_site }

fn places(found: Contradiction<Text>) -> List<Int> {
  ([found.refused] + found.chain).map(link => link.place)
}

test "two statements with one label are told apart by their places" {
  found =
    refusal_to_join(Network.of([mix("sand=3 cement=1")]), Network.of([mix("sand=4 cement=1")]))
  expect "{found}"
    == "statement 1 (no. 2) says sand : cement = 4 : 1, "
      + "but statement 1 (no. 1) says sand : cement = 3 : 1"
  expect "{found.refused}" == "statement 1 says sand : cement = 4 : 1"
}

test "only the statements that share a label show their places" {
  found = refusal_to_join(
    Network.of([mix("sand=3 cement=1"), mix("lime=1 cement=2")]),
    Network.of([mix("gravel=5 sand=3"), mix("gravel=4 cement=1")]),
  )
  expect "{found}"
    == "statement 2 says gravel : cement = 4 : 1, "
      + "but statement 1 (no. 3) says gravel : sand = 5 : 3, "
      + "and statement 1 (no. 1) says sand : cement = 3 : 1, which makes gravel : cement = 5 : 1"
  expect places(found) == [4, 3, 1]
}

test "a refused statement has the place that it would have taken" {
  foreman = refusal_to_add(linked_site(), "the foreman", mix("gravel=4 cement=1"))
  expect "{foreman}"
    == "the foreman says gravel : cement = 4 : 1, but the quarry says gravel : sand = 5 : 3, "
      + "and the bag says sand : cement = 3 : 1, which makes gravel : cement = 5 : 1"
  expect places(foreman) == [3, 2, 1]

  bag = refusal_to_add(linked_site(), "the bag", mix("sand=4 cement=1"))
  expect "{bag}"
    == "the bag (no. 3) says sand : cement = 4 : 1, but the bag (no. 1) says sand : cement = 3 : 1"
}

test "a rename comes after all the statements" {
  found = refusal_to_rename(linked_site(), "cement", to: "sand")
  expect "{found}"
    == "the rename says cement : sand = 1 : 1, but the bag says cement : sand = 1 : 3"
  expect places(found) == [3, 1]

  var network = linked_site()
  network.add("the rename", mix("lime=1 cement=2"))
  expect "{refusal_to_rename(network, "lime", to: "cement")}"
    == "the rename (no. 4) says lime : cement = 1 : 1, "
      + "but the rename (no. 3) says lime : cement = 1 : 2"
}

test "a network that's joined to itself has each statement twice" {
  twice = linked_site().joined(linked_site())
  expect twice.statements.map(statement => statement.source)
    == ["the bag", "the quarry", "the bag", "the quarry"]
  expect "{twice.groups()}" == "[sand : cement : gravel = 3 : 1 : 5]"
  expect "{refusal_to_add(twice, "the bag", mix("sand=4 cement=1"))}"
    == "the bag (no. 5) says sand : cement = 4 : 1, but the bag (no. 1) says sand : cement = 3 : 1"
}

test "neither a refusal nor a rename takes up a place" {
  var network = unlinked_site()
  expect network.add("the foreman", mix("sand=4 cement=1")) fails Contradiction { .. }
  network.rename("grit", to: "sand")

  found = refusal_to_add(network, "the bag", mix("gravel=4 cement=1"))
  expect places(found) == [3, 2, 1]
  expect "{found}"
    == "the bag (no. 3) says gravel : cement = 4 : 1, "
      + "but the quarry says gravel : sand = 5 : 3, "
      + "and the bag (no. 1) says sand : cement = 3 : 1, which makes gravel : cement = 5 : 1"
}

test "a whole loop may have one label" {
  var network = Network<Text>.new()
  for terms in ["a=1 b=2", "b=1 c=2", "c=1 d=2"] { network.add("the log", mix(terms)) }
  expect "{refusal_to_add(network, "the log", mix("a=1 d=7"))}"
    == "the log (no. 4) says a : d = 1 : 7, but the log (no. 1) says a : b = 1 : 2, "
      + "and the log (no. 2) says b : c = 1 : 2, and the log (no. 3) says c : d = 1 : 2, "
      + "which makes a : d = 1 : 8"
}
