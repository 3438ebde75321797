import proportions { Contradiction, Fraction, Network, Proportion }
import ./refusals { refusal_to_add }

// Each statement's source is its index.
fn loop_of(accepted: [List<(Text, Int)>], refused: [(Text, Int)]) -> Contradiction<Text> {
  var network = Network<Text>.new()
  for at, terms in accepted { network.add("{at}", Proportion(terms)) }
  refusal_to_add(network, "new", Proportion(refused))
}

fn sources(contradiction: Contradiction<Text>) -> List<Text> {
  contradiction.chain.map(link => link.statement.source)
}

test "two sources may disagree outright" {
  found = loop_of([[("sand", 3), ("cement", 1)]], [("sand", 8), ("cement", 2)])
  expect "{found}" == "new says sand : cement = 4 : 1, but 0 says sand : cement = 3 : 1"
}

test "the chain leads from one disputed key to the other, and leaves out bystanders" {
  found = loop_of(
    [[("b", 1), ("c", 2)], [("b", 1), ("x", 9)], [("d", 5), ("c", 1)], [("a", 3), ("b", 1)]],
    [("a", 1), ("d", 3)],
  )

  expect found.refused.ratio == Fraction(1, 3) and found.implied == Fraction(3, 10)
  expect "{found}"
    == "new says a : d = 1 : 3, but 3 says a : b = 3 : 1, and 0 says b : c = 1 : 2, "
      + "and 2 says c : d = 1 : 5, which makes a : d = 3 : 10"
}

test "a later shortcut is preferred to the way that first linked the keys" {
  found = loop_of(
    [[("a", 1), ("b", 1)], [("b", 1), ("c", 1)], [("c", 1), ("d", 1)], [("a", 1), ("c", 1)]],
    [("a", 1), ("d", 2)],
  )

  expect sources(found) == ["3", "2"]
}

test "a loop has no smaller contradiction inside it" {
  // a disagrees with c by way of b, but statement 1 is enough to contradict the new one.
  found =
    loop_of([[("a", 1), ("b", 1)], [("b", 1), ("c", 1), ("d", 1)]], [("a", 1), ("c", 2), ("d", 3)])

  expect sources(found) == ["1"] and (found.refused.from, found.refused.to) == ("c", "d")
}

test "a difference too small for a float is still a contradiction" {
  most = Int.max_value()
  found = loop_of([[("a", most), ("b", most - 1)]], [("a", most - 1), ("b", most - 2)])
  expect found.implied == Fraction(most, most - 1)
}

data Lot { supplier: Text, number: Int }

test "a loop is found among keys that are records" {
  lots = [1, 2, 3].map(number => Lot { supplier: "Ames", number })
  steps = [Proportion([(lots[0], 1), (lots[1], 2)]), Proportion([(lots[1], 1), (lots[2], 3)])]
  network = Network.of(steps)
  expect network.groups().map(group => group.terms.keys()) == [lots]

  found = refusal_to_add(network, "new", Proportion([(lots[2], 5), (lots[0], 1)]))
  expect found.chain.map(link => link.to) == [lots[1], lots[0]] and found.implied == Fraction(6)
}
