// Each key is tied to half of itself, so 1 is the root, with 2 and 3 below it, and so on.
fn halving(last: Int) -> Tree<Int> {
  var tree = Tree<Int>(1)
  for key in 2..=last { tree.hang(key, Tie { per: key / 2, ratio: Fraction(key) }) }
  tree
}

fn outline(tree: Tree<Int>) -> Text {
  tree.ties
    .map((key, tie) => if tie is some(up) { "{key} = {up.ratio} of {up.per}" } else { "{key}" })
    .join(", ")
}

test "rerooting turns round just the ties between the two roots" {
  expect outline(halving(5).rerooted(4)) == "4, 2 = 1/4 of 4, 1 = 1/2 of 2, 3 = 3 of 1, 5 = 5 of 2"
  expect outline(halving(5).rerooted(1)) == outline(halving(5))
}

test "a grafted tree comes after the keys that were there" {
  var tree = Tree<Int>(9)
  tree.graft(halving(3), Tie { per: 9, ratio: Fraction(7) })
  expect outline(tree) == "9, 1 = 7 of 9, 2 = 2 of 1, 3 = 3 of 1"
}
