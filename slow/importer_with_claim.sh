#!/bin/sh
# Releases a user's program that claims it never panics while it measures and renames. That has the
# package's claims proved afresh, for the user's keys and without the saved proofs in proofs/.
# It takes minutes. Run it from the project's top after changing or pruning a proof.
set -eu

package=$PWD
scratch=$(mktemp -d)
trap 'rm -rf "$scratch"' EXIT

stet new "$scratch/importer" tool empty
cd "$scratch/importer"
stet add "$package" local/proportions

cat > src/main.stet <<'END'
import local/proportions { Fraction, Network, Proportion }

type Metal = copper | tin | zinc

fn main() {
  Console.print(report<Text>("sand", "cement", "grit"))
  Console.print(report<Metal>(:copper, :tin, :zinc))
  Console.print(report<Int?>(none, 2, 3))
}

fn report<K: Key + Copy + Owned>(a: K, b: K, c: K) -> Text {
  claim never panics except ["deep recursion"]

  mix = Proportion<K>([(a, 1), (b, 3)]) catch _ { return "refused" }
  steps = Map<K, Fraction>.of_pairs([(a, Fraction(1)), (b, Fraction(2))])
  measure = mix.measured(a, Fraction(1), steps) catch _ { return "refused" }
  batch = mix.largest_measured_batch(steps, steps, Fraction(1, 2)) catch _ { return "refused" }
  parts = mix.split(Fraction(5), Fraction(1)) catch _ { return "refused" }
  var network = Network.of([mix]) catch _ { return "refused" }
  network.rename(a, to: c) catch _ { return "refused" }
  if network.ratio(b, per: c) != mix.ratio(b, per: a) { return "wrong" }
  "{measure.map((_, each) => each.error)} {batch.left_over.values()} {parts.values()}"
}
END

stet release
test "$(out/main | grep -cxF '[0, 1/3] [0, 0] [1, 4]')" = 3
