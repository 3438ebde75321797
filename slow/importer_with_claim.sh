#!/bin/sh
# Releases a user's program that claims it never panics while it measures in steps. That has the
# package's claims proved afresh, for the user's keys and without the saved proofs in proofs/.
# It takes minutes. Run it from the project's top after changing or pruning a proof.
set -eu

package=$PWD
scratch=$(mktemp -d)
trap 'rm -rf "$scratch"' EXIT

stet new "$scratch/importer" tool empty
cd "$scratch/importer"
stet add "$package" local/proportions

cat > src/main.stet <<'END'
import local/proportions { Fraction, Proportion }

type Metal = copper | tin

fn main() {
  Console.print(report<Text>("sand", "cement"))
  Console.print(report<Metal>(:copper, :tin))
  Console.print(report<Int?>(none, 2))
}

fn report<K: Key + Copy + Owned>(a: K, b: K) -> Text {
  claim never panics except ["deep recursion"]

  mix = Proportion<K>([(a, 1), (b, 3)]) catch _ { return "refused" }
  steps = Map<K, Fraction>.of_pairs([(a, Fraction(1)), (b, Fraction(2))])
  measure = mix.measured(a, Fraction(1), steps) catch _ { return "refused" }
  batch = mix.largest_measured_batch(steps, steps, Fraction(1, 2)) catch _ { return "refused" }
  parts = mix.split(Fraction(5), Fraction(1)) catch _ { return "refused" }
  "{measure.map((_, each) => each.error)} {batch.left_over.values()} {parts.values()}"
}
END

stet release
test "$(out/main | grep -cxF '[0, 1/3] [0, 0] [1, 4]')" = 3
