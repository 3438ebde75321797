#!/bin/sh
# Joins long chains out of order in a built program, which is written to tmp/ as in speed.sh.
set -eu

mkdir -p tmp
cat > tmp/long_chains.stet <<'END'
import big { Nat }
import proportions { Fraction, Network, Proportion }
import random

const days = 10_000
const things = 40_000

fn main() {
  [name] = Env.args() else panic("name one case")
  var links = List.filled_by(days, day => daily_link(day, day))
  match name.utf8_lossy() {
    "middle-last" => confirm_daily(Network.of(with_middle_last(links)))
    "shuffled" => {
      var rng = random.new(1)
      rng.shuffle(edit links)
      confirm_daily(Network.of(links))
    }
    "rename" => confirm_daily(spliced(links, 5_000, to: -1))
    "opposite-rename" => confirm_daily(spliced(links, -1, to: 5_000))
    "two-to-three" => {
      links = List.filled_by(things, thing => Proportion([(thing, 2), (thing + 1, 3)]))
      ratio = Network.of(with_middle_last(links)).ratio(0, per: things) else panic("no ratio")
      if ratio.numerator != Nat.from_u64(2).pow(things) { panic("wrong numerator") }
      if ratio.denominator != Nat.from_u64(3).pow(things) { panic("wrong denominator") }
    }
    else => panic("there's no such case")
  }
}

fn next_price(day: Int) -> Int { 99_000 + day * day % 2_003 }

fn daily_link(day: Int, name: Int) -> Proportion<Int> {
  Proportion([(name, 100_000), (day + 1, next_price(day))])
}

fn with_middle_last(take links: List<Proportion<Int>>) -> List<Proportion<Int>> {
  middle = links.remove(links.size / 2)
  links.push(middle)
  links
}

fn spliced(take links: List<Proportion<Int>>, from: Int, to: Int) -> Network<Int> {
  links[5_000] = daily_link(5_000, -1)
  var network = Network.of(links)
  network.rename(from, to)
  network
}

fn confirm_daily(network: Network<Int>) {
  var product = Fraction(1)
  for day in 0..days { product = product.mul(Fraction(100_000, next_price(day))) }
  if network.ratio(0, per: days) != product { panic("wrong ratio") }
}
END

stet build tmp/long_chains.stet -o tmp/long_chains
for name in middle-last shuffled rename opposite-rename two-to-three; do
  timeout 10 tmp/long_chains $name || { echo "$name was wrong, or took over 10 s."; exit 1; }
done
