// Joins long chains out of order, and checks the ratio between their ends. Some of these once took
// minutes, so test/timing.sh stops each after ten seconds.

import big { Nat }
import proportions { Fraction, Network }
import ./chains { Chain, arranged, chain_of, cut_at, spare_key, spliced }

const days = 10_000
const middle_day = days / 2
const things = 40_000

pub type Case = middle_last | shuffled | rename | opposite_rename | two_to_three

pub fn check(case: Case) {
  match case {
    :middle_last => confirm_daily(Network.of(arranged(daily_prices(), :middle_last)))
    :shuffled => confirm_daily(Network.of(arranged(daily_prices(), :shuffled)))
    :rename => confirm_daily(spliced(cut_at(daily_prices(), middle_day), middle_day, to: spare_key))
    :opposite_rename =>
      confirm_daily(spliced(cut_at(daily_prices(), middle_day), spare_key, to: middle_day))
    :two_to_three => {
      chain = arranged(chain_of(things, _ => Fraction(2, 3)), :middle_last)
      ratio = Network.of(chain).ratio(0, per: things) else panic("no ratio")
      if ratio.numerator != Nat.from_u64(2).pow(things) { panic("wrong numerator") }
      if ratio.denominator != Nat.from_u64(3).pow(things) { panic("wrong denominator") }
    }
  }
}

// Each day's price is within about 1% of the next day's.
fn daily_ratio(day: Int) -> Fraction { Fraction(100_000, 99_000 + day * day % 2_003) }

fn daily_prices() -> Chain { chain_of(days, daily_ratio) }

fn confirm_daily(network: Network<Int>) {
  var product = Fraction(1)
  for day in 0..days { product = product.mul(daily_ratio(day)) }
  if network.ratio(0, per: days) != product { panic("wrong ratio") }
}
