// Runs the timing that its argument names, and panics if that's too slow or wrong. test/timing.sh
// builds it, and runs each.
//
// The timings share one program because `stet prove` proves the package's claims for each program
// in the project, and would leave the laws of Network unproved for one that never builds a Network.

import ./any_order
import ./long_chains { Case }
import ./thirty_things

fn main() {
  [argument] = Env.args() else panic("name one timing")
  name = argument.utf8_lossy()
  match name {
    "thirty_things" => thirty_things.check()
    "any_order" => any_order.check()
    else => long_chains.check(Case.from_name(name) else panic("there's no such timing"))
  }
}
