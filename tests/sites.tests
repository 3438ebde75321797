// Building sites, for the tests of networks. At each, the bag says sand : cement = 3 : 1, and then
// the quarry says something about gravel.

import proportions { Network }
import ./notation { mix }

// Both sources give sand a term of 3.
pub fn linked_site() -> Network<Text> { site_with(quarry: "gravel=5 sand=3") }

// The sources give sand different terms, so joining them has to rescale one.
pub fn rescaled_site() -> Network<Text> { site_with(quarry: "gravel=5 sand=2") }

// The quarry calls its sand grit, so nothing links the two statements.
pub fn unlinked_site() -> Network<Text> { site_with(quarry: "gravel=5 grit=3") }

fn site_with(quarry: Str) -> Network<Text> {
  var network = Network<Text>.new()
  network.add("the bag", mix("sand=3 cement=1"))
  network.add("the quarry", mix(quarry))
  network
}
