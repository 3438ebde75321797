// Ratios with many named terms, such as cement : sand : gravel = 1 : 3 : 5.

pub module

import ./src/contradiction
import ./src/fraction
import ./src/network
import ./src/proportion
import ./src/rounding
import ./src/statement

// An exact amount, such as 3 or 3/2.
pub type Fraction = fraction.Fraction

// One ratio among named things, in its smallest whole numbers.
pub type Proportion<K: Key + Copy + Owned> = proportion.Proportion<K>
pub type InvalidTerms<K> = proportion.InvalidTerms<K>
pub type MissingTerm<K> = proportion.MissingTerm<K>

// What Proportion.largest_batch returns, and how it fails.
pub type Batch<K: Key + Copy + Owned> = proportion.Batch<K>
pub type NegativeSupply<K> = proportion.NegativeSupply<K>

// Amounts that are rounded to the steps that things come in, and why a step was refused.
pub type Measure<K: Key + Copy + Owned> = proportion.Measure<K>
pub type Measurement = rounding.Measurement
pub type InvalidStep<K> = proportion.InvalidStep<K>

// What Proportion.largest_measured_batch returns, and how else it fails.
pub type MeasuredBatch<K: Key + Copy + Owned> = proportion.MeasuredBatch<K>
pub type InvalidTolerance = proportion.InvalidTolerance

// How Proportion.split fails.
pub type InvalidSplit = proportion.InvalidSplit

// Statements joined through the keys that they share, and why one was refused.
pub type Network<K: Key + Copy + Owned> = network.Network<K>
pub type Statement<K: Key + Copy + Owned> = statement.Statement<K>
pub type Contradiction<K: Key + Copy + Owned> = contradiction.Contradiction<K>
pub type Link<K: Key + Copy + Owned> = contradiction.Link<K>

// How else Network.rename fails.
pub type UnknownKey<K> = network.UnknownKey<K>
