// Ratios with many named terms, such as cement : sand : gravel = 1 : 3 : 5.

pub module

import ./src/fraction

// An exact amount, such as 3 or 3/2.
pub type Fraction = fraction.Fraction
