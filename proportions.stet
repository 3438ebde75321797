// Ratios with many named terms, such as cement : sand : gravel = 1 : 3 : 5.

pub module
