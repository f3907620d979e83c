// Ranges that tests draw their inputs from. Each test scales one to the quantity that it needs.

pub type Percent = Int where 0 <= it <= 100

// For a quantity whose ends would be special cases, such as a pressure of 0 or a shock in the exit.
pub type Percentile = Int where 1 <= it <= 99

// A power of ten, for nearly any size that an option accepts.
pub type Exponent = Int where -29 <= it <= 29

// A power of ten to add to 1. Much less than 1e-15 would be lost in the sum.
pub type Excess = Int where -15 <= it <= 29
