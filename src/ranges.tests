// Ranges that tests draw their inputs from. Each test scales one to the quantity that it needs.

pub type Percent = Int where 0 <= it <= 100

// For a quantity whose ends would be special cases, such as a pressure of 0 or a shock in the exit.
pub type Percentile = Int where 1 <= it <= 99
