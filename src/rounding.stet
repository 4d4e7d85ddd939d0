// Turns floats into whole numbers.

pub fn rounded(number: F64) -> Int { truncated(number.round()) }

pub fn truncated(number: F64) -> Int {
  number.to_int() else panic("the options and the grid have limits")
}
