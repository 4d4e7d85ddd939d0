// Rounds floats, to whole numbers or for printing.

pub fn rounded(number: F64) -> Int { truncated(number.round()) }

pub fn truncated(number: F64) -> Int {
  number.to_int() else panic("the options and the grid have limits")
}

// This is to_fixed, but a number that rounds to zero has no sign.
pub fn to_decimal(number: F64, places: Size) -> Text {
  digits = number.abs().to_fixed(places)
  if number < 0.0 and digits != 0.0.to_fixed(places) { "-{digits}" } else { digits }
}
