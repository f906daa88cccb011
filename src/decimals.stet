// How the tables write their numbers.

// One decimal place, with a sign on anything but zero.
pub fn signed(value: F64) -> Text {
  size = value.abs().to_fixed(1)
  if size == "0.0" { size } else if value < 0.0 { "-{size}" } else { "+{size}" }
}

expect signed(-0.04) == "0.0"
