// How figures are written for people.

// Writes tenths of a percent as a number, such as "45" or "61.3".
pub fn decimal(tenths: Size) -> Text {
  if tenths % 10 == 0 { "{tenths / 10}" } else { "{tenths / 10}.{tenths % 10}" }
}
