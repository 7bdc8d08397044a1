fn fixed(value: F64, error: F64, places: Places) -> Text? {
  var out = List<u8>()
  add_number(edit out, value, value - error, value + error, places)
  if units_of(value - error, value + error, places) is none { none } else { out.into_text() }
}

test fixed {
  12.00304, 0.0, 4 => "12.0030"
  0.99996, 1e-6, 4 => "1.0000"
  0.99996, 2e-5, 4 => none
  1e-9, 0.0, 6     => "0.000000"
  0.03125, 0.0, 4  => none
  1e20, 0.0, 4     => none
}

test "a number that's clear is written as `to_fixed` writes it" (any: F64, units: u32, nudge: i8) {
  near_a_tie = (F64(units) + 0.5) / 1e6 * (1.0 + F64(nudge) * F64.epsilon())
  for value in [any, near_a_tie, F64(units) / 977.0] {
    if fixed(value, 0.0, 6) is some(text) { expect text == value.to_fixed(6) }
  }
}
