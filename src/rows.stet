// Rows of numbers, which are vectors in a `simd fn`.
pub const lanes = 8
pub type Row = [F64; lanes]
pub const zeros = [0.0; lanes]

pub inline fn row(lane: fn(Int) -> F64) -> Row {
  var made = zeros
  for k in 0..lanes { made[k] = lane(k) }
  made
}

// These are one instruction each, unlike `min` and `max`. If either number is NaN, they return b.
pub inline fn lesser(a: F64, b: F64) -> F64 {
  if a < b { a } else { b }
}

pub inline fn greater(a: F64, b: F64) -> F64 {
  if a > b { a } else { b }
}

pub inline fn total(r: Row) -> F64 {
  ((r[0] + r[4]) + (r[2] + r[6])) + ((r[1] + r[5]) + (r[3] + r[7]))
}

pub inline fn largest(r: Row) -> F64 {
  even = greater(greater(r[0], r[4]), greater(r[2], r[6]))
  greater(even, greater(greater(r[1], r[5]), greater(r[3], r[7])))
}
