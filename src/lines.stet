// Writes samples as lines of text, quickly. The spec functions say what the text is.
import ./fit { Misfit, digit_margin }
import ./planet

const misfit_places = 4
const km_places = 6

// The line for the step that has this index. The label says which chain it's from, if any.
pub spec fn line(
  label: [u8],
  index: Int,
  is_accepted: Bool,
  depths: [F64],
  misfit: Misfit,
) -> [u8] {
  label
    + signed_decimal(index + 1)
    + (if is_accepted { " 1 " } else { " 0 " })
    + columns(depths, misfit)
}

spec fn columns(depths: [F64], misfit: Misfit) -> [u8] {
  opaque
  number(misfit.value, lowest(misfit), highest(misfit), 4) + thicknesses(depths, depths.size) + "\n"
}

spec fn lowest(misfit: Misfit) -> F64 { misfit.value - 2.0 * misfit.error }

spec fn highest(misfit: Misfit) -> F64 { misfit.value + 2.0 * misfit.error }

spec fn thicknesses(depths: [F64], layers: Int) -> [u8] {
  if not (0 < layers <= depths.size) { return [] }
  km = if layers == 1 { depths[0] } else { depths[layers - 1] - depths[layers - 2] }
  thicknesses(depths, layers - 1) + " " + number(km, km, km, 6)
}

// The digits that every number from `least` to `most` has, or else what `to_fixed` gives.
spec fn number(value: F64, least: F64, most: F64, places: Places) -> [u8] {
  opaque
  if units_of(least, most, places) is some(units) {
    digits(units, places)
  } else {
    in_full(value, places) else ""
  }
}

spec fn digits(units: Int, places: Places) -> [u8] {
  unit = if places == 4 { 10_000 } else { 1_000_000 }
  signed_decimal(units / unit) + "." + signed_decimal(unit + units % unit)[1..]
}

fn in_full(value: F64, places: Places) -> Text? { value.to_fixed(places) }

// The lines for the steps from `first` up to `end`, of which only the first may be accepted.
pub spec fn repeated(
  label: [u8],
  first: Int,
  end: Int,
  is_accepted: Bool,
  depths: [F64],
  misfit: Misfit,
) -> [u8] {
  decreases max(end - first, 0)

  if end <= first { return [] }
  repeated(label, first, end - 1, is_accepted, depths, misfit)
    + line(label, end - 1, is_accepted and end - 1 == first, depths, misfit)
}

pub inline fn add(
  edit out: List<u8>,
  label: [u8],
  first: Size,
  end: Size,
  is_accepted: Bool,
  depths: [F64],
  misfit: Misfit,
) {
  require first < end

  claim out == old out + repeated(label, first, end, is_accepted, depths, misfit)

  out.extend(label)
  out.extend_number(first + 1, 10)
  out.extend(if is_accepted { " 1 " } else { " 0 " })
  from = out.size
  add_columns(edit out, depths, misfit)
  size = out.size - from
  for index in first + 1..end {
    invariant out == old out + repeated(label, first, index, is_accepted, depths, misfit)
    invariant from + size <= out.size and out[from..from + size] == columns(depths, misfit)

    out.extend(label)
    out.extend_number(index + 1, 10)
    out.extend(" 0 ")
    at = out.size
    out.grow_by(size, 0)
    out.copy_items(from, at, size)
  }
}

inline fn add_columns(edit out: List<u8>, depths: [F64], misfit: Misfit) {
  claim out == old out + columns(depths, misfit)

  (least, most) = (misfit.least(digit_margin), misfit.most(digit_margin))
  add_number(edit out, misfit.value, least, most, misfit_places)
  spec before = out
  for layer in 0..depths.size {
    invariant out == before + thicknesses(depths, layer)

    km = planet.thickness(depths, layer)
    out.push(' ')
    add_number(edit out, km, km, km, km_places)
  }

  out.push('\n')
}

inline fn add_number(edit out: List<u8>, value: F64, least: F64, most: F64, places: Places) {
  claim out == old out + number(value, least, most, places)

  units = units_of(least, most, places) else {
    out.extend(value.to_fixed(places))
    return
  }

  // The fraction is written with a leading 1 that keeps its zeros, and the point replaces that.
  unit = unit_of(places)
  out.extend_number(units / unit, 10)
  point = out.size
  out.extend_number(unit + units % unit, 10)
  out[point] = '.'
}

// Whether a misfit's error could change a digit of its column.
pub spec fn needs_tracing(misfit: Misfit) -> Bool {
  opaque
  misfit.error > 0.0 and units_of(lowest(misfit), highest(misfit), 4) is none
}

pub inline fn is_too_rough(misfit: Misfit) -> Bool {
  claim result == needs_tracing(misfit)

  misfit.error > 0.0
    and units_of(misfit.least(digit_margin), misfit.most(digit_margin), misfit_places) is none
}

type Places = Int where it == 4 or it == 6

inline fn unit_of(places: Places) -> Int {
  if places == 4 { 10_000 } else { 1_000_000 }
}

// The digits that `to_fixed` gives for every number from `least` to `most`, without the point. It's
// none unless it's clear that they all give the same, and that none is negative. Up to 1e15 the
// halves are floats, so rounding a product can't carry it across one.
inline fn units_of(least: F64, most: F64, places: Places) -> Int? {
  claim if result is some(units) {
    scale = if places == 4 { 1e4 } else { 1e6 }
    every exact: F64 {
      if least <= exact <= most { F64(units) - 0.5 < exact * scale < F64(units) + 0.5 }
    }
  }

  unit = if places == 4 { 1e4 } else { 1e6 }
  units = try (most * unit + 0.5).floor().to_int(0, 1_000_000_000_000_000)
  if 0.0 < least and F64(units) - 0.5 < least * unit and most * unit < F64(units) + 0.5 {
    units
  } else {
    none
  }
}
