// Turns the chain's moves back into samples, and prints and adds up those after the burn-in.
import ./board { Work }
import ./estimate { Estimate }
import ./evaluator { Evaluator }
import ./fit { Misfit }
import ./history { Leg }
import ./planet
import ./report
import ./survey { Survey }

const misfit_places = 4
const km_places = 6

// A sketch's true error has come close to its estimate, so a printed digit has to hold for this
// many times as much. Each doubling doubles the number of misfits that are traced again.
const caution = 2.0

pub type Printer {
  found: Estimate,
  burn_in: Size,
  is_quiet: Bool,
  buffer: List<u8> = [],

  // Where the chain stands after `steps` steps.
  steps: Size = 0,
  depths: List<F64>,
  misfit: Misfit,
}

pub fn Printer.new(depths: [F64], misfit: Misfit, burn_in: Size, is_quiet: Bool) -> Printer {
  Printer { found: Estimate(depths.size), burn_in, is_quiet, depths, misfit }
}

// Returns a line for each sample in the chain's next leg.
pub fn Printer.lines_for(
  edit self,
  observed: Survey,
  edit evaluator: Evaluator,
  leg: Leg,
) -> edit [u8] {
  // This stops the program if a leg is lost or repeated on its way from the chain.
  require leg.begin == @steps

  var out = @buffer.take(), is_accepted = false
  out.clear()
  for move in leg.moves {
    @stay(observed, edit evaluator, is_accepted, move.index, edit out)
    @depths[move.boundary] = move.depth
    @misfit = move.misfit
    is_accepted = true
  }

  @stay(observed, edit evaluator, is_accepted, leg.end, edit out)
  @buffer = out
  @buffer
}

pub fn Printer.summary(self, work: Work) -> Text {
  report.layers(@found) + report.efficiency(@steps, work)
}

// Repeats the layers until `end` steps have been taken. Only the first can be an acceptance.
inline fn Printer.stay(
  edit self,
  observed: Survey,
  edit evaluator: Evaluator,
  is_new: Bool,
  end: Size,
  edit out: List<u8>,
) {
  first = max(@steps, @burn_in)
  is_accepted = is_new and first == @steps
  @steps = end
  if end <= first { return }

  for index in first..end { @found.add(@depths, is_accepted and index == first) }
  if @is_quiet { return }

  out.extend_number(first + 1, 10)
  out.extend(if is_accepted { " 1 " } else { " 0 " })
  columns = out.size
  if not add_if_clear(edit out, @misfit.least(caution), @misfit.most(caution), misfit_places) {
    @sharpen(observed, edit evaluator)
    out.extend(@misfit.value.to_fixed(misfit_places))
  }

  for layer in 0..@depths.size {
    km = planet.thickness(@depths, layer)
    out.push(' ')
    if not add_if_clear(edit out, km, km, km_places) { out.extend(km.to_fixed(km_places)) }
  }

  out.push('\n')
  size = out.size - columns
  for index in first + 1..end {
    out.extend_number(index + 1, 10)
    out.extend(" 0 ")
    at = out.size
    out.grow_by(size, 0)
    out.copy_items(columns, at, size)
  }
}

fn Printer.sharpen(edit self, observed: Survey, edit evaluator: Evaluator) {
  if @misfit.error > 0.0 { @misfit = evaluator.sharp(observed, @depths) }
}

// Adds what `to_fixed` gives for every number from `least` to `most`. Returns false and adds
// nothing unless it's clear that they all give the same, and that none is negative.
inline fn add_if_clear(edit out: List<u8>, least: F64, most: F64, places: Int) -> Bool {
  unit = 10.pow(places)
  nearest = rounded_alike(least, most, F64(unit)) else return false

  // The fraction is written with a leading 1 that keeps its zeros, and the point replaces that.
  units = nearest.to_int() else panic("a number this large is never clear")
  out.extend_number(units / unit, 10)
  point = out.size
  out.extend_number(unit + units % unit, 10)
  out[point] = '.'
  true
}

// The whole number that's nearest to `unit` times each number from `least` to `most`, if there's
// just one. Below 1e15 the halves are floats, so rounding a product can't carry it across one.
inline fn rounded_alike(least: F64, most: F64, unit: F64) -> F64? {
  claim if result is some(nearest) and 1.0 <= unit <= 1e6 {
    every exact: F64 {
      if least <= exact <= most { nearest - 0.5 < exact * unit < nearest + 0.5 }
    }
  }

  nearest = (most * unit + 0.5).floor()
  is_clear = nearest - 0.5 < least * unit and most * unit < nearest + 0.5
  if is_clear and 0.0 < least and nearest < 1e15 { nearest } else { none }
}
