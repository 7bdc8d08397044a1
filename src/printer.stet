// Turns the chain's moves back into samples, and prints and adds up those after the burn-in.
import ./board { Work }
import ./estimate { Estimate }
import ./evaluator { Evaluator }
import ./fit { Misfit }
import ./history { Leg, Sample }
import ./planet
import ./report
import ./survey { Survey }

const misfit_places = 4
const km_places = 6

// A sketch's true error has come close to its estimate, so a printed digit has to hold for this
// many times as much. Each doubling doubles the number of misfits that are traced again.
const caution = 2.0

pub type Printer {
  found: Estimate,
  burn_in: Size,
  is_quiet: Bool,
  buffer: List<u8> = [],

  // Where the chain stands after `steps` steps.
  steps: Size = 0,
  depths: List<F64>,
  misfit: Misfit,
}

// Whether the summary has just the samples that follow the burn-in, each once.
spec fn Printer.has_counted(self, samples: [Sample]) -> Bool {
  @steps < samples.size
    and @found.samples == max(@steps - @burn_in, 0)
    and @found.accepted == acceptances(samples, @burn_in, @steps)
    and every i, depths in @found.added { identical(depths, samples[@burn_in + i + 1].depths) }
}

// How many of the steps from `begin` up to `end` were accepted.
spec fn acceptances(samples: [Sample], begin: Int, end: Int) -> Int {
  if 0 <= begin <= end < samples.size {
    samples[begin + 1..end + 1].count(sample => sample.is_accepted)
  } else {
    0
  }
}

// Whether it has kept up with a chain that had these samples.
pub spec fn Printer.has_followed(self, samples: [Sample]) -> Bool {
  @has_counted(samples) and identical(@depths, samples[@steps].depths)
}

pub fn Printer.new(depths: [F64], misfit: Misfit, burn_in: Size, is_quiet: Bool) -> Printer {
  claim result.has_followed([Sample { is_accepted: false, depths, misfit }])

  Printer { found: Estimate(depths.size), burn_in, is_quiet, depths, misfit }
}

// Returns a line for each sample in the chain's next leg.
pub fn Printer.lines_for(
  edit self,
  observed: Survey,
  edit evaluator: Evaluator,
  leg: Leg,
) -> edit [u8] {
  @print(observed, edit evaluator, leg)
  @buffer
}

// Counts a leg's samples, and leaves their lines in the buffer.
fn Printer.print(edit self, observed: Survey, edit evaluator: Evaluator, leg: Leg) {
  // This stops the program if a leg is lost or repeated on its way from the chain.
  require leg.begin == @steps

  spec is_in_step = leg.is_told() and (old self).has_followed(leg.samples)
  claim @steps == leg.end and @burn_in == old @burn_in
  claim if is_in_step { @has_followed(leg.samples) }

  var out = @buffer.take(), is_accepted = false
  out.clear()
  for done, move in leg.moves {
    invariant @burn_in == old @burn_in and is_accepted == (done > 0)
    invariant @steps == if done == 0 { leg.begin } else { leg.moves[done - 1].index }
    invariant if is_in_step {
      @has_counted(leg.samples)
        and identical(@depths, leg.samples[@steps + Int(is_accepted)].depths)
    }

    proof if is_in_step { leg.stays_before_move(done) }
    @stay(observed, edit evaluator, is_accepted, move.index, edit out, leg.samples)
    @depths[move.boundary] = move.depth
    @misfit = move.misfit
    is_accepted = true
  }

  proof if is_in_step { leg.stays_before_move(leg.moves.size) }
  @stay(observed, edit evaluator, is_accepted, leg.end, edit out, leg.samples)
  @buffer = out
}

pub fn Printer.summary(self, work: Work) -> Text {
  report.layers(@found) + report.efficiency(@steps, work)
}

// Repeats the layers until `end` steps have been taken. Only the first can be an acceptance.
inline fn Printer.stay(
  edit self,
  observed: Survey,
  edit evaluator: Evaluator,
  is_new: Bool,
  end: Size,
  edit out: List<u8>,
  samples: ProofOnly<List<Sample>>,
) {
  spec is_in_step = (old self).has_counted(samples)
    and history.stays(samples, old @steps, end, is_new)
    and identical(old @depths, samples[old @steps + Int(is_new)].depths)
  claim @steps == end and @burn_in == old @burn_in and identical(@depths, old @depths)
  claim if is_in_step { @has_followed(samples) }

  first = max(@steps, @burn_in)
  is_accepted = is_new and first == @steps
  @steps = end
  if end <= first { return }

  for index in first..end {
    invariant if is_in_step {
      @found.samples == index - @burn_in
        and @found.accepted == acceptances(samples, @burn_in, index)
        and every i, depths in @found.added { identical(depths, samples[@burn_in + i + 1].depths) }
    }

    @found.add(@depths, is_accepted and index == first)
  }

  if @is_quiet { return }

  out.extend_number(first + 1, 10)
  out.extend(if is_accepted { " 1 " } else { " 0 " })
  columns = out.size
  if not add_if_clear(edit out, @misfit.least(caution), @misfit.most(caution), misfit_places) {
    @sharpen(observed, edit evaluator)
    out.extend(@misfit.value.to_fixed(misfit_places))
  }

  for layer in 0..@depths.size {
    km = planet.thickness(@depths, layer)
    out.push(' ')
    if not add_if_clear(edit out, km, km, km_places) { out.extend(km.to_fixed(km_places)) }
  }

  out.push('\n')
  size = out.size - columns
  for index in first + 1..end {
    out.extend_number(index + 1, 10)
    out.extend(" 0 ")
    at = out.size
    out.grow_by(size, 0)
    out.copy_items(columns, at, size)
  }
}

fn Printer.sharpen(edit self, observed: Survey, edit evaluator: Evaluator) {
  if @misfit.error > 0.0 { @misfit = evaluator.sharp(observed, @depths) }
}

// Adds what `to_fixed` gives for every number from `least` to `most`. Returns false and adds
// nothing unless it's clear that they all give the same, and that none is negative.
inline fn add_if_clear(edit out: List<u8>, least: F64, most: F64, places: Int) -> Bool {
  unit = 10.pow(places)
  nearest = rounded_alike(least, most, F64(unit)) else return false

  // The fraction is written with a leading 1 that keeps its zeros, and the point replaces that.
  units = nearest.to_int() else panic("a number this large is never clear")
  out.extend_number(units / unit, 10)
  point = out.size
  out.extend_number(unit + units % unit, 10)
  out[point] = '.'
  true
}

// The whole number that's nearest to `unit` times each number from `least` to `most`, if there's
// just one. Below 1e15 the halves are floats, so rounding a product can't carry it across one.
inline fn rounded_alike(least: F64, most: F64, unit: F64) -> F64? {
  claim if result is some(nearest) and 1.0 <= unit <= 1e6 {
    every exact: F64 {
      if least <= exact <= most { nearest - 0.5 < exact * unit < nearest + 0.5 }
    }
  }

  nearest = (most * unit + 0.5).floor()
  is_clear = nearest - 0.5 < least * unit and most * unit < nearest + 0.5
  if is_clear and 0.0 < least and nearest < 1e15 { nearest } else { none }
}

// So the claim on one leg leads to the next, whose list of samples is longer.
pub proof fn Printer.keeps_following(self, earlier: [Sample], later: [Sample]) {
  require @has_followed(earlier), history.extends(later, earlier)
  claim @has_followed(later)
}
