// A plain Metropolis loop for other tests to compare with. It shares only the tracing of rays with
// the code.
import random
import ./history { Move }
import ./planet { Shell }
import ./survey { Survey }

// Where the chain stands after a step.
pub data Sample { index: Size, is_accepted: Bool, misfit: F64, depths: List<F64> }

pub fn samples(observed: Survey, seed: u64, burn_in: Size, steps: Size) -> List<Sample> {
  var depths = copy observed.first_depths, found = List<Sample>()
  var strides = depths.map(depth => depth / 10.0)
  var misfit = misfit_of(observed, depths)
  for index in 0..steps {
    var rng = random.stream(seed, index), moved = copy depths
    at = rng.below(depths.size)
    moved[at] += (2.0 * rng.float() - 1.0) * strides[at]
    moved_misfit = misfit_of(observed, moved)
    is_accepted = rng.float() < (misfit - moved_misfit).exp()
    if is_accepted {
      depths = moved
      misfit = moved_misfit
    }

    if index < burn_in {
      strides[at] *= if is_accepted { 1.05 * 1.05 } else { 1.0 / 1.05 }
    }

    found.push(Sample { index, is_accepted, misfit, depths })
  }

  found
}

pub fn lines(all: [Sample]) -> Text {
  var out = ""
  for sample in all {
    out.add("{sample.index + 1} {Int(sample.is_accepted)} {sample.misfit.to_fixed(4)}")
    for km in planet.thicknesses(sample.depths) { out.add(" {km.to_fixed(6)}") }
    out.push('\n')
  }

  out
}

// The summary's line for the first of the samples that have the lowest misfit.
pub fn best_line(all: [Sample], chain: Str = "") -> Text {
  best = all.sorted_by(sample => (sample.misfit, sample.index))[0]
  var out = "# best: {chain}step {best.index + 1}, misfit {best.misfit.to_fixed(4)}, layers"
  for km in planet.thicknesses(best.depths) { out.add(" {km.to_fixed(6)}") }
  out + " km\n"
}

pub fn limit(observed: Survey) -> F64 {
  arrivals = F64(observed.arrivals.size)
  arrivals / 2.0 + 5.0 * (arrivals / 2.0).sqrt()
}

// The summary's warning, if any, given the first sample after the burn-in.
pub fn warning_for(observed: Survey, first: Sample) -> Text {
  if first.misfit <= limit(observed) { return "" }
  warning(first.misfit.to_fixed(4), limit(observed).to_fixed(4))
}

pub fn warning(misfit: Str, limit: Str) -> Text {
  "# warning: the first sample's misfit is {misfit}, over the limit of {limit}. "
    + "The chain may not have settled, or the sigmas may be too small.\n"
}

pub const disagreement = "# warning: an R-hat is over 1.05 or unknown, "
  + "so the spreads can't be trusted yet. Take more samples.\n"

// Whether these are just the accepted steps among the samples, with their misfits to within the
// errors given.
pub fn matches(moves: [Move], expected: [Sample]) -> Bool {
  accepted = expected.filter(sample => sample.is_accepted)
  if moves.size != accepted.size { return false }
  for i, move in moves {
    sample = accepted[i]
    if move.index != sample.index or move.depth != sample.depths[move.boundary] { return false }
    if not ((move.misfit.value - sample.misfit).abs() <= move.misfit.error) { return false }
  }

  true
}

// Traces rays in every shell to every station, starting afresh after each 128 stations.
pub fn misfit_of(observed: Survey, depths: [F64]) -> F64 {
  radius = observed.planet.radius
  if planet.thicknesses(depths).any(km => km <= 0.0) or depths.any(depth => depth >= radius) {
    return F64.infinity()
  }

  radii = [radius] + depths.map(depth => radius - depth) + [0.0]
  speeds = observed.planet.speeds
  shells = List.filled_by(speeds.size, i => Shell {
    top: radii[i] / speeds[i],
    bottom: radii[i + 1] / speeds[i],
  })

  var squares = 0.0
  for batch in observed.arrivals.chunks(128) {
    var predicted = List.filled(batch.size, 0.0)
    planet.first_arrivals(shells, batch.map(arrival => arrival.radians), edit predicted)
    for i, arrival in batch {
      residual = (arrival.seconds - predicted[i]) / arrival.sigma
      squares += residual * residual
    }
  }

  squares / 2.0
}
