// A plain Metropolis loop for other tests to compare with. It shares only the misfit with the code.
import random
import ./chain { Sample }
import ./fit
import ./survey { Survey }

pub fn samples(observed: Survey, seed: u64, burn_in: Size, steps: Size) -> List<Sample> {
  var depths = copy observed.first_depths, found = List<Sample>()
  var strides = depths.map(depth => depth / 10.0)
  var misfit = misfit_of(observed, depths)
  for index in 0..steps {
    var rng = random.stream(seed, index), moved = copy depths
    at = rng.below(depths.size)
    moved[at] += (2.0 * rng.float() - 1.0) * strides[at]
    moved_misfit = misfit_of(observed, moved)
    is_accepted = rng.float() < (misfit - moved_misfit).exp()
    if is_accepted {
      depths = moved
      misfit = moved_misfit
    }

    if index < burn_in {
      strides[at] *= if is_accepted { 1.05 * 1.05 } else { 1.0 / 1.05 }
    }

    found.push(Sample { index, is_accepted, misfit, depths })
  }

  found
}

pub fn misfit_of(observed: Survey, depths: [F64]) -> F64 {
  fit.evaluate(observed, depths).misfit else F64.infinity()
}

// A survey whose one arrival says nothing, so that many proposals are impossible planets.
pub const blind = "radius 900\nlayer 5 10\nlayer 5 10\ncore 5\narrival 90 250 1"
