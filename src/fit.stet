// An evaluation: how well some layers explain a survey's arrivals. This is the chain's slow part.
import ./planet { Shell }
import ./survey { Arrival, Survey }

// How many arrivals are traced between looks for a cancel. That takes around ten microseconds.
pub const batch_size = 128

// Half the sum of the squared residuals, in sigmas. Tracing every ray gives a number that's within
// `error` of this value.
pub data Misfit { value: F64, error: F64 = 0.0 }

// Only this module can make a Fit, so a misfit can't be parted from the depths that it belongs to.
pub type Fit {
  pub readonly depths: List<F64>,

  // Half the sum of the squared residuals, in sigmas, or none if no planet has such layers.
  pub readonly misfit: F64?,
}

pub fn evaluate(observed: Survey, depths: [F64]) -> Fit {
  evaluate_while(observed, depths, () => true) else panic("nothing cancels this evaluation")
}

// Returns none as soon as `is_wanted` is false.
pub fn evaluate_while(observed: Survey, take depths: List<F64>, is_wanted: fn() -> Bool) -> Fit? {
  if not observed.planet.has_room_for(depths) { return Fit { depths, misfit: none } }

  shells = observed.planet.shells(depths)
  Fit {
    depths,
    misfit: try trace_all(observed.arrivals, shells, (_, _) => (0, depths.size), is_wanted),
  }
}

// Finds the misfit by tracing a ray to each station. `rivals` gives the shallowest and the deepest
// shell that may be first between two distances. Returns none as soon as `is_wanted` is false.
pub fn trace_all(
  arrivals: [Arrival],
  shells: [Shell],
  rivals: fn(F64, F64) -> (Size, Size),
  is_wanted: fn() -> Bool,
) -> F64? {
  var distances = [0.0; batch_size], predicted = [0.0; batch_size], squares = 0.0
  for batch in arrivals.chunks(batch_size) {
    if not is_wanted() { return none }
    for i, arrival in batch { distances[i] = arrival.radians }
    (shallowest, deepest) = rivals(distances[0], distances[batch.size - 1])
    planet.first_arrivals(
      shells[..=deepest],
      distances[..batch.size],
      edit predicted[..batch.size],
      shallowest,
    )
    for i, arrival in batch {
      residual = (arrival.seconds - predicted[i]) / arrival.sigma
      squares += residual * residual
    }
  }

  squares / 2.0
}
