// How well some layers explain a survey's arrivals, by tracing rays. This defines the misfit.
import ./planet { Shell, tolerance }
import ./rows { lanes }
import ./survey { Arrival, Survey }
import ./tracing { Sweep }

// The search for rays starts afresh after this many arrivals. That decides a misfit's last bits.
pub const batch_size = 128

// How many arrivals' times are held at once.
const window_size = 64 * batch_size

// Half the sum of the squared residuals, in sigmas. Tracing every ray gives a number that's within
// `error` of this value.
pub data Misfit { value: F64, error: F64 = 0.0 }

// A misfit's error is itself an estimate, and one wrong verdict would change all the later steps.
// So a decision has to hold for errors this many times as large. That goes for a step's verdict,
// the warning and the best sample.
pub const decision_margin = 16.0

// A sketch's true error has come close to its estimate, so a printed digit has to hold for this
// many times as much. Each doubling doubles the number of misfits that are traced again.
pub const digit_margin = 2.0

// The least and the most that the traced misfit could be, if the error is `margin` times as large.
pub inline fn Misfit.least(self, margin: F64 = decision_margin) -> F64 { @value - margin * @error }

pub inline fn Misfit.most(self, margin: F64 = decision_margin) -> F64 { @value + margin * @error }

// Returns none if no planet has such layers.
pub fn evaluate(observed: Survey, depths: [F64]) -> F64? {
  if not observed.planet.has_room_for(depths) { return none }
  trace_all(observed.arrivals, observed.planet.shells(depths), _ => anywhere, () => true)
}

// Traces every ray for layers where the chain has stood.
pub fn trace_sample(observed: Survey, depths: [F64]) -> F64 {
  evaluate(observed, depths) else panic("every sample is a possible planet")
}

pub const anywhere = (0.0, F64.infinity())

// Finds the misfit by tracing a ray to each station. `stretch` gives the distances between which a
// shell may be first. Returns none if `is_wanted` is false between two sets of sweeps.
pub fn trace_all(
  arrivals: [Arrival],
  shells: [Shell],
  stretch: fn(Size) -> (F64, F64),
  is_wanted: fn() -> Bool,
) -> F64? {
  var predicted = List.filled(min(arrivals.size, window_size), 0.0)
  var sweeps = List<Sweep>()
  var squares = 0.0
  var has_begun = false
  for window in arrivals.chunks(window_size) {
    sweeps.clear()
    for shell in 0..shells.size {
      add_sweeps(edit sweeps, window, shells, shell, stretch(shell))
    }

    predicted.fill(F64.infinity())
    for some_sweeps in sweeps.chunks(lanes) {
      if replace(edit has_begun, true) and not is_wanted() { return none }
      tracing.run_sweeps(shells, some_sweeps, window, edit predicted)
    }

    for i, arrival in window {
      residual = (arrival.seconds - predicted[i]) / arrival.sigma
      squares += residual * residual
    }
  }

  squares / 2.0
}

// Adds a sweep for each batch that has stations where the shell may be first.
fn add_sweeps(
  edit sweeps: List<Sweep>,
  arrivals: [Arrival],
  shells: [Shell],
  shell: Size,
  stretch: (F64, F64),
) {
  (above, last) = (shells[..shell], shells[shell])
  flattest = planet.trace_ray(above, last, 0.0)
  steepest = planet.trace_ray(above, last, last.max_dip())
  reached = arrivals.partition_point(
    arrival => not (flattest.distance - tolerance / 2.0 <= arrival.radians)
  )
  needed = max(reached, arrivals.partition_point(arrival => arrival.radians < stretch.0))
  end = arrivals.partition_point(
    arrival => arrival.radians <= steepest.distance + tolerance / 2.0
      and arrival.radians <= stretch.1
  )
  if end <= needed { return }

  // Each ray depends on the one before, so a sweep can't begin partway through a batch's rays.
  for batch in needed - needed % batch_size..end by batch_size {
    sweeps.push(Sweep {
      shell,
      begin: max(batch, reached),
      end: min(batch + batch_size, end),
      flattest,
      max_dip: steepest.dip,
    })
  }
}
