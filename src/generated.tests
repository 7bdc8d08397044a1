// Makes up surveys of all kinds, from the ordinary to the edges of what's allowed.
import random
import ./planet { Planet }
import ./survey { Survey }

// A number from low to high, with each order of magnitude as likely.
fn any_scale(edit rng: random.Rng, low: F64, high: F64) -> F64 {
  low * (high / low).pow(rng.float())
}

// The first guess is near the layers that the times come from.
pub fn any_survey(seed: u64, max_arrivals: Size) -> Survey {
  var rng = random.new(seed)
  radius = if rng.chance(0.7) {
    any_scale(edit rng, 500.0, 7000.0)
  } else {
    any_scale(edit rng, 1e-2, 1e8)
  }

  var speeds: List<F64> = [any_scale(edit rng, 0.5, 10.0)], depths = List<F64>()
  var text = "radius {radius}\n"
  for i in 0..1 + rng.below(6) {
    top = depths.last() else 0.0
    km = (radius - top) * any_scale(edit rng, if rng.chance(0.8) { 0.02 } else { 1e-5 }, 0.9)
    depths.push(top + km)
    text.add("layer {speeds[i]} {km * (1.0 + 1e-3 * rng.normal())}\n")
    gain = if rng.chance(0.8) {
      any_scale(edit rng, 0.03, 0.5)
    } else {
      any_scale(edit rng, 3e-4, 20.0)
    }

    speeds.push(speeds[i] * (1.0 + if rng.chance(0.02) { 0.0 } else { gain }))
  }

  text.add("core {speeds[depths.size]}\n")

  // Stations are spread out, bunched, in the same places, or at the ends of the range.
  span = if rng.chance(0.5) { 180.0 } else { any_scale(edit rng, 1e-2, 180.0) }
  offset = (180.0 - span) * [0.0, 1.0, rng.float()][rng.below(3)]
  grid = if rng.chance(0.2) { 20 } else { 1 << 40 }
  count = any_scale(edit rng, 1.0, F64(max_arrivals)).round().to_int() else 1
  degrees =
    List.filled_by(count, _ => min(offset + span * F64(rng.below(grid + 1)) / F64(grid), 180.0))
  var seconds = List.filled(count, 0.0)
  planet.first_arrivals(
    Planet { radius, speeds }.shells(depths),
    degrees.map(F64.to_radians),
    edit seconds,
  )

  // The times may all be early or late, so that errors in them don't cancel.
  typical = radius / speeds[0] * any_scale(edit rng, 1e-5, 1e-2)
  bias = if rng.chance(0.3) { 5.0 * rng.normal() } else { 0.0 }
  for i, exact in seconds {
    sigma = typical * any_scale(edit rng, 0.3, 3.0)
    text.add("arrival {degrees[i]} {exact + sigma * (bias + rng.normal())} {sigma}\n")
  }

  survey.parse(text)
}

// A crust of 35 km, with stations packed so closely that many share a ray. `late` is added to every
// time, in sigmas.
pub fn dense_crust(seed: u64, arrivals: Size, late: F64 = 0.0) -> Survey {
  var rng = random.new(seed), text = "radius 6371\nlayer 6 35\ncore 8\n"
  degrees = List.filled_by(arrivals, _ => 5.0 + F64(rng.below(5 * arrivals)) / 1e4).sorted()
  var seconds = List.filled(arrivals, 0.0)
  shells = Planet { radius: 6371.0, speeds: [6.0, 8.0] }.shells([35.0])
  planet.first_arrivals(shells, degrees.map(F64.to_radians), edit seconds)
  for i, exact in seconds {
    text.add("arrival {degrees[i]} {exact + 0.3 * (late + rng.normal())} 0.3\n")
  }

  survey.parse(text)
}

// Moves each boundary by up to a few hundredths of the radius, and often by far less.
pub fn nearby(edit rng: random.Rng, observed: Survey) -> List<F64> {
  reach = observed.planet.radius * any_scale(edit rng, 1e-6, 3e-2)
  moved = observed.first_depths.map(depth => depth + reach * (2.0 * rng.float() - 1.0))
  if observed.planet.has_room_for(moved) { moved } else { observed.first_depths }
}
