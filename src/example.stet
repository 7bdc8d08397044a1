// Makes up a survey of a planet whose true layers are known.
import random
import ./planet { Planet }

const sigma = 0.5
const made_up = Planet { radius: 3390.0, speeds: [5.5, 7.8, 9.0, 10.5] }
const first_guess = [70.0, 550.0, 900.0]
pub const true_depths = [50.0, 650.0, 1500.0]

// Returns the survey's text, with this many noisy arrivals at evenly spaced distances.
pub fn text(arrivals: Size, seed: u64) -> Text {
  var out =
    "# A made-up planet. Its layers are really {planet.thicknesses(true_depths)} km thick.\n"
  out.add("radius {made_up.radius}\n")
  for i, km in first_guess { out.add("layer {made_up.speeds[i]} {km}\n") }
  out.add("core {made_up.speeds[first_guess.size]}\n")

  degrees = List.filled_by(arrivals, i => 180.0 * (F64(i) + 0.5) / F64(arrivals))
  var seconds = List.filled(arrivals, 0.0), rng = random.new(seed)
  planet.first_arrivals(made_up.shells(true_depths), degrees.map(F64.to_radians), edit seconds)
  for i, exact in seconds {
    out.add(
      "arrival {degrees[i].to_fixed(5)} {(exact + sigma * rng.normal()).to_fixed(3)} {sigma}\n"
    )
  }

  out
}
