import ./example
import ./generated
import ./reference

// Straight through the center takes 2 * (100 / 4 + 900 / 9) = 250 s.
const antipode = "radius 1000\nlayer 4 100\ncore 9\narrival 180 253 1\narrival 180 242 2"

test "the misfit is half the sum of squares" {
  expect evaluate(survey.parse(antipode), [100.0]) is some(misfit) and (misfit - 12.5).abs() < 1e-9
}

test "impossible layers have no misfit" {
  expect evaluate(survey.parse(antipode), [each(-1.0, 0.0, 1000.0)]) is none
}

test "every arrival counts once, however the batches fall" {
  count = each(1, 127, 128, 129, 300)
  observed = survey.parse("radius 1000\nlayer 4 100\ncore 9" + "\narrival 180 252 1".repeat(count))
  expect evaluate(observed, [100.0]) is some(misfit) and (misfit - 2.0 * F64(count)).abs() < 1e-6
}

test "a canceled evaluation stops at its next batches" {
  observed = survey.parse(example.text(2000, 1))
  var looks = 0
  misfit = trace_all(
    observed.arrivals,
    observed.planet.shells(observed.first_depths),
    _ => anywhere,
    () => {
      looks += 1
      looks < 3
    },
  )

  expect misfit is none and looks == 3
}

test "tracing in lanes gives the plain misfit, to the last bit" (seed: u64) {
  observed = generated.any_survey(seed, 400)
  expect evaluate(observed, observed.first_depths)
    == reference.misfit_of(observed, observed.first_depths)
}

test "tracing in lanes gives the plain misfit over several windows" {
  observed = survey.parse(example.text(window_size + 130, 1))
  expect evaluate(observed, observed.first_depths)
    == reference.misfit_of(observed, observed.first_depths)
}

test "the misfit is finite at the ends of a survey's ranges" {
  layers = each(
    "radius 1e9\nlayer 1e-9 1e-9\ncore 1e9",
    "radius 1e9\nlayer 1e-9 999999999.9999999\ncore 1e9",
    "radius 1e9\nlayer 1e-9 999999999.9999999\ncore 1e-9",
    "radius 1e9\nlayer 1 1e-9\nlayer 1 1e-7\nlayer 1.0000000000000002 1\ncore 1.0000000000000004",
    "radius 2e-9\nlayer 1e9 1e-9\ncore 1e9",
  )
  arrivals = ["0", "1e-300", "1e-4", "1", "90", "179.9999", "180"].map(
    degrees => "\narrival {degrees} -1e9 1e-9"
  )
  observed = survey.parse(layers + arrivals.join(""))
  expect evaluate(observed, observed.first_depths) is some(misfit)
    and misfit.is_finite()
    and misfit == reference.misfit_of(observed, observed.first_depths)
}
