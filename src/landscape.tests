import random
import ./example
import ./fixtures
import ./reference
import ./survey

test "a landscape predicts how the misfit changes, across kinks and from spot to spot" {
  observed = survey.parse(example.text(each(100, 600), 1))
  var depths: List<F64> = [50.0, 650.0, 1500.0], rng = random.new(1)
  var sketch =
    fixtures.sketch_of(observed.planet.shells(depths), observed.arrivals) else panic("it suits")
  landscape = Landscape.of(edit sketch, observed.planet, depths) else panic("it's in reach")
  depths[1] += 0.5
  var spot = landscape.spot_at(depths), misfit = reference.misfit_of(observed, depths)
  for _ in 0..40 {
    boundary = rng.below(3)
    var moved = copy depths
    moved[boundary] += 0.6 * rng.float() - 0.3
    rise = landscape.try_move(edit spot, depths, boundary, moved[boundary], 0.5)
    moved_misfit = reference.misfit_of(observed, moved)
    expect (rise - (moved_misfit - misfit)).abs() < 0.02
    if rise < 0.5 { (depths, misfit) = (moved, moved_misfit) }
  }

  (boundary, impossible) = each((0, 0.0), (0, 660.0), (1, 40.0), (2, 3390.0))
  expect landscape.try_move(edit spot, depths, boundary, impossible, 1e300) == F64.infinity()
}
