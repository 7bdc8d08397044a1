import random
import ./example

test "layers that keep jumping are traced, once sketching them has used up the savings" {
  observed = survey.parse(example.text(3, 1))
  var sketcher = Sketcher(observed)
  sketched = List.filled_by(40, i => {
    shells = observed.planet.shells([50.0, 200.0 + 30.0 * F64(i), 1500.0])
    sketcher.sketch_for(observed, shells) is not none
  })

  expect sketched[0] and not sketched[30..].has(true)
}

test "a sketch outlasts a few layers that it doesn't suit, but not a long run of them" {
  observed = survey.parse(example.text(20, 1))
  var sketcher = Sketcher(observed)
  expect sketcher.sketch_for(observed, observed.planet.shells(observed.first_depths)) is not none

  (misses, is_kept) = each((63, true), (64, false))
  shells = observed.planet.shells(example.true_depths)
  for _ in 0..misses {
    sketcher.budget.savings = 0
    expect sketcher.sketch_for(observed, shells) is none
  }

  expect (sketcher.latest is not none) == is_kept
}

// How long a sketcher takes on layers that keep jumping by up to `km`, as a multiple of the time
// to trace every ray. Each layer is faster than the last by `gain`. This doesn't go by the
// sketcher's own costs, but by a measurement: a sketch's fan takes as long as tracing 200
// arrivals.
fn time_on_jumps(seed: u64, arrivals: Size, gain: F64, km: F64) -> F64 {
  var text = "radius 3390\nlayer 8 300\nlayer {8.0 + gain} 600\nlayer {8.0 + 2.0 * gain} 800\n"
  text.add("core {8.0 + 3.0 * gain}\n")
  for i in 0..arrivals { text.add("arrival {180.0 * F64(i) / F64(arrivals)} 0 0.5\n") }
  observed = survey.parse(text)
  var sketcher = Sketcher(observed), rng = random.new(seed), time = 0
  for _ in 0..600 {
    depths = observed.first_depths.map(depth => depth + km * (2.0 * rng.float() - 1.0))
    shells = observed.planet.shells(depths)

    // A sketch is known by where its first zone ends.
    known = [sketcher.latest?.sketch.stretch(0), sketcher.spare?.sketch.stretch(0)]
    if sketcher.sketch_for(observed, shells) is none {
      time += arrivals
    } else if not known.has(sketcher.latest?.sketch.stretch(0)) {
      time += 200 * (layout.attempt(shells, observed.arrivals).layout?.fans.flatten().size else 0)
    }
  }

  F64(time) / F64(600 * arrivals)
}

test "layers of nearly the same speed take little longer than tracing every ray" {
  expect time_on_jumps(1, 2000, 0.01, 200.0) < 1.3
}

type Arrivals = Int where 1000 <= it <= 4000
type Doublings = Int where 0 <= it <= 7

test "sketching takes little longer than tracing, at any speeds and however far the layers jump" (
  seed: u64,
  arrivals: Arrivals,
  gain: Doublings,
  reach: Doublings,
) {
  expect time_on_jumps(seed, arrivals, 0.01 * F64(1 << gain), 200.0 / F64(1 << reach)) < 1.3
}
