import random
import ./example
import ./generated
import ./layout { Layout }
import ./reference
import ./step { Plan }
import ./survey

test "an evaluator agrees with the plain misfit, wherever the layers jump to" (seed: u64) {
  observed = generated.any_survey(seed, 400)
  var evaluator = Evaluator(observed), rng = random.new(seed)
  for _ in 0..3 {
    // The tuning makes this step's strides from a tenth down to a thousandth of its depths.
    var tried =
      Step.first(Plan { seed: rng.next(), burn_in: 1000 }, generated.nearby(edit rng, observed))
    for _ in 0..rng.below(100 * tried.depths.size) { tried.advance(false) }
    plain = reference.misfit_of(observed, tried.proposal())
    quick = evaluator.try_step(observed, tried, () => true)?.misfit
    exact = evaluator.try_exactly(observed, tried).misfit
    if plain == F64.infinity() {
      expect quick is none and exact is none
    } else {
      expect quick is some(found) and (found.value - plain).abs() <= found.error
      expect exact == Misfit { value: plain }
    }
  }
}

test "leaving out the shells that can't be first changes no bit of the misfit" {
  observed = survey.parse(example.text(1000, 1))
  var evaluator = Evaluator(observed)
  exact = evaluator.sharp(observed, example.true_depths)
  expect exact == Misfit { value: reference.misfit_of(observed, example.true_depths) }
  expect evaluator.sketch?.stretch(1) is some((near, far)) and 0.05 < near and far < 0.9
}

test "layers that keep jumping are traced, once sketching them has used up the savings" {
  observed = survey.parse(example.text(3, 1))
  var evaluator = Evaluator(observed)
  sketched = List.filled_by(40, i => {
    evaluator.shells = observed.planet.shells([50.0, 200.0 + 30.0 * F64(i), 1500.0])
    evaluator.sketched(observed) is not none
  })

  expect sketched[0] and not sketched[30..].has(true)
}

test "a sketch outlasts a few layers that it doesn't suit, but not a long run of them" {
  observed = survey.parse(example.text(20, 1))
  var evaluator = Evaluator(observed)
  expect evaluator.sketched(observed) is not none

  (misses, is_kept) = each((63, true), (64, false))
  evaluator.shells = observed.planet.shells(example.true_depths)
  for _ in 0..misses {
    evaluator.savings = 0
    expect evaluator.sketched(observed) is none
  }

  expect (evaluator.sketch is not none) == is_kept
}

// How long an evaluator takes on layers that keep jumping by up to `km`, as a multiple of the time
// to trace every ray. Each layer is faster than the last by `gain`. This doesn't go by the
// evaluator's own costs, but by a measurement: a sketch's fan takes as long as tracing 200
// arrivals.
fn time_on_jumps(seed: u64, arrivals: Size, gain: F64, km: F64) -> F64 {
  var text = "radius 3390\nlayer 8 300\nlayer {8.0 + gain} 600\nlayer {8.0 + 2.0 * gain} 800\n"
  text.add("core {8.0 + 3.0 * gain}\n")
  for i in 0..arrivals { text.add("arrival {180.0 * F64(i) / F64(arrivals)} 0 0.5\n") }
  observed = survey.parse(text)
  var evaluator = Evaluator(observed), rng = random.new(seed), time = 0
  for _ in 0..600 {
    depths = observed.first_depths.map(depth => depth + km * (2.0 * rng.float() - 1.0))
    evaluator.shells = observed.planet.shells(depths)

    // A sketch is known by where its first zone ends.
    known = [evaluator.sketch?.stretch(0), evaluator.spare?.stretch(0)]
    if evaluator.sketched(observed) is none {
      time += arrivals
    } else if not known.has(evaluator.sketch?.stretch(0)) {
      var tries = 0
      time += 200
        * (Layout.of(evaluator.shells, observed.arrivals, edit tries)?.fans.flatten().size else 0)
    }
  }

  F64(time) / F64(600 * arrivals)
}

test "layers of nearly the same speed take little longer than tracing every ray" {
  expect time_on_jumps(1, 2000, 0.01, 200.0) < 1.3
}

type Arrivals = Int where 1000 <= it <= 4000
type Doublings = Int where 0 <= it <= 7

test "nor do any speeds take much longer, however far the layers jump" (
  seed: u64,
  arrivals: Arrivals,
  gain: Doublings,
  reach: Doublings,
) {
  expect time_on_jumps(seed, arrivals, 0.01 * F64(1 << gain), 200.0 / F64(1 << reach)) < 1.3
}

test "a run that's canceled says so, and stops early" {
  // Two layers of one speed rule out sketches, whose 64 steps would be over before the first look.
  // With few arrivals the cancel is seen between steps, and with many, partway through one.
  observed = survey.parse(example.text(each(100, 2000), 1).replace("layer 9 ", "layer 7.8 "))
  var evaluator = Evaluator(observed)
  run = Run { first: Step.first(Plan { seed: 1, burn_in: 0 }, observed.first_depths), steps: 64 }
  canceled = evaluator.evaluate(observed, run, () => false)
  expect canceled.is_canceled and canceled.trials.size < 64

  whole = evaluator.evaluate(observed, Run { ..run, steps: 2 }, () => true)
  expect not whole.is_canceled and whole.trials.size == 2
}

// The proofs take this on trust, and ask for less: 16 times the error, or twice for a digit.
test "along a chain, every trial is within its error, and every retraced misfit is exact" (
  seed: u64,
  is_printed: Bool,
  finds_best: Bool,
) {
  observed = generated.any_survey(seed, 60)
  var evaluator = Evaluator(observed, Needs(0, is_printed, finds_best))
  var next = Step.first(Plan { seed, burn_in: 100 }, observed.first_depths)
  for sample in reference.samples(observed, seed, 100, 100) {
    traced = reference.misfit_of(observed, next.proposal())
    quick = evaluator.try_step(observed, next, () => true)?.misfit
    expect if quick is some(found) {
      (found.value - traced).abs() <= found.error
    } else {
      traced == F64.infinity()
    }

    next.advance(sample.is_accepted)
    if sample.index % 8 == 7 {
      expect evaluator.settle_doubt(observed, next).start == Misfit { value: sample.misfit }
    }
  }
}
