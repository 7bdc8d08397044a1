import random
import ./example
import ./fixtures
import ./generated
import ./reference
import ./step { Plan }
import ./survey

test "an evaluator agrees with the plain misfit, wherever the layers jump to" (seed: u64) {
  observed = generated.any_survey(seed, 400)
  var evaluator = Evaluator(observed), rng = random.new(seed)
  for _ in 0..3 {
    // The tuning makes this step's strides from a tenth down to a thousandth of its depths.
    var tried =
      Step.first(Plan { seed: rng.next(), burn_in: 1000 }, generated.nearby(edit rng, observed))
    for _ in 0..rng.below(100 * tried.depths.size) { tried.advance(false) }
    plain = reference.misfit_of(observed, tried.proposal())
    quick = evaluator.try_step(observed, tried, () => true)?.misfit
    traced = evaluator.try_by_tracing(observed, tried).misfit
    if plain == F64.infinity() {
      expect quick is none and traced is none
    } else {
      expect quick is some(found) and (found.value - plain).abs() <= found.error
      expect traced == Misfit { value: plain }
    }
  }
}

test "leaving out the shells that can't be first changes no bit of the misfit" {
  observed = survey.parse(example.text(1000, 1))
  var evaluator = Evaluator(observed)
  traced = evaluator.traced_misfit(observed, example.true_depths)
  expect traced == Misfit { value: reference.misfit_of(observed, example.true_depths) }

  guide = evaluator.sketcher.sketch_for(observed, observed.planet.shells(example.true_depths))
  expect guide?.sketch.stretch(1) is some((near, far)) and 0.05 < near and far < 0.9
}

test "a run that's canceled says so, and stops early" {
  // With sketches, the 64 steps would be over before the first look.
  // With few arrivals the cancel is seen between steps, and with many, partway through one.
  observed = survey.parse(fixtures.unsketchable(each(100, 2000), 1))
  var evaluator = Evaluator(observed)
  run = Run { first: Step.first(Plan { seed: 1, burn_in: 0 }, observed.first_depths), steps: 64 }
  canceled = evaluator.evaluate(observed, run, () => false)
  expect canceled.is_canceled and canceled.trials.size < 64

  whole = evaluator.evaluate(observed, Run { ..run, steps: 2 }, () => true)
  expect not whole.is_canceled and whole.trials.size == 2
}

// The proofs take this on trust, and ask for less: 16 times the error, or twice for a digit.
test "along a chain, every trial is within its error, and a doubt gets the traced misfit" (
  seed: u64,
  is_quiet: Bool,
  finds_best: Bool,
) {
  observed = generated.any_survey(seed, 60)
  var evaluator = Evaluator(observed, Options { is_quiet, finds_best })
  var next = Step.first(Plan { seed, burn_in: 100 }, observed.first_depths)
  for sample in reference.samples(observed, seed, 100, 100) {
    traced = reference.misfit_of(observed, next.proposal())
    quick = evaluator.try_step(observed, next, () => true)?.misfit
    expect if quick is some(found) {
      (found.value - traced).abs() <= found.error
    } else {
      traced == F64.infinity()
    }

    next.advance(sample.is_accepted)
    if sample.index % 8 == 7 {
      expect evaluator.settle_doubt(observed, next).start == Misfit { value: sample.misfit }
    }
  }
}
