import random
import ./example
import ./generated
import ./reference
import ./survey

test "an evaluator agrees with the plain misfit, wherever the layers jump to" (seed: u64) {
  observed = generated.any_survey(seed, 400)
  var evaluator = Evaluator(observed), rng = random.new(seed)
  for _ in 0..4 {
    depths = generated.nearby(edit rng, observed)
    shells = observed.planet.shells(depths)
    plain = reference.misfit_of(observed, depths)
    expect evaluator.estimate(observed, shells, () => true) is some(found)
      and (found.value - plain).abs() <= found.error <= max_error
    expect evaluator.exact(observed, shells, () => true) == plain
  }
}

test "leaving out the shells that can't be first changes no bit of the misfit" {
  observed = survey.parse(example.text(1000, 1))
  var evaluator = Evaluator(observed)
  exact = evaluator.exact(observed, observed.planet.shells(example.true_depths), () => true)
  expect exact == reference.misfit_of(observed, example.true_depths)
  expect evaluator.sketch?.rivals(0.2, 0.3) == (1, 1)
    and evaluator.sketch?.rivals(0.0, 1.0) == (0, 2)
}

test "layers that keep jumping are traced, once sketching them has used up the savings" {
  observed = survey.parse(example.text(3, 1))
  var evaluator = Evaluator(observed)
  sketched = List.filled_by(40, i => {
    shells = observed.planet.shells([50.0, 200.0 + 30.0 * F64(i), 1500.0])
    evaluator.estimate(observed, shells, () => true)?.error != 0.0
  })

  expect sketched[0] and not sketched[30..].has(true)
}
