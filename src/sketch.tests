import random
import ./example
import ./generated
import ./reference
import ./survey { Survey }

fn sketch_of(observed: Survey, depths: [F64]) -> Sketch? {
  Sketch.of(observed.planet.shells(depths), observed.arrivals)
}

test "a sketch's misfit is within its error of the one from tracing every ray" (seed: u64) {
  observed = generated.any_survey(seed, 300)
  var sketch = sketch_of(observed, observed.first_depths) else return
  var rng = random.new(seed)
  for _ in 0..4 {
    depths = generated.nearby(edit rng, observed)
    found = sketch.misfit(observed.planet.shells(depths)) else continue
    expect (found.value - reference.misfit_of(observed, depths)).abs() <= found.error
  }
}

// Errors can't average out then, so this comes nearest to the bound.
test "so it is when one arrival outweighs all the rest" (seed: u64) {
  observed = generated.any_survey(seed, 300)
  var rng = random.new(seed), arrivals = copy observed.arrivals
  arrivals[rng.below(arrivals.size)].sigma /= 1e4
  var sketch = Sketch.of(observed.planet.shells(observed.first_depths), arrivals) else return
  for _ in 0..4 {
    shells = observed.planet.shells(generated.nearby(edit rng, observed))
    found = sketch.misfit(shells) else continue
    traced = fit.trace_all(arrivals, shells, _ => fit.anywhere, () => true)
    expect traced is some(exact) and (found.value - exact).abs() <= found.error
    expect fit.trace_all(arrivals, shells, shell => sketch.stretch(shell), () => true) == traced
  }
}

// A bound from only a curve's last two terms was too small for these.
test "the bound holds under thick layers that are nearly as fast" {
  observed = generated.any_survey(each(14528, 56086, 59790), 30)
  var sketch = sketch_of(observed, observed.first_depths) else panic("it suits polynomials")
  expect sketch.misfit(observed.planet.shells(observed.first_depths)) is some(found)
    and fit.evaluate(observed, observed.first_depths) is some(traced)
    and (found.value - traced).abs() <= found.error
}

test "a sketch is accurate nearby, and declines layers that move a takeover out of its zone" {
  observed = survey.parse(example.text(each(20, 2000), 1))
  var sketch = sketch_of(observed, example.true_depths) else panic("it suits polynomials")
  expect sketch.misfit(observed.planet.shells([50.2, 651.0, 1499.0])) is some(found)
    and found.error < 5e-6
  expect sketch.misfit(observed.planet.shells(each([50.0, 680.0, 1500.0], [50.0, 650.0, 1450.0])))
    is none
}
