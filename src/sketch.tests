import random
import ./example
import ./fixtures
import ./generated
import ./reference
import ./survey { Survey }

fn sketch_at(observed: Survey, depths: [F64]) -> Sketch? {
  fixtures.sketch_of(observed.planet.shells(depths), observed.arrivals)
}

test "a sketch's misfit is within its error of the one from tracing every ray" (seed: u64) {
  observed = generated.any_survey(seed, 300)
  var sketch = sketch_at(observed, observed.first_depths) else return
  var rng = random.new(seed)
  for _ in 0..4 {
    depths = generated.nearby(edit rng, observed)
    found = sketch.misfit(observed.planet.shells(depths)) else continue
    expect (found.value - reference.misfit_of(observed, depths)).abs() <= found.error
  }
}

// Errors can't average out here, so this comes nearest to the bound.
test "a sketch's misfit is within its error when one arrival outweighs all the rest" (seed: u64) {
  observed = generated.any_survey(seed, 300)
  var rng = random.new(seed), arrivals = copy observed.arrivals
  arrivals[rng.below(arrivals.size)].sigma /= 1e4
  var sketch =
    fixtures.sketch_of(observed.planet.shells(observed.first_depths), arrivals) else return
  for _ in 0..4 {
    shells = observed.planet.shells(generated.nearby(edit rng, observed))
    found = sketch.misfit(shells) else continue
    traced = fit.trace_all(arrivals, shells, _ => fit.anywhere, () => true)
    expect traced is some(value) and (found.value - value).abs() <= found.error
    expect fit.trace_all(arrivals, shells, shell => sketch.stretch(shell), () => true) == traced
  }
}

// A bound from only a curve's last two terms was too small for these.
test "a sketch's error holds under thick layers that are nearly as fast" {
  observed = generated.any_survey(each(14528, 56086, 59790), 30)
  var sketch = sketch_at(observed, observed.first_depths) else panic("it suits polynomials")
  expect sketch.misfit(observed.planet.shells(observed.first_depths)) is some(found)
    and fit.evaluate(observed, observed.first_depths) is some(traced)
    and (found.value - traced).abs() <= found.error
}

test "a sketch is accurate nearby, and declines layers that move a takeover out of its zone" {
  observed = survey.parse(example.text(each(20, 2000), 1))
  var sketch = sketch_at(observed, example.true_depths) else panic("it suits polynomials")
  expect sketch.misfit(observed.planet.shells([50.2, 651.0, 1499.0])) is some(found)
    and found.error < 5e-6
  expect sketch.misfit(observed.planet.shells(each([50.0, 680.0, 1500.0], [50.0, 650.0, 1450.0])))
    is none
}

// Compares a sketch with tracing at 16 places near these depths. If that narrows its errors, it
// expects them to hold at 16 more, and returns true.
fn narrows(observed: Survey, seed: u64) -> Bool {
  var sketch = sketch_at(observed, observed.first_depths) else return false
  var rng = random.new(seed), has_narrowed = false
  for i in 0..32 {
    depths = observed.first_depths.map(depth => depth * (1.0 + 1e-5 * rng.float()))
    traced = fit.evaluate(observed, depths) else return false
    rough = sketch.misfit(observed.planet.shells(depths)) else return false
    if sketch.narrowed(rough) is some(narrowed) {
      expect i >= 16 and (narrowed.value - traced).abs() <= narrowed.error
      has_narrowed = true
    }

    if i < 16 { sketch.compare(rough, traced) }
  }

  has_narrowed
}

test "a narrowed error still covers the traced misfit" (seed: u64, is_dense: Bool) {
  _ = narrows(
    if is_dense { generated.dense_crust(seed, 2000) } else { generated.any_survey(seed, 300) },
    seed,
  )
}

test "errors are narrowed where they cancel, and not where all the times are late" {
  late = each(0.0, 5.0)
  expect narrows(generated.dense_crust(1, 8000, late), 1) == (late == 0.0)
}

test "one comparison without room to spare restarts the count toward narrowing an error" {
  observed = survey.parse(example.text(20, 1))
  var sketch = sketch_at(observed, example.true_depths) else panic("it suits polynomials")
  rough = Misfit { value: 10.0, error: 1.0 }
  for traced in List.filled(20, 10.015) + [9.984] + List.filled(15, 10.0) {
    sketch.compare(rough, traced)
  }

  expect sketch.narrowed(rough) is none

  sketch.compare(rough, 10.015)
  expect sketch.narrowed(rough) == Misfit { value: 10.0, error: 0.0625 }
}
