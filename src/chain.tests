import ./example
import ./fixtures
import ./planet
import ./reference

data Sampled { is_accepted: Bool, depths: List<F64> }

fn sampled(observed: Survey, steps: Size) -> List<Sampled> {
  var chain = Chain(observed, Plan { seed: 1, burn_in: 1000 }), evaluator = Evaluator(observed)
  _ = chain.walk(observed, edit evaluator, 1000)
  List.filled_by(steps, _ => {
    leg = chain.walk(observed, edit evaluator, 1)
    Sampled { is_accepted: not leg.moves.is_empty(), depths: chain.next.depths }
  })
}

test "the chain matches a plain Metropolis loop" (seed: u64, burn_in: u8, is_blind: Bool) {
  observed = survey.parse(if is_blind { fixtures.blind } else { example.text(5, seed) })
  var chain = Chain(observed, Plan { seed, burn_in }), evaluator = Evaluator(observed)
  leg = chain.walk(observed, edit evaluator, 100)
  expected = reference.samples(observed, seed, burn_in, 100)
  expect leg.end == 100 and reference.matches(leg.moves, expected)
  expect chain.next.depths == expected[99].depths
}

test "a step that's in doubt is decided by traced misfits" {
  observed = survey.parse(example.text(5, 1))
  var chain = Chain(observed, Plan { seed: 1, burn_in: 50 }), evaluator = Evaluator(observed)
  expected = reference.samples(observed, 1, 50, 50)
  for sample in expected {
    chain.misfit = Misfit { value: chain.misfit.value + 1e6, error: 1e9 }
    _ = chain.walk(observed, edit evaluator, 1)
    expect chain.next.depths == sample.depths and chain.misfit == Misfit { value: sample.misfit }
  }
}

test "the samples have the mean and spread that integrating the posterior gives" {
  observed = survey.parse("radius 1000\nlayer 4 300\ncore 9\narrival 180 250 2\narrival 90 182 3")
  var weight = 0.0, first = 0.0, second = 0.0
  for i in 1..2000 {
    depth = F64(i) / 2.0
    likelihood = (-reference.misfit_of(observed, [depth])).exp()
    weight += likelihood
    first += likelihood * depth
    second += likelihood * depth * depth
  }

  mean = first / weight
  spread = (second / weight - mean * mean).sqrt()
  samples = sampled(observed, 20_000)
  scores = samples.map(sample => (sample.depths[0] - mean) / spread)
  expect (scores.sum() / 20_000.0).abs() < 0.05
  expect (scores.sum(score => score * score) / 20_000.0 - 1.0).abs() < 0.08
  expect 4000 < samples.count(sample => sample.is_accepted) < 10_000
}

test "with no information, all possible planets are equally likely, and no others appear" {
  samples = sampled(survey.parse(fixtures.blind), 20_000)
  expect samples.all(sample => 0.0 < sample.depths[0] < sample.depths[1] < 900.0)
  for layer in 0..2 {
    mean = samples.sum(sample => planet.thicknesses(sample.depths)[layer]) / 20_000.0
    expect (mean - 300.0).abs() < 20.0
  }
}
