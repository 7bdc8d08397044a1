import ./example
import ./planet
import ./reference

fn sampled(observed: Survey, steps: Size) -> List<Sample> {
  var chain = Chain(observed, Plan { seed: 1, burn_in: 1000 })
  _ = chain.walk(observed, 1000)
  chain.walk(observed, steps)
}

test "the chain matches a plain Metropolis loop" (seed: u64, burn_in: u8, is_blind: Bool) {
  observed = survey.parse(if is_blind { reference.blind } else { example.text(5, seed) })
  var chain = Chain(observed, Plan { seed, burn_in })
  expect chain.walk(observed, 100) == reference.samples(observed, seed, burn_in, 100)
}

test "the samples have the mean and spread that integrating the posterior gives" {
  observed = survey.parse("radius 1000\nlayer 4 300\ncore 9\narrival 180 250 2\narrival 90 182 3")
  var weight = 0.0, first = 0.0, second = 0.0
  for i in 1..2000 {
    depth = F64(i) / 2.0
    likelihood = (-reference.misfit_of(observed, [depth])).exp()
    weight += likelihood
    first += likelihood * depth
    second += likelihood * depth * depth
  }

  mean = first / weight
  spread = (second / weight - mean * mean).sqrt()
  samples = sampled(observed, 20_000)
  scores = samples.map(sample => (sample.depths[0] - mean) / spread)
  expect (scores.sum() / 20_000.0).abs() < 0.05
  expect (scores.sum(score => score * score) / 20_000.0 - 1.0).abs() < 0.08
  expect 4000 < samples.count(sample => sample.is_accepted) < 10_000
}

test "with no information, all possible planets are equally likely, and no others appear" {
  samples = sampled(survey.parse(reference.blind), 20_000)
  expect samples.all(sample => 0.0 < sample.depths[0] < sample.depths[1] < 900.0)
  for layer in 0..2 {
    mean = samples.sum(sample => planet.thicknesses(sample.depths)[layer]) / 20_000.0
    expect (mean - 300.0).abs() < 20.0
  }
}
