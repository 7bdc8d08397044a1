// A chain with a sample for each of `kms`, whose layers are all that thick.
fn outcome(first_misfit: F64, kms: [F64], layers: Size) -> Outcome {
  samples = kms.map(km => List.filled_by(layers, i => km * F64(i + 1)))
  var found = Estimate(layers), column = Series()
  for depths in samples {
    found.add(depths, true)
    column.add(depths[0], 1)
  }

  Outcome {
    number: 1,
    seed: 0,
    first_depths: samples[0],
    first_misfit,
    found,
    series: List.filled(layers, column),
  }
}

test "a chain that's just at the margin is kept, and one that's a hair over isn't" {
  (layers, margin) = each((2, 6.0), (8, 14.0))
  at_margin = 100.0 + margin
  over = F64.from_bits(at_margin.bits() + 1)
  chains: List<Outcome> = [
    outcome(over, [900.0], layers),
    outcome(at_margin, [1.0], layers),
    outcome(100.0, [3.0], layers),
  ]
  found = Pool(chains, layers).found
  expect found.samples == 2 and found.accepted == 2
  expect found.layers[0].mean == 2.0 and found.spread(0) == 1.0
}

test "chains that are all stuck alike are all kept" {
  expect Pool(List.filled(3, outcome(1e30, [5.0], 1)), 1).found.samples == 3
}

test "the range runs from the k-th smallest to the k-th largest, of the kept chains alone" {
  (half, k) = each((1, 1), (20, 1), (21, 2), (40, 2), (41, 3))
  odd = List.filled_by(half, i => F64(2 * i + 1))
  even = odd.reversed().map(km => km + 1.0)
  stuck = List.filled_by(half, i => if i % 2 == 0 { 900.0 } else { 0.1 })
  pooled = Pool([outcome(1.0, odd, 1), outcome(99.0, stuck, 1), outcome(2.0, even, 1)], 1)
  expect pooled.range(0) == (F64(k), F64(2 * half + 1 - k))
}

test "the best sample is a kept chain's, and of equal misfits the lowest chain's" {
  // Each has its first misfit, and then its best sample's step and misfit.
  var chains = List<Outcome>()
  for i, (first, step, misfit) in [(99.0, 2, 0.1), (1.0, 1, 1.0), (3.0, 9, 0.5), (2.0, 3, 0.5)] {
    found = Best { step, depths: [5.0], misfit }
    chains.push(Outcome { ..outcome(first, [5.0], 1), number: i + 1, best: found })
  }

  expect Pool(chains, 1).best_sample() == (3, Best { step: 9, depths: [5.0], misfit: 0.5 })
}
