// A chain of one sample, whose layers are all `km` thick.
fn outcome(first_misfit: F64, km: F64, layers: Size) -> Outcome {
  first_depths = List.filled_by(layers, i => km * F64(i + 1))
  var found = Estimate(layers)
  found.add(first_depths, true)
  Outcome { seed: 0, first_depths, first_misfit, found }
}

test "a chain that's just at the margin is kept, and one that's a hair over isn't" {
  (layers, margin) = each((2, 6.0), (8, 14.0))
  at_margin = 100.0 + margin
  over = F64.from_bits(at_margin.bits() + 1)
  chains: List<Outcome> = [
    outcome(over, 900.0, layers),
    outcome(at_margin, 1.0, layers),
    outcome(100.0, 3.0, layers),
  ]
  found = Pool(chains, layers).found
  expect found.samples == 2 and found.accepted == 2
  expect found.layers[0].mean == 2.0 and found.spread(0) == 1.0
}

test "chains that are all stuck alike are all kept" {
  expect Pool(List.filled(3, outcome(1e30, 5.0, 1)), 1).found.samples == 3
}
