test "an estimate has the mean and spread of each thickness" {
  var estimate = Estimate(2)
  for index, top in [2.0, 4.0, 4.0, 4.0, 5.0, 5.0, 7.0, 9.0] { estimate.add([top, 1e8], index < 3) }

  expect estimate.samples == 8 and estimate.accepted == 3
  for layer, mean in [5.0, 1e8 - 5.0] {
    expect (estimate.layers[layer].mean - mean).abs() < 1e-6
    expect (estimate.spread(layer) - 2.0).abs() < 1e-6
  }
}

test "merged estimates have the mean and spread of all their samples" {
  cut = each(1..8)
  var first = Estimate(1), second = Estimate(1), merged = Estimate(1)
  for index, km in [2.0, 4.0, 4.0, 4.0, 5.0, 5.0, 7.0, 9.0] {
    edit part = if index < cut { first } else { second }
    part.add([1e8 + km], index % 3 == 0)
  }

  merged.merge(first)
  expect merged.layers == first.layers
  merged.merge(second)
  expect merged.samples == 8 and merged.accepted == 3
  expect (merged.layers[0].mean - (1e8 + 5.0)).abs() < 1e-6
    and (merged.spread(0) - 2.0).abs() < 1e-6
}
