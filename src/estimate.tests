test "an estimate has the mean and spread of each thickness" {
  var estimate = Estimate(2)
  for index, top in [2.0, 4.0, 4.0, 4.0, 5.0, 5.0, 7.0, 9.0] { estimate.add([top, 1e8], index < 3) }

  expect estimate.samples == 8 and estimate.accepted == 3
  for layer, mean in [5.0, 1e8 - 5.0] {
    expect (estimate.layers[layer].mean - mean).abs() < 1e-6
    expect (estimate.spread(layer) - 2.0).abs() < 1e-6
  }
}
