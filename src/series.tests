type Few = Int where 1 <= it <= 5

test "repeats take no more room in a series" {
  var series = Series()
  for (km, samples) in [(2.0, 1), (2.0, 3), (5.0, 1), (2.0, 2)] { series.add(km, samples) }
  expect series.stays.map(stay => (stay.km, stay.samples)) == [(2.0, 4), (5.0, 1), (2.0, 2)]
}

test "each rank has the thickness that a sort puts there" (added: List<(Few, Few)>) {
  var series = Series(), all = List<F64>()
  for (km, samples) in added {
    series.add(F64(km), samples)
    all.grow_by(samples, F64(km))
  }

  for index, km in all.sorted() { expect at_rank(series.stays, index + 1) == km }
}
