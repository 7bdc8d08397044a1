fn of(chains: [List<F64>]) -> F64? {
  all = chains.map(kms => {
    var made = Series()
    for km in kms { made.add(km, 1) }
    made
  })

  var borrowed = List<read Series>()
  for each in all { borrowed.push(each) }
  r_hat(borrowed, chains[0].size)
}

test "R-hat compares the halves, and leaves out a middle sample" {
  // The halves' variances are 2, 2, 0 and 8, and their means are 2, 2, 5 and 7.
  base = each(0.0, 1e9)
  chains: List<List<F64>> = [[1.0, 3.0, 99.0, 3.0, 1.0], [5.0, 5.0, 5.0, 5.0, 9.0]]
  expect of(chains.map(kms => kms.map(km => base + km))) == (0.5 + 6.0 / 3.0).sqrt()
}

test "R-hat is unknown if the halves are too short, or none of them varies" {
  expect of([[1.0]]) is none
  expect of([[1.0, 2.0, 3.0], [4.0, 5.0, 6.0]]) is none
  expect of([[0.1, 0.1, 0.1, 9.0, 0.7, 0.7, 0.7], List.filled(7, 0.3)]) is none
}

test "the least change within one half makes R-hat known" (nudge: u8) {
  km = F64.from_bits(600.1.bits() + nudge)
  expect of([[km, km, km, F64.from_bits(km.bits() + 1)]]) == 1.0
}

test "an R-hat is trusted up to 1.05, before rounding" {
  expect is_trusted(0.8) and is_trusted(1.05)
  expect not is_trusted(1.0500001) and not is_trusted(none)
}
