test "discarded and canceled evaluations both count against the useful steps" {
  expect efficiency(6, Work { started: 10, finished: 7 })
    == "# evaluations: 10 (6 used, 1 discarded, 3 canceled)\n# useful steps per evaluation: 0.600\n"
}

test "a tie in the useful steps per evaluation is rounded up" {
  expect efficiency(29, Work { started: 400, finished: 400 }).ends_with(": 0.073\n")
}

type Tenths = Int where 0 <= it < 1000
type Scale = Int where 1 <= it <= (1 << 56) / 2000

test "a tie in a rate goes up, and one step less goes down, however long the run" (
  tenths: Tenths,
  scale: Scale,
) {
  tie = (2 * tenths + 1) * scale
  expect percent(tie, 2000 * scale) == (F64(tenths + 1) / 10.0).to_fixed(1)
  expect percent(tie - 1, 2000 * scale) == (F64(tenths) / 10.0).to_fixed(1)
}
