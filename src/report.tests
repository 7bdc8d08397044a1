test "discarded and canceled evaluations both count against the useful steps" {
  expect efficiency(6, Work { started: 10, finished: 7 })
    == "# evaluations: 10 (6 used, 1 discarded, 3 canceled)\n# useful steps per evaluation: 0.600\n"
}
