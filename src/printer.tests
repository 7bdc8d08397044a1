import ./chain { Chain }
import ./example
import ./fixtures
import ./generated
import ./history { Move }
import ./reference
import ./step { Plan }
import ./survey

test "a misfit whose digits are in doubt is worked out again" {
  observed = survey.parse(example.text(20, 1))
  plain = reference.misfit_of(observed, [70.0, 620.0, 1500.0])
  rough = Misfit { value: plain + 4e-4, error: 5e-4 }
  var printer = Printer(observed.first_depths, rough, Options { burn_in: 2 })
  var evaluator = Evaluator(observed)
  moves: List<Move> = [Move { index: 1, boundary: 2, depth: 1500.0, misfit: rough }]
  printed = printer.lines_for(observed, edit evaluator, Leg { begin: 0, end: 4, moves })
  columns = "0 {plain.to_fixed(4)} 70.000000 550.000000 880.000000\n"
  expect printed.utf8() == "3 {columns}4 {columns}"
  expect printer.found.samples == 2 and printer.found.accepted == 0
}

test "a misfit's last digit is right even if its error is nearly twice the estimate" {
  observed = survey.parse(example.text(20, 1))
  plain = reference.misfit_of(observed, observed.first_depths)

  // This is just across the nearest point at which the last digit changes.
  tie = ((plain * 1e4).floor() + 0.5) / 1e4
  value = tie + (tie - plain) * 1.2
  rough = Misfit { value, error: (value - plain).abs() / 1.9 }
  for end in [rough.least(1.0), rough.most(1.0)] { expect end.to_fixed(4) != plain.to_fixed(4) }

  var printer = Printer(observed.first_depths, rough, Options {}), evaluator = Evaluator(observed)
  printed = printer.lines_for(observed, edit evaluator, Leg { begin: 0, end: 1, moves: [] })
  expect printed.starts_with("1 0 {plain.to_fixed(4)} ")
}

test "on any survey, the lines are the plain loop's" (seed: u64) {
  observed = generated.any_survey(seed, 20)
  var chain = Chain(observed, Plan { seed, burn_in: 30 }), evaluator = Evaluator(observed)
  var printer = Printer(observed.first_depths, chain.misfit, Options {})
  leg = chain.walk(observed, edit evaluator, 40)
  printed = printer.lines_for(observed, edit evaluator, leg)
  expect printed.utf8() == reference.lines(reference.samples(observed, seed, 30, 40))
}

test "only a chain that's to be pooled has its thicknesses stored" {
  observed = survey.parse(fixtures.blind)
  number: Int? = each(none, 1)
  var chain = Chain(observed, Plan { seed: 1, burn_in: 5 }), evaluator = Evaluator(observed)
  var printer =
    Printer(observed.first_depths, chain.misfit, Options { burn_in: 5, is_quiet: true }, number)
  _ = printer.lines_for(observed, edit evaluator, chain.walk(observed, edit evaluator, 40))
  stored = printer.series.sum(column => column.stays.sum(stay => stay.samples))
  expect stored == if number is none { 0 } else { 2 * 35 }
}
