import ./chain { Chain }
import ./example
import ./generated
import ./history { Move }
import ./reference
import ./step { Plan }
import ./survey

fn fixed(value: F64, error: F64, places: Int) -> Text? {
  var out = List<u8>()
  if add_if_clear(edit out, value - error, value + error, places) { out.into_text() } else { none }
}

test fixed {
  12.00304, 0.0, 4 => "12.0030"
  0.99996, 1e-6, 4 => "1.0000"
  0.99996, 2e-5, 4 => none
  1e-9, 0.0, 6     => "0.000000"
  0.03125, 0.0, 4  => none
  1e20, 0.0, 4     => none
}

test "a number that's clear is written as `to_fixed` writes it" (any: F64, units: u32, nudge: i8) {
  near_a_tie = (F64(units) + 0.5) / 1e6 * (1.0 + F64(nudge) * F64.epsilon())
  for value in [any, near_a_tie, F64(units) / 977.0] {
    if fixed(value, 0.0, 6) is some(text) { expect text == value.to_fixed(6) }
  }
}

test "a misfit whose digits are in doubt is worked out again" {
  observed = survey.parse(example.text(20, 1))
  plain = reference.misfit_of(observed, [70.0, 620.0, 1500.0])
  rough = Misfit { value: plain + 4e-4, error: 5e-4 }
  var printer = Printer(observed.first_depths, rough, 2, false)
  var evaluator = Evaluator(observed)
  moves: List<Move> = [Move { index: 1, boundary: 2, depth: 1500.0, misfit: rough }]
  lines = printer.lines_for(observed, edit evaluator, Leg { begin: 0, end: 4, moves })
  columns = "0 {plain.to_fixed(4)} 70.000000 550.000000 880.000000\n"
  expect lines.utf8() == "3 {columns}4 {columns}"
  expect printer.found.samples == 2 and printer.found.accepted == 0
}

test "a misfit's last digit is right even if its error is nearly twice the estimate" {
  observed = survey.parse(example.text(20, 1))
  plain = reference.misfit_of(observed, observed.first_depths)

  // This is just across the nearest point at which the last digit changes.
  tie = ((plain * 1e4).floor() + 0.5) / 1e4
  value = tie + (tie - plain) * 1.2
  rough = Misfit { value, error: (value - plain).abs() / 1.9 }
  expect fixed(rough.value, rough.error, 4) is some(wrong) and wrong != plain.to_fixed(4)

  var printer = Printer(observed.first_depths, rough, 0, false), evaluator = Evaluator(observed)
  lines = printer.lines_for(observed, edit evaluator, Leg { begin: 0, end: 1, moves: [] })
  expect lines.starts_with("1 0 {plain.to_fixed(4)} ")
}

test "on any survey, the lines are the plain loop's" (seed: u64) {
  observed = generated.any_survey(seed, 20)
  var chain = Chain(observed, Plan { seed, burn_in: 30 }), evaluator = Evaluator(observed)
  var printer = Printer(observed.first_depths, chain.misfit, 0, false)
  leg = chain.walk(observed, edit evaluator, 40)
  lines = printer.lines_for(observed, edit evaluator, leg)
  expect lines.utf8() == reference.lines(reference.samples(observed, seed, 30, 40))
}
