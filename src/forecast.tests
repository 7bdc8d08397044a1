import ./chain { Chain }
import ./evaluator { Evaluator }
import ./example
import ./survey

test "a step only changes the estimate for similar draws" {
  short = Draw { boundary: 0, shift: 0.0, luck: 0.0, allowance: F64.infinity() }
  long = Draw { ..short, shift: -1.0 }
  var forecast = Forecast()
  forecast.learn(short, true)
  forecast.learn(long, false)
  expect (forecast.chance_of_accepting(short) - 2 * certain / 3).abs() <= 1
  expect (forecast.chance_of_accepting(long) - certain / 6).abs() <= 1
  expect forecast.chance_of_accepting(Draw { ..long, luck: 0.999 }) == certain / 3
}

test "old steps are forgotten" {
  draw = Draw { boundary: 0, shift: 0.5, luck: 0.5, allowance: 0.69 }
  var forecast = Forecast()
  for i in 0..1100 { forecast.learn(draw, i < 1000) }
  expect forecast.chance_of_accepting(draw) < certain / 10
}

// On a normal posterior, even exact chances for these cells would avoid only 49% of those mistakes.
test "it avoids a third of the mistakes that always guessing a rejection makes" {
  observed = survey.parse(example.text(10, 1))
  var chain = Chain(observed, step.Plan { seed: 1, burn_in: 1000 }), forecast = Forecast()
  var evaluator = Evaluator(observed), accepted = 0, wrong = 0
  for _ in 0..3000 {
    draw = chain.next.draw
    is_accepted = not chain.walk(observed, edit evaluator, 1).moves.is_empty()
    accepted += Int(is_accepted)
    wrong += Int((forecast.chance_of_accepting(draw) > certain / 2) != is_accepted)
    forecast.learn(draw, is_accepted)
  }

  expect wrong < accepted * 2 / 3
}

test "with a landscape, the likelier outcome is nearly always the one that happens" {
  observed = survey.parse(example.text(100, 1))
  var chain = Chain(observed, step.Plan { seed: 1, burn_in: 1000 }), forecast = Forecast()
  var evaluator = Evaluator(observed), wrong = 0
  _ = chain.walk(observed, edit evaluator, 1000)
  forecast.set_landscape(evaluator.landscape_at(observed, chain.next.depths))
  forecast.score(100, false, 1.0)
  for _ in 0..1000 {
    acceptance = forecast.guess(chain.next, 1).acceptance
    is_accepted = not chain.walk(observed, edit evaluator, 1).moves.is_empty()
    wrong += Int((acceptance > certain / 2) != is_accepted)
  }

  expect wrong < 20
}
