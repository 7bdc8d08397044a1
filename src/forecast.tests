import ./chain { Chain }
import ./evaluator { Evaluator }
import ./example
import ./survey

test "a step only changes the estimate for similar draws" {
  short = Draw { boundary: 0, shift: 0.0, luck: 0.0, allowance: F64.infinity() }
  long = Draw { ..short, shift: -1.0 }
  var forecast = Forecast()
  forecast.learn(short, true)
  forecast.learn(long, false)
  expect (forecast.chance_of_accepting(short) - 2 * certain / 3).abs() <= 1
  expect (forecast.chance_of_accepting(long) - certain / 6).abs() <= 1
  expect forecast.chance_of_accepting(Draw { ..long, luck: 0.999 }) == certain / 3
}

test "a forecast forgets old steps" {
  draw = Draw { boundary: 0, shift: 0.5, luck: 0.5, allowance: 0.69 }
  var forecast = Forecast()
  for i in 0..1100 { forecast.learn(draw, i < 1000) }
  expect forecast.chance_of_accepting(draw) < certain / 10
}

// On a normal posterior, even exact chances for these cells would avoid only 49% of those mistakes.
test "a forecast avoids a third of the mistakes that always guessing a rejection makes" {
  observed = survey.parse(example.text(10, 1))
  var chain = Chain(observed, step.Plan { seed: 1, burn_in: 1000 }), forecast = Forecast()
  var evaluator = Evaluator(observed), accepted = 0, wrong = 0
  for _ in 0..3000 {
    draw = chain.next.draw
    is_accepted = not chain.walk(observed, edit evaluator, 1).moves.is_empty()
    accepted += Int(is_accepted)
    wrong += Int((forecast.chance_of_accepting(draw) > certain / 2) != is_accepted)
    forecast.learn(draw, is_accepted)
  }

  expect wrong < accepted * 2 / 3
}

// How many of 1,000 steps after the burn-in go against the forecast, if a landscape is made every
// `lifetime` steps.
fn surprises(observed: survey.Survey, burn_in: Size, lifetime: Size = 1000) -> Int {
  var chain = Chain(observed, step.Plan { seed: 1, burn_in }), forecast = Forecast()
  var evaluator = Evaluator(observed), wrong = 0
  _ = chain.walk(observed, edit evaluator, burn_in)
  for done in 0..1000 {
    if done % lifetime == 0 {
      forecast.set_landscape(evaluator.landscape_at(observed, chain.next.depths))
      forecast.score(100, false, 1.0)
    }

    acceptance = forecast.guess(chain.next, 1).acceptance
    is_accepted = not chain.walk(observed, edit evaluator, 1).moves.is_empty()
    wrong += Int((acceptance > certain / 2) != is_accepted)
  }

  wrong
}

test "with a landscape, the likelier outcome is nearly always the one that happens" {
  expect surprises(survey.parse(example.text(100, 1)), 1000) < 20
}

// The example, with one arrival's time out by so many seconds.
fn with_a_slip(arrival: Int, seconds: F64) -> survey.Survey {
  text = example.text(100, 1)
  line = text.lines().filter(each => each.starts_with("arrival"))[arrival]
  [_, degrees, time, sigma] = line.words().list() else panic("an arrival has three numbers")
  slipped = (time.to_float() else panic("a time is a number")) + seconds
  survey.parse(text.replace(line, "arrival {degrees} {slipped} {sigma}"))
}

type Arrival = Int where 0 <= it < 100
type Slip = Int where -12 <= it <= 12  // in tens of minutes

test "a landscape guesses well whichever arrival is wrong, early or late" (
  arrival: Arrival,
  slip: Slip,
) {
  // A slip can leave the layers loose, and the board then makes landscapes about this often.
  expect surprises(with_a_slip(arrival, 600.0 * F64(slip)), 2000, 200) < 100
}
