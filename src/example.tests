import ./fit
import ./survey

test "the true layers leave residuals of about one sigma" {
  observed = survey.parse(text(2000, each(1, 2)))
  expect observed.arrivals.size == 2000

  // The misfit should be 1000, with a standard deviation of 32.
  expect fit.evaluate(observed, true_depths) is some(misfit) and 900.0 < misfit < 1100.0
}
