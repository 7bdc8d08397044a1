import ./example
import ./fixtures
import ./reference

test "a rough misfit on the wrong side of the limit doesn't decide the warning" {
  last_time = each(0.0, 0.001)
  observed = survey.parse(fixtures.at_the_limit(last_time))
  traced = reference.misfit_of(observed, observed.first_depths)

  rough = Misfit { value: traced + each(-1.5e-5, 1.5e-5), error: 1e-6 }
  expected: Warning? = if last_time > 0.0 { Warning { misfit: traced, limit: 14.0 } } else { none }
  expect about(observed, observed.first_depths, rough) == expected
}

test "a warning's misfit has the traced one's digits, however rough the sketch" {
  observed = survey.parse(example.text(20, 1))
  traced = reference.misfit_of(observed, observed.first_depths)
  error = each(1e-9, 1e-4, 1.0)
  rough = Misfit { value: traced + each(-1.9, 1.9) * error, error }
  expect about(observed, observed.first_depths, rough) is some(found)
    and found.misfit.to_fixed(4) == traced.to_fixed(4)
}

test "deciding the warning traces no rays if the answer is clear" {
  // No planet has these layers, so tracing them would panic.
  (observed, depths) = (survey.parse(example.text(200, 1)), [0.0, 0.0, 0.0])
  expect about(observed, depths, Misfit { value: 149.0, error: 0.01 }) is none
  expect about(observed, depths, Misfit { value: 151.0, error: 1e-6 })
    == Warning { misfit: 151.0, limit: 150.0 }
}
