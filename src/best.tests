import ./example
import ./fixtures
import ./reference

test "rough misfits that are in the wrong order don't decide which is best" {
  observed = survey.parse(example.text(20, 1))
  (better, worse) = (example.true_depths, observed.first_depths)
  (low, high) = (reference.misfit_of(observed, better), reference.misfit_of(observed, worse))

  // Each is out by nearly 16 times its error, or else one is traced and the other is out by more.
  gap = high - low
  (rise, fall) = each((0.9 * gap, 0.9 * gap), (0.0, 1.8 * gap), (1.8 * gap, 0.0))
  too_high = Misfit { value: low + rise, error: rise / 15.9 }
  too_low = Misfit { value: high - fall, error: fall / 15.9 }

  var leader = Leader(1, better, too_high)
  leader.challenge(observed, 2, worse, too_low)
  expect leader.best(observed) == Best { step: 1, depths: better, misfit: low }

  leader = Leader(1, worse, too_low)
  leader.challenge(observed, 2, better, too_high)
  expect leader.best(observed) == Best { step: 2, depths: better, misfit: low }
}

test "of equal misfits the earliest wins, however their sketches differ" {
  observed = survey.parse(fixtures.plateau)
  misfit = reference.misfit_of(observed, [200.0])
  expect reference.misfit_of(observed, [300.0]) == misfit

  (first, second) = (each(-1e-6, 0.0, 1e-6), each(-1e-6, 0.0, 1e-6))
  var leader = Leader(1, [200.0], Misfit { value: misfit + first, error: first.abs() })
  leader.challenge(observed, 2, [300.0], Misfit { value: misfit + second, error: second.abs() })
  expect leader.best(observed) == Best { step: 1, depths: [200.0], misfit }
}

test "finding the best traces no rays for a clear answer, or for a misfit that's been traced" {
  // No planet has these layers, so tracing them would panic.
  (observed, depths) = (survey.parse(fixtures.plateau), [0.0])
  var leader = Leader(1, depths, Misfit { value: 9.0, error: 0.01 })
  leader.challenge(observed, 2, depths, Misfit { value: 10.0, error: 0.01 })
  leader.challenge(observed, 3, depths, Misfit { value: 8.0 })
  leader.challenge(observed, 4, depths, Misfit { value: 7.999_999_999 })
  expect leader.best(observed) == Best { step: 4, depths, misfit: 7.999_999_999 }
}
