import ./example
import ./reference
import ./step { Plan }

type Few = Int where 1 <= it <= 6

test "threads that run at the same time give the plain chain" (seed: u64, threads: Few, leg: Few) {
  // There are two batches of arrivals, so a cancel can come in the middle of an evaluation.
  observed = survey.parse(example.text(130, seed))
  start = Chain(observed, Plan { seed, burn_in: 5 })
  var moves = List<chain.Move>()
  done = simulate(
    only: [],
    () => run(observed, start, 12, threads, 2 * leg, more => moves.extend(more.moves)),
  )
  expect reference.matches(moves, reference.samples(observed, seed, 5, 12))
  expect 12 <= done.finished <= done.started
}
