import ./capture { DiskFull, Output, Written }
import ./chains
import ./example
import ./fixtures
import ./generated
import ./history { Move }
import ./lines
import ./reference
import ./report

type Few = Int where 1 <= it <= 6

with Output = Written {}

// The lines that a run has written, and then its summary.
fn output_of(observed: Survey, finished: Finished) -> Text {
  Output.take_text() + finished.printer.summary(observed, finished.work)
}

// The moves that the board has given to the thread that prints, leaving out its first few calls.
fn moves_handed_over(skipped_calls: Size = 0) -> List<Move> {
  var moves = List<Move>()
  for call in Jobs.next_task.calls[skipped_calls..] {
    if call.result is some(some(:print(leg))) { moves.extend(leg.moves) }
  }

  moves
}

// Runs a chain on simulated threads, and compares it with the plain one. Its burn-in is printed and
// counted too, so that every step is compared.
fn compare_threads(observed: Survey, options: Options, leg: Size) {
  (start, steps) = (Chain(observed, options.plan()), options.burn_in + options.samples)
  all_steps = Options { ..options, burn_in: 0, samples: steps }
  blank = Printer(start.next.depths, start.misfit, all_steps)
  finished = simulate(only: [], () => run_from(observed, start, blank, leg, capture.write))
  text = output_of(observed, finished)

  expected = reference.samples(observed, options.seed, options.burn_in, steps)
  accepted = expected.count(sample => sample.is_accepted)
  expect text.starts_with(
    if options.is_quiet { "# layer 1" } else { reference.lines(expected) + "# layer 1" }
  )
  expect options.threads == 1 or reference.matches(moves_handed_over(), expected)
  expect text.contains("# accepted: {accepted} of {steps} ")
  expect text.count("({steps} used, ") == 1 and not text.contains(" -")
  if Jobs.work_done.calls.last()?.result is some(work) {
    expect text.contains("{work.started} ({steps} used, {work.finished - steps} discarded, ")
  }
}

test "threads that run at the same time give the plain chain" (seed: u64, threads: Few, leg: Few) {
  observed = survey.parse(example.text(260, seed))
  compare_threads(observed, Options { seed, burn_in: 5, samples: 7, threads }, leg)
}

// Tracing for the digits of a printed run settles most doubts before they arise.
test "threads give the plain chain when steps are in doubt" {
  set_time_limit(120s)
  observed = survey.parse(fixtures.doubtful)
  (seed, is_quiet) = (u64(each(0, 1, 2)), each(false, true))
  options = Options { seed, burn_in: 30, samples: 60, threads: 3, is_quiet }
  compare_threads(observed, options, leg: 7)
}

test "threads give the plain chain when all are waiting for a doubt about the last step" {
  observed = survey.parse(fixtures.doubtful)
  options = Options { seed: 123, samples: 1, threads: each(2, 3), is_quiet: each(false, true) }
  compare_threads(observed, options, leg: 7)
  expect Jobs.settle.calls.size == Int(options.is_quiet)
}

test "threads give the plain chain when a cancel can come in mid-evaluation" (seed: u64) {
  // Every ray is traced, and there are more sweeps than lanes.
  observed = survey.parse(fixtures.unsketchable(520, seed))
  compare_threads(observed, Options { seed, burn_in: 5, samples: 7, threads: 4 }, leg: 5)
}

test "threads give the plain chain once wrong guesses have called for a landscape" {
  set_time_limit(120s)
  options = Options { seed: 1, burn_in: 300, samples: 300, threads: 6 }
  compare_threads(survey.parse(example.text(10, 1)), options, leg: 64)
}

// Expects the plain chain's warning, or none, between the accepted steps and the evaluations.
fn compare_warning(observed: Survey, options: Options, leg: Size) {
  text = output_of(observed, run(observed, options, leg: leg, capture.write))
  burn_in = options.burn_in
  first = reference.samples(observed, options.seed, burn_in, burn_in + 1)[burn_in]
  warning = reference.warning_for(observed, first)
  expect text.contains("%)\n{warning}# evaluations: ")
  expect text.count("warning") == Int(not warning.is_empty())
}

type BurnIn = Int where 0 <= it <= 30

test "on any survey, a run warns just when the first sample's traced misfit is over the limit" (
  seed: u64,
  burn_in: BurnIn,
  threads: Few,
  leg: Few,
  is_quiet: Bool,
) {
  options = Options { seed, burn_in, samples: 8, threads, is_quiet }
  compare_warning(generated.any_survey(seed, 20), options, leg)
}

test "the warning is right when the first misfit is too near the limit for a sketch to tell" (
  seed: u64,
  threads: Few,
  is_quiet: Bool,
  is_over: Bool,
) {
  // The new sigmas put the first sample's misfit beside the limit.
  observed = survey.parse(example.text(20, seed))
  misfit = reference.samples(observed, seed, 0, 1)[0].misfit
  target = reference.limit(observed) * if is_over { 1.0 + 1e-13 } else { 1.0 - 1e-13 }
  scaled = survey.parse(fixtures.with_sigmas_scaled(20, seed, (misfit / target).sqrt()))
  compare_warning(scaled, Options { seed, samples: 8, threads, is_quiet }, leg: 3)
}

// Expects the output that there'd be anyway, with the plain chain's best sample added.
fn compare_best(observed: Survey, options: Options, leg: Size) {
  texts = [false, true].map(finds_best => {
    output_of(observed, run(observed, Options { ..options, finds_best }, leg: leg, capture.write))
  })

  (burn_in, steps) = (options.burn_in, options.burn_in + options.samples)
  line = reference.best_line(reference.samples(observed, options.seed, burn_in, steps)[burn_in..])
  expected = texts[0].replace("# accepted: ", "{line}# accepted: ")

  // With several threads, the last two lines depend on their timing.
  expect texts[1].cut_text("# evaluations: ").0 == expected.cut_text("# evaluations: ").0
  expect texts[1].count("({steps} used, ") == 1 and (options.threads > 1 or texts[1] == expected)
}

type Samples = Int where 1 <= it <= 40

test "on any survey, the best line is the plain chain's, and nothing else changes" (
  seed: u64,
  burn_in: BurnIn,
  samples: Samples,
  threads: Few,
  leg: Few,
  is_quiet: Bool,
) {
  options = Options { seed, burn_in, samples, threads, is_quiet }
  compare_best(generated.any_survey(seed, 20), options, leg)
}

test "the best line is the plain chain's when misfits tie, or are too near for a sketch to tell" (
  seed: u64,
  burn_in: BurnIn,
  threads: Few,
  is_quiet: Bool,
) {
  text = each(fixtures.with_ties)
  options = Options { seed, burn_in, samples: 60, threads, is_quiet }
  compare_best(survey.parse(text), options, leg: 7)
}

test "with several chains, the last two lines count the evaluations of them all" {
  options = Options { seed: 1, burn_in: 20, samples: 30, threads: 4, is_quiet: true }
  chains.run(survey.parse(fixtures.blind), options, count: 3, capture.write)

  works = Jobs.work_done.calls.filter_map(call => call.result)
  (started, finished) = (works.sum(work => work.started), works.sum(work => work.finished))
  expect works.size == 3 and started > 150
  expect Output.text().ends_with(report.efficiency(150, Work { started, finished }))
}

// Takes 10,000 steps, by default on the example. A test's threads take turns in one fixed order, so
// the calls that they make are the same however busy the machine is.
fn run_example(threads: Few, text: Str? = none) {
  options = Options { seed: 1, burn_in: 2000, samples: 8000, threads, is_quiet: true }
  _ = run(survey.parse(text else example.text(200, 1)), options, _ => {})
}

fn expect_long_jobs() {
  // These are the jobs for the last 5,000 steps.
  runs =
    Jobs.finish.calls.map(call => call.args.evaluated.run).filter(run => run.first.index >= 5000)
  expect runs.size < 500
  expect 5000.0 / F64(runs.sum(run => run.steps)) > 0.8
}

test "once the chain has settled, threads get long jobs and waste few evaluations" {
  set_time_limit(120s)
  run_example(each(2, 4, 6))
  expect_long_jobs()
}

test "threads get long jobs and waste few evaluations when an arrival is an hour late" {
  set_time_limit(120s)
  run_example(4, fixtures.an_hour_late())
  expect_long_jobs()
}

test "nearly every thread has a job at any time" {
  set_time_limit(120s)
  threads = each(2, 4, 6)
  run_example(threads)

  // Each time that a job is handed out, this counts those that have yet to report.
  handouts = Jobs.next_task.calls.filter(call => call.result is some(some(:evaluate(_))))
  reports = Jobs.finish.calls
  var busy = 0
  for earlier, handout in handouts {
    busy += earlier + 1 - reports.partition_point(call => call.start_index < handout.start_index)
  }

  expect F64(busy) / F64(handouts.size) > 0.8 * F64(threads)
}

// These two pull against each other. That makes a sketch's error as large as a great many arrivals
// would, at little cost to a test.
fn tug_of_war(seconds: Int) -> Text {
  "arrival 90 {600 + seconds} 1\narrival 90 {600 - seconds} 1\n"
}

// The moves after the burn-in, as they reach the thread that prints.
fn moves_to_print(text: Str, options: Options) -> List<Move> {
  earlier = Jobs.next_task.calls.size
  _ = run(survey.parse(text), options, _ => {})
  moves_handed_over(earlier).filter(move => move.index >= options.burn_in)
}

// A run that's long enough for the chain to settle.
const long_run = Options { seed: 1, burn_in: 1000, samples: 1500 }

// Expects that a quiet run skips the tracing that digits would need, and that a printed one doesn't
// leave it to one thread.
fn expect_shared_tracing(text: Str, seed: u64, threads: Few) {
  unclear = [true, false].map(is_quiet => {
    options = Options { ..long_run, seed, threads, is_quiet }
    moves_to_print(text, options).count(move => lines.is_too_rough(move.misfit))
  })

  expect unclear[0] >= 16 and unclear[1] <= unclear[0] / 8
}

test "the threads share the tracing that printed digits need" {
  expect_shared_tracing(example.text(40, 1) + tug_of_war(20_000), 1, 4)
}

type Several = Int where 2 <= it <= 6
type Tug = Int where 5000 <= it <= 50_000

test "any number of threads share the tracing for digits, however many of those are in doubt" (
  seed: u64,
  threads: Several,
  seconds: Tug,
  has_one_layer: Bool,
) {
  text = if has_one_layer { fixtures.one_layer } else { example.text(40, seed) }
  expect_shared_tracing(text + tug_of_war(seconds), seed, threads)
}

// Counts the rough misfits that can't be told from the lowest before them, and so have to be
// traced.
fn near_ties(moves: [Move]) -> Int {
  var lowest = moves[0].misfit, count = 0
  for move in moves[1..] {
    gap = move.misfit.value - lowest.value
    is_tie = gap.abs() < 16.0 * (move.misfit.error + lowest.error)
    count += Int(is_tie and move.misfit.error > 0.0)
    if gap < 0.0 { lowest = move.misfit }
    if is_tie { lowest.error = 0.0 }  // It's been traced too.
  }

  count
}

test "the threads share the tracing that --best needs for one layer" {
  text = fixtures.one_layer + tug_of_war(200_000)
  options = Options { ..long_run, threads: 4, is_quiet: true }
  ties = near_ties(moves_to_print(text, options))
  expect ties >= 16
  expect near_ties(moves_to_print(text, Options { ..options, finds_best: true })) <= ties / 8
}

test "the threads share the tracing for any chain whose samples keep coming near the best" (
  seed: u64,
  threads: Several,
  is_quiet: Bool,
  are_ties_exact: Bool,
) {
  // With that time later, no layer fits better than those on the plateau.
  text = if are_ties_exact {
    fixtures.plateau.replace(" 21 ", " 22 ")
  } else {
    fixtures.one_layer + tug_of_war(200_000)
  }

  // Each thread goes by the best that it has seen itself, so it may miss a tie at first.
  options = Options { ..long_run, seed, threads, is_quiet, finds_best: true }
  expect near_ties(moves_to_print(text, options)) <= 2 * threads
}

test "most near ties are told apart with no tracing, once a sketch has been seen to be close" {
  text = fixtures.one_layer + tug_of_war(200_000)
  options = Options { ..long_run, samples: 20_000, threads: 2, is_quiet: true }
  traced = [false, true].map(finds_best => {
    moves_to_print(text, Options { ..options, finds_best }).count(move => move.misfit.error == 0.0)
  })

  expect traced[1] - traced[0] < near_ties(moves_to_print(text, options)) / 2
}

test "the best line is the plain chain's once a sketch's errors have been narrowed" (
  seed: u64,
  threads: Few,
  is_quiet: Bool,
) {
  observed = survey.parse(fixtures.one_layer + tug_of_war(200_000))
  compare_best(observed, Options { seed, burn_in: 300, samples: 3000, threads, is_quiet }, leg: 64)
}

// Fails a write once `room` have succeeded, and returns how many jobs were done after that. It
// isn't simulated, since that can stall the first thread between its failure and its cancel of the
// rest.
fn jobs_after_failure(seed: u64, threads: Few, leg: Size, room: Size) -> Int {
  (observed, options) = (survey.parse(fixtures.blind), Options { seed, samples: 1000, threads })
  expect run(observed, options, leg: leg, more => {
    Output.add(more)
    if Output.text().count("\n") > room * leg { fail DiskFull {} }
  }) fails DiskFull {}

  failure = Output.text.calls[room]
  Jobs.finish.calls.count(call => call.start_index > failure.start_index)
}

test "when the first write fails, the other thread only finishes the job that it has" {
  expect jobs_after_failure(1, 2, 10, 0) <= 1
}

test "whichever write fails, no thread does more than one job after it" (
  seed: u64,
  threads: Few,
  leg: Few,
  room: Few,
) {
  expect jobs_after_failure(seed, threads, leg, room - 1) < threads
}

test "in any order of threads, a failed write ends the run" (seed: u64, threads: Few, leg: Few) {
  (observed, options) = (survey.parse(fixtures.blind), Options { seed, samples: 1000, threads })
  expect simulate(only: [], () => run(observed, options, leg: leg, _ => {
    fail DiskFull {}
  })) fails DiskFull {}
}
