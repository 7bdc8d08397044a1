import random
import ./evaluator { Evaluator }
import ./example
import ./fixtures
import ./reference
import ./step { Plan, Step }
import ./survey { Survey }

// The model has no tree. It lists every job, with all the decisions that it supposes.
data Handout { decisions: List<Bool>, job: Job, acceptance: F64, is_done: Bool = false }
data Model { observed: Survey, first: Step, guesses: List<Handout> = [], settled: List<Bool> = [] }

fn Model.step_after(self, decisions: [Bool]) -> Step {
  var reached = @first
  for decision in decisions { reached = reached.after(decision) }
  reached
}

fn Model.guess_at(self, decisions: [Bool]) -> read Handout? {
  @guesses.first_where(guess => guess.decisions == decisions)
}

fn Model.is_done(self, decisions: [Bool]) -> Bool { @guess_at(decisions)?.is_done == true }

// A step's outcome is known once it's been evaluated, and so has the last accepted step before it.
// An impossible planet is known to be rejected as soon as it's been evaluated.
fn Model.acceptance(self, decisions: [Bool]) -> F64 {
  guess = @guess_at(decisions) else panic("a job's ancestors were handed out before it")
  if guess.is_done and not @observed.planet.has_room_for(guess.job.run.first.proposal()) {
    return 0.0
  }

  base = decisions.find_last_where(is_accepted => is_accepted)
  if not guess.is_done or (base is some(at) and not @is_done(decisions[..at])) {
    return guess.acceptance
  }

  tried = @step_after(decisions)
  gain = reference.misfit_of(@observed, tried.depths)
    - reference.misfit_of(@observed, guess.job.run.first.proposal())
  if tried.draw.luck < gain.exp() { 1.0 } else { 0.0 }
}

fn Model.chance(self, decisions: [Bool]) -> F64 {
  var chance = 1.0
  for i, is_accepted in decisions {
    acceptance = if i < @settled.size { F64(Int(@settled[i])) } else { @acceptance(decisions[..i]) }
    chance *= if is_accepted { acceptance } else { 1.0 - acceptance }
    if chance == 0.0 { break }
  }

  chance
}

fn Model.available(self, steps: Size) -> List<List<Bool>> {
  children = [List<Bool>()]
    + @guesses.flat_map(guess => [guess.decisions + [true], guess.decisions + [false]])
  children.filter(child => child.size < steps and @chance(child) > 0.0 and @guess_at(child) is none)
}

fn Job.done(self, observed: Survey, edit evaluator: Evaluator) -> Evaluation {
  evaluator.evaluate(observed, @run, () => true)
}

type Workers = Int where 1 <= it <= 9

test "in any order of events, the board agrees with a list of guesses and with the plain chain" (
  seed: u64,
  workers: Workers,
  is_blind: Bool,
) {
  compare_with_model(seed, workers, is_blind)
}

test "the branches that follow an impossible planet go, even before the steps above it are decided" {
  compare_with_model(10007788857830946128, 5, true)
}

fn compare_with_model(seed: u64, workers: Workers, is_blind: Bool) {
  steps = 14
  observed = survey.parse(if is_blind { fixtures.blind } else { example.text(2, seed) })
  start = Chain(observed, Plan { seed, burn_in: 7 })
  expected = reference.samples(observed, seed, 7, steps)
  var model = Model { observed, first: start.next }, learned = Forecast()
  var board = Board(start, steps, 1 << 20, 1), running = List<Int>(), rng = random.new(seed)
  var evaluator = Evaluator(observed)
  while board.steps_left() > 0 or not running.is_empty() {
    if running.is_empty() or (running.size < workers and rng.chance(0.7)) {
      available = model.available(steps)
      job = board.assign() else {
        expect available.is_empty() and not running.is_empty()
        continue
      }

      decisions = available.first_where(each => model.step_after(each) == job.run.first)
        else panic("the job isn't an available branch")
      chance = model.chance(decisions)
      expect available.all(other => model.chance(other) <= chance + 1e-7)
      acceptance = F64(learned.chance_of_accepting(model.step_after(decisions).draw)) / F64(certain)
      running.push(model.guesses.size)
      model.guesses.push(Handout { decisions, job, acceptance })
    } else {
      // A canceled job reports too, as it does when the cancel comes too late.
      edit guess = model.guesses[running.remove(rng.below(running.size))]
      guess.is_done = true
      board.finish(guess.job.ticket, guess.job.done(observed, edit evaluator))
    }

    before = model.settled.size
    while model.is_done(model.settled) {
      is_accepted = expected[model.settled.size].is_accepted
      learned.learn(model.step_after(model.settled).draw, is_accepted)
      model.settled.push(is_accepted)
    }

    expect reference.matches(
      board.chain.collect(board.chain.next.index).moves,
      expected[before..model.settled.size],
    )
    for index in running {
      guess = model.guesses[index]
      expect board.is_wanted(guess.job.ticket) == (model.chance(guess.decisions) > 0.0)
    }
  }

  expect model.settled.size == steps
  expect board.work == Work { started: model.guesses.size, finished: model.guesses.size }
}

fn board_for(observed: Survey, max_nodes: Size, steps: Size) -> Board {
  Board(Chain(observed, Plan { seed: 1, burn_in: 0 }), steps, max_nodes, 10)
}

fn Board.run_until_idle(edit self, observed: Survey) {
  var evaluator = Evaluator(observed)
  while @assign() is some(job) { @finish(job.ticket, job.done(observed, edit evaluator)) }
}

test "a stalled worker doesn't let the tree outgrow its limit, and the chain goes on afterward" {
  observed = survey.parse(example.text(2, 1))
  var board = board_for(observed, 20, 100), evaluator = Evaluator(observed)
  stalled = board.assign() else panic("the first step is open")
  board.run_until_idle(observed)
  expect board.work.started == 20 and board.chain.collect(board.chain.next.index).end == 0

  board.finish(stalled.ticket, stalled.done(observed, edit evaluator))
  board.run_until_idle(observed)
  expect reference.matches(
    board.chain.collect(board.chain.next.index).moves,
    reference.samples(observed, 1, 0, 100),
  )
}

test "guesses reach the horizon, and the chain is still the plain one" {
  // So thin a layer is nearly always accepted, and the guesses soon run straight ahead.
  observed = survey.parse("radius 900\nlayer 5 1\ncore 5\narrival 90 250 1")
  var board = board_for(observed, 200, 3000), evaluator = Evaluator(observed)
  board.run_until_idle(observed)
  board.end += 100
  board.ahead = :open
  jobs = List.filled_by(200, _ => board.assign() else panic("there's room"))
  expect board.ahead.step_at((1 << horizon) - 1)?.index == 3000 + horizon

  for job in reverse jobs { board.finish(job.ticket, job.done(observed, edit evaluator)) }
  board.run_until_idle(observed)
  expect reference.matches(
    board.chain.collect(board.chain.next.index).moves,
    reference.samples(observed, 1, 0, 3100),
  )
}

test "the chain waits for printing that falls behind, and the last leg may be short" {
  observed = survey.parse(example.text(2, 1))
  var board = board_for(observed, 20, 45), evaluator = Evaluator(observed)
  for (reached, end) in [(40, 10), (45, 20), (45, 30), (45, 40), (45, 45)] {
    while board.next_task(false) is some(:evaluate(job)) {
      board.finish(job.ticket, job.done(observed, edit evaluator))
    }

    expect board.chain.next.index == reached
    task = board.next_task(false)
    expect if reached == 45 { task is some(:stop) } else { task is none }
    expect board.next_task(true) is some(:print(leg)) and leg.end == end
  }

  expect board.next_task(true) is some(:stop)
}

// Whether a run starts from where the chain really gets to.
fn is_on_chain(run: Run, observed: Survey, expected: [reference.Sample]) -> Bool {
  run.first.depths
    == if run.first.index == 0 {
      observed.first_depths
    } else {
      expected[run.first.index - 1].depths
    }
}

// Does the board's tasks in a random order, and returns how many steps were in doubt.
fn shuffle_tasks(seed: u64, workers: Workers, is_misled: Bool) -> Int {
  steps = 90
  observed = survey.parse(fixtures.doubtful)
  expected = reference.samples(observed, seed, 30, steps)
  var board = Board(Chain(observed, Plan { seed, burn_in: 30 }), steps, 20, steps)
  var evaluator = Evaluator(observed), running = List<Task>(), rng = random.new(seed)

  // A landscape of another survey is sure of its guesses, and often wrong.
  charted =
    survey.parse(if is_misled { fixtures.crust + "arrival 180 223.4 0.1" } else { fixtures.crust })
  var charter = Evaluator(charted)
  board.set_landscape(charter.landscape_at(charted, observed.first_depths))
  board.forecast.score(2000, false, 1.0)
  var longest = 0, doubts = 0
  while board.steps_left() > 0 {
    if running.size < workers and rng.chance(0.7) and board.next_task(false) is some(task) {
      running.push(task)
    } else if not running.is_empty() {
      match running.remove(rng.below(running.size)) {
        :evaluate(job) => {
          longest = max(longest, job.run.steps)
          board.finish(
            job.ticket,
            evaluator.evaluate(observed, job.run, () => board.is_wanted(job.ticket)),
          )
        }
        :settle(next) => {
          board.settle(evaluator.settle_doubt(observed, next))
          doubts += 1
        }
        else => {}
      }
    }

    for task in running {
      :evaluate(job) = task else continue
      if is_on_chain(job.run, observed, expected) {
        expect board.is_wanted(job.ticket)
      } else if job.run.first.index <= board.chain.next.index {
        expect not board.is_wanted(job.ticket)
      }
    }
  }

  expect reference.matches(board.chain.moves, expected) and longest > 1
  expect steps <= board.work.finished <= board.work.started
  doubts
}

test "with long runs and wrong guesses, in any order, just the needed jobs are kept" (
  seed: u64,
  workers: Workers,
  is_misled: Bool,
) {
  _ = shuffle_tasks(seed, workers, is_misled)
}

test "just the needed jobs are kept when steps are in doubt" {
  expect List.filled_by(12, seed => shuffle_tasks(u64(seed), 4, false)).sum() >= 3
}

test "while the chain is in doubt, a later step that's decided still loses its other branch" {
  observed = survey.parse(fixtures.doubtful)
  start = Chain(observed, Plan { seed: 123, burn_in: 0 })
  var board = Board(start, 3, 7, 3), evaluator = Evaluator(observed)
  jobs = List.filled_by(7, _ => board.assign() else panic("three steps have seven branches"))

  // The second job supposes that the first is rejected, so it starts from the chain's own misfit.
  second = jobs[1].run.first
  expect second == start.next.after(false)
  for job in jobs[..2] { board.finish(job.ticket, job.done(observed, edit evaluator)) }
  expect board.doubt is :waiting

  verdict = jobs[1].done(observed, edit evaluator).trials[0].verdict(start.misfit)
  for is_accepted in [false, true] {
    next = jobs.first_where(job => job.run.first == second.after(is_accepted))
      else panic("every branch was handed out")
    expect verdict is not none and board.is_wanted(next.ticket) == (verdict == is_accepted)
  }
}

// Takes the chain to step `end` with four workers that all go at one pace, so that only wrong
// guesses waste anything. Returns how many jobs they did.
fn Board.run_in_turns(edit self, observed: Survey, edit running: Deque<Job>, end: Size) -> Int {
  var evaluator = Evaluator(observed), jobs = 0
  while @chain.next.index < end {
    while running.size < 4 and @next_task(false) is some(task) {
      match task {
        :evaluate(job) => running.push_back(job)
        :chart(depths) => @set_landscape(evaluator.landscape_at(observed, depths))
        else => panic("no step is in doubt")
      }
    }

    job = running.pop_front() else panic("the chain's next step is with a worker")
    @finish(job.ticket, job.done(observed, edit evaluator))
    jobs += 1
  }

  jobs
}

test "once the chain has settled, jobs are long and few evaluations are wasted" {
  set_time_limit(120s)
  observed = survey.parse(example.text(100, 1))
  var board = Board(Chain(observed, Plan { seed: 1, burn_in: 1000 }), 10_000, 64, 10_000)
  var running = Deque<Job>()
  _ = board.run_in_turns(observed, edit running, 5000)
  before = board.work.started
  jobs = board.run_in_turns(observed, edit running, 10_000)
  expect jobs < 500 and board.work.started - before < 5500
}
