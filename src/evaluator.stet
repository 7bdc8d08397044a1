// Evaluates layers in the quickest way that works. Each thread has an evaluator of its own, whose
// sketches follow the layers that it's asked about.
part evaluator_results

import ./fit { Misfit }
import ./landscape { Landscape }
import ./options { Options }
import ./plain { State }
import ./planet { Shell }
import ./sketch { Sketch }
import ./sketcher { Sketcher }
import ./step { Run, Step }
import ./survey { Survey }
import ./triage { Choice, Triage }

// A sketched misfit is used if its error is this small, either outright or beside its difference
// from the last misfit. A rougher one would leave too many steps in doubt.
const max_error = 1e-3

// Asking a sketch for a misfit takes about this much effort for each shell.
const effort_per_shell = 3

// A look for a cancel may wait for the lock, so a run only looks after this effort, some 60 µs.
const effort_between_looks = 2000

pub type Evaluator {
  // The proposal that's being evaluated. These are kept so that a step needn't allocate.
  depths: List<F64>,
  shells: List<Shell>,

  sketcher: Sketcher,
  triage: Triage,
  last_value: F64 = 0.0,  // of the last proposal that was sketched

  // What's been spent on the current run, in the unit of a sketcher's costs. That leaves out making
  // sketches and tracing for the output, since they come too unevenly for shorter runs to help.
  effort: Int = 0,
  tracing_effort: Int,  // what a step adds to that if it has to be traced
}

// Without a run's options, it traces nothing for the output.
pub fn Evaluator.new(observed: Survey, options: Options = Options { is_quiet: true }) -> Evaluator {
  Evaluator {
    depths: observed.first_depths,
    shells: observed.planet.shells(observed.first_depths),
    sketcher: Sketcher(observed),
    triage: Triage(options),
    tracing_effort: sketcher.cost_of_tracing(observed) / 2,
  }
}

// Evaluates a step's proposal. Returns none if `is_wanted` turns false while rays are being traced.
pub inline fn Evaluator.try_step(
  edit self,
  observed: Survey,
  next: Step,
  is_wanted: fn() -> Bool,
) -> Trial? {
  claim if result is some(tried) {
    identical(tried.state, next.state())
      and (tried.misfit is not none) == planet.is_possible(observed.planet, next.state().proposal())
  }

  (depth, allowance) = (next.moved_depth(), next.draw.allowance)
  state: ProofOnly<State> = proof_only(next.state())
  @depths.copy_from(next.depths)
  @depths[next.draw.boundary] = depth
  if not observed.planet.has_room_for(@depths) {
    return Trial { depth, allowance, misfit: none, state }
  }

  for boundary, each in @depths { observed.planet.move_boundary(edit @shells, boundary, each) }
  misfit = try @measure(observed, next, is_wanted)
  @triage.note(next, misfit)
  Trial { depth, allowance, misfit, state }
}

// Sketches the proposal that's being evaluated, and traces it if that won't do. Returns none if
// it's canceled.
inline fn Evaluator.measure(
  edit self,
  observed: Survey,
  next: Step,
  is_wanted: fn() -> Bool,
) -> Misfit? {
  @effort += effort_per_shell * @shells.size
  edit sketched = @sketcher.sketch_for(observed, @shells) else {
    @effort += @tracing_effort
    return trace(observed, @shells, none, is_wanted)
  }

  rough = sketched.misfit
  previous = replace(edit @last_value, rough.value)
  is_near_best = @triage.is_near_best(next, rough)
  choice: Choice = if not is_fine_enough(rough, previous) {
    @effort += @tracing_effort
    :trace
  } else if is_near_best {
    @triage.choose_near_best(sketched.sketch, next, rough)
  } else {
    @triage.choose_for_digits(observed, edit sketched.sketch, next, rough)
  }

  if choice is :keep(misfit) { return misfit }
  traced = try trace(observed, @shells, sketched.sketch, is_wanted)
  if is_near_best { sketched.sketch.compare(rough, traced.value) }
  traced
}

inline fn is_fine_enough(rough: Misfit, previous: F64) -> Bool {
  rough.error <= max_error or rough.error <= max_error * (rough.value - previous).abs()
}

// The same as `try_step`, but it always traces every ray.
fn Evaluator.try_by_tracing(edit self, observed: Survey, next: Step) -> Trial {
  depths = next.proposal()
  misfit: Misfit? = if observed.planet.has_room_for(depths) {
    @traced_misfit(observed, depths)
  } else {
    none
  }

  Trial {
    depth: next.moved_depth(),
    allowance: next.draw.allowance,
    misfit,
    state: proof_only(next.state()),
  }
}

// Evaluates each of a run's steps, supposing that the ones before it go as guessed.
pub fn Evaluator.evaluate(
  edit self,
  observed: Survey,
  take run: Run,
  is_wanted: fn() -> Bool,
) -> Evaluation {
  claim identical(result.run, run)
  claim if every tried in result.trials { tried.is_sound(observed) } { result.is_sound(observed) }

  // It stops at the first step after a move that's seen to go against its guess, and passes on the
  // misfit that its last step starts from.
  claim has_tested(run, result.trials, result.trials.size - 1)
  claim is_start(run, result.trials, result.trials.size - 1, result.before_last)

  var next = copy run.first
  var trials = List<Trial>()
  var current: Misfit? = none
  var before_last: Misfit? = none
  trials.reserve(run.steps)
  @effort = 0
  var next_look = effort_between_looks, is_canceled = false
  for i in 0..run.steps {
    invariant trials.size == i and identical(next.state(), run.state_at(i)) and not is_canceled
    invariant if every tried in trials { tried.is_sound(observed) } {
      run.state_at(i).starts_near(observed, current)
        and run.state_at(i - 1).starts_near(observed, before_last)
    }

    invariant has_tested(run, trials, i) and is_start(run, trials, i, current)

    if @effort >= next_look {
      is_canceled = not is_wanted()
      if is_canceled { break }
      next_look = @effort + effort_between_looks
    }

    tried = @try_step(observed, next, is_wanted) else {
      is_canceled = true
      break
    }

    trials.push(tried)
    before_last = current
    if current is some(misfit) and tried.verdict(misfit) == (not run.guess(i)) { break }
    if run.guess(i) { current = tried.misfit }
    next.advance(run.guess(i))
  }

  effort = F64(@effort) / F64(max(trials.size, 1))
  Evaluation { run, trials, is_canceled, effort, before_last }
}

// Whether `move` is the last step before step i that's guessed to be accepted.
spec fn is_last_move(run: Run, move: Int, i: Int) -> Bool {
  move < i and run.expects(move) and every between in move + 1..i { not run.expects(between) }
}

// Whether step i starts from this misfit, if it follows a move.
spec fn is_start(run: Run, trials: [Trial], i: Int, misfit: Misfit?) -> Bool {
  every move, tried in trials {
    if is_last_move(run, move, i) { identical(misfit, tried.misfit) }
  }
}

// Whether none of the first `count` steps follows a move and is seen to go against its guess.
spec fn has_tested(run: Run, trials: [Trial], count: Int) -> Bool {
  every i, tried in trials {
    every move in 0..i {
      if i < count and is_last_move(run, move, i) and trials[move].misfit is some(start) {
        tried.verdict(start) != (not run.expects(i))
      }
    }
  }
}

pub fn Evaluator.settle_doubt(edit self, observed: Survey, next: Step) -> TracedStep {
  claim identical(result.trial.state, next.state())

  TracedStep {
    depths: next.depths,
    start: @traced_misfit(observed, next.depths),
    trial: @try_by_tracing(observed, next),
  }
}

// Returns none if there's no sketch for these layers.
pub fn Evaluator.landscape_at(edit self, observed: Survey, depths: [F64]) -> Landscape? {
  edit sketched = @sketcher.sketch_for(observed, observed.planet.shells(depths)) else return none
  Landscape.of(edit sketched.sketch, observed.planet, depths)
}

// The very number that `fit.evaluate` gives for a possible planet.
pub fn Evaluator.traced_misfit(edit self, observed: Survey, depths: [F64]) -> Misfit {
  shells = observed.planet.shells(depths)
  trace(observed, shells, @sketcher.sketch_for(observed, shells)?.sketch, () => true)
    else panic("nothing cancels it")
}

// Traces every ray that may be first. A sketch that suits these shells rules out most of the
// others. Returns none if it's canceled.
fn trace(
  observed: Survey,
  shells: [Shell],
  guide: read Sketch?,
  is_wanted: fn() -> Bool,
) -> Misfit? {
  value = try fit.trace_all(
    observed.arrivals,
    shells,
    shell => guide?.stretch(shell) else fit.anywhere,
    is_wanted,
  )
  Misfit { value }
}
