// Evaluates layers in the quickest way that works. Each thread has an evaluator of its own, whose
// sketches follow the layers that it's asked about.
part evaluator_results

import ./fit { Misfit, batch_size }
import ./landscape { Landscape }
import ./needs { Needs }
import ./plain { State }
import ./planet { Shell }
import ./sketch { Sketch }
import ./step { Run, Step }
import ./survey { Survey }

// A sketched misfit is used if its error is this small, either outright or beside its difference
// from the last misfit. A rougher one would leave too many steps in doubt.
const max_error = 1e-3

// The savings never exceed the cost of this many sketches, which is also what they start at.
const max_sketches_saved = 16

// A layout tries about this many fans, but hundreds if layers have nearly the same speed.
const usual_tries = 16

// Trying a sketch takes time too, so they're dropped once so many layers in a row have suited none.
const max_misses = 64

// A look for a cancel may wait for the lock, so a run only looks after this much effort, some 60
// µs.
const effort_between_looks = 2000

pub type Evaluator {
  // The layers that are being evaluated.
  depths: List<F64>,
  shells: List<Shell>,
  last_value: F64 = 0.0,
  needs: Needs,
  sketch: Sketch? = none,

  // The sketch before that. One wild proposal then can't lose the sketch that suits the chain.
  spare: Sketch? = none,
  misses: Int = 0,

  // A new sketch is paid for from the time that earlier ones saved, so sketches can't slow down a
  // chain that outruns them. The unit is about 30 ns, and the costs are fitted to timings.
  savings: Int,
  tracing_cost: Int,
  sketching_cost: Int,  // of the last one

  // What's been spent on the current run. That leaves out making sketches and tracing for the
  // output, since they come too unevenly for shorter runs to help.
  effort: Int = 0,
}

pub fn Evaluator.new(observed: Survey, needs: Needs = Needs()) -> Evaluator {
  (arrivals, shells) = (observed.arrivals.size, observed.planet.speeds.size)
  sketching_cost = cost_of_sketching(observed, usual_tries)

  // It takes several batches to fill the lanes. Deeper rays cross more shells, but among many thin
  // ones, each reaches fewer stations.
  rays = (arrivals / 4 + min(arrivals, batch_size) + 4) * shells
  tracing_cost = rays * (min(shells, 16) + 12) / 16
  Evaluator {
    depths: observed.first_depths,
    needs,
    shells: observed.planet.shells(observed.first_depths),
    savings: max_sketches_saved * sketching_cost,
    tracing_cost,
    sketching_cost,
  }
}

fn cost_of_sketching(observed: Survey, tries: Int) -> Int {
  (tries + 5) * (45 + 9 * observed.planet.speeds.size) + observed.arrivals.size / 3
}

// Evaluates a step's proposal. Returns none if `is_wanted` turns false while rays are being traced.
pub inline fn Evaluator.try_step(
  edit self,
  observed: Survey,
  next: Step,
  is_wanted: fn() -> Bool,
) -> Trial? {
  claim if result is some(tried) {
    identical(tried.state, next.state())
      and (tried.misfit is not none) == planet.is_possible(observed.planet, next.state().proposal())
  }

  (depth, allowance) = (next.moved_depth(), next.draw.allowance)
  state: ProofOnly<State> = proof_only(next.state())
  @depths.copy_from(next.depths)
  @depths[next.draw.boundary] = depth
  if not observed.planet.has_room_for(@depths) {
    return Trial { depth, allowance, misfit: none, state }
  }

  for boundary, each in @depths { observed.planet.move_boundary(edit @shells, boundary, each) }
  sketched = @sketched(observed)
  @effort += 3 * @shells.size
  if sketched is some(rough) and @is_fine_enough(rough) {
    if @fit_for_output(observed, next, rough) is some(misfit) {
      @needs.note(next.index, misfit)
      return Trial { depth, allowance, misfit, state }
    }
  } else {
    @effort += @tracing_cost / 2
  }

  value = try @traced(observed, sketched is not none, is_wanted)
  if sketched is some(rough)
      and @needs.is_near_best(next.index, rough)
      and edit @sketch is some(sketch) {
    sketch.compare(rough, value)
  }

  @needs.note(next.index, Misfit { value })
  Trial { depth, allowance, misfit: Misfit { value }, state }
}

// Returns none if the output is likely to need every ray traced for this step.
inline fn Evaluator.fit_for_output(
  edit self,
  observed: Survey,
  next: Step,
  rough: Misfit,
) -> Misfit? {
  is_near_best = @needs.is_near_best(next.index, rough)
  if @needs.has_unclear_digit(next.index, rough)
      and (is_near_best or @seems_accepted(observed, next, rough)) {
    return none
  }

  if not is_near_best { return rough }

  // With one layer there can be tens of thousands of these, and a narrowed error rules out most.
  narrowed = try @sketch?.narrowed(rough)
  if @needs.is_near_best(next.index, narrowed) { none } else { narrowed }
}

// A worker isn't told the misfit that a step starts from, so this sketches it.
fn Evaluator.seems_accepted(edit self, observed: Survey, next: Step, proposed: Misfit) -> Bool {
  edit sketch = @sketch else return false
  current = sketch.misfit(observed.planet.shells(next.depths)) else return false
  next.accepts(current, proposed) != false
}

// The same as `try_step`, with a misfit that has no error.
fn Evaluator.try_exactly(edit self, observed: Survey, next: Step) -> Trial {
  depths = next.proposal()
  misfit: Misfit? = if observed.planet.has_room_for(depths) {
    @sharp(observed, depths)
  } else {
    none
  }

  Trial {
    depth: next.moved_depth(),
    allowance: next.draw.allowance,
    misfit,
    state: proof_only(next.state()),
  }
}

// Evaluates each of a run's steps, supposing that the ones before it go as guessed.
pub fn Evaluator.evaluate(
  edit self,
  observed: Survey,
  take run: Run,
  is_wanted: fn() -> Bool,
) -> Evaluation {
  claim identical(result.run, run)
  claim if every tried in result.trials { tried.is_sound(observed) } { result.is_sound(observed) }

  // It stops at the first step after a move that's seen to go against its guess, and passes on the
  // misfit that its last step starts from.
  claim has_tested(run, result.trials, result.trials.size - 1)
  claim is_start(run, result.trials, result.trials.size - 1, result.before_last)

  var next = copy run.first
  var trials = List<Trial>()
  var current: Misfit? = none
  var before_last: Misfit? = none
  trials.reserve(run.steps)
  @effort = 0
  var next_look = effort_between_looks, is_canceled = false
  for i in 0..run.steps {
    invariant trials.size == i and identical(next.state(), run.state_at(i)) and not is_canceled
    invariant if every tried in trials { tried.is_sound(observed) } {
      run.state_at(i).starts_near(observed, current)
        and run.state_at(i - 1).starts_near(observed, before_last)
    }

    invariant has_tested(run, trials, i) and is_start(run, trials, i, current)

    if @effort >= next_look {
      is_canceled = not is_wanted()
      if is_canceled { break }
      next_look = @effort + effort_between_looks
    }

    tried = @try_step(observed, next, is_wanted) else {
      is_canceled = true
      break
    }

    trials.push(tried)
    before_last = current
    if current is some(misfit) and tried.verdict(misfit) == (not run.guess(i)) { break }
    if run.guess(i) { current = tried.misfit }
    next.advance(run.guess(i))
  }

  effort = F64(@effort) / F64(max(trials.size, 1))
  Evaluation { run, trials, is_canceled, effort, before_last }
}

// Whether `move` is the last step before step i that's guessed to be accepted.
spec fn is_last_move(run: Run, move: Int, i: Int) -> Bool {
  move < i and run.expects(move) and every between in move + 1..i { not run.expects(between) }
}

// Whether step i starts from this misfit, if it follows a move.
spec fn is_start(run: Run, trials: [Trial], i: Int, misfit: Misfit?) -> Bool {
  every move, tried in trials {
    if is_last_move(run, move, i) { identical(misfit, tried.misfit) }
  }
}

// Whether none of the first `count` steps follows a move and is seen to go against its guess.
spec fn has_tested(run: Run, trials: [Trial], count: Int) -> Bool {
  every i, tried in trials {
    every move in 0..i {
      if i < count and is_last_move(run, move, i) and trials[move].misfit is some(start) {
        tried.verdict(start) != (not run.expects(i))
      }
    }
  }
}

pub fn Evaluator.settle_doubt(edit self, observed: Survey, next: Step) -> Exact {
  claim identical(result.trial.state, next.state())

  Exact {
    depths: next.depths,
    start: @sharp(observed, next.depths),
    trial: @try_exactly(observed, next),
  }
}

// Returns none if there's no sketch for these layers.
pub fn Evaluator.landscape_at(edit self, observed: Survey, depths: [F64]) -> Landscape? {
  @shells = observed.planet.shells(depths)
  _ = try @sketched(observed)
  edit sketch = @sketch else return none
  Landscape.of(edit sketch, observed.planet, depths)
}

// The very number that `fit.evaluate` gives for a possible planet.
pub fn Evaluator.sharp(edit self, observed: Survey, depths: [F64]) -> Misfit {
  @shells = observed.planet.shells(depths)
  is_sketched = @sketched(observed) is not none
  Misfit { value: @traced(observed, is_sketched, () => true) else panic("nothing cancels it") }
}

fn Evaluator.traced(self, observed: Survey, is_sketched: Bool, is_wanted: fn() -> Bool) -> F64? {
  fit.trace_all(
    observed.arrivals,
    @shells,
    shell => if is_sketched and @sketch is some(sketch) {
      sketch.stretch(shell)
    } else {
      fit.anywhere
    },
    is_wanted,
  )
}

// If this returns a misfit, then it came from `sketch`.
inline fn Evaluator.sketched(edit self, observed: Survey) -> Misfit? {
  if edit @sketch is some(sketch) and sketch.misfit(@shells) is some(misfit) {
    @count_hit()
    return misfit
  }

  @sketched_afresh(observed)
}

fn Evaluator.sketched_afresh(edit self, observed: Survey) -> Misfit? {
  if edit @spare is some(spare) and spare.misfit(@shells) is some(misfit) {
    swap(edit @sketch, edit @spare)
    @misses = 0
    return misfit
  }

  @misses += 1
  if @misses == max_misses { (@sketch, @spare) = (none, none) }

  // This lets a sketch be tried now and then, even if none has helped.
  @save(@tracing_cost.ceil_div(32))
  if @savings < @sketching_cost { return none }
  var tries = 0
  found = Sketch.of(@shells, observed.arrivals, edit tries)
  @sketching_cost = cost_of_sketching(observed, tries)
  @savings -= @sketching_cost
  var made = try found
  misfit = try made.misfit(@shells)
  @spare = replace(edit @sketch, made)
  @count_hit()
  misfit
}

// The costs are rough, so only part of the tracing that a sketch has spared counts as saved.
inline fn Evaluator.count_hit(edit self) {
  @misses = 0
  @save(@tracing_cost * 3 / 4)
}

inline fn Evaluator.is_fine_enough(edit self, misfit: Misfit) -> Bool {
  change = (misfit.value - replace(edit @last_value, misfit.value)).abs()
  misfit.error <= max_error or misfit.error <= max_error * change
}

fn Evaluator.save(edit self, time: Int) {
  @savings = min(@savings + time, max_sketches_saved * @sketching_cost)
}
