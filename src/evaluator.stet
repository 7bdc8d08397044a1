// Evaluates layers in the quickest way that works. Each thread has an evaluator of its own, whose
// sketches follow the layers that it's asked about.
import ./fit { Misfit }
import ./landscape { Landscape }
import ./planet { Shell }
import ./sketch { Sketch }
import ./step { Run, Step }
import ./survey { Survey }

// A sketched misfit is used if its error is this small, either outright or beside its difference
// from the last misfit. A rougher one would leave too many steps in doubt.
const max_error = 1e-3

// The savings never exceed the cost of this many sketches, which is also what they start at.
const max_sketches_saved = 16

// A look for a cancel may wait for the lock, so a run only looks after this much effort, some 60
// µs.
const effort_between_looks = 2000

// The evaluation of a step's proposal. Only this module can make one.
pub type Trial {
  pub readonly depth: F64,       // where the step puts its boundary
  pub readonly allowance: F64,   // from the step's draw
  pub readonly misfit: Misfit?,  // none if no planet has such layers
}

// A worker's result.
pub type Evaluation {
  pub readonly run: Run,

  // These stop at a step that's seen to go against its guess, or at a cancel.
  pub readonly trials: List<Trial>,

  pub readonly effort: F64,     // for each trial, in the unit of an evaluator's costs
  before_last: Misfit? = none,  // the last step's starting misfit, if the run moves before that
}

// The two misfits that decide a step, with no error, and the layers that it starts from.
pub type Exact {
  pub readonly depths: List<F64>,
  pub readonly start: Misfit,
  pub readonly trial: Trial,
}

// Drops the trials after any that's seen to go against its guess, given the misfit that the run
// starts from. They stay dropped if a later call knows less. Returns the misfit that the last trial
// starts from, if that's known.
pub fn Evaluation.cut_at_wrong_guess(edit self, start: Misfit?) -> Misfit? {
  // The worker has already tested the steps that follow a move.
  if start is some(misfit) {
    for i in 0..@trials.size - 1 {
      if @trials[i].verdict(misfit) == (not @run.guess(i)) {
        @trials.truncate(i + 1)
        @before_last = none
        break
      }

      if @run.guess(i) { break }
    }
  }

  if @run.moves_before(@trials.size - 1) { @before_last } else { start }
}

inline fn Trial.verdict(self, current: Misfit) -> Bool? {
  step.clearly_accepts(@allowance, current, @misfit)
}

pub type Evaluator {
  // The layers that are being evaluated.
  depths: List<F64>,
  shells: List<Shell>,
  last_value: F64 = 0.0,
  sketch: Sketch? = none,

  // The sketch before that. One wild proposal then can't lose the sketch that suits the chain.
  spare: Sketch? = none,

  // A new sketch is paid for from the time that earlier ones saved, so sketches can't slow down a
  // chain that outruns them. The unit is about the time to trace one ray in one shell.
  savings: Int,
  tracing_cost: Int,
  sketching_cost: Int,
  effort: Int = 0,  // spent on the current run, apart from making sketches
}

pub fn Evaluator.new(observed: Survey) -> Evaluator {
  (arrivals, shells) = (observed.arrivals.size, observed.planet.speeds.size)
  sketching_cost = 300 * shells + arrivals / 2
  Evaluator {
    depths: observed.first_depths,
    shells: observed.planet.shells(observed.first_depths),
    savings: max_sketches_saved * sketching_cost,
    tracing_cost: (arrivals + 4) * shells,
    sketching_cost,
  }
}

// Evaluates a step's proposal. Returns none if `is_wanted` turns false while rays are being traced.
pub inline fn Evaluator.try_step(
  edit self,
  observed: Survey,
  next: Step,
  is_wanted: fn() -> Bool,
) -> Trial? {
  (depth, allowance) = (next.moved_depth(), next.draw.allowance)
  @depths.copy_from(next.depths)
  @depths[next.draw.boundary] = depth
  if not observed.planet.has_room_for(@depths) { return Trial { depth, allowance, misfit: none } }

  for boundary, each in @depths { observed.planet.move_boundary(edit @shells, boundary, each) }
  sketched = @sketched(observed)
  @effort += 3 * @shells.size
  if sketched is some(misfit) and @is_fine_enough(misfit) {
    return Trial { depth, allowance, misfit }
  }

  @effort += @tracing_cost / 2
  value = try @traced(observed, sketched is not none, is_wanted)
  Trial { depth, allowance, misfit: Misfit { value } }
}

// The same, with a misfit that has no error.
fn Evaluator.try_exactly(edit self, observed: Survey, next: Step) -> Trial {
  depths = next.proposal()
  misfit: Misfit? = if observed.planet.has_room_for(depths) {
    @sharp(observed, depths)
  } else {
    none
  }

  Trial { depth: next.moved_depth(), allowance: next.draw.allowance, misfit }
}

// Evaluates each of a run's steps, supposing that the ones before it go as guessed.
pub fn Evaluator.evaluate(
  edit self,
  observed: Survey,
  take run: Run,
  is_wanted: fn() -> Bool,
) -> Evaluation {
  var next = copy run.first
  var trials = List<Trial>()
  var current: Misfit? = none
  var before_last: Misfit? = none
  trials.reserve(run.steps)
  @effort = 0
  var next_look = effort_between_looks
  for i in 0..run.steps {
    if @effort >= next_look {
      if not is_wanted() { break }
      next_look = @effort + effort_between_looks
    }

    tried = @try_step(observed, next, is_wanted) else break
    trials.push(tried)
    before_last = current
    if current is some(misfit) and tried.verdict(misfit) == (not run.guess(i)) { break }
    if run.guess(i) { current = tried.misfit }
    next.advance(run.guess(i))
  }

  effort = F64(@effort) / F64(max(trials.size, 1))
  Evaluation { run, trials, effort, before_last }
}

pub fn Evaluator.settle_doubt(edit self, observed: Survey, next: Step) -> Exact {
  Exact {
    depths: next.depths,
    start: @sharp(observed, next.depths),
    trial: @try_exactly(observed, next),
  }
}

// Returns none if there's no sketch for these layers.
pub fn Evaluator.landscape_at(edit self, observed: Survey, depths: [F64]) -> Landscape? {
  @shells = observed.planet.shells(depths)
  _ = try @sketched(observed)
  edit sketch = @sketch else return none
  Landscape.of(edit sketch, observed.planet, depths)
}

// The very number that `fit.evaluate` gives for a possible planet.
pub fn Evaluator.sharp(edit self, observed: Survey, depths: [F64]) -> Misfit {
  @shells = observed.planet.shells(depths)
  is_sketched = @sketched(observed) is not none
  Misfit { value: @traced(observed, is_sketched, () => true) else panic("nothing cancels it") }
}

fn Evaluator.traced(self, observed: Survey, is_sketched: Bool, is_wanted: fn() -> Bool) -> F64? {
  fit.trace_all(
    observed.arrivals,
    @shells,
    shell => if is_sketched and @sketch is some(sketch) {
      sketch.stretch(shell)
    } else {
      fit.anywhere
    },
    is_wanted,
  )
}

// If this returns a misfit, then it came from `sketch`.
inline fn Evaluator.sketched(edit self, observed: Survey) -> Misfit? {
  if edit @sketch is some(sketch) and sketch.misfit(@shells) is some(misfit) {
    @save(@tracing_cost / 2)
    return misfit
  }

  @sketched_afresh(observed)
}

fn Evaluator.sketched_afresh(edit self, observed: Survey) -> Misfit? {
  if edit @spare is some(spare) and spare.misfit(@shells) is some(misfit) {
    swap(edit @sketch, edit @spare)
    return misfit
  }

  // This lets a sketch be tried now and then, even if none has helped.
  @save(@tracing_cost.ceil_div(64))
  if @savings < @sketching_cost { return none }
  @savings -= @sketching_cost
  var made = try Sketch.of(@shells, observed.arrivals)
  misfit = try made.misfit(@shells)
  @spare = replace(edit @sketch, made)
  @save(@tracing_cost / 2)
  misfit
}

inline fn Evaluator.is_fine_enough(edit self, misfit: Misfit) -> Bool {
  change = (misfit.value - replace(edit @last_value, misfit.value)).abs()
  misfit.error <= max_error or misfit.error <= max_error * change
}

fn Evaluator.save(edit self, time: Int) {
  @savings = min(@savings + time, max_sketches_saved * @sketching_cost)
}
