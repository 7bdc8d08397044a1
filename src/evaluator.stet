// Evaluates layers in the quickest way that works. Each thread has an evaluator of its own, whose
// sketches follow the layers that it's asked about.
import hint
import ./fit { Misfit }
import ./planet { Shell }
import ./sketch { Sketch }
import ./step { Step }
import ./survey { Survey }

// A sketched misfit is used if its error is this small, either outright or beside its difference
// from the last misfit. A rougher one would leave too many steps in doubt.
const max_error = 1e-3

// The savings never exceed the cost of this many sketches, which is also what they start at.
const max_sketches_saved = 16

// The evaluation of a step's proposal. Only this module can make one.
pub type Trial {
  pub readonly depth: F64,       // where the step puts its boundary
  pub readonly allowance: F64,   // from the step's draw
  pub readonly misfit: Misfit?,  // none if no planet has such layers
}

// A worker's result, with the layers that it started from.
pub type Evaluation {
  pub readonly depths: List<F64>,
  pub readonly exact_start: Misfit? = none,  // their misfit, if the job was to settle a doubt
  pub readonly trial: Trial,
}

pub type Evaluator {
  // The layers that are being evaluated.
  depths: List<F64>,
  shells: List<Shell>,
  last_value: F64 = 0.0,
  sketch: Sketch? = none,

  // The sketch before that. One wild proposal then can't lose the sketch that suits the chain.
  spare: Sketch? = none,

  // A new sketch is paid for from the time that earlier ones saved, so sketches can't slow down a
  // chain that outruns them. The unit is about the time to trace one ray in one shell.
  savings: Int,
  tracing_cost: Int,
  sketching_cost: Int,
}

pub fn Evaluator.new(observed: Survey) -> Evaluator {
  (arrivals, shells) = (observed.arrivals.size, observed.planet.speeds.size)
  sketching_cost = 300 * shells + arrivals / 2
  Evaluator {
    depths: observed.first_depths,
    shells: observed.planet.shells(observed.first_depths),
    savings: max_sketches_saved * sketching_cost,
    tracing_cost: (arrivals + 4) * shells,
    sketching_cost,
  }
}

// Evaluates a step's proposal. Returns none if `is_wanted` turns false while rays are being traced.
pub inline fn Evaluator.try_step(
  edit self,
  observed: Survey,
  step: Step,
  is_wanted: fn() -> Bool,
) -> Trial? {
  (depth, allowance) = (step.moved_depth(), step.draw.allowance())
  @depths.copy_from(step.depths)
  @depths[step.draw.boundary] = depth
  if not observed.planet.has_room_for(@depths) { return Trial { depth, allowance, misfit: none } }

  for boundary, each in @depths { observed.planet.move_boundary(edit @shells, boundary, each) }
  sketched = @sketched(observed)
  if sketched is some(misfit) and @is_fine_enough(misfit) {
    return Trial { depth, allowance, misfit }
  }

  value = try @traced(observed, sketched is not none, is_wanted)
  Trial { depth, allowance, misfit: Misfit { value } }
}

// The same, with a misfit that has no error.
fn Evaluator.try_exactly(edit self, observed: Survey, step: Step) -> Trial {
  depths = step.proposal()
  misfit: Misfit? = if observed.planet.has_room_for(depths) {
    @sharp(observed, depths)
  } else {
    none
  }

  Trial { depth: step.moved_depth(), allowance: step.draw.allowance(), misfit }
}

// Returns none if `is_wanted` turns false.
pub fn Evaluator.evaluate(
  edit self,
  observed: Survey,
  step: Step,
  is_wanted: fn() -> Bool,
) -> Evaluation? {
  Evaluation { depths: step.depths, trial: try @try_step(observed, step, is_wanted) }
}

// Works out both of the misfits that decide a step, with no error.
pub fn Evaluator.settle_doubt(edit self, observed: Survey, step: Step) -> Evaluation {
  exact_start = @sharp(observed, step.depths)
  Evaluation { depths: step.depths, exact_start, trial: @try_exactly(observed, step) }
}

// The very number that `fit.evaluate` gives for a possible planet.
pub fn Evaluator.sharp(edit self, observed: Survey, depths: [F64]) -> Misfit {
  @shells = observed.planet.shells(depths)
  is_sketched = @sketched(observed) is not none
  Misfit { value: @traced(observed, is_sketched, () => true) else panic("nothing cancels it") }
}

fn Evaluator.traced(self, observed: Survey, is_sketched: Bool, is_wanted: fn() -> Bool) -> F64? {
  fit.trace_all(
    observed.arrivals,
    @shells,
    shell => if is_sketched and @sketch is some(sketch) {
      sketch.stretch(shell)
    } else {
      fit.anywhere
    },
    is_wanted,
  )
}

// If this returns a misfit, then it came from `sketch`.
inline fn Evaluator.sketched(edit self, observed: Survey) -> Misfit? {
  if edit @sketch is some(sketch) and sketch.misfit(@shells) is some(misfit) {
    @save(@tracing_cost / 2)
    return misfit
  }

  @sketched_afresh(observed)
}

fn Evaluator.sketched_afresh(edit self, observed: Survey) -> Misfit? {
  hint.no_inline()
  if edit @spare is some(spare) and spare.misfit(@shells) is some(misfit) {
    swap(edit @sketch, edit @spare)
    return misfit
  }

  // This lets a sketch be tried now and then, even if none has helped.
  @save(@tracing_cost.ceil_div(64))
  if @savings < @sketching_cost { return none }
  @savings -= @sketching_cost
  var made = try Sketch.of(@shells, observed.arrivals)
  misfit = try made.misfit(@shells)
  @spare = replace(edit @sketch, made)
  @save(@tracing_cost / 2)
  misfit
}

inline fn Evaluator.is_fine_enough(edit self, misfit: Misfit) -> Bool {
  change = (misfit.value - replace(edit @last_value, misfit.value)).abs()
  misfit.error <= max_error or misfit.error <= max_error * change
}

fn Evaluator.save(edit self, time: Int) {
  @savings = min(@savings + time, max_sketches_saved * @sketching_cost)
}
