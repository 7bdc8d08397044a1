// Evaluates layers in the quickest way that works. Each thread has an evaluator of its own, whose
// sketches follow the layers that it's asked about.
import hint
import ./fit { Misfit }
import ./planet { Shell }
import ./sketch { Sketch }
import ./survey { Survey }

// A misfit that's any rougher would leave too many steps in doubt.
pub const max_error = 1e-3

// The savings never exceed the cost of this many sketches, which is also what they start at.
const max_sketches_saved = 16

pub type Evaluator {
  sketch: Sketch? = none,

  // The sketch before that. One wild proposal then can't lose the sketch that suits the chain.
  spare: Sketch? = none,

  // A new sketch is paid for from the time that earlier ones saved, so sketches can't slow down a
  // chain that outruns them. The unit is about the time to trace one ray in one shell.
  savings: Int,
  tracing_cost: Int,
  sketching_cost: Int,
}

pub fn Evaluator.new(observed: Survey) -> Evaluator {
  (arrivals, shells) = (observed.arrivals.size, observed.planet.speeds.size)
  sketching_cost = 300 * shells + arrivals / 2
  Evaluator {
    savings: max_sketches_saved * sketching_cost,
    tracing_cost: (arrivals + 4) * shells,
    sketching_cost,
  }
}

// Returns none if `is_wanted` turns false while rays are being traced.
pub inline fn Evaluator.estimate(
  edit self,
  observed: Survey,
  shells: [Shell],
  is_wanted: fn() -> Bool,
) -> Misfit? {
  sketched = @sketched(observed, shells)
  if sketched is some(misfit) and misfit.error <= max_error { return misfit }
  Misfit { value: try @traced(observed, shells, sketched is not none, is_wanted) }
}

// The very number that `fit.evaluate` gives, or none if `is_wanted` turns false.
pub fn Evaluator.exact(
  edit self,
  observed: Survey,
  shells: [Shell],
  is_wanted: fn() -> Bool,
) -> F64? {
  is_sketched = @sketched(observed, shells) is not none
  @traced(observed, shells, is_sketched, is_wanted)
}

fn Evaluator.traced(
  self,
  observed: Survey,
  shells: [Shell],
  is_sketched: Bool,
  is_wanted: fn() -> Bool,
) -> F64? {
  fit.trace_all(
    observed.arrivals,
    shells,
    (near, far) => if is_sketched and @sketch is some(sketch) {
      sketch.rivals(near, far)
    } else {
      (0, shells.size - 1)
    },
    is_wanted,
  )
}

// If this returns a misfit, then it came from `sketch`.
inline fn Evaluator.sketched(edit self, observed: Survey, shells: [Shell]) -> Misfit? {
  if edit @sketch is some(sketch) and sketch.misfit(shells) is some(misfit) {
    @save(@tracing_cost / 2)
    return misfit
  }

  @sketched_afresh(observed, shells)
}

fn Evaluator.sketched_afresh(edit self, observed: Survey, shells: [Shell]) -> Misfit? {
  hint.no_inline()
  if edit @spare is some(spare) and spare.misfit(shells) is some(misfit) {
    swap(edit @sketch, edit @spare)
    return misfit
  }

  // This lets a sketch be tried now and then, even if none has helped.
  @save(@tracing_cost.ceil_div(64))
  if @savings < @sketching_cost { return none }
  @savings -= @sketching_cost
  var made = try Sketch.of(shells, observed.arrivals)
  misfit = try made.misfit(shells)
  @spare = replace(edit @sketch, made)
  misfit
}

fn Evaluator.save(edit self, time: Int) {
  @savings = min(@savings + time, max_sketches_saved * @sketching_cost)
}
