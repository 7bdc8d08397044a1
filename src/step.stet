// One step of the chain, before it's been evaluated.
//
// A step's random numbers come from the seed and its number alone, and the rest of it follows from
// the earlier decisions. No misfit goes into it. That's what lets a step be built ahead of time,
// from a guess at those decisions, and be exactly the chain's own step if the guess was right.
import random
import ./fit { Misfit }

// In the burn-in, a rejection divides a stride by this, and an acceptance multiplies it by this
// twice. So the strides settle where one proposal in three is accepted.
const tuning = 1.05

// A misfit's error is itself an estimate, and one wrong decision would change all the later steps.
// So a decision has to hold for errors this many times as large.
const caution = 16.0

pub data Plan { seed: u64, burn_in: Size }

// A step's random numbers.
pub data Draw {
  boundary: Size,  // the layer whose base moves
  shift: F64,      // by this many strides, from -1 to 1
  luck: F64,       // the likelihood ratio that the move has to beat, from 0 to 1
  allowance: F64,  // which is to say, how far the misfit may rise
}

pub type Step {
  pub readonly index: Size,        // how many steps come before it
  pub readonly depths: List<F64>,  // where the chain stands
  pub readonly draw: Draw,
  strides: List<F64>,  // how far each boundary may move at once
  plan: Plan,

  // The next step's draw is made early, so that the processor needn't wait for it.
  upcoming: Draw,
}

pub fn Step.first(plan: Plan, depths: [F64]) -> Step {
  strides = depths.map(depth => depth / 10.0)
  (draw, upcoming) = (draw_for(plan.seed, 0, depths.size), draw_for(plan.seed, 1, depths.size))
  Step { index: 0, depths, draw, strides, plan, upcoming }
}

inline fn draw_for(seed: u64, index: Int, boundaries: Size) -> Draw {
  var rng = random.stream(seed, index)
  (boundary, shift, luck) = (rng.below(boundaries), 2.0 * rng.float() - 1.0, rng.float())
  Draw { boundary, shift, luck, allowance: -luck.ln() }
}

// Where the step proposes to put its boundary.
pub inline fn Step.moved_depth(self) -> F64 {
  @depths[@draw.boundary] + @draw.shift * @strides[@draw.boundary]
}

pub fn Step.proposal(self) -> List<F64> {
  var depths = copy @depths
  depths[@draw.boundary] = @moved_depth()
  depths
}

// The Metropolis rule, given the misfits of the current and the proposed layers. It's none if that
// depends on their errors.
pub inline fn Step.accepts(self, current: Misfit, proposed: Misfit?) -> Bool? {
  if clearly_accepts(@draw.allowance, current, proposed) is some(verdict) { return verdict }
  misfit = try proposed
  if current.error > 0.0 or misfit.error > 0.0 { return none }
  @draw.luck < (current.value - misfit.value).exp()
}

// The same from the step's allowance alone, so it's also none if rounding could matter.
pub inline fn clearly_accepts(allowance: F64, current: Misfit, proposed: Misfit?) -> Bool? {
  misfit = proposed else return false
  margin = allowance - (misfit.value - current.value)
  doubt = caution * (current.error + misfit.error) + 1e-12 * (1.0 + allowance)
  if margin.abs() > doubt { margin > 0.0 } else { none }
}

// Goes on to the step that follows this one, if it's decided this way.
pub inline fn Step.advance(edit self, is_accepted: Bool) {
  if is_accepted { @depths[@draw.boundary] = @moved_depth() }
  if @index < @plan.burn_in {
    @strides[@draw.boundary] *= if is_accepted { tuning * tuning } else { 1.0 / tuning }
  }

  @index += 1
  @draw = @upcoming
  @upcoming = draw_for(@plan.seed, @index + 1, @depths.size)
}

pub fn Step.after(take self, is_accepted: Bool) -> Step {
  @advance(is_accepted)
  self
}

pub const max_run = 64

// Steps that follow one another if each is decided as guessed. Bit i of `guesses` is set if step i
// is expected to be accepted.
pub data Run { first: Step, steps: Int = 1, guesses: u64 = 0 } where 1 <= steps <= max_run

pub inline fn Run.guess(self, i: Int) -> Bool { (@guesses >> i) & 1 == 1 }

// Whether any of the steps before step i is guessed to be accepted.
pub fn Run.moves_before(self, i: Int) -> Bool { @guesses.trailing_zeros() < i }

pub fn Run.step_at(self, i: Int) -> Step {
  var step = @first
  for earlier in 0..i { step.advance(@guess(earlier)) }
  step
}
