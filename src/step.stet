// One step of the chain, before it's been evaluated.
//
// A step's random numbers come from the seed and its number alone, and the rest of it follows from
// the earlier decisions. No misfit goes into it. That's what lets a step be built ahead of time,
// from a guess at those decisions, and be exactly the chain's own step if the guess was right.
import random
import ./fit { Misfit }
import ./plain { State }
import ./survey { Survey }

// In the burn-in, a rejection divides a stride by this, and an acceptance multiplies it by this
// twice. So the strides settle where one proposal in three is accepted.
const tuning = 1.05

pub data Plan { seed: u64, burn_in: Size }

// A step's random numbers.
pub data Draw {
  boundary: Size,  // the layer whose base moves
  shift: F64,      // by this many strides, from -1 to 1
  luck: F64,       // the likelihood ratio that the move has to beat, from 0 to 1
  allowance: F64,  // which is to say, how far the misfit may rise
}

pub type Step {
  pub readonly index: Size,        // how many steps come before it
  pub readonly depths: List<F64>,  // where the chain stands
  pub readonly draw: Draw,
  strides: List<F64>,  // how far each boundary may move at once
  plan: Plan,

  // The next step's draw is made early, so that the processor needn't wait for it.
  upcoming: Draw,
}
  claim @strides.size == @depths.size > 0
  claim identical(@draw, plain.draw_at(@plan.seed, @index, @depths.size))
  claim identical(@upcoming, plain.draw_at(@plan.seed, @index + 1, @depths.size))

pub spec fn Step.state(self) -> State {
  State { plan: @plan, index: @index, depths: @depths, strides: @strides }
}

pub fn Step.first(plan: Plan, depths: [F64]) -> Step {
  require depths.size > 0

  claim identical(result.state(), State {
    plan,
    index: 0,
    depths,
    strides: depths.map(depth => depth / 10.0),
  })

  strides = depths.map(depth => depth / 10.0)
  (draw, upcoming) = (draw_for(plan.seed, 0, depths.size), draw_for(plan.seed, 1, depths.size))
  Step { index: 0, depths, draw, strides, plan, upcoming }
}

pub inline fn draw_for(seed: u64, index: Int, boundaries: Size) -> Draw {
  var rng = random.stream(seed, index)
  (boundary, shift, luck) = (rng.below(boundaries), 2.0 * rng.float() - 1.0, rng.float())
  Draw { boundary, shift, luck, allowance: -luck.ln() }
}

// Where the step proposes to put its boundary.
pub inline fn Step.moved_depth(self) -> F64 {
  @depths[@draw.boundary] + @draw.shift * @strides[@draw.boundary]
}

pub fn Step.proposal(self) -> List<F64> {
  claim identical(result, @state().proposal())

  var depths = copy @depths
  depths[@draw.boundary] = @moved_depth()
  depths
}

pub inline fn Step.accepts(self, current: Misfit, proposed: Misfit?) -> Bool? {
  clearly_accepts(@draw.allowance, current, proposed)
}

// The Metropolis rule, given the misfits of the current and the proposed layers. It's none if that
// depends on their errors.
pub inline fn clearly_accepts(allowance: F64, current: Misfit, proposed: Misfit?) -> Bool? {
  // A verdict is the one that any traced misfits within the errors would give.
  claim if result is some(verdict) {
    every start: F64 {
      every end: F64? {
        if plain.is_near(current, start) and plain.stands_for(proposed, end) {
          verdict == plain.accepts(allowance, start, end)
        }
      }
    }
  }

  // An impossible planet is always rejected, and traced misfits leave no doubt.
  claim if proposed is some(misfit) {
    result is not none or not (is_traced(current) and is_traced(misfit)) or allowance.is_nan()
  } else {
    result == false
  }

  misfit = proposed else return false
  prove every start: F64 {
    every end: F64 {
      if plain.is_near(current, start) and plain.is_near(misfit, end) {
        misfit.least() - current.most() <= end - start <= misfit.most() - current.least()
      }
    }
  } by {
    rise_is_between(current, misfit, start, end)
  }

  if misfit.least() - current.most() >= allowance { return false }
  if misfit.most() - current.least() < allowance { true } else { none }
}

// Rounding keeps differences in order, so this needs no slack.
proof fn rise_is_between(current: Misfit, proposed: Misfit, start: F64, end: F64) {
  require plain.is_near(current, start), plain.is_near(proposed, end)
  claim proposed.least() - current.most() <= end - start
  claim end - start <= proposed.most() - current.least()

  prove start.is_finite() and end.is_finite()
  prove proposed.least() - current.most() <= end - current.most()
  prove end - current.most() <= end - start
  prove end - start <= end - current.least()
  prove end - current.least() <= proposed.most() - current.least()
}

spec fn is_traced(misfit: Misfit) -> Bool { misfit.value.is_finite() and misfit.error == 0.0 }

// Goes on to the step that follows this one, if it's decided this way.
pub inline fn Step.advance(edit self, is_accepted: Bool) {
  claim identical(@state(), (old self).state().after(is_accepted))

  if is_accepted { @depths[@draw.boundary] = @moved_depth() }
  if @index < @plan.burn_in {
    @strides[@draw.boundary] *= if is_accepted { tuning * tuning } else { 1.0 / tuning }
  }

  @index += 1
  @draw = @upcoming
  @upcoming = draw_for(@plan.seed, @index + 1, @depths.size)
}

pub fn Step.after(take self, is_accepted: Bool) -> Step {
  claim identical(result.state(), @state().after(is_accepted))

  @advance(is_accepted)
  self
}

pub const max_run = 64

// Steps that follow one another if each is decided as guessed. Bit i of `guesses` is set if step i
// is expected to be accepted.
pub data Run { first: Step, steps: Int = 1, guesses: u64 = 0 } where 1 <= steps <= max_run

pub inline fn Run.guess(self, i: Int) -> Bool { (@guesses >> i) & 1 == 1 }

// Whether any of the steps before step i is guessed to be accepted.
pub fn Run.moves_before(self, i: Int) -> Bool {
  claim result == any earlier in 0..i { @expects(earlier) }

  @guesses.trailing_zeros() < min(i, max_run)
}

// Where step i starts from, if the ones before it go as guessed.
pub spec fn Run.state_at(self, i: Int) -> State {
  claim result.index == @first.index + max(i, 0)

  if i <= 0 { @first.state() } else { @state_at(i - 1).after(@expects(i - 1)) }
}

pub spec fn Run.expects(self, i: Int) -> Bool { 0 <= i < 64 and (@guesses >> i) & 1 == 1 }

// Whether step i is decided as guessed, supposing that the ones before it are.
pub spec fn Run.is_right(self, observed: Survey, i: Int) -> Bool {
  @state_at(i).is_accepted(observed) == @expects(i)
}

pub proof fn Run.stays_until_a_move(self, i: Int) {
  claim (any earlier in 0..i { @expects(earlier) }) or identical(@state_at(i).depths, @first.depths)

  if i > 0 { @stays_until_a_move(i - 1) }
}

pub proof fn same_guesses(a: Run, b: Run, i: Int) {
  require identical(a.first, b.first),
    every earlier in 0..i { a.expects(earlier) == b.expects(earlier) }
  claim identical(a.state_at(i), b.state_at(i))

  if i > 0 { same_guesses(a, b, i - 1) }
}

pub fn Run.step_at(self, i: Int) -> Step {
  claim identical(result.state(), @state_at(i))

  var step = @first
  for earlier in 0..i { step.advance(@guess(earlier)) }

  step
}
