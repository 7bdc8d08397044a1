// One step of the chain, before it's been evaluated.
//
// A step's random numbers come from the seed and its number alone, and the rest of it follows from
// the earlier decisions. No misfit goes into it. That's what lets a step be built ahead of time,
// from a guess at those decisions, and be exactly the chain's own step if the guess was right.
import random

// In the burn-in, a rejection divides a stride by this, and an acceptance multiplies it by this
// twice. So the strides settle where one proposal in three is accepted.
const tuning = 1.05

pub data Plan { seed: u64, burn_in: Size }

// A step's random numbers.
pub data Draw {
  boundary: Size,  // the layer whose base moves
  shift: F64,      // by this many strides, from -1 to 1
  luck: F64,       // the likelihood ratio that the move has to beat, from 0 to 1
}

pub type Step {
  pub readonly index: Size,        // how many steps come before it
  pub readonly depths: List<F64>,  // where the chain stands
  pub readonly draw: Draw,
  strides: List<F64>,  // how far each boundary may move at once
  plan: Plan,
}

pub fn Step.first(plan: Plan, depths: [F64]) -> Step {
  strides = depths.map(depth => depth / 10.0)
  Step { index: 0, depths, draw: draw_for(plan.seed, 0, depths.size), strides, plan }
}

fn draw_for(seed: u64, index: Size, boundaries: Size) -> Draw {
  var rng = random.stream(seed, index)
  Draw { boundary: rng.below(boundaries), shift: 2.0 * rng.float() - 1.0, luck: rng.float() }
}

pub fn Step.proposal(self) -> List<F64> {
  var depths = copy @depths
  depths[@draw.boundary] += @draw.shift * @strides[@draw.boundary]
  depths
}

// The Metropolis rule, given the misfits of the current and the proposed layers.
pub fn Step.accepts(self, current: F64, proposed: F64?) -> Bool {
  proposed is some(misfit) and @draw.luck < (current - misfit).exp()
}

// The step that follows this one, if it's decided this way.
pub fn Step.after(self, is_accepted: Bool) -> Step {
  var strides = copy @strides
  if @index < @plan.burn_in {
    strides[@draw.boundary] *= if is_accepted { tuning * tuning } else { 1.0 / tuning }
  }

  Step {
    index: @index + 1,
    depths: if is_accepted { @proposal() } else { copy @depths },
    draw: draw_for(@plan.seed, @index + 1, @depths.size),
    strides,
    plan: @plan,
  }
}
