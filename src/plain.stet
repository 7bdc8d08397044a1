// The chain as one thread would make it by tracing every ray. Claims compare the code with this,
// and none of it is compiled. It shares only the random draws and the tracing with the code.
import ./fit { Misfit }
import ./planet { is_possible }
import ./step { Draw, Plan }
import ./survey { Survey }

// The Metropolis rule, in logarithms: the misfit has to rise by less than -ln(luck). An impossible
// planet has no misfit.
pub spec fn accepts(allowance: F64, current: F64, proposed: F64?) -> Bool {
  proposed is some(misfit) and misfit - current < allowance
}

// Whether a traced misfit is within 16 times a rough one's error.
pub spec fn is_near(rough: Misfit, traced: F64) -> Bool {
  least = rough.value - 16.0 * rough.error
  most = rough.value + 16.0 * rough.error
  least.is_finite() and least <= traced <= most and most.is_finite()
}

// The same for layers that may be impossible, on which the two have to agree.
pub spec fn stands_for(rough: Misfit?, traced: F64?) -> Bool {
  if rough is some(misfit) {
    traced is some(value) and is_near(misfit, value)
  } else {
    traced is none
  }
}

// The misfit that tracing every ray gives, or none if no planet has such layers.
pub spec fn traced(observed: Survey, depths: [F64]) -> F64? {
  opaque

  claim if result is not none { is_possible(observed.planet, depths) }

  if depths.size == observed.first_depths.size { fit.evaluate(observed, depths) } else { none }
}

// Where a chain stands after `index` steps.
pub spec data State { plan: Plan, index: Int, depths: List<F64>, strides: List<F64> }

pub spec fn State.draw(self) -> Draw { draw_at(@plan.seed, @index, @depths.size) }

pub spec fn draw_at(seed: u64, index: Int, boundaries: Int) -> Draw {
  opaque
  nothing = Draw { boundary: 0, shift: 0.0, luck: 0.0, allowance: 0.0 }
  if not (0 <= index <= 1 << 57 and 1 <= boundaries <= 1 << 56) { return nothing }
  drawn(seed, index, boundaries) else nothing
}

// It's optional so that a proof has a value for it, whether or not the call returns.
fn drawn(seed: u64, index: Int, boundaries: Size) -> Draw? {
  step.draw_for(seed, index, boundaries)
}

pub spec fn State.proposal(self) -> [F64] {
  at = @draw().boundary
  if at >= min(@depths.size, @strides.size) { return @depths }
  @depths.with_item_at(at, @depths[at] + @draw().shift * @strides[at])
}

pub spec fn State.after(self, is_accepted: Bool) -> State {
  at = @draw().boundary
  factor = if is_accepted { 1.05 * 1.05 } else { 1.0 / 1.05 }
  State {
    plan: @plan,
    index: @index + 1,
    depths: if is_accepted { @proposal() } else { @depths },
    strides: if @index < @plan.burn_in and at < @strides.size {
      @strides.with_item_at(at, @strides[at] * factor)
    } else {
      @strides
    },
  }
}

pub spec fn State.is_accepted(self, observed: Survey) -> Bool {
  traced(observed, @depths) is some(current)
    and accepts(@draw().allowance, current, traced(observed, @proposal()))
}

// Whether a misfit, if there is one, is near that of the layers where the chain stands.
pub spec fn State.starts_near(self, observed: Survey, rough: Misfit?) -> Bool {
  rough is none or stands_for(rough, traced(observed, @depths))
}

// The plain chain itself.
pub spec fn state_at(observed: Survey, plan: Plan, index: Int) -> State {
  if index <= 0 {
    depths = observed.first_depths
    return State { plan, index: 0, depths, strides: depths.map(depth => depth / 10.0) }
  }

  before = state_at(observed, plan, index - 1)
  before.after(before.is_accepted(observed))
}

// Every sample is a planet that could exist.
pub proof fn is_always_possible(observed: Survey, plan: Plan, index: Int) {
  claim is_possible(observed.planet, state_at(observed, plan, index).depths)

  if index > 0 { is_always_possible(observed, plan, index - 1) }
}
