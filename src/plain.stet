// The chain as one thread would make it by tracing every ray. Claims compare the code with this,
// and none of it is compiled. It shares only the random draws and the tracing with the code.
import ./fit { Misfit }

// The Metropolis rule, in logarithms: the misfit has to rise by less than -ln(luck). An impossible
// planet has no misfit.
pub spec fn accepts(allowance: F64, current: F64, proposed: F64?) -> Bool {
  proposed is some(misfit) and misfit - current < allowance
}

// Whether a traced misfit is within 16 times a rough one's error.
pub spec fn is_near(rough: Misfit, traced: F64) -> Bool {
  least = rough.value - 16.0 * rough.error
  most = rough.value + 16.0 * rough.error
  least.is_finite() and least <= traced <= most and most.is_finite()
}

// The same for layers that may be impossible, on which the two have to agree.
pub spec fn stands_for(rough: Misfit?, traced: F64?) -> Bool {
  if rough is some(misfit) {
    traced is some(exact) and is_near(misfit, exact)
  } else {
    traced is none
  }
}
