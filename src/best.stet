// Finds the sample that fits best, as the samples go by.
import ./fit { Misfit }
import ./history { Sample }
import ./plain
import ./step { Plan }
import ./survey { Survey }

// A sample, by the number that its line has, with the misfit that tracing every ray gives.
pub data Best { step: Int, depths: List<F64>, misfit: F64 }

// The best sample so far. Its misfit stays rough until another comes too near to tell them apart.
pub type Leader { step: Int, depths: List<F64>, misfit: Misfit }

spec fn misfit_at(observed: Survey, depths: [F64]) -> F64 {
  plain.traced(observed, depths) else 0.0
}

// Whether each sample's misfit is as near to the traced one as decisions suppose.
pub spec fn are_sound(observed: Survey, samples: [Sample]) -> Bool {
  every sample in samples {
    plain.stands_for(sample.misfit, plain.traced(observed, sample.depths))
  }
}

// Whether `step` is one of those after `begin` and up to `end`, none of them has a lower traced
// misfit, and the earlier ones all have a higher.
spec fn is_first_lowest(
  observed: Survey,
  samples: [Sample],
  begin: Int,
  end: Int,
  step: Int,
) -> Bool {
  0 <= begin < step <= end < samples.size and every other in begin + 1..end + 1 {
    lowest = misfit_at(observed, samples[step].depths)
    misfit = misfit_at(observed, samples[other].depths)
    if other < step { lowest < misfit } else { lowest <= misfit }
  }
}

pub spec fn Best.is_best_of(
  self,
  observed: Survey,
  samples: [Sample],
  begin: Int,
  end: Int,
) -> Bool {
  is_first_lowest(observed, samples, begin, end, @step)
    and identical(@depths, samples[@step].depths)
    and plain.traced(observed, @depths) == @misfit
}

pub spec fn Leader.leads(self, observed: Survey, samples: [Sample], begin: Int, end: Int) -> Bool {
  is_first_lowest(observed, samples, begin, end, @step)
    and identical(@depths, samples[@step].depths)
    and @is_sound(observed)
}

spec fn Leader.is_sound(self, observed: Survey) -> Bool {
  plain.stands_for(@misfit, plain.traced(observed, @depths))
}

pub fn Leader.new(step: Int, depths: [F64], misfit: Misfit) -> Leader {
  Leader { step, depths, misfit }
}

// A later sample only takes the lead if its traced misfit is lower.
pub inline fn Leader.challenge(
  edit self,
  observed: Survey,
  step: Int,
  depths: [F64],
  rough: Misfit,
) {
  claim if (old self).is_sound(observed)
      and plain.stands_for(rough, plain.traced(observed, depths)) {
    @is_sound(observed)
      and if misfit_at(observed, depths) < misfit_at(observed, old @depths) {
        @step == step and identical(@depths, depths)
      } else {
        @step == old @step and identical(@depths, old @depths)
      }
  }

  if rough.least() >= @misfit.most() { return }

  var misfit = rough
  if rough.most() >= @misfit.least() {
    @misfit = Misfit { value: traced(observed, @depths, @misfit) }
    misfit = Misfit { value: traced(observed, depths, rough) }
    if misfit.value >= @misfit.value { return }
  }

  self = Leader { step, depths, misfit }
}

pub fn Leader.best(self, observed: Survey) -> Best {
  claim result.step == @step and identical(result.depths, @depths)
  claim if @is_sound(observed) { plain.traced(observed, @depths) == result.misfit }

  Best { step: @step, depths: @depths, misfit: traced(observed, @depths, @misfit) }
}

fn traced(observed: Survey, depths: [F64], rough: Misfit) -> F64 {
  claim if plain.stands_for(rough, plain.traced(observed, depths)) {
    plain.traced(observed, depths) == result and result.is_finite()
  }

  if rough.error == 0.0 { rough.value } else { fit.trace_sample(observed, depths) }
}

// So the claims here apply to any chain that's proved to be the plain one.
pub proof fn plain_samples_are_sound(observed: Survey, plan: Plan, samples: [Sample]) {
  require every steps, sample in samples { sample.is_plain(observed, plan, steps) }
  claim are_sound(observed, samples)
}
