// Finds the sample that fits best, as the samples go by.
import ./fit { Misfit }
import ./survey { Survey }

// As for a step's verdict, a comparison has to hold for errors this many times as large.
const caution = 16.0

// A sample, by the number that its line has, with the misfit that tracing every ray gives.
pub data Best { step: Int, depths: List<F64>, misfit: F64 }

// The best sample so far. Its misfit stays rough until another comes too near to tell them apart.
pub type Leader { step: Int, depths: List<F64>, misfit: Misfit }

pub fn Leader.new(step: Int, depths: [F64], misfit: Misfit) -> Leader {
  Leader { step, depths, misfit }
}

// A later sample only takes the lead if its traced misfit is lower.
pub inline fn Leader.challenge(
  edit self,
  observed: Survey,
  step: Int,
  depths: [F64],
  rough: Misfit,
) {
  if rough.least(caution) >= @misfit.most(caution) { return }

  var misfit = rough
  if rough.most(caution) >= @misfit.least(caution) {
    @misfit = Misfit { value: traced(observed, @depths, @misfit) }
    misfit = Misfit { value: traced(observed, depths, rough) }
    if misfit.value >= @misfit.value { return }
  }

  self = Leader { step, depths, misfit }
}

pub fn Leader.best(self, observed: Survey) -> Best {
  Best { step: @step, depths: @depths, misfit: traced(observed, @depths, @misfit) }
}

fn traced(observed: Survey, depths: [F64], rough: Misfit) -> F64 {
  if rough.error == 0.0 { return rough.value }
  fit.evaluate(observed, depths) else panic("every sample is a possible planet")
}
