// Decides whether a sample fits the arrivals so poorly that the summary should warn of it.
import ./fit { Misfit }
import ./lines
import ./plain
import ./survey { Survey }

// As for a step's verdict, the answer has to hold for errors this many times as large.
const caution = 16.0

pub data Warning { misfit: F64, limit: F64 }

// Returns a warning if these layers' misfit is over the limit. Rays are only traced if the rough
// misfit leaves that in doubt, or a digit that would be printed.
pub fn about(observed: Survey, depths: [F64], rough: Misfit) -> Warning? {
  // If the layers are right, N arrivals give a misfit with a mean of N/2 and a variance of N/2.
  expected = F64(observed.arrivals.size) / 2.0
  limit = expected + 5.0 * expected.sqrt()
  if rough.most(caution) <= limit { return none }
  if rough.least(caution) > limit and not lines.is_too_rough(rough) {
    return Warning { misfit: rough.value, limit }
  }

  misfit = fit.evaluate(observed, depths) else panic("every sample is a possible planet")
  if misfit > limit { Warning { misfit, limit } } else { none }
}
