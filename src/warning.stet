// Decides whether a sample fits the arrivals so poorly that the summary should warn of it.
import ./fit { Misfit }
import ./lines
import ./plain
import ./survey { Survey }

pub data Warning { misfit: F64, limit: F64 }

spec fn limit_for(observed: Survey) -> F64 {
  arrivals = F64(observed.arrivals.size)
  arrivals / 2.0 + 5.0 * (arrivals / 2.0).sqrt()
}

// Whether tracing every ray gives these layers a misfit that's over the limit.
pub spec fn is_due(observed: Survey, depths: [F64]) -> Bool {
  plain.traced(observed, depths) is some(misfit) and misfit > limit_for(observed)
}

// Returns a warning if these layers' misfit is over the limit. Rays are only traced if the rough
// misfit leaves that in doubt, or a digit that would be printed.
pub fn about(observed: Survey, depths: [F64], rough: Misfit) -> Warning? {
  claim if plain.stands_for(rough, plain.traced(observed, depths)) {
    (result is not none) == is_due(observed, depths)
  }

  // A warning never contradicts itself, and its misfit is the traced one or has the same digits.
  claim if result is some(found) {
    identical(found.limit, limit_for(observed))
      and found.misfit > found.limit
      and (identical(plain.traced(observed, depths), found.misfit)
        or (identical(found.misfit, rough.value) and not lines.needs_tracing(rough)))
  }

  // If the layers are right, N arrivals give a misfit with a mean of N/2 and a variance of N/2.
  expected = F64(observed.arrivals.size) / 2.0
  limit = expected + 5.0 * expected.sqrt()
  if rough.most() <= limit { return none }
  if rough.least() > limit and not lines.is_too_rough(rough) {
    return Warning { misfit: rough.value, limit }
  }

  misfit = fit.trace_sample(observed, depths)
  if misfit > limit { Warning { misfit, limit } } else { none }
}
