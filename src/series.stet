// One layer's thickness in each of a chain's samples. A step seldom changes it, so repeats are
// stored as counts.
import random

// Samples in a row that have the same thickness.
pub data Stay { km: F64, samples: Int } where samples > 0

pub type Series { pub readonly stays: List<Stay> = [] }

pub fn Series.new() -> Series { Series {} }

pub inline fn Series.add(edit self, km: F64, samples: Int) {
  if edit @stays.last() is some(last) and last.km == km {
    last.samples += samples
  } else {
    @stays.push(Stay { km, samples })
  }
}

// The samples from `begin` up to `end`.
pub fn Series.part(self, begin: Size, end: Size) -> List<Stay> {
  var found = List<Stay>(), at = 0
  for stay in @stays {
    samples = min(at + stay.samples, end) - max(at, begin)
    if samples > 0 { found.push(Stay { km: stay.km, samples }) }
    at += stay.samples
  }

  found
}

// The thickness that would be at this rank, counting from 1, if every sample were sorted. This is
// quickselect, since a sort would take longer than the chains did.
pub fn at_rank(take stays: List<Stay>, rank: Int) -> F64 {
  // The pivots only decide how long it takes.
  var rng = random.new(0), wanted = rank
  loop {
    pivot = stays[rng.below(stays.size)].km
    thinner = stays.sum(stay => if stay.km < pivot { stay.samples } else { 0 })
    if wanted <= thinner {
      stays.retain(stay => stay.km < pivot)
      continue
    }

    wanted -= stays.sum(stay => if stay.km <= pivot { stay.samples } else { 0 })
    if wanted <= 0 { return pivot }
    stays.retain(stay => stay.km > pivot)
  }
}
