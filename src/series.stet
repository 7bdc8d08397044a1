// One layer's thickness in each of a chain's samples. A step seldom changes it, so repeats are
// stored as counts.
import random

// Samples in a row that have the same thickness.
pub data Stay { km: F64, samples: Int } where samples > 0

pub type Series { pub readonly stays: List<Stay> = [] }

pub fn Series.new() -> Series { Series {} }

pub inline fn Series.add(edit self, km: F64, samples: Int) {
  if edit @stays.last() is some(last) and last.km == km {
    last.samples += samples
  } else {
    @stays.push(Stay { km, samples })
  }
}

// The samples from `begin` up to `end`.
pub fn Series.part(self, begin: Size, end: Size) -> List<Stay> {
  var found = List<Stay>(), at = 0
  for stay in @stays {
    samples = min(at + stay.samples, end) - max(at, begin)
    if samples > 0 { found.push(Stay { km: stay.km, samples }) }
    at += stay.samples
  }

  found
}

spec fn thinner(stays: [Stay], km: F64) -> Int {
  stays.sum(stay => if stay.km < km { stay.samples } else { 0 })
}

spec fn no_thicker(stays: [Stay], km: F64) -> Int {
  stays.sum(stay => if stay.km <= km { stay.samples } else { 0 })
}

// Whether this thickness would be at this rank, counting from 1, if every sample were sorted.
pub spec fn has_rank(stays: [Stay], km: F64, rank: Int) -> Bool {
  thinner(stays, km) < rank <= no_thicker(stays, km)
}

// This is quickselect, since a sort would take longer than the chains did.
pub fn at_rank(take stays: List<Stay>, rank: Int) -> F64 {
  claim has_rank(old stays, result, rank)

  // The pivots only decide how long it takes.
  var rng = random.new(0), wanted = rank
  loop {
    invariant every stay in stays {
      if has_rank(stays, stay.km, wanted) { has_rank(old stays, stay.km, rank) }
    }

    pivot = stays[rng.below(stays.size)].km
    prove every stay in stays { keeps_ranks(stays, pivot, stay.km) } by {
      split_keeps_ranks(stays, pivot, stay.km)
    }

    if wanted <= stays.sum(stay => if stay.km < pivot { stay.samples } else { 0 }) {
      stays.retain(stay => stay.km < pivot)
      continue
    }

    wanted -= stays.sum(stay => if stay.km <= pivot { stay.samples } else { 0 })
    if wanted <= 0 { return pivot }
    stays.retain(stay => stay.km > pivot)
  }
}

// A thickness has the same rank on its own side of a pivot, less any samples that were dropped
// below.
spec fn keeps_ranks(stays: [Stay], pivot: F64, km: F64) -> Bool {
  below = stays.filter(stay => stay.km < pivot)
  above = stays.filter(stay => stay.km > pivot)
  if km < pivot {
    thinner(below, km) == thinner(stays, km) and no_thicker(below, km) == no_thicker(stays, km)
  } else if km > pivot {
    thinner(above, km) + no_thicker(stays, pivot) == thinner(stays, km)
      and no_thicker(above, km) + no_thicker(stays, pivot) == no_thicker(stays, km)
  } else {
    true
  }
}

proof fn split_keeps_ranks(stays: [Stay], pivot: F64, km: F64) {
  claim keeps_ranks(stays, pivot, km)

  if stays.size > 0 { split_keeps_ranks(stays[..stays.size - 1], pivot, km) }
}
