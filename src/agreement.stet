// R-hat, which says how far the halves of several chains disagree about a layer.
import math
import ./series { Series, Stay }

// A half's mean is `first + offset`. Measuring from its first thickness keeps a tiny spread
// accurate, and makes the variance 0 just when the thickness never varies.
data Half { first: F64, offset: F64, variance: F64 }

fn Half.new(stays: [Stay], samples: F64) -> Half {
  first = stays[0].km
  offset = math.sum_of(stays, stay => F64(stay.samples) * (stay.km - first)) / samples
  squares = math.sum_of(stays, stay => F64(stay.samples) * (stay.km - first - offset).powi(2))
  Half { first, offset, variance: squares / (samples - 1.0) }
}

// Each chain has this many samples. Returns none if R-hat is unknown.
pub fn r_hat(chains: [read Series], samples: Size) -> F64? {
  size = samples / 2
  if size < 2 { return none }
  var halves = List<Half>()
  for chain in chains {
    for begin in [0, samples - size] {
      halves.push(Half(chain.part(begin, begin + size), F64(size)))
    }
  }

  count = F64(halves.size)
  within = halves.sum(half => half.variance) / count
  if within == 0.0 { return none }
  means = halves.map(half => half.first - halves[0].first + half.offset)
  middle = means.sum() / count
  between = means.sum(mean => (mean - middle).powi(2)) / (count - 1.0)
  (F64(size - 1) / F64(size) + between / within).sqrt()
}

pub fn is_trusted(r_hat: F64?) -> Bool { r_hat is some(value) and value <= 1.05 }
