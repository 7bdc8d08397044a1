// Decides which of several chains are stuck, and pools the samples of the rest.
import ./agreement
import ./best { Best }
import ./estimate { Estimate }
import ./series { Series, Stay }

// What the summary needs of one chain.
pub data Outcome {
  number: Int,
  seed: u64,
  first_depths: List<F64>,  // of the first sample after the burn-in
  first_misfit: F64,        // which is never a sketch's, since it's compared with other chains'
  found: Estimate,
  series: List<Series>,  // for each layer
  best: Best? = none,    // if it was asked for
}

pub spec fn are_finite(chains: [Outcome]) -> Bool {
  every chain in chains { chain.first_misfit.is_finite() }
}

spec fn is_far_above(misfit: F64, other: F64, layers: Size) -> Bool {
  misfit - other > F64(layers) / 2.0 + 5.0 * (F64(layers) / 2.0).sqrt()
}

// Whether some other chain's first sample fits better by more than the margin.
pub spec fn is_stuck(chain: Outcome, chains: [Outcome], layers: Size) -> Bool {
  any other in chains { is_far_above(chain.first_misfit, other.first_misfit, layers) }
}

spec fn is_lowest(chains: [Outcome], lowest: F64) -> Bool {
  (any chain in chains { identical(chain.first_misfit, lowest) })
    and every chain in chains { lowest <= chain.first_misfit }
}

// So it's enough to compare each chain's first misfit with the lowest.
proof fn lowest_decides(chains: [Outcome], lowest: F64, layers: Size) {
  claim if are_finite(chains) and is_lowest(chains, lowest) {
    every chain in chains {
      is_stuck(chain, chains, layers) == is_far_above(chain.first_misfit, lowest, layers)
    }
  }
}

pub fn with_lowest_first_misfit(chains: [Outcome]) -> read Outcome {
  claim any chain in chains { identical(chain, result) }
  claim if are_finite(chains) { is_lowest(chains, result.first_misfit) }

  chains.min_by(chain => chain.first_misfit) else panic("a run has at least one chain")
}

// `lowest` is the lowest of all the chains' first misfits.
pub fn Outcome.is_kept(self, lowest: F64, layers: Size) -> Bool {
  claim result == not is_far_above(@first_misfit, lowest, layers)

  // A settled chain's misfit is above the least possible by L/2 on average, with a variance of L/2.
  expected = F64(layers) / 2.0
  not (@first_misfit - lowest > expected + 5.0 * expected.sqrt())
}

// The samples of the chains that were kept. It holds nothing of the others.
pub type Pool { pub readonly found: Estimate, pub readonly kept: List<Outcome> }
  claim @found.samples == @kept.sum(chain => chain.found.samples)
  claim @found.accepted == @kept.sum(chain => chain.found.accepted)
  claim identical(@found.added, @kept.flat_map(chain => chain.found.added))

pub fn Pool.new(take chains: List<Outcome>, layers: Size) -> Pool {
  claim if are_finite(old chains) {
    identical(result.kept, (old chains).filter(chain => not is_stuck(chain, old chains, layers)))
  }

  // However badly they all fit, there's always a pool.
  claim result.kept.size > 0

  lowest = with_lowest_first_misfit(chains).first_misfit
  proof lowest_decides(chains, lowest, layers)
  chains.retain(chain => chain.is_kept(lowest, layers))

  var found = Estimate(layers)
  for chain in chains { found.merge(chain.found) }
  Pool { found, kept: chains }
}

spec fn have_finite_bests(chains: [Outcome]) -> Bool {
  every chain in chains { chain.best is some(sample) and sample.misfit.is_finite() }
}

// Whether this is the best sample of the chain at `at`, no chain's has a lower misfit, and the
// earlier chains' all have a higher.
spec fn is_first_best(chains: [Outcome], at: Int, number: Int, sample: Best) -> Bool {
  0 <= at < chains.size
    and chains[at].number == number
    and identical(chains[at].best, sample)
    and every i, chain in chains {
      chain.best is some(other)
        and if i < at { sample.misfit < other.misfit } else { sample.misfit <= other.misfit }
    }
}

// The pool's best sample and its chain's number, or none if the chains didn't look for theirs.
pub fn Pool.best_sample(self) -> (Int, Best)? {
  claim (result is not none) == (@kept.size > 0 and every chain in @kept { chain.best is not none })
  claim if result is some((number, sample)) and have_finite_bests(@kept) {
    any at in 0..@kept.size { is_first_best(@kept, at, number, sample) }
  }

  var found: (Int, Best)? = none
  spec var at = 0
  for done, chain in @kept {
    invariant (found is none) == (done == 0)
      and every earlier in @kept[..done] { earlier.best is not none }
    invariant if found is some((number, leader)) and have_finite_bests(@kept) {
      is_first_best(@kept[..done], at, number, leader)
    }

    sample = try chain.best
    if found is not some((_, leader)) or sample.misfit < leader.misfit {
      found = (chain.number, sample)
      spec at = done
    }
  }

  found
}

// The range that leaves out a layer's thinnest and thickest 2.5%.
pub fn Pool.range(self, layer: Size) -> (F64, F64) {
  spec all = @kept.flat_map(chain => chain.series[layer].stays)
  spec rank = (@found.samples + 39) / 40
  claim series.has_rank(all, result.0, rank)
    and series.has_rank(all, result.1, @found.samples - (rank - 1))

  k = @found.samples.ceil_div(40)
  (series.at_rank(@stays(layer), k), series.at_rank(@stays(layer), @found.samples + 1 - k))
}

// Returns none if it's unknown.
pub fn Pool.r_hat(self, layer: Size) -> F64? {
  var chains = List<read Series>()
  for chain in @kept { chains.push(chain.series[layer]) }
  agreement.r_hat(chains, @kept[0].found.samples)
}

fn Pool.stays(self, layer: Size) -> List<Stay> {
  claim identical(result, @kept.flat_map(chain => chain.series[layer].stays))

  var all = List<Stay>()
  all.reserve(@kept.sum(chain => chain.series[layer].stays.size))
  for chain in @kept { all.extend(chain.series[layer].stays) }
  all
}
