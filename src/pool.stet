// Decides which of several chains are stuck, and pools the samples of the rest.
import ./agreement
import ./estimate { Estimate }
import ./series { Series, Stay }

// What the summary needs of one chain.
pub data Outcome {
  seed: u64,
  first_depths: List<F64>,  // of the first sample after the burn-in
  first_misfit: F64,        // which is never a sketch's, since it's compared with other chains'
  found: Estimate,
  series: List<Series>,  // for each layer
}

// The chain whose first sample fits best.
pub fn best(chains: [Outcome]) -> read Outcome {
  chains.min_by(chain => chain.first_misfit) else panic("a run has at least one chain")
}

// `lowest` is the best chain's first misfit.
pub fn Outcome.is_kept(self, lowest: F64, layers: Size) -> Bool {
  // A settled chain's misfit is above the least possible by L/2 on average, with a variance of L/2.
  expected = F64(layers) / 2.0
  not (@first_misfit - lowest > expected + 5.0 * expected.sqrt())
}

// The samples of the chains that were kept. It holds nothing of the others.
pub type Pool { pub readonly found: Estimate, kept: List<Outcome> }

pub fn Pool.new(take chains: List<Outcome>, layers: Size) -> Pool {
  lowest = best(chains).first_misfit
  chains.retain(chain => chain.is_kept(lowest, layers))

  var found = Estimate(layers)
  for chain in chains { found.merge(chain.found) }
  Pool { found, kept: chains }
}

// The range that leaves out a layer's thinnest and thickest 2.5%.
pub fn Pool.range(self, layer: Size) -> (F64, F64) {
  k = @found.samples.ceil_div(40)
  (series.at_rank(@stays(layer), k), series.at_rank(@stays(layer), @found.samples + 1 - k))
}

// Returns none if it's unknown.
pub fn Pool.r_hat(self, layer: Size) -> F64? {
  var chains = List<read Series>()
  for chain in @kept { chains.push(chain.series[layer]) }
  agreement.r_hat(chains, @kept[0].found.samples)
}

fn Pool.stays(self, layer: Size) -> List<Stay> {
  var all = List<Stay>()
  all.reserve(@kept.sum(chain => chain.series[layer].stays.size))
  for chain in @kept { all.extend(chain.series[layer].stays) }
  all
}
