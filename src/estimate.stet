// What the samples add up to. It's kept as they arrive, so that a run needn't store them.
import ./planet

// One layer's thickness, by Welford's method, which stays accurate when the spread is tiny.
pub type Thickness { pub readonly mean: F64 = 0.0, squares: F64 = 0.0 }

pub type Estimate {
  pub readonly samples: Size = 0,
  pub readonly accepted: Size = 0,
  pub readonly layers: List<Thickness>,
  pub readonly added: ProofOnly<List<List<F64>>> = proof_only([]),  // each sample's depths
}
  claim @added.size == @samples

pub fn Estimate.new(layers: Size) -> Estimate {
  Estimate { layers: List.filled(layers, Thickness {}) }
}

pub inline fn Estimate.add(edit self, depths: [F64], is_accepted: Bool) {
  require depths.size == @layers.size

  claim @samples == old @samples + 1 and @accepted == old @accepted + Int(is_accepted)
  claim identical(@added, old @added + [depths])

  @added = proof_only(@added + [depths])
  @samples += 1
  @accepted += Int(is_accepted)
  for i in 0..depths.size {
    km = planet.thickness(depths, i)
    edit layer = @layers[i]
    surprise = km - layer.mean
    layer.mean += surprise / F64(@samples)
    layer.squares += surprise * (km - layer.mean)
  }
}

// Adds another chain's samples. If this has none yet, it becomes just like the other.
pub fn Estimate.merge(edit self, other: Estimate) {
  require other.samples > 0, other.layers.size == @layers.size

  claim @samples == old @samples + other.samples and @accepted == old @accepted + other.accepted
  claim identical(@added, old @added + other.added)

  earlier = F64(@samples)
  @added = proof_only(@added + other.added)
  @samples += other.samples
  @accepted += other.accepted
  share = F64(other.samples) / F64(@samples)
  for i, theirs in other.layers {
    edit layer = @layers[i]
    gap = theirs.mean - layer.mean
    layer.mean += gap * share
    layer.squares += theirs.squares + gap * gap * earlier * share
  }
}

// The standard deviation of a layer's thickness.
pub fn Estimate.spread(self, layer: Size) -> F64 {
  require @samples > 0

  (@layers[layer].squares / F64(@samples)).sqrt()
}
