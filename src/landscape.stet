// A rough model of the misfit near some layers, which predicts a step's outcome in nanoseconds.
// It only steers guesses, so nothing depends on its being right.
//
// The misfit is nearly quadratic in the depths, apart from a kink wherever an arrival changes
// shell. So the model is a quadratic, plus the arrivals in a sketch's zones. Each of those has a
// residual for its two quickest shells, which is linear in the depths.
//
// An outlier in a zone needs more. It outweighs all the other arrivals, so the chain tends to
// settle just where three or more shells tie for it, and its square would drown theirs in an F32.
import cpu/simd512
import ./planet { Planet }
import ./rows { greater }
import ./sketch { Parts, Sketch }

const width = 16

// An arrival in a zone is an outlier if its residual is more than this many sigmas.
const max_residual = 30.0

// The residuals of sixteen arrivals in sigmas, or their derivatives. The earlier time has the
// larger residual.
data Rivals { first: [F32; width] = [0.0; width], second: [F32; width] = [0.0; width] }

// What changes as the layers move: the quadratic's gradient, and the residuals.
data Terms {
  gradient: List<F64>,
  rivals: List<Rivals>,
  outliers: List<List<F64>>,  // for every shell in each one's zone
}

// The arrivals in a sketch's zones, by how they're modeled. `at` is an arrival's place among a
// sketch's contested ones, and a shell is named by its place in the zone.
data Contested { pairs: List<Pair> = [], outliers: List<Outlier> = [] }

// An ordinary arrival, and its two quickest shells.
data Pair { at: Int, first: Int, second: Int }

// An outlier, its quickest shell, and how many shells compete for it.
data Outlier { at: Int, quickest: Int, shells: Size }

pub type Landscape {
  radius: F64,
  center: List<F64>,
  at_center: Terms,
  per_km: List<Terms>,  // for each boundary
}

// Measures the model by differences, or returns none if the sketch doesn't reach.
pub fn Landscape.of(edit sketch: Sketch, planet: Planet, center: [F64]) -> Landscape? {
  nudge = 1e-6 * planet.radius
  here = try sketch.parts(planet.shells(center))
  contested = Contested.of(here)
  var gradient = List<F64>(), per_km = List<Terms>(), lowered = List<F64>()
  for i in 0..center.size {
    var depths = copy center
    depths[i] = center[i] - nudge
    up = try sketch.parts(planet.shells(depths))
    depths[i] = center[i] + nudge
    down = try sketch.parts(planet.shells(depths))
    gradient.push((down.settled - up.settled) / (2.0 * nudge))
    lowered.push(contested.bending(here, down))

    var curvature = List.filled(center.size, 0.0)
    curvature[i] = (lowered[i] + contested.bending(here, up)) / (nudge * nudge)
    for j in 0..i {
      depths[j] = center[j] + nudge
      both = contested.bending(here, try sketch.parts(planet.shells(depths)))
      depths[j] = center[j]
      curvature[j] = (both - lowered[i] - lowered[j]) / (nudge * nudge)
      per_km[j].gradient[i] = curvature[j]
    }

    per_km.push(
      Terms.of(
        curvature,
        contested,
        (at, rival) => (down.contested[at][rival] - up.contested[at][rival]) / (2.0 * nudge),
      )
    )
  }

  at_center = Terms.of(gradient, contested, (at, rival) => here.contested[at][rival])
  Landscape { radius: planet.radius, center, at_center, per_km }
}

fn Contested.of(here: Parts) -> Contested {
  var sorted = Contested {}
  for at, residuals in here.contested {
    var order = List.filled_by(residuals.size, i => i)
    order.sort_by(i => -residuals[i])
    if residuals[order[0]].abs() > max_residual {
      sorted.outliers.push(Outlier { at, quickest: order[0], shells: residuals.size })
    } else {
      sorted.pairs.push(Pair { at, first: order[0], second: order[1] })
    }
  }

  sorted
}

// A rise whose second differences are the quadratic's. An outlier's residual is so large that its
// own slight curvature counts too.
fn Contested.bending(self, from: Parts, to: Parts) -> F64 {
  to.settled - from.settled + @outliers.sum(outlier => {
    residual = from.contested[outlier.at][outlier.quickest]
    residual * (to.contested[outlier.at][outlier.quickest] - residual)
  })
}

// `value` gives the number for a contested arrival and one of its shells.
fn Terms.of(take gradient: List<F64>, contested: Contested, value: fn(Int, Int) -> F64) -> Terms {
  var rivals = List.filled(contested.pairs.size.ceil_div(width), Rivals {})
  for i, pair in contested.pairs {
    rivals[i / width].first[i % width] = F32(value(pair.at, pair.first))
    rivals[i / width].second[i % width] = F32(value(pair.at, pair.second))
  }

  outliers = contested.outliers.map(
    outlier => List.filled_by(outlier.shells, rival => value(outlier.at, rival))
  )
  Terms { gradient, rivals, outliers }
}

// A place in a landscape.
pub type Spot { terms: Terms, squares: F64 }

pub inline fn Landscape.spot_at(self, depths: [F64]) -> Spot {
  var spot = Spot { terms: @at_center, squares: 0.0 }
  for boundary, depth in depths { spot.terms.add(@per_km[boundary], depth - @center[boundary]) }
  spot.squares = spot.terms.squares_after(@per_km[0], 0.0)
  spot
}

// Predicts how far the misfit rises if a boundary moves from `depths`, which is where the spot is.
// If that's less than `allowance`, the spot moves too.
pub inline fn Landscape.try_move(
  self,
  edit spot: Spot,
  depths: [F64],
  boundary: Size,
  depth: F64,
  allowance: F64,
) -> F64 {
  above = if boundary == 0 { 0.0 } else { depths[boundary - 1] }
  if not (above < depth < (depths.get(boundary + 1) else @radius)) { return F64.infinity() }

  (km, per_km) = (depth - depths[boundary], @per_km[boundary])
  squares = spot.terms.squares_after(per_km, km)
  smooth = km * (spot.terms.gradient[boundary] + 0.5 * km * per_km.gradient[boundary])
  rise = smooth + 0.5 * (squares - spot.squares)
  if rise < allowance {
    spot.terms.add(per_km, km)
    spot.squares = squares
  }

  rise
}

inline fn Terms.add(edit self, per_km: Terms, km: F64) {
  for i, edit slope in @gradient { slope += km * per_km.gradient[i] }
  for i, edit rivals in @rivals {
    for k in 0..width {
      rivals.first[k] = per_km.rivals[i].first[k].mul_add(F32(km), rivals.first[k])
      rivals.second[k] = per_km.rivals[i].second[k].mul_add(F32(km), rivals.second[k])
    }
  }

  for i, edit residuals in @outliers {
    for k, edit residual in residuals { residual += km * per_km.outliers[i][k] }
  }
}

inline fn Terms.squares_after(self, per_km: Terms, km: F64) -> F64 {
  simd512.enable()
  var sums = [F32(0); width]
  for i, rivals in @rivals {
    for k in 0..width {
      first = per_km.rivals[i].first[k].mul_add(F32(km), rivals.first[k])
      second = per_km.rivals[i].second[k].mul_add(F32(km), rivals.second[k])
      residual = if first > second { first } else { second }
      sums[k] += residual * residual
    }
  }

  var eight = [F32(0); 8], four = [F32(0); 4]
  for k in 0..8 { eight[k] = sums[k] + sums[k + 8] }
  for k in 0..4 { four[k] = eight[k] + eight[k + 4] }
  var squares = F64((four[0] + four[2]) + (four[1] + four[3]))
  for i, residuals in @outliers {
    var largest = -F64.infinity()
    for k, residual in residuals {
      largest = greater(largest, residual + km * per_km.outliers[i][k])
    }

    squares += largest * largest
  }

  squares
}
