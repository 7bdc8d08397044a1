// A rough model of the misfit near some layers, which predicts a step's outcome in nanoseconds.
// It only steers guesses, so nothing depends on its being right.
//
// The misfit is nearly quadratic in the depths, apart from a kink wherever an arrival changes
// shell. So the model is a quadratic, plus the arrivals in a sketch's zones. Each of those has a
// residual for its two quickest shells, which is linear in the depths.
import cpu/simd512
import ./planet { Planet }
import ./sketch { Sketch }

const width = 16

// The residuals of sixteen arrivals in sigmas, or their derivatives. The earlier time has the
// larger residual.
data Rivals { first: [F32; width] = [0.0; width], second: [F32; width] = [0.0; width] }

// What changes as the layers move: the quadratic's gradient, and the residuals.
data Terms { gradient: List<F64>, rivals: List<Rivals> }

pub type Landscape {
  radius: F64,
  center: List<F64>,
  at_center: Terms,
  per_km: List<Terms>,  // for each boundary
}

// Measures the model by differences, or returns none if the sketch doesn't reach.
pub fn Landscape.of(edit sketch: Sketch, planet: Planet, center: [F64]) -> Landscape? {
  nudge = 1e-6 * planet.radius
  here = try sketch.parts(planet.shells(center))
  pairs = here.contested.map(two_largest)
  var gradient = List<F64>(), per_km = List<Terms>(), lowered = List<F64>()
  for i in 0..center.size {
    var depths = copy center
    depths[i] = center[i] - nudge
    up = try sketch.parts(planet.shells(depths))
    depths[i] = center[i] + nudge
    down = try sketch.parts(planet.shells(depths))
    gradient.push((down.settled - up.settled) / (2.0 * nudge))
    lowered.push(down.settled)

    var curvature = List.filled(center.size, 0.0)
    curvature[i] = (down.settled + up.settled - 2.0 * here.settled) / (nudge * nudge)
    for j in 0..i {
      depths[j] = center[j] + nudge
      both = try sketch.settled(planet.shells(depths))
      depths[j] = center[j]
      curvature[j] = (both - lowered[i] - lowered[j] + here.settled) / (nudge * nudge)
      per_km[j].gradient[i] = curvature[j]
    }

    rivals = gather(
      pairs,
      (at, rival) => (down.contested[at][rival] - up.contested[at][rival]) / (2.0 * nudge),
    )
    per_km.push(Terms { gradient: curvature, rivals })
  }

  rivals = gather(pairs, (at, rival) => here.contested[at][rival])
  Landscape { radius: planet.radius, center, at_center: Terms { gradient, rivals }, per_km }
}

fn two_largest(residuals: [F64]) -> (Int, Int) {
  var order = List.filled_by(residuals.size, i => i)
  order.sort_by(i => -residuals[i])
  (order[0], order[1])
}

fn gather(pairs: [(Int, Int)], value: fn(Int, Int) -> F64) -> List<Rivals> {
  var gathered = List.filled(pairs.size.ceil_div(width), Rivals {})
  for at, (first, second) in pairs {
    gathered[at / width].first[at % width] = F32(value(at, first))
    gathered[at / width].second[at % width] = F32(value(at, second))
  }

  gathered
}

// A place in a landscape.
pub type Spot { terms: Terms, squares: F32 }

pub inline fn Landscape.spot_at(self, depths: [F64]) -> Spot {
  var spot = Spot { terms: @at_center, squares: 0.0 }
  for boundary, depth in depths { spot.terms.add(@per_km[boundary], depth - @center[boundary]) }
  spot.squares = spot.terms.squares_after(@per_km[0], 0.0)
  spot
}

// Predicts how far the misfit rises if a boundary moves from `depths`, which is where the spot is.
// If that's less than `allowance`, the spot moves too.
pub inline fn Landscape.try_move(
  self,
  edit spot: Spot,
  depths: [F64],
  boundary: Size,
  depth: F64,
  allowance: F64,
) -> F64 {
  above = if boundary == 0 { 0.0 } else { depths[boundary - 1] }
  if not (above < depth < (depths.get(boundary + 1) else @radius)) { return F64.infinity() }

  (km, per_km) = (depth - depths[boundary], @per_km[boundary])
  squares = spot.terms.squares_after(per_km, km)
  smooth = km * (spot.terms.gradient[boundary] + 0.5 * km * per_km.gradient[boundary])
  rise = smooth + 0.5 * F64(squares - spot.squares)
  if rise < allowance {
    spot.terms.add(per_km, km)
    spot.squares = squares
  }

  rise
}

inline fn Terms.add(edit self, per_km: Terms, km: F64) {
  for i, edit slope in @gradient { slope += km * per_km.gradient[i] }
  for i, edit rivals in @rivals {
    for k in 0..width {
      rivals.first[k] = per_km.rivals[i].first[k].mul_add(F32(km), rivals.first[k])
      rivals.second[k] = per_km.rivals[i].second[k].mul_add(F32(km), rivals.second[k])
    }
  }
}

inline fn Terms.squares_after(self, per_km: Terms, km: F64) -> F32 {
  simd512.enable()
  var sums = [F32(0); width]
  for i, rivals in @rivals {
    for k in 0..width {
      first = per_km.rivals[i].first[k].mul_add(F32(km), rivals.first[k])
      second = per_km.rivals[i].second[k].mul_add(F32(km), rivals.second[k])
      residual = if first > second { first } else { second }
      sums[k] += residual * residual
    }
  }

  var eight = [F32(0); 8], four = [F32(0); 4]
  for k in 0..8 { eight[k] = sums[k] + sums[k + 8] }
  for k in 0..4 { four[k] = eight[k] + eight[k + 4] }
  (four[0] + four[2]) + (four[1] + four[3])
}
