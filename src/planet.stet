// The travel time model: a round planet of layers around a core, each with one wave speed.
//
// A ray is straight inside a shell, and bends at each boundary by Snell's law. That conserves its
// ray parameter, which is radius * sin(angle from the vertical) / speed. Its way up mirrors its way
// down, so only the way down is traced.

// A ray counts as reaching a station if it lands within this many radians of it. The time is then
// corrected for the miss, which leaves an error of about 1e-12 of radius / speed.
pub const tolerance = 2e-6

// All that's known of a planet. The speeds are in km/s, from the top layer to the core.
pub data Planet { radius: F64, speeds: List<F64> }

// A layer or the core. Its top and bottom are each a radius divided by its speed, which is the ray
// parameter of the ray that turns there.
pub data Shell { top: F64, bottom: F64 }

// A ray from the surface back to the surface.
pub data Ray {
  dip: F64,        // tan(angle / 2), for its angle below the horizontal as it enters its last shell
  parameter: F64,  // in seconds per radian
  distance: F64,   // in radians
  slope: F64,      // the derivative of distance by dip
  seconds: F64,
}

// The dip of the steepest ray that turns in the shell.
pub fn Shell.max_dip(self) -> F64 { ((@top - @bottom) / (@top + @bottom)).sqrt() }

// The time to a station near where the ray lands.
pub fn Ray.time_at(self, distance: F64) -> F64 { @seconds + @parameter * (distance - @distance) }

// Whether boundaries at these depths leave every layer, and the core, some thickness.
pub spec fn is_possible(planet: Planet, depths: [F64]) -> Bool {
  (every i in 0..depths.size { top_of(depths, i) < depths[i] })
    and top_of(depths, depths.size) < planet.radius
}

spec fn top_of(depths: [F64], layer: Int) -> F64 { depths.get(layer - 1) else 0.0 }

pub fn Planet.has_room_for(self, depths: [F64]) -> Bool {
  claim result == is_possible(self, depths)

  var above = 0.0
  for layer, depth in depths {
    invariant identical(above, top_of(depths, layer))

    if not (above < depth) { return false }
    above = depth
  }

  above < @radius
}

pub fn thicknesses(depths: [F64]) -> List<F64> {
  List.filled_by(depths.size, i => thickness(depths, i))
}

pub fn thickness(depths: [F64], layer: Size) -> F64 {
  if layer == 0 { depths[0] } else { depths[layer] - depths[layer - 1] }
}

pub fn Planet.shells(self, depths: [F64]) -> List<Shell> {
  require @speeds.size == depths.size + 1

  var shells = List.filled(@speeds.size, Shell { top: @radius / @speeds[0], bottom: 0.0 })
  for boundary, depth in depths { @move_boundary(edit shells, boundary, depth) }
  shells
}

pub inline fn Planet.move_boundary(self, edit shells: [Shell], boundary: Size, depth: F64) {
  shells[boundary].bottom = (@radius - depth) / @speeds[boundary]
  shells[boundary + 1].top = (@radius - depth) / @speeds[boundary + 1]
}

// Works out when the first wave reaches each distance, in radians from 0 to pi. Each search starts
// from the last ray found, so with sorted distances it usually traces only one more.
pub fn first_arrivals(shells: [Shell], distances: [F64], edit seconds: [F64]) {
  require seconds.size == distances.size

  seconds.fill(F64.infinity())
  for index, last in shells {
    above = shells[..index]
    steepest = trace_ray(above, last, last.max_dip())
    flattest = trace_ray(above, last, 0.0)
    var ray = flattest
    for i, distance in distances {
      if flattest.distance - tolerance / 2.0 <= distance <= steepest.distance + tolerance / 2.0 {
        ray = aim(above, last, ray, steepest.dip, distance)
        seconds[i] = min(seconds[i], ray.time_at(distance))
      }
    }
  }
}

// Finds the ray that turns in `last` and lands at `distance`, by Newton's method. Since speeds
// never fall with depth, a steeper ray always lands farther away, so the answer can be kept in a
// bracket.
pub fn aim(above: [Shell], last: Shell, start: Ray, max_dip: F64, distance: F64) -> Ray {
  var ray = start, low = 0.0, high = max_dip, earlier_miss = F64.infinity()
  loop {
    miss = distance - ray.distance
    if miss.abs() <= tolerance { return ray }
    if miss > 0.0 { low = ray.dip } else { high = ray.dip }

    // Bisection takes over if Newton's method stalls, leaves the bracket or has a slope of NaN.
    guess = ray.dip + miss / ray.slope
    is_converging = low < guess < high and miss.abs() <= earlier_miss / 2.0
    ray = trace_ray(above, last, if is_converging { guess } else { (low + high) / 2.0 })
    earlier_miss = miss.abs()
  }
}

// Traces the ray that crosses the shells `above` and turns in `last`. The angles that it sweeps are
// added up by multiplying complex numbers, which takes one arctangent in all.
pub fn trace_ray(above: [Shell], last: Shell, dip: F64) -> Ray {
  scale = 1.0 / (1.0 + dip * dip)
  var x = (1.0 - dip * dip) * scale, y = 2.0 * dip * scale
  parameter = last.top * x
  seconds_in_last = last.top * y
  var seconds = seconds_in_last, bending = 0.0
  for shell in above {
    // These are the times to the point where the ray would turn, if the shell reached that deep.
    from_top = ((shell.top - parameter) * (shell.top + parameter)).sqrt()
    from_bottom = ((shell.bottom - parameter) * (shell.bottom + parameter)).sqrt()
    crossing = from_top - from_bottom
    norm = 1.0 / (shell.top * shell.bottom)
    cos = (parameter * parameter + from_top * from_bottom) * norm
    sin = parameter * crossing * norm
    (x, y) = (x * cos - y * sin, x * sin + y * cos)
    seconds += crossing
    bending += crossing / (from_top * from_bottom)
  }

  Ray {
    dip,
    parameter,
    distance: 2.0 * y.atan2(x),
    slope: 4.0 * scale * (1.0 - seconds_in_last * bending),
    seconds: 2.0 * seconds,
  }
}
