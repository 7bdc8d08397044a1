// Travel time curves as polynomials, eight at a time, one in each lane of a vector.
//
// A curve gives the time to each distance in a stretch, for the rays that turn in one shell. That
// shell is taken to reach the center. It makes no wave earlier, since speeds never fall with depth,
// and it keeps the curve smooth past the last ray that really turns there.
//
// The polynomial matches the times and the slopes of six rays. Their dips are chosen once, and then
// serve for any layers near those that they were chosen for.
import math { pi }
import ./planet { Ray, Shell }
import ./rows { Row, greater, lanes, lesser, row, zeros }

const rays = 6
pub const terms = 2 * rays

// How far a ray may land from where it first did, in radians. `small_arcsine` relies on this.
const max_drift = 0.04

// A dip of 1 goes through the center, and steeper rays mirror the others beyond the antipode.
const max_dip = 1.5

// The rays for one curve, which has to cover the distances from `from` to `to`, in radians.
pub type Fan {
  pub readonly shell: Size,
  pub readonly from: F64,
  pub readonly to: F64,
  rays: [Ray; rays],

  // Its half-width in angle, over its distance from the complex angle at which a ray would graze
  // the shell above. The curve has a singularity there, so its terms shrink by about this factor.
  pub readonly decay: F64,
}

// Spreads rays over a stretch, with some room for them to drift as the layers change.
pub fn Fan.new(shells: [Shell], shell: Size, from: F64, to: F64) -> Fan {
  (above, last) = (shells[..shell], shells[shell])
  room = 0.01 + (to - from) / 20.0
  var ray = planet.trace_ray(above, last, 0.0), spread = [ray; rays]
  near = max(from - room, ray.distance)
  far = min(max(to, near) + room, planet.trace_ray(above, last, max_dip).distance)
  for i in 0..rays {
    // These are Chebyshev's nodes, stretched to reach both ends.
    place = -(pi * (F64(i) + 0.5) / F64(rays)).cos() / (pi * 0.5 / F64(rays)).cos()
    ray = planet.aim(above, last, ray, max_dip, (near + far + place * (far - near)) / 2.0)
    spread[i] = ray
  }

  (low, high) = (spread[0].dip.atan(), ray.dip.atan())
  grazing = if above.last() is some(upper) { (upper.bottom / last.top).acosh() } else { pi }
  Fan { shell, from, to, rays: spread, decay: (high - low) / (high + low).hypot(grazing) }
}

// Up to eight fans, side by side. Spare lanes repeat the last one.
pub type Fans {
  shell: [Size; lanes],
  deepest: Size,
  from: Row,  // minus infinity if the first ray is the flattest there is
  to: Row,
  center: Row,
  scale: Row,  // a distance's place on a curve is (distance - center) * scale, from -1 to 1
  decay: Row,
  rays: [Rays; rays],
}

type Rays {
  dip: Row,
  cos: Row,  // of the angle below the horizontal
  sin: Row,
  distance: Row,  // where it first landed
  x: Row,         // (x, y) is (cos, sin), turned back by half that distance
  y: Row,
}

pub fn Fans.new(fans: [Fan]) -> Fans {
  require 1 <= fans.size <= lanes

  var all = [fans[fans.size - 1]; lanes]
  for k, fan in fans { all[k] = fan }
  var shell: [Size; lanes] = [0; lanes], spread = [Rays(all, 0); rays]
  for k, fan in all { shell[k] = fan.shell }
  for i in 1..rays { spread[i] = Rays(all, i) }
  Fans {
    shell,
    deepest: fans.map(fan => fan.shell).max() else 0,
    from: row(k => if all[k].rays[0].dip == 0.0 { -F64.infinity() } else { all[k].from }),
    to: row(k => all[k].to),
    center: row(k => (all[k].rays[rays - 1].distance + all[k].rays[0].distance) / 2.0),
    scale: row(k => 2.0 / (all[k].rays[rays - 1].distance - all[k].rays[0].distance)),
    decay: row(k => all[k].decay),
    rays: spread,
  }
}

// The ray at position i of each fan.
fn Rays.new(fans: [Fan; lanes], i: Int) -> Rays {
  dip = row(k => fans[k].rays[i].dip)
  distance = row(k => fans[k].rays[i].distance)
  cos = row(k => (1.0 - dip[k] * dip[k]) / (1.0 + dip[k] * dip[k]))
  sin = row(k => 2.0 * dip[k] / (1.0 + dip[k] * dip[k]))
  (back_x, back_y) = (row(k => (distance[k] / 2.0).cos()), row(k => (distance[k] / 2.0).sin()))
  x = row(k => cos[k] * back_x[k] + sin[k] * back_y[k])
  y = row(k => sin[k] * back_x[k] - cos[k] * back_y[k])
  Rays { dip, cos, sin, distance, x, y }
}

pub inline fn Fans.place(self, lane: Int, distance: F64) -> F64 {
  (distance - @center[lane]) * @scale[lane]
}

// The curves of eight fans, for some layers.
pub data Curves {
  powers: [Row; terms] = [zeros; terms],  // the coefficients of each power of the place

  // The first ray's place and slope. Before that, a curve goes on as its tangent.
  start: Row = zeros,
  start_slope: Row = zeros,

  // How far a curve may be from the true time, in seconds, with both its own rounding and that of
  // `planet.trace_ray`. It's infinite if the rays have drifted too far.
  error: Row = zeros,

  // A ray that misses its station by m gives a time that's late by at most bend * m * m.
  bend: Row = zeros,

  // A step of `planet.aim` turns a small miss m into at most squeeze * m * m.
  squeeze: Row = zeros,
}

pub fn Fans.curves(self, shells: [Shell]) -> Curves {
  var fitted = Curves {}
  fit_one(self, shells, edit fitted)
  fitted
}

simd fn fit_one(fans: Fans, shells: [Shell], edit fitted: Curves) { fans.fit(shells, edit fitted) }

// Traces the rays through these shells, as `planet.trace_ray` does, and fits a curve to each fan.
pub inline fn Fans.fit(self, shells: [Shell], edit fitted: Curves) {
  var turning = zeros
  for index, shell in shells[..=@deepest] {
    for k in 0..lanes {
      turning[k] = if @shell[k] == index { shell.top } else { turning[k] }
    }
  }

  var parameter = [zeros; rays], seconds = [zeros; rays], x = [zeros; rays], y = [zeros; rays]
  for i in 0..rays {
    parameter[i] = row(k => turning[k] * @rays[i].cos[k])
    seconds[i] = row(k => turning[k] * @rays[i].sin[k])
    (x[i], y[i]) = (@rays[i].x, @rays[i].y)
  }

  for index, shell in shells[..@deepest] {
    // A lane whose rays have already turned crosses a shell of no thickness.
    surface = shells[0].top
    top = row(k => if index < @shell[k] { shell.top } else { surface })
    bottom = row(k => if index < @shell[k] { shell.bottom } else { surface })
    norm = row(k => 1.0 / (top[k] * bottom[k]))
    for i in 0..rays {
      for k in 0..lanes {
        p = parameter[i][k]
        from_top = ((top[k] - p) * (top[k] + p)).sqrt()
        from_bottom = ((bottom[k] - p) * (bottom[k] + p)).sqrt()
        crossing = from_top - from_bottom
        cos = from_top.mul_add(from_bottom, p * p) * norm[k]
        sin = p * norm[k] * crossing
        (x[i][k], y[i][k]) =
          (x[i][k].mul_add(cos, -(y[i][k] * sin)), x[i][k].mul_add(sin, y[i][k] * cos))
        seconds[i][k] += crossing
      }
    }
  }

  var place = [zeros; rays], slope = [zeros; rays], drift = zeros
  reach = row(k => 1.0 / @scale[k])
  for i in 0..rays {
    for k in 0..lanes {
      moved = 2.0 * small_arcsine(y[i][k])
      drift[k] = greater(drift[k], moved.abs())
      place[i][k] = (@rays[i].distance[k] - @center[k] + moved) * @scale[k]
      slope[i][k] = parameter[i][k] * reach[k]
      seconds[i][k] *= 2.0
    }
  }

  powers = interpolate(place, seconds, slope)
  for i in 0..terms { fitted.powers[i] = powers[i] }
  (fitted.start, fitted.start_slope) = (place[0], slope[0])
  @estimate_errors(place, drift, shells[0].top, edit fitted)
}

inline fn small_arcsine(y: F64) -> F64 {
  square = y * y
  (y * square).mul_add(square.mul_add(square.mul_add(15.0 / 336.0, 3.0 / 40.0), 1.0 / 6.0), y)
}

// Hermite's polynomial, by divided differences in which each place comes twice.
inline fn interpolate(place: [Row; rays], value: [Row; rays], slope: [Row; rays]) -> [Row; terms] {
  var inverse = [[zeros; rays]; rays], table = [zeros; terms]
  for high in 1..rays {
    for low in 0..rays {
      if low < high {
        inverse[high][low] = row(k => 1.0 / (place[high][k] - place[low][k]))
      }
    }
  }

  table[0] = value[0]
  for i in 0..rays { table[2 * i + 1] = slope[i] }
  for i in 1..rays {
    table[2 * i] = row(k => (value[i][k] - value[i - 1][k]) * inverse[i][i - 1][k])
  }

  for order in 2..terms {
    for i in reverse 2..terms {
      if i < order { continue }
      for k in 0..lanes {
        table[i][k] = (table[i][k] - table[i - 1][k]) * inverse[i / 2][(i - order) / 2][k]
      }
    }
  }

  // This multiplies out Newton's form.
  for factor in reverse 0..terms - 1 {
    for i in 0..terms - 1 {
      if i < factor { continue }
      for k in 0..lanes {
        table[i][k] = table[i + 1][k].mul_add(-place[factor / 2][k], table[i][k])
      }
    }
  }

  table
}

inline fn Fans.estimate_errors(
  self,
  place: [Row; rays],
  drift: Row,
  top: F64,
  edit fitted: Curves,
) {
  var curvature = zeros, change = zeros
  for i in 2..terms {
    for k in 0..lanes { curvature[k] += F64(i * (i - 1)) * fitted.powers[i][k].abs() }
  }

  // This is how fast the logarithm of the derivative of dip by place changes.
  for i in 2..rays {
    for k in 0..lanes {
      earlier = (@rays[i - 1].dip[k] - @rays[i - 2].dip[k]) * (place[i][k] - place[i - 1][k])
      later = (@rays[i].dip[k] - @rays[i - 1].dip[k]) * (place[i - 1][k] - place[i - 2][k])
      rate =
        2.0 * (later - earlier).abs() / (lesser(earlier, later) * (place[i][k] - place[i - 2][k]))
      change[k] = greater(change[k], rate)
    }
  }

  for k in 0..lanes {
    // The truncation error is the first term that's left out, times at most 1.5 / 1024 for rays
    // from -1 to 1. Each of the last four terms gives an estimate of that term, and their sum is
    // then taken ten times over. On 470,000 random curves, the true error was at most a sixth of
    // it.
    decay = greater(@decay[k], 1.5 * change[k])
    var next_term = 0.0
    for i in terms - 4..terms { next_term = (next_term + fitted.powers[i][k].abs()) * decay }
    half = (place[rays - 1][k] - place[0][k]) / 2.0
    fourth = half * half * half * half
    truncation = next_term * fourth * fourth * fourth / 64.0
    covers = (drift[k] <= max_drift)
      & ((place[0][k] <= @place(k, @from[k])) | (@from[k] < 0.0))
      & (@place(k, @to[k]) <= place[rays - 1][k])
    fitted.error[k] = if covers { truncation + rounding(top, @shell[k]) } else { F64.infinity() }
    fitted.bend[k] = curvature[k] * @scale[k] * @scale[k] / 2.0
    fitted.squeeze[k] = change[k] * @scale[k]  // This is twice what Newton's method would give.
  }
}

// The most that rounding adds to a curve's error, given the top of the first shell.
pub inline fn rounding(top: F64, shell: Size) -> F64 {
  top * F64.epsilon() * (8.0 + 4.0 * F64(shell))
}

// The times that one lane's curve gives for eight distances.
pub inline fn Curves.times(self, fans: Fans, lane: Int, distances: Row) -> Row {
  row(k => {
    wanted = fans.place(lane, distances[k])
    at = greater(wanted, @start[lane])
    var even = @powers[terms - 2][lane], odd = @powers[terms - 1][lane]
    for i in reverse 0..rays - 1 {
      even = even.mul_add(at * at, @powers[2 * i][lane])
      odd = odd.mul_add(at * at, @powers[2 * i + 1][lane])
    }

    (wanted - at).mul_add(@start_slope[lane], odd.mul_add(at, even))
  })
}
