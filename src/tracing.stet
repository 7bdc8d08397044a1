// `planet.first_arrivals`, for eight runs of stations at once. Each lane does just the arithmetic
// that the plain code does, in the same order, so the times are the same to the last bit.
import cpu/simd512
import ./planet { Ray, Shell, tolerance }
import ./rows { Row, lanes, row, zeros }
import ./survey { Arrival }

// The stations from `begin` up to `end`, all within reach of rays that turn in one shell. The
// search for the first starts from the flattest such ray, and for each other from the last ray
// found.
pub data Sweep { shell: Size, begin: Size, end: Size, flattest: Ray, max_dip: F64 }

data Rays { dip: Row, parameter: Row, distance: Row, slope: Row, seconds: Row }

// Lowers each station's time to that of any sweep that reaches it sooner.
pub simd fn run_sweeps(shells: [Shell], sweeps: [Sweep], arrivals: [Arrival], edit seconds: [F64]) {
  require 1 <= sweeps.size <= lanes

  simd512.enable()

  // Spare lanes repeat the last sweep, and a lane that has finished stays at its last station.
  var all = [sweeps[sweeps.size - 1]; lanes], longest = 0, deepest = 0
  for k, sweep in sweeps {
    all[k] = sweep
    longest = max(longest, sweep.end - sweep.begin)
    deepest = max(deepest, sweep.shell)
  }

  shell = row(k => F64(all[k].shell))
  turning = row(k => shells[all[k].shell].top)
  max_dip = row(k => all[k].max_dip)
  var rays = Rays {
    dip: row(k => all[k].flattest.dip),
    parameter: row(k => all[k].flattest.parameter),
    distance: row(k => all[k].flattest.distance),
    slope: row(k => all[k].flattest.slope),
    seconds: row(k => all[k].flattest.seconds),
  }

  for i in 0..longest {
    distance = row(k => arrivals[min(all[k].begin + i, all[k].end - 1)].radians)
    aim(shells[..deepest], shell, turning, edit rays, max_dip, distance)
    times = row(k => rays.seconds[k] + rays.parameter[k] * (distance[k] - rays.distance[k]))
    for k, sweep in sweeps {
      edit best = seconds[min(sweep.begin + i, sweep.end - 1)]
      best = min(best, times[k])
    }
  }
}

// A lane whose ray has landed keeps it while the others go on.
inline fn aim(
  above: [Shell],
  shell: Row,
  turning: Row,
  edit rays: Rays,
  max_dip: Row,
  distance: Row,
) {
  var low = zeros, high = max_dip, earlier_miss = [F64.infinity(); lanes]
  loop {
    miss = row(k => distance[k] - rays.distance[k])
    var missing: u64 = 0
    for k in 0..lanes {
      missing |= if miss[k].abs() <= tolerance { 0 } else { 1 }
    }

    if missing == 0 { return }

    var dip = zeros
    for k in 0..lanes {
      low[k] = if miss[k] > 0.0 { rays.dip[k] } else { low[k] }
      high[k] = if miss[k] > 0.0 { high[k] } else { rays.dip[k] }
      guess = rays.dip[k] + miss[k] / rays.slope[k]
      is_converging =
        (low[k] < guess) & (guess < high[k]) & (miss[k].abs() <= earlier_miss[k] / 2.0)
      dip[k] = if is_converging { guess } else { (low[k] + high[k]) / 2.0 }
      earlier_miss[k] = miss[k].abs()
    }

    next = trace_rays(above, shell, turning, dip)
    for k in 0..lanes {
      has_landed = miss[k].abs() <= tolerance
      rays.dip[k] = if has_landed { rays.dip[k] } else { next.dip[k] }
      rays.parameter[k] = if has_landed { rays.parameter[k] } else { next.parameter[k] }
      rays.distance[k] = if has_landed { rays.distance[k] } else { next.distance[k] }
      rays.slope[k] = if has_landed { rays.slope[k] } else { next.slope[k] }
      rays.seconds[k] = if has_landed { rays.seconds[k] } else { next.seconds[k] }
    }
  }
}

// Each lane's ray crosses the first `shell` of the shells `above`, and turns in one with this top.
inline fn trace_rays(above: [Shell], shell: Row, turning: Row, dip: Row) -> Rays {
  scale = row(k => 1.0 / (1.0 + dip[k] * dip[k]))
  var x = row(k => (1.0 - dip[k] * dip[k]) * scale[k]), y = row(k => 2.0 * dip[k] * scale[k])
  parameter = row(k => turning[k] * x[k])
  seconds_in_last = row(k => turning[k] * y[k])
  var seconds = copy seconds_in_last, bending = zeros
  for index, crossed in above {
    norm = 1.0 / (crossed.top * crossed.bottom)
    for k in 0..lanes {
      from_top = ((crossed.top - parameter[k]) * (crossed.top + parameter[k])).sqrt()
      from_bottom = ((crossed.bottom - parameter[k]) * (crossed.bottom + parameter[k])).sqrt()
      crossing = from_top - from_bottom
      cos = (parameter[k] * parameter[k] + from_top * from_bottom) * norm
      sin = parameter[k] * crossing * norm
      (turned_x, turned_y) = (x[k] * cos - y[k] * sin, x[k] * sin + y[k] * cos)
      bent = bending[k] + crossing / (from_top * from_bottom)
      is_crossed = F64(index) < shell[k]
      x[k] = if is_crossed { turned_x } else { x[k] }
      y[k] = if is_crossed { turned_y } else { y[k] }
      seconds[k] = if is_crossed { seconds[k] + crossing } else { seconds[k] }
      bending[k] = if is_crossed { bent } else { bending[k] }
    }
  }

  Rays {
    dip,
    parameter,
    distance: row(k => 2.0 * y[k].atan2(x[k])),
    slope: row(k => 4.0 * scale[k] * (1.0 - seconds_in_last[k] * bending[k])),
    seconds: row(k => 2.0 * seconds[k]),
  }
}
