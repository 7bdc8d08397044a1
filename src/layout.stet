// Divides a survey's distances among travel time curves, for layers near some given ones.
//
// The farther a station, the deeper its first wave turns. So each shell is first over one stretch
// of distances, which may be empty. The stretches' ends move with the layers, and around each end
// is a zone in which several shells compete.
//
// A poor layout only costs time, since a sketch tests the layout whenever it uses it.
import math { pi }
import ./curves { Fan, Fans }
import ./planet { Shell }
import ./survey { Arrival }

// Between shells whose speeds are closer than this, the curves bend too sharply for polynomials.
const min_contrast = 1.001

// A polynomial's error is only estimated from terms that shrink at least this fast.
const max_decay = 0.4

// A zone lets the lead of one shell over the next change by this many times what a chain's samples
// usually vary it by, but reaches at most `max_reach` radians each way.
const leeway = 12.0
const max_reach = 0.02

// Distances are in radians. A zone includes both its ends, and shares `last_shell` with the next.
pub data Zone { from: F64, to: F64, first_shell: Size, last_shell: Size }

// The zones at the near and the far end of a shell's stretch, if it has them.
pub fn zones_around(zones: [Zone], shell: Size) -> (Zone?, Zone?) {
  before = zones.first_where(zone => zone.first_shell < shell <= zone.last_shell)
  after = zones.first_where(zone => zone.first_shell <= shell < zone.last_shell)
  (before, after)
}

// Each shell's fans are in order of distance, and no zone is divided between two of them.
pub data Layout { zones: List<Zone>, fans: List<List<Fan>> }

// What came of trying to lay out some shells.
pub data Attempt {
  layout: Layout? = none,  // none if polynomials don't suit them
  fans_tried: Int = 0,     // either way, since that's where the time goes
}

pub fn attempt(shells: [Shell], arrivals: [Arrival]) -> Attempt {
  if not has_contrast(shells) { return Attempt {} }

  // Among many thin layers, wide zones can join into one that's too wide for a curve.
  var search = Search { shells, arrivals }
  layout = search.lay_out(max_reach) else search.lay_out(max_reach / 4.0)
  Attempt { layout, fans_tried: search.fans_tried }
}

// An attempt that's under way.
type Search { shells: [Shell], arrivals: [Arrival], fans_tried: Int = 0 }

fn Search.lay_out(edit self, reach: F64) -> Layout? {
  (shells, arrivals) = (@shells, @arrivals)
  (nearest, farthest) = (arrivals[0].radians, arrivals[arrivals.size - 1].radians)
  precision = arrivals.sum(arrival => 1.0 / arrival.sigma)
  count = F64(arrivals.size)
  seconds = leeway * (count * F64(shells.size)).sqrt() / precision
  zones = zones_of(shells, nearest, farthest, seconds, reach)

  // An error in the misfit makes some samples need every ray traced, which costs more the more
  // arrivals there are. This about balances that cost against the cost of more curves.
  spare_error = 1e-5 / max(count, 100.0) / precision
  var fans = List<List<Fan>>()
  for shell in 0..shells.size {
    (before, after) = zones_around(zones, shell)
    stretch = Stretch {
      shell,
      from: before?.from else nearest,
      first_cut: before?.to else nearest,
      last_cut: after?.from else farthest,
      to: after?.to else farthest,
    }

    wanted_error = spare_error + 2.0 * curves.rounding(shells[0].top, shell)
    fans.push(try @cover(stretch, wanted_error))
  }

  Layout { zones, fans }
}

fn has_contrast(shells: [Shell]) -> Bool {
  for i in 1..shells.size {
    if not (shells[i - 1].bottom >= min_contrast * shells[i].top > 0.0) { return false }
  }

  true
}

// Where a shell becomes first, and how many seconds per radian it then gains on the one before.
data Takeover { shell: Size, distance: F64, gain: F64 }

fn zones_of(shells: [Shell], nearest: F64, farthest: F64, seconds: F64, widest: F64) -> List<Zone> {
  var winners: List<Takeover> = [Takeover { shell: 0, distance: -1.0, gain: 0.0 }]
  for shell in 1..shells.size {
    // A shell that's overtaken before its own takeover is never first.
    while winners.last() is some(leader) {
      next = takeover(shells, leader.shell, shell)
      if next.distance > leader.distance {
        winners.push(next)
        break
      }

      winners.pop()
    }
  }

  var zones = List<Zone>()
  for i in 1..winners.size {
    reach = min(seconds / winners[i].gain.abs(), widest)
    var zone = Zone {
      from: (winners[i].distance - reach).clamp(nearest, farthest),
      to: (winners[i].distance + reach).clamp(nearest, farthest),
      first_shell: winners[i - 1].shell,
      last_shell: winners[i].shell,
    }

    while zones.last() is some(earlier) and earlier.to >= zone.from {
      zone.from = min(zone.from, earlier.from)
      zone.to = max(zone.to, earlier.to)
      zone.first_shell = earlier.first_shell
      zones.pop()
    }

    zones.push(zone)
  }

  zones
}

fn takeover(shells: [Shell], upper: Size, lower: Size) -> Takeover {
  var slow = planet.trace_ray(shells[..upper], shells[upper], 0.0)
  var fast = planet.trace_ray(shells[..lower], shells[lower], 0.0)
  var near = min(max(slow.distance, fast.distance), pi), far = pi
  if slow.distance > fast.distance {
    // The upper shell may be behind from its very first ray.
    fast = planet.aim(shells[..lower], shells[lower], fast, 1.0, near)
    if fast.time_at(near) <= slow.time_at(near) { far = near }
  }

  while far - near > 1e-5 {
    middle = (near + far) / 2.0
    slow = planet.aim(shells[..upper], shells[upper], slow, 1.0, middle)
    fast = planet.aim(shells[..lower], shells[lower], fast, 1.0, middle)
    if fast.time_at(middle) < slow.time_at(middle) { far = middle } else { near = middle }
  }

  Takeover { shell: lower, distance: near, gain: slow.parameter - fast.parameter }
}

// The distances that a shell's curves have to cover. They can only be divided between the two cuts.
data Stretch { shell: Size, from: F64, first_cut: F64, last_cut: F64, to: F64 }

// Covers a stretch with fans, each about as wide as the wanted error allows.
fn Search.cover(edit self, stretch: Stretch, wanted_error: F64) -> List<Fan>? {
  var fans = List<Fan>(), from = stretch.from, width = pi
  loop {
    @fans_tried += 1
    end = stretch.end_near(from, from + width)
    fan = Fan(@shells, stretch.shell, from, end)
    excess = Fans([fan]).curves(@shells).error[0] / wanted_error
    if not excess.is_finite() { return none }

    // The error grows with about the eleventh power of the width.
    width = (end - from) * min(0.95 * excess.pow(-1.0 / 11.0), 0.95 * max_decay / fan.decay)
    can_narrow = stretch.end_near(from, from + width) < end
    if (excess > 1.0 or fan.decay > max_decay) and can_narrow { continue }
    if fan.decay > max_decay { return none }

    fans.push(fan)
    if end == stretch.to { return fans }
    (from, width) = (end, max(2.0 * width, 0.2))
  }
}

// Where a fan that begins at `from` can end, and as near to `wanted` as it can be.
fn Stretch.end_near(self, from: F64, wanted: F64) -> F64 {
  // The room for drift would make a fan no narrower for ending sooner than this.
  end = max(max(wanted, from + 0.01), @first_cut)
  if end <= @last_cut {
    end
  } else if end < @to and from < @last_cut and @first_cut <= @last_cut {
    @last_cut
  } else {
    @to
  }
}
