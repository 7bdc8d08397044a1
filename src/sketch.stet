// A quick way to the misfit of any layers near some given ones, with a bound on its error.
//
// Outside the layout's zones, each arrival belongs to one curve. The sum of those arrivals' squared
// residuals is a quadratic in the curve's coefficients, so they're added up just once, when the
// sketch is made. An evaluation then only fits the curves and visits the arrivals in the zones.
import math { pi }
import cpu/simd512
import ./curves { Curves, Fan, Fans, terms }
import ./fit { Misfit, batch_size, decision_margin }
import ./layout { Layout, Zone }
import ./planet { Shell, tolerance }
import ./rows { Row, greater, lanes, largest, lesser, row, total, zeros }
import ./survey { Arrival }

// Over a wider gap between arrivals, in radians, one step of Newton's method is seldom enough.
const max_small_gap = 3e-3

// A misfit's error supposes that every arrival's is at its worst, and that all push the same way.
// Among thousands they mostly cancel. Once that's been seen so many times in a row, with this much
// to spare, the error can be narrowed.
const narrowing = 16.0
const times_to_see = 16
const to_spare = 4.0

// With a decision's margin, a narrowed error still covers that worst case.
claim narrowing <= decision_margin

pub type Sketch {
  groups: List<Group>,
  zones: List<Zone>,
  contests: List<Contest>,  // for each zone
  arrivals: Size,
  fitted: List<Curves>,  // each group's curves, for the layers that were last evaluated
  times_seen: Int = 0,   // how many comparisons in a row have had room to spare
}

// Eight curves, and sums over their arrivals. A weight is 1 / sigma^2, and a residual is from the
// curve as it first was.
type Group {
  fans: Fans,
  first_powers: [Row; terms],
  squares: Row = zeros,                            // weight * residual^2
  pulls: [Row; terms] = [zeros; terms],            // weight * residual * place^i
  moments: [Row; 2 * terms] = [zeros; 2 * terms],  // weight * place^i
  rounding: Row = zeros,                           // the relative error in those sums

  // These say how far errors in the times can move the misfit, and include the zones' arrivals.
  by_residual: Exposure = Exposure {},  // weight * |residual|
  by_weight: Exposure = Exposure {},    // weight
}

// `planet.first_arrivals` accepts a ray that misses by up to the tolerance, but a step of Newton's
// method across a small gap between arrivals leaves far less.
data Exposure {
  all: Row = zeros,
  loose: Row = zeros,  // the arrivals that may be missed by the whole tolerance
  tight: Row = zeros,  // the rest, each times the fourth power of its gap
}

// A zone's arrivals, and a curve for each of its shells. The first two entries are the zone's own
// ends, and have no weight.
type Contest {
  curves: List<Size>,
  entries: List<Entries>,

  // Whether there are arrivals before and after the zone.
  is_after_some: Bool,
  is_before_some: Bool,
}

data Entries { distance: Row, seconds: Row = zeros, inverse_sigma: Row = zeros }

// Sketches the shells and arrivals that a layout was made for.
pub fn Sketch.of(laid_out: Layout, shells: [Shell], arrivals: [Arrival]) -> Sketch {
  fans = laid_out.fans.flatten()
  var sketch = Sketch {
    groups: [],
    zones: laid_out.zones,
    contests: [],
    arrivals: arrivals.size,
    fitted: [],
  }

  for some_fans in fans.chunks(lanes) {
    grouped = Fans(some_fans)
    fitted = grouped.curves(shells)
    sketch.groups.push(Group { fans: grouped, first_powers: fitted.powers })
    sketch.fitted.push(fitted)
  }

  var done: Size = 0
  for zone in laid_out.zones {
    begin = arrivals.partition_point(arrival => arrival.radians < zone.from)
    for curve, fan in fans {
      if fan.shell != zone.first_shell { continue }
      end = min(begin, arrivals.partition_point(arrival => arrival.radians <= fan.to))
      done = sketch.add_up(curve, arrivals, done, end)
    }

    done = arrivals.partition_point(arrival => arrival.radians <= zone.to)
    sketch.add_contest(zone, fans, arrivals, begin, done)
  }

  for curve, fan in fans {
    if fan.shell != shells.size - 1 { continue }
    done = sketch.add_up(
      curve,
      arrivals,
      done,
      arrivals.partition_point(arrival => arrival.radians <= fan.to),
    )
  }

  sketch
}

// Gives the arrivals from `begin` up to `end`, if any, to one curve. Returns where they end.
simd fn Sketch.add_up(edit self, curve: Size, arrivals: [Arrival], begin: Size, end: Size) -> Size {
  simd512.enable()
  lane = curve % lanes
  var squares = zeros, pulls = [zeros; terms], moments = [zeros; 2 * terms]
  for at in begin..end by lanes {
    some_arrivals = arrivals[at..min(at + lanes, end)]
    entries = Entries.of(some_arrivals)
    times = @times(curve, entries.distance)
    residual = row(k => entries.seconds[k] - times[k])
    @groups[curve / lanes].expose(lane, arrivals, at, residual[..some_arrivals.size])

    place = row(k => @groups[curve / lanes].fans.place(lane, entries.distance[k]))
    var term = row(k => entries.inverse_sigma[k] * entries.inverse_sigma[k])
    for k in 0..lanes { squares[k] += term[k] * residual[k] * residual[k] }
    for i in 0..2 * terms {
      for k in 0..lanes { moments[i][k] += term[k] }
      if i < terms {
        for k in 0..lanes { pulls[i][k] += term[k] * residual[k] }
      }

      for k in 0..lanes { term[k] *= place[k] }
    }
  }

  edit group = @groups[curve / lanes]
  group.squares[lane] = total(squares)
  for i in 0..terms { group.pulls[i][lane] = total(pulls[i]) }
  for i in 0..2 * terms { group.moments[i][lane] = total(moments[i]) }
  group.rounding[lane] = F64(max(end - begin, 0) / lanes + 100) * F64.epsilon() / 2.0
  max(begin, end)
}

// Spare lanes have no weight.
inline fn Entries.of(arrivals: [Arrival]) -> Entries {
  var entries = Entries { distance: [arrivals[0].radians; lanes] }
  for k, arrival in arrivals {
    entries.distance[k] = arrival.radians
    entries.seconds[k] = arrival.seconds
    entries.inverse_sigma[k] = 1.0 / arrival.sigma
  }

  entries
}

fn Sketch.add_contest(
  edit self,
  zone: Zone,
  fans: [Fan],
  arrivals: [Arrival],
  begin: Size,
  end: Size,
) {
  var rivals = List<Size>()
  for shell in zone.first_shell..=zone.last_shell {
    rivals.push(
      fans.find_where(fan => fan.shell == shell and fan.from <= zone.from and zone.to <= fan.to)
        else panic("a layout never divides a zone")
    )
  }

  for at in begin..end by lanes {
    some_arrivals = arrivals[at..min(at + lanes, end)]
    entries = Entries.of(some_arrivals)
    for curve in rivals {
      times = @times(curve, entries.distance)
      residual = row(k => entries.seconds[k] - times[k])
      @groups[curve / lanes].expose(curve % lanes, arrivals, at, residual[..some_arrivals.size])
    }
  }

  ends =
    [zone.from, zone.to].map(radians => Arrival { radians, seconds: 0.0, sigma: F64.infinity() })
  @contests.push(Contest {
    curves: rivals,
    entries: (ends + arrivals[begin..end]).chunks(lanes).map(Entries.of),
    is_after_some: begin > 0,
    is_before_some: end < arrivals.size,
  })
}

// Counts the arrivals from `begin` on, one for each residual, in a curve's exposure.
fn Group.expose(edit self, lane: Size, arrivals: [Arrival], begin: Size, residuals: [F64]) {
  for i, residual in residuals {
    arrival = arrivals[begin + i]
    gap = if (begin + i) % batch_size == 0 {
      pi
    } else {
      arrival.radians - arrivals[begin + i - 1].radians
    }

    // The last ray may already be near enough, and at the antipode a step can leave its bracket.
    is_tight = 2.5 * tolerance < gap < max_small_gap and arrival.radians < pi - max_small_gap
    tight = if is_tight { (gap + tolerance).powi(4) } else { 0.0 }
    weight = 1.0 / (arrival.sigma * arrival.sigma)
    @by_residual.add(lane, weight * residual.abs(), tight)
    @by_weight.add(lane, weight, tight)
  }
}

fn Exposure.add(edit self, lane: Size, amount: F64, tight: F64) {
  @all[lane] += amount
  if tight == 0.0 { @loose[lane] += amount } else { @tight[lane] += amount * tight }
}

// The sum of this exposure's amounts, each times the most that its arrival's time could be out by.
inline fn Exposure.to(self, fitted: Curves) -> Row {
  row(k => {
    any_miss = @all[k] * (tolerance * tolerance)
    misses = @loose[k] * (tolerance * tolerance) + @tight[k] * fitted.squeeze[k] * fitted.squeeze[k]
    @all[k] * fitted.error[k] + fitted.bend[k] * lesser(misses, any_miss)
  })
}

inline fn Sketch.times(self, curve: Size, distances: Row) -> Row {
  @fitted[curve / lanes].times(@groups[curve / lanes].fans, curve % lanes, distances)
}

inline fn Sketch.first_times(self, rivals: [Size], distances: Row) -> Row {
  var first = [F64.infinity(); lanes]
  for curve in rivals {
    times = @times(curve, distances)
    for k in 0..lanes { first[k] = lesser(first[k], times[k]) }
  }

  first
}

inline fn Sketch.fit_curves(edit self, shells: [Shell]) -> Totals {
  var totals = Totals {}
  for i, group in @groups {
    group.fans.fit(shells, edit @fitted[i])
    totals.add(group, @fitted[i])
  }

  totals
}

// Estimates the misfit that tracing every ray gives. Returns none if the shells have moved too far.
pub simd fn Sketch.misfit(edit self, shells: [Shell]) -> Misfit? {
  simd512.enable()
  var totals = @fit_curves(shells)

  // If a zone's first shell leads at its near end, no later shell is first before the zone, and
  // likewise at the far end. So the arrivals outside the zones are still on the right curves.
  var lead = F64.infinity()
  for contest in @contests {
    ends = contest.entries[0]
    var first = @times(contest.curves[0], ends.distance)
    var near_lead = F64.infinity(), far_lead = 0.0
    near_time = first[0]
    for curve in contest.curves[1..] {
      times = @times(curve, ends.distance)
      near_lead = lesser(near_lead, times[0] - near_time)
      far_lead = first[1] - times[1]
      for k in 0..lanes { first[k] = lesser(first[k], times[k]) }
    }

    if contest.is_after_some { lead = lesser(lead, near_lead) }
    if contest.is_before_some { lead = lesser(lead, far_lead) }
    totals.add_residuals(ends, first)
    for entries in contest.entries[1..] {
      totals.add_residuals(entries, @first_times(contest.curves, entries.distance))
    }
  }

  // Tracing adds up the squares one at a time, and each addition may round.
  squares = total(totals.squares)
  error = total(totals.error) + F64(@arrivals + 100) * F64.epsilon() / 4.0 * squares.abs()
  if lead > 4.0 * largest(totals.worst_time) and error < F64.infinity() {
    Misfit { value: squares / 2.0, error }
  } else {
    none
  }
}

// Compares one of its misfits with the traced one.
pub fn Sketch.compare(edit self, rough: Misfit, traced: F64) {
  is_close = (rough.value - traced).abs() * to_spare <= rough.error / narrowing
  @times_seen = if is_close { min(@times_seen + 1, times_to_see) } else { 0 }
}

// The same misfit with a smaller error, if comparisons have shown that there's room for that. It's
// only for layers that fit about as well as those did.
pub fn Sketch.narrowed(self, rough: Misfit) -> Misfit? {
  if @times_seen == times_to_see {
    Misfit { ..rough, error: rough.error / narrowing }
  } else {
    none
  }
}

// The misfit of just the arrivals that are outside the zones.
simd fn Sketch.settled(edit self, shells: [Shell]) -> F64? {
  simd512.enable()
  totals = @fit_curves(shells)
  if total(totals.error) < F64.infinity() { total(totals.squares) / 2.0 } else { none }
}

// That misfit, and for each arrival in a zone, its residual in sigmas for each of the zone's
// shells.
pub data Parts { settled: F64, contested: List<List<F64>> }

pub fn Sketch.parts(edit self, shells: [Shell]) -> Parts? {
  var found = Parts { settled: try @settled(shells), contested: [] }
  for contest in @contests {
    for entries in contest.entries {
      times = contest.curves.map(curve => @times(curve, entries.distance))
      for k, inverse_sigma in entries.inverse_sigma {
        if inverse_sigma == 0.0 { continue }
        found.contested.push(times.map(rival => (entries.seconds[k] - rival[k]) * inverse_sigma))
      }
    }
  }

  found
}

// The distances between which a shell may be first, for any shells that `misfit` accepts.
pub fn Sketch.stretch(self, shell: Size) -> (F64, F64) {
  (before, after) = layout.zones_around(@zones, shell)
  (before?.from else 0.0, after?.to else F64.infinity())
}

// What an evaluation adds up, in lanes that are combined at the end.
data Totals {
  squares: Row = zeros,
  error: Row = zeros,       // in the misfit
  worst_time: Row = zeros,  // the most that any time could be out by
}

inline fn Totals.add(edit self, group: Group, fitted: Curves) {
  var change = [zeros; terms], shift = zeros, squares = group.squares
  for i in 0..terms {
    change[i] = row(k => fitted.powers[i][k] - group.first_powers[i][k])
    for k in 0..lanes { shift[k] += change[i][k].abs() }
  }

  for i in 0..terms {
    var factor = row(k => (0.5 * change[i][k]).mul_add(group.moments[2 * i][k], -group.pulls[i][k]))
    for j in 0..terms {
      if j < i {
        factor = row(k => change[j][k].mul_add(group.moments[i + j][k], factor[k]))
      }
    }

    squares = row(k => (2.0 * change[i][k]).mul_add(factor[k], squares[k]))
  }

  by_residual = group.by_residual.to(fitted)
  by_weight = group.by_weight.to(fitted)
  for k in 0..lanes {
    @squares[k] += squares[k]
    worst_time = fitted.error[k] + fitted.bend[k] * (tolerance * tolerance)
    @worst_time[k] = greater(@worst_time[k], worst_time)

    // No residual has changed by more than this since the sketch was made.
    moved = shift[k] + worst_time
    size =
      group.squares[k] + moved * (2.0 * group.by_residual.all[k] + moved * group.by_weight.all[k])
    @error[k] += by_residual[k] + moved * by_weight[k] + group.rounding[k] * size
  }
}

inline fn Totals.add_residuals(edit self, entries: Entries, times: Row) {
  for k in 0..lanes {
    sigmas = (entries.seconds[k] - times[k]) * entries.inverse_sigma[k]
    @squares[k] += sigmas * sigmas
  }
}
