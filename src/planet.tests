import math { pi }

data Layer { thickness: u8, speed_gain: u8 }
type Layers = List<Layer> where it.size <= 6
type Degrees = Int where 0 <= it <= 180

fn times_at(planet: Planet, depths: [F64], distances: [F64]) -> List<F64> {
  var seconds = List.filled(distances.size, 0.0)
  first_arrivals(planet.shells(depths), distances, edit seconds)
  seconds
}

// The textbook formulas for the distance and time of a ray that turns in shell `last`.
fn plain_ray(radii: [F64], speeds: [F64], last: Int, parameter: F64) -> (F64, F64) {
  var distance = 0.0, seconds = 0.0
  for i in 0..=last {
    closest = parameter * speeds[i]
    outer = min(closest / radii[i], 1.0).acos()
    inner = if i == last { 0.0 } else { min(closest / radii[i + 1], 1.0).acos() }
    distance += 2.0 * (outer - inner)
    seconds += 2.0 * (radii[i] * outer.sin() - radii[i + 1] * inner.sin()) / speeds[i]
  }

  (distance, seconds)
}

fn plain_first_arrival(planet: Planet, depths: [F64], distance: F64) -> F64 {
  radii = [planet.radius] + depths.map(depth => planet.radius - depth) + [0.0]
  var best = F64.infinity()
  for last, speed in planet.speeds {
    var low = radii[last + 1] / speed, high = radii[last] / speed
    for _ in 0..60 {
      middle = (low + high) / 2.0
      is_too_far = plain_ray(radii, planet.speeds, last, middle).0 > distance
      if is_too_far { low = middle } else { high = middle }
    }

    (landed, seconds) = plain_ray(radii, planet.speeds, last, high)
    if (landed - distance).abs() < 1e-9 { best = min(best, seconds) }
  }

  best
}

test "first arrivals match the textbook formulas" (layers: Layers, degrees: List<Degrees>) {
  var depths = List<F64>(), speeds: List<F64> = [4.0]
  for i, layer in layers {
    depths.push((depths.last() else 0.0) + 0.01 + F64(layer.thickness))
    speeds.push(speeds[i] + F64(layer.speed_gain) / 50.0)
  }

  planet = Planet { radius: 1600.0, speeds }
  distances = (degrees + [0, 180]).map(each => F64(each).to_radians())
  for i, seconds in times_at(planet, depths, distances) {
    expect (seconds - plain_first_arrival(planet, depths, distances[i])).abs() < 1e-7
  }
}

test "with one speed throughout, waves follow chords" {
  planet = Planet { radius: 1000.0, speeds: [5.0, 5.0, 5.0] }
  distances = List.filled_by(361, i => pi * F64(i) / 360.0)
  for i, seconds in times_at(planet, [30.0, 500.0], distances) {
    expect (seconds - 400.0 * (distances[i] / 2.0).sin()).abs() < 1e-8
  }
}

// This knows nothing of Snell's law. It tries each place where a path could enter the core.
test "the first arrival takes the quickest path" {
  half = F64(each(5, 20, 40, 90, 179)).to_radians() / 2.0
  var quickest = 2000.0 * half.sin() / 4.0
  for i in 0..=10_000 {
    entry = half * F64(i) / 10_000.0
    down = (1000.0 - 900.0 * entry.cos()).hypot(900.0 * entry.sin())
    quickest = min(quickest, 2.0 * (down / 4.0 + 900.0 * (half - entry).sin() / 7.0))
  }

  seconds = times_at(Planet { radius: 1000.0, speeds: [4.0, 7.0] }, [100.0], [2.0 * half])[0]
  expect -1e-8 < quickest - seconds < 1e-4
}

test "every layer and the core need some thickness" {
  planet = Planet { radius: 100.0, speeds: [1.0, 2.0, 3.0] }
  expect planet.has_room_for([1.0, 99.0])
  expect not planet.has_room_for(each([0.0, 5.0], [5.0, 5.0], [6.0, 5.0], [5.0, 100.0]))
}
