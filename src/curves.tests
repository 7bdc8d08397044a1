import ./planet { Planet }

const mars = Planet { radius: 3390.0, speeds: [5.5, 7.8, 9.0, 10.5] }
const first = mars.shells([50.0, 650.0, 1500.0])

fn traced_time(shells: [Shell], shell: Size, distance: F64) -> F64 {
  (above, last) = (shells[..shell], shells[shell])
  var ray = planet.trace_ray(above, last, 0.0)
  if distance > ray.distance { ray = planet.aim(above, last, ray, 1.0, distance) }
  miss = distance - ray.distance

  // This takes out what's left of the miss, which `first_arrivals` doesn't.
  if miss.abs() <= planet.tolerance {
    ray = planet.trace_ray(above, last, ray.dip + miss / ray.slope)
  }

  ray.seconds + ray.parameter * (distance - ray.distance)
}

test "curves give the traced times to within their error, as the layers move" (
  a: i8,
  b: i8,
  c: i8,
) {
  stretches = [
    (0, 0.0, 0.1),
    (1, 0.0, 0.3),
    (1, 0.3, 0.8),
    (2, 0.7, 1.0),
    (3, 2.8, pi),
    (3, 0.1, 0.1),
  ]
  fans = Fans(stretches.map(((shell, from, to)) => Fan(first, shell, from, to)))
  shells = mars.shells([50.0 + F64(a) / 50.0, 650.0 + F64(b) / 50.0, 1500.0 + F64(c) / 50.0])
  fitted = fans.curves(shells)
  for lane, (shell, from, to) in stretches {
    distances = row(k => from + (to - from) * F64(k) / 7.0)
    expect fitted.error[lane] < 1e-7
    for k, seconds in fitted.times(fans, lane, distances) {
      expect (seconds - traced_time(shells, shell, distances[k])).abs() <= fitted.error[lane]
    }
  }
}

test "a curve whose rays have drifted off its stretch has no accuracy" {
  fans = Fans([Fan(first, 2, 0.7, 1.0)])
  expect fans.curves(mars.shells([50.0, each(600.0, 700.0), 1500.0])).error[0] == F64.infinity()
}

test "bend and squeeze cover what a step of Newton's method leaves" {
  (shell, from) = each((0, 0.02), (1, 0.1), (2, 0.7), (3, 1.5))
  fitted = Fans([Fan(first, shell, from, from + 0.2)]).curves(first)
  (above, last) = (first[..shell], first[shell])
  ray = planet.aim(above, last, planet.trace_ray(above, last, 0.0), 1.0, from + each(0.0, 0.19))
  target = ray.distance + 1e-3
  landed = planet.trace_ray(above, last, ray.dip + 1e-3 / ray.slope).distance
  expect (landed - target).abs() <= fitted.squeeze[0] * 1e-6
  late = ray.seconds + ray.parameter * 1e-3 - traced_time(first, shell, target)
  expect 0.0 <= late <= fitted.bend[0] * 1e-6
}
