test "a survey is read, and its arrivals are sorted" {
  read = parse(
    "# A moon\r\nradius 1000\r\n\r\nlayer 4 30 # crust\narrival 180 300 2\n\tlayer  5 70\n"
      + "core 5\narrival 0 -0.1 0.5"
  )
  expect read.planet == Planet { radius: 1000.0, speeds: [4.0, 5.0, 5.0] }
  expect read.first_depths == [30.0, 100.0]
  expect read.arrivals == [
    Arrival { radians: 0.0, seconds: -0.1, sigma: 0.5 },
    Arrival { radians: 3.141592653589793, seconds: 300.0, sigma: 2.0 },
  ]
}

fn refusal(text: Str) -> (Problem, Int?)? {
  _ = parse(text) catch e { return (e.problem, e.line) }
  none
}

test refusal {
  "mantle 3"                    => (:unknown_line, 1)
  "\nlayer 3"                   => (:unknown_line, 2)
  "radius big"                  => (:not_a_number, 1)
  "radius 0"                    => (:bad_measure, 1)
  "layer 4 -1"                  => (:bad_measure, 1)
  "core 2e9"                    => (:bad_measure, 1)
  "arrival 10 5 0"              => (:bad_measure, 1)
  "arrival 10 1e300 1"          => (:bad_time, 1)
  "arrival 180.1 5 1"           => (:bad_distance, 1)
  "arrival -1 5 1"              => (:bad_distance, 1)
  "radius 1\nradius 1"          => (:second_radius, 2)
  "core 4\nlayer 5 1"           => (:below_core, 2)
  "core 4\ncore 5"              => (:below_core, 2)
  "layer 5 1\ncore 4"           => (:slower_below, 2)
  ""                            => (:no_radius, none)
  "radius 9\ncore 4"            => (:no_layer, none)
  "radius 9\nlayer 4 1"         => (:no_core, none)
  "radius 9\nlayer 4 1\ncore 5" => (:no_arrival, none)
  "radius 9\nlayer 4 9\ncore 5\narrival 1 1 1" => (:no_room, none)
  "radius 9\nlayer 4 8\ncore 5\narrival 1 1 1" => none
}

test "a number has to be finite" {
  word = each("nan", "NaN", "inf", "-inf", "1e999")
  line = each("radius {word}", "arrival {word} 1 1", "arrival 1 {word} 1")
  expect parse(line) fails Invalid { line: some(1), .. }
}
