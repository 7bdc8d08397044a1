test "a survey is read, and its arrivals are sorted" {
  read = parse(
    "# A moon\r\nradius 1000\r\n\r\nlayer 4 30 # crust\narrival 180 300 2\n\tlayer  5 70\n"
      + "core 5\narrival 0 -0.1 0.5"
  )
  expect read.planet == Planet { radius: 1000.0, speeds: [4.0, 5.0, 5.0] }
  expect read.first_depths == [30.0, 100.0]
  expect read.arrivals == [
    Arrival { radians: 0.0, seconds: -0.1, sigma: 0.5 },
    Arrival { radians: 3.141592653589793, seconds: 300.0, sigma: 2.0 },
  ]
}

fn refusal(text: Str) -> (Problem, Int?)? {
  _ = parse(text) catch e { return (e.problem, e.line) }
  none
}

test refusal {
  "mantle 3"                    => (:unknown_line, 1)
  "\nlayer 3"                   => (:unknown_line, 2)
  "radius big"                  => (:not_a_number, 1)
  "radius 0"                    => (:bad_measure, 1)
  "layer 4 -1"                  => (:bad_measure, 1)
  "core 2e9"                    => (:bad_measure, 1)
  "arrival 10 5 0"              => (:bad_measure, 1)
  "arrival 10 1e300 1"          => (:bad_time, 1)
  "arrival 180.1 5 1"           => (:bad_distance, 1)
  "arrival -1 5 1"              => (:bad_distance, 1)
  "radius 1\nradius 1"          => (:second_radius, 2)
  "core 4\nlayer 5 1"           => (:below_core, 2)
  "core 4\ncore 5"              => (:below_core, 2)
  "layer 5 1\ncore 4"           => (:slower_below, 2)
  ""                            => (:no_radius, none)
  "radius 9\ncore 4"            => (:no_layer, none)
  "radius 9\nlayer 4 1"         => (:no_core, none)
  "radius 9\nlayer 4 1\ncore 5" => (:no_arrival, none)
  "radius 9\nlayer 4 9\ncore 5\narrival 1 1 1" => (:no_room, none)
  "radius 9\nlayer 4 8\ncore 5\narrival 1 1 1" => none
}

test "a number has to be finite" {
  word = each("nan", "NaN", "inf", "-inf", "1e999")
  line = each("radius {word}", "arrival {word} 1 1", "arrival 1 {word} 1")
  expect parse(line) fails Invalid { line: some(1), .. }
}

const mark = "\u{feff}"
const moon = ["radius 1000", "layer 4 30", "core 5", "arrival 180 300 2"]
const extra_lines = ["", "# A moon", " layer 4 70", "arrival 0 1 1 # near", "radius 9", "mantle"]

type Place = Int where 0 <= it <= 4
type Extra = Int where 0 <= it <= 5
type Extras = List<(Place, Extra)> where it.size <= 3

test "however an editor saves a survey, it's read or refused alike" (
  extras: Extras,
  has_mark: Bool,
  has_returns: Bool,
  has_last_break: Bool,
) {
  var lines = moon.map(line => line[..])
  for (place, extra) in extras { lines.insert(place, extra_lines[extra]) }
  typed = lines.join("\n")

  line_break = if has_returns { "\r\n" } else { "\n" }
  var saved = lines.join(line_break)
  if has_mark { saved.insert(0, mark) }
  if has_last_break { saved.add(line_break) }

  expect refusal(saved) == refusal(typed)
  if refusal(typed) is none { expect parse(saved) == parse(typed) }
}

test "only one byte-order mark is skipped, and only at the very start" {
  text = each("", mark) + moon.join("\n")
  at = each(1..text.size + 1)
  before = text.slice(0, at) else return  // That's inside the first mark.
  expect refusal(before + mark + text[at..]) is some((_, line)) and line == before.count("\n") + 1
}
