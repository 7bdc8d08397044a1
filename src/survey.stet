// Reads a survey: what's known of the planet, a first guess at its layers, and the arrival times.
import ./planet { Planet }

// These ranges are far wider than any planet needs. They keep every misfit finite.
type Measure = F64 where 1e-9 <= it <= 1e9
type Seconds = F64 where -1e9 <= it <= 1e9
type Degrees = F64 where 0.0 <= it <= 180.0

pub data Arrival { radians: F64, seconds: F64, sigma: F64 }

pub type Survey {
  pub readonly planet: Planet,
  pub readonly first_depths: List<F64>,  // of each layer's base
  pub readonly arrivals: List<Arrival>,  // nearest first
} where first_depths.size > 0, planet.speeds.size == first_depths.size + 1
  claim planet.is_possible(@planet, @first_depths)

pub table Problem | message: LogLine {
  unknown_line    | "expected radius KM, layer SPEED KM, core SPEED or arrival DEGREES SECONDS SIGMA"
  not_a_number    | "expected a number"
  bad_measure     | "a radius, speed, thickness or sigma must be from 1e-9 to 1e9"
  bad_time        | "a time must be from -1e9 to 1e9 seconds"
  bad_distance    | "a distance must be from 0 to 180 degrees"
  second_radius   | "the radius was already given"
  below_core      | "nothing can lie below the core"
  slower_below    | "the speed can't fall with depth"
  no_radius       | "the survey has no radius"
  no_layer        | "the survey has no layer"
  no_core         | "the survey has no core"
  no_arrival      | "the survey has no arrival"
  no_room         | "the layers leave no room for the core, or one is too thin for its depth"
}

pub data Invalid { problem: Problem, line: Int? = none }

pub Invalid is Shown {
  fn text(self) -> LogLine {
    if @line is some(line) { "line {line}: {@problem.message}" } else { @problem.message }
  }
}

// What has been read so far.
type Draft {
  radius: F64? = none,
  speeds: List<F64> = [],
  depths: List<F64> = [],
  arrivals: List<Arrival> = [],
}

// Spreadsheets begin a file with this, and editors don't show it.
const byte_order_mark = "\u{feff}"

pub fn parse(saved: [u8]) -> Survey {
  text = saved.strip_prefix(byte_order_mark) else saved
  var draft = Draft {}, line_number = 0
  for line in text.split('\n') {
    line_number += 1
    draft.add_line(line) catch problem { fail Invalid { problem, line: line_number } }
  }

  draft.finish() catch problem { fail Invalid { problem } }
}

fn Draft.add_line(edit self, line: [u8]) {
  (content, _) = line.cut('#')
  text = content.utf8() else fail Problem.unknown_line
  match text.words().list() {
    [] => {}
    ["radius", km] => {
      if @radius is not none { fail Problem.second_radius }
      @radius = measure(km)
    }
    ["layer", speed, km] => {
      @add_speed(measure(speed))
      @depths.push((@depths.last() else 0.0) + measure(km))
    }
    ["core", speed] => @add_speed(measure(speed))
    ["arrival", distance, time, sigma] => {
      degrees = Degrees.of(number(distance)) else fail Problem.bad_distance
      seconds = Seconds.of(number(time)) else fail Problem.bad_time
      @arrivals.push(Arrival { radians: degrees.to_radians(), seconds, sigma: measure(sigma) })
    }
    else => fail Problem.unknown_line
  }
}

fn Draft.has_core(self) -> Bool { @speeds.size > @depths.size }

fn Draft.add_speed(edit self, speed: F64) {
  if @has_core() { fail Problem.below_core }
  if @speeds.last() is some(above) and speed < above { fail Problem.slower_below }
  @speeds.push(speed)
}

fn Draft.finish(take self) -> Survey {
  radius = @radius else fail Problem.no_radius
  if @depths.is_empty() { fail Problem.no_layer }
  if not @has_core() { fail Problem.no_core }
  if @arrivals.is_empty() { fail Problem.no_arrival }
  known = Planet { radius, speeds: @speeds }
  if not known.has_room_for(@depths) { fail Problem.no_room }

  @arrivals.sort_by(arrival => arrival.radians)
  Survey { planet: known, first_depths: @depths, arrivals: @arrivals }
}

fn number(word: Str) -> F64 { word.to_float() else fail Problem.not_a_number }

fn measure(word: Str) -> Measure { Measure.of(number(word)) else fail Problem.bad_measure }
