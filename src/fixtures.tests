// The surveys and sketches that several modules' tests use. generated.tests makes random surveys.
import ./example
import ./layout
import ./planet { Shell }
import ./sketch { Sketch }
import ./survey { Arrival }

pub const one_layer =
  "radius 3390\nlayer 5.5 50\ncore 7.8\narrival 20 162.1 0.5\narrival 60 441.3 0.5\n"

// A survey whose one arrival says nothing, so that many proposals are impossible planets.
pub const blind = "radius 900\nlayer 5 10\nlayer 5 10\ncore 5\narrival 90 250 1"

// The direct wave is first unless the layer is very thin, so nearly all samples tie.
pub const plateau = "radius 3390\nlayer 5.5 200\ncore 7.8\narrival 1 11 0.5\narrival 2 21 0.5\n"

pub const crust = "radius 1000\nlayer 4 3\ncore 9\narrival 180 223 0.1\n"

// The two added arrivals pull against each other, and make every misfit so large that some steps
// are in doubt.
pub const doubtful = crust + "arrival 90 140158 1\narrival 90 -139842 1"

// In each of these, many misfits tie or are too near for a sketch to tell.
pub const with_ties: List<Text> = [plateau, blind, doubtful]

// The example, with two layers of one speed. That rules out sketches.
pub fn unsketchable(arrivals: Size, seed: u64) -> Text {
  example.text(arrivals, seed).replace("layer 9 ", "layer 7.8 ")
}

// The example, with one of 200 arrivals an hour late.
pub fn an_hour_late() -> Text { example.text(200, 1).replace(" 363.549 ", " 3963.549 ") }

// The example, with every sigma this many times as large. A misfit falls with the square of that.
pub fn with_sigmas_scaled(arrivals: Size, seed: u64, factor: F64) -> Text {
  example.text(arrivals, seed).replace(" 0.5\n", " {0.5 * factor}\n")
}

// An arrival at no distance takes no time. So whatever the layers, the misfit is at the warning's
// limit of 14 if the last time is 0, and is otherwise over it.
pub fn at_the_limit(last_time: F64) -> Text {
  var text = "radius 1000\nlayer 5 100\ncore 8\n"
  for time in [4.0, 2.0, 2.0, 2.0, 0.0, 0.0, 0.0, last_time] { text.add("arrival 0 {time} 1\n") }
  text
}

// Returns none if polynomials don't suit these shells.
pub fn sketch_of(shells: [Shell], arrivals: [Arrival]) -> Sketch? {
  Sketch.of(try layout.attempt(shells, arrivals).layout, shells, arrivals)
}
