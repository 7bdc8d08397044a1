// What the tests of several modules set up.
import ./layout
import ./planet { Shell }
import ./sketch { Sketch }
import ./survey { Arrival }

// Returns none if polynomials don't suit these shells.
pub fn sketch_of(shells: [Shell], arrivals: [Arrival]) -> Sketch? {
  Sketch.of(try layout.attempt(shells, arrivals).layout, shells, arrivals)
}
