// Estimates the chance that a step will be accepted, before it's evaluated.
//
// A step's random numbers are known in advance, and they say a lot: a short move with a low bar is
// nearly always accepted, and a long one with a high bar nearly never. So the estimate is the share
// of the chain's recent steps with similar numbers that were accepted.
import ./step { Draw }

// Chances are whole numbers, so that they compare exactly.
pub const certain = 1 << 30
pub type Chance = Int where 0 <= it <= certain

// Draws are similar if they're in the same cell of a square grid with this many to a side.
const cells = 8

// A cell averages its first steps, and after this many begins to forget, since the chain moves on.
const memory = 32

type Weight = Int where 1 <= it <= memory

// It starts as if it had seen one step at the rate that the burn-in aims for.
type Cell { chance: Chance = certain / 3, weight: Weight = 1 }

pub type Forecast { grid: [Cell; cells * cells] }

pub fn Forecast.new() -> Forecast { Forecast { grid: [Cell {}; cells * cells] } }

pub fn Forecast.chance_of_accepting(self, draw: Draw) -> Chance { @grid[cell_of(draw)].chance }

pub fn Forecast.learn(edit self, draw: Draw, is_accepted: Bool) {
  edit cell = @grid[cell_of(draw)]
  outcome = if is_accepted { certain } else { 0 }
  cell.weight = min(cell.weight + 1, memory)
  cell.chance += (outcome - cell.chance) / cell.weight
}

fn cell_of(draw: Draw) -> Int { band(draw.shift.abs()) * cells + band(draw.luck) }

// The last band includes 1.
fn band(fraction: F64) -> Int { (fraction * F64(cells)).floor().to_int_clamped(0, cells - 1) }
