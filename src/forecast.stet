// Estimates the chance that a step will be accepted, before it's evaluated.
//
// A landscape, where there is one, predicts nearly every step, so that many can be handed out at
// once. Otherwise the step's random numbers say a lot: a short move with a low bar is nearly always
// accepted, and a long one with a high bar nearly never. So the estimate is then the share of the
// chain's recent steps with similar numbers that were accepted.
import cpu/simd512
import ./landscape { Landscape }
import ./step { Draw, Run, Step, max_run }

// Chances are whole numbers, so that they compare exactly.
pub const certain = 1 << 30
pub type Chance = Int where 0 <= it <= certain

// Draws are similar if they're in the same cell of a square grid with this many to a side.
const cells = 8

// A cell averages its first steps, and after this many begins to forget, since the chain moves on.
const memory = 32

type Weight = Int where 1 <= it <= memory

// It starts as if it had seen one step at the rate that the burn-in aims for.
type Cell { chance: Chance = certain / 3, weight: Weight = 1 }

// A landscape that's wrong more often than this is no better than the grid.
const max_error_rate = 0.15

// The cost of handing out a job and taking its result, in the unit of a sketcher's costs.
const handover_cost = 60.0

pub type Forecast {
  grid: [Cell; cells * cells],
  landscape: Landscape? = none,

  // These cover the recent steps that were guessed from a landscape.
  steps: F64 = 4.0,
  mistakes: F64 = 1.0,
  effort: F64 = 1.0,  // for each step
}

// A run, its last step, and the chance that this is accepted.
pub data Guess { run: Run, last: Step, acceptance: Chance }

pub fn Forecast.new() -> Forecast { Forecast { grid: [Cell {}; cells * cells] } }

pub fn Forecast.chance_of_accepting(self, draw: Draw) -> Chance { @grid[cell_of(draw)].chance }

pub fn Forecast.set_landscape(edit self, take landscape: Landscape?) { @landscape = landscape }

// Guesses up to `max_steps` steps, and stops at one that's too close to call.
pub simd fn Forecast.guess(self, take first: Step, max_steps: Int) -> Guess {
  require max_steps >= 1

  // However wrong the guesses are, `last` is the step that they lead to.
  claim identical(result.run.first.state(), first.state()) and result.run.steps <= max_steps
  claim identical(result.last.state(), result.run.state_at(result.run.steps - 1))

  simd512.enable()
  var last = copy first
  landscape = @landscape
    else return Guess { run: Run { first }, acceptance: @chance_of_accepting(last.draw), last }

  // A mistake wastes about 3.5 runs, and this length balances that against the cost of handovers.
  error_rate = @mistakes / @steps
  limit =
    (handover_cost / (3.5 * @effort * error_rate)).sqrt().to_int_clamped(1, min(max_steps, max_run))

  // About a third of all steps have a margin under 1, so this is roughly the landscape's error.
  error = 3.0 * error_rate
  var spot = landscape.spot_at(first.depths), steps = 0, guesses: u64 = 0, margin = 0.0
  loop {
    invariant 0 <= steps < limit and guesses >> steps == 0
    invariant identical(last.state(), Run { first, guesses }.state_at(steps))

    spec before = Run { first, guesses }
    allowance = last.draw.allowance
    margin = allowance - landscape.try_move(
      edit spot,
      last.depths,
      last.draw.boundary,
      last.moved_depth(),
      allowance,
    )
    guesses |= u64(Int(margin > 0.0)) << steps
    proof step.same_guesses(before, Run { first, guesses }, steps)
    steps += 1
    if steps == limit or not (margin.abs() > error) { break }
    last.advance(margin > 0.0)
  }

  proof step.same_guesses(Run { first, guesses }, Run { first, steps, guesses }, steps - 1)
  surprise = max(0.5 / (1.0 + margin.abs() / error).powi(2), error_rate)
  acceptance = if error_rate > max_error_rate {
    @chance_of_accepting(last.draw)
  } else {
    (F64(certain) * if margin > 0.0 { 1.0 - surprise } else { surprise }).to_int_clamped(0, certain)
  }

  Guess { run: Run { first, steps, guesses }, last, acceptance }
}

// Counts steps that the chain has taken from a run. Only the last can have been guessed wrongly.
pub fn Forecast.score(edit self, steps: Size, is_mistaken: Bool, effort_per_step: F64) {
  if @landscape is none { return }
  @steps += F64(steps)
  @effort += (effort_per_step - @effort) / 8.0
  if is_mistaken { @mistakes += 1.0 }
  if @mistakes >= 16.0 { (@steps, @mistakes) = (@steps / 2.0, @mistakes / 2.0) }
}

pub fn Forecast.learn(edit self, draw: Draw, is_accepted: Bool) {
  edit cell = @grid[cell_of(draw)]
  outcome = if is_accepted { certain } else { 0 }
  cell.weight = min(cell.weight + 1, memory)
  cell.chance += (outcome - cell.chance) / cell.weight
}

fn cell_of(draw: Draw) -> Int { band(draw.shift.abs()) * cells + band(draw.luck) }

// The last band includes 1.
fn band(fraction: F64) -> Int { (fraction * F64(cells)).floor().to_int_clamped(0, cells - 1) }
