// Keeps sketches that follow the layers that it's asked about, and makes new ones as a budget
// allows. All costs are in units of about 30 ns, and their formulas are fitted to timings.
import ./fit { Misfit, batch_size }
import ./layout
import ./planet { Shell }
import ./sketch { Sketch }
import ./survey { Survey }

// Trying a sketch takes time too, so they're dropped once so many layers in a row have suited none.
const max_misses = 64

// The savings never exceed the cost of this many sketches, which is also what they start at.
const max_sketches_saved = 16

// A layout tries about this many fans, but hundreds if layers have nearly the same speed.
const usual_fans_tried = 16

// A sketch, and its misfit for the layers that it was last found to suit.
pub type Sketched { pub sketch: Sketch, pub readonly misfit: Misfit }

pub type Sketcher {
  latest: Sketched? = none,

  // The sketch before that. One wild proposal then can't lose the sketch that suits the chain.
  spare: Sketched? = none,
  misses: Int = 0,
  budget: Budget,
}

pub fn Sketcher.new(observed: Survey) -> Sketcher { Sketcher { budget: Budget(observed) } }

// Returns a sketch that suits these shells, or none if it has none and can't make one.
pub inline fn Sketcher.sketch_for(edit self, observed: Survey, shells: [Shell]) -> edit Sketched? {
  if edit @latest is some(latest) and latest.move_to(shells) {
    @count_hit()
  } else if not @replace_latest(observed, shells) {
    return none
  }

  @latest
}

// Turns to the spare sketch, or else to a new one. Returns whether either suits these shells.
fn Sketcher.replace_latest(edit self, observed: Survey, shells: [Shell]) -> Bool {
  if edit @spare is some(spare) and spare.move_to(shells) {
    swap(edit @latest, edit @spare)
    @misses = 0
    return true
  }

  @count_miss()
  if not @budget.can_pay() { return false }
  attempt = layout.attempt(shells, observed.arrivals)
  @budget.pay(cost_of_sketching(observed, attempt.fans_tried))
  laid_out = attempt.layout else return false
  var sketch = Sketch.of(laid_out, shells, observed.arrivals)
  misfit = sketch.misfit(shells) else return false
  @spare = replace(edit @latest, Sketched { sketch, misfit })
  @count_hit()
  true
}

// Returns false if the shells are too far from those that the sketch was made for.
inline fn Sketched.move_to(edit self, shells: [Shell]) -> Bool {
  @misfit = @sketch.misfit(shells) else return false
  true
}

inline fn Sketcher.count_hit(edit self) {
  @misses = 0

  // The costs are rough, so only part of the tracing that a sketch has spared counts as saved.
  @budget.save(@budget.tracing_cost * 3 / 4)
}

fn Sketcher.count_miss(edit self) {
  @misses += 1
  if @misses == max_misses { (@latest, @spare) = (none, none) }

  // This lets a sketch be tried now and then, even if none has helped.
  @budget.save(@budget.tracing_cost.ceil_div(32))
}

// A new sketch is paid for from the time that earlier ones saved, so sketches can't slow down a
// chain that outruns them.
type Budget {
  savings: Int,
  tracing_cost: Int,
  sketching_cost: Int,  // of the last one
}

fn Budget.new(observed: Survey) -> Budget {
  sketching_cost = cost_of_sketching(observed, usual_fans_tried)
  Budget {
    savings: max_sketches_saved * sketching_cost,
    tracing_cost: cost_of_tracing(observed),
    sketching_cost,
  }
}

fn Budget.save(edit self, time: Int) {
  @savings = min(@savings + time, max_sketches_saved * @sketching_cost)
}

fn Budget.can_pay(self) -> Bool { @savings >= @sketching_cost }

fn Budget.pay(edit self, sketching_cost: Int) {
  @sketching_cost = sketching_cost
  @savings -= sketching_cost
}

// The cost of tracing every ray once.
pub fn cost_of_tracing(observed: Survey) -> Int {
  (arrivals, shells) = (observed.arrivals.size, observed.planet.speeds.size)

  // It takes several batches to fill the lanes. Deeper rays cross more shells, but among many thin
  // ones, each reaches fewer stations.
  rays = (arrivals / 4 + min(arrivals, batch_size) + 4) * shells
  rays * (min(shells, 16) + 12) / 16
}

// The cost of making one sketch, or of failing to.
fn cost_of_sketching(observed: Survey, fans_tried: Int) -> Int {
  // Trying a fan aims its rays and fits a curve to them. Part of that is the same on any planet,
  // and the rest grows with the shells that the rays cross.
  (cost_to_fit, cost_per_shell) = (45, 9)
  fan_cost = cost_to_fit + cost_per_shell * observed.planet.speeds.size

  // Finding the zones and setting up the curves takes about as long as a few more fans. Then every
  // arrival is added up, several at a time.
  (fans_for_setup, arrivals_per_unit) = (5, 3)
  (fans_tried + fans_for_setup) * fan_cost + observed.arrivals.size / arrivals_per_unit
}
