// Foresees which samples the output will need every ray traced for, so that the thread that
// evaluates one can do that. Otherwise it would all fall to the thread that prints. That still
// traces any that are missed, so a wrong choice here only costs time.
import ./fit { Misfit }
import ./lines
import ./options { Options }
import ./sketch { Sketch }
import ./step { Step }
import ./survey { Survey }

pub type Triage {
  options: Options,

  // The best that this thread has evaluated, which stands in for the chain's best sample.
  lowest: Misfit = Misfit { value: F64.infinity() },
}

// What to do about a proposal that's been sketched.
pub type Choice =
  | keep(Misfit)  // this misfit will do
  | trace         // every ray has to be traced

pub fn Triage.new(options: Options) -> Triage { Triage { options } }

// Whether it's too near the best to tell which is lower. Such a step is nearly always accepted.
pub inline fn Triage.is_near_best(self, next: Step, rough: Misfit) -> Bool {
  @is_contender(next) and rough.least() < @lowest.most() and @lowest.least() <= rough.most()
}

// With one layer there can be tens of thousands of proposals near the best, and a narrowed error
// rules out most.
pub fn Triage.choose_near_best(self, sketch: Sketch, next: Step, rough: Misfit) -> Choice {
  if @has_unclear_digit(next, rough) { return :trace }
  narrowed = sketch.narrowed(rough) else return :trace
  if @is_near_best(next, narrowed) { :trace } else { :keep(narrowed) }
}

// Any other proposal is only traced for its digits, which aren't printed unless it's accepted.
pub inline fn Triage.choose_for_digits(
  self,
  observed: Survey,
  edit sketch: Sketch,
  next: Step,
  rough: Misfit,
) -> Choice {
  if @has_unclear_digit(next, rough) and seems_accepted(observed, edit sketch, next, rough) {
    :trace
  } else {
    :keep(rough)
  }
}

pub inline fn Triage.note(edit self, next: Step, misfit: Misfit) {
  if @is_contender(next) and misfit.most() < @lowest.most() { @lowest = misfit }
}

// The first sample has no other to be compared with, and the warning needs its error whole.
inline fn Triage.is_contender(self, next: Step) -> Bool {
  @options.finds_best and next.index > @options.burn_in
}

// Whether a digit would be in doubt, if the step were accepted.
inline fn Triage.has_unclear_digit(self, next: Step, rough: Misfit) -> Bool {
  not @options.is_quiet and next.index >= @options.burn_in and lines.is_too_rough(rough)
}

// A worker isn't told the misfit that a step starts from, so this sketches it.
fn seems_accepted(observed: Survey, edit sketch: Sketch, next: Step, proposed: Misfit) -> Bool {
  current = sketch.misfit(observed.planet.shells(next.depths)) else return false
  next.accepts(current, proposed) != false
}
