// Foresees which samples the output will need every ray traced for, so that the thread that
// evaluates one can do that. Otherwise it would all fall to the thread that prints. That still
// traces any that are missed, so a wrong answer here only costs time.
import ./best { caution }
import ./fit { Misfit }
import ./lines

pub type Needs {
  burn_in: Size,
  is_printed: Bool,
  finds_best: Bool,

  // The best that this thread has evaluated, which stands in for the chain's best sample.
  lowest: Misfit = Misfit { value: F64.infinity() },
}

pub fn Needs.new(burn_in: Size = 0, is_printed: Bool = false, finds_best: Bool = false) -> Needs {
  Needs { burn_in, is_printed, finds_best }
}

// Whether a digit would be in doubt, if the step with this index were accepted.
pub inline fn Needs.has_unclear_digit(self, index: Size, rough: Misfit) -> Bool {
  @is_printed and index >= @burn_in and lines.is_too_rough(rough)
}

// Whether it's too near the best to tell which is lower. Such a step is nearly always accepted.
pub inline fn Needs.is_near_best(self, index: Size, rough: Misfit) -> Bool {
  @is_contender(index)
    and rough.least(caution) < @lowest.most(caution)
    and @lowest.least(caution) <= rough.most(caution)
}

pub inline fn Needs.note(edit self, index: Size, misfit: Misfit) {
  if @is_contender(index) and misfit.most(caution) < @lowest.most(caution) { @lowest = misfit }
}

// The first sample has no other to be compared with, and the warning needs its error whole.
inline fn Needs.is_contender(self, index: Size) -> Bool { @finds_best and index > @burn_in }
