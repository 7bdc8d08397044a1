// Foresees which samples the output will need every ray traced for, so that the thread that
// evaluates one can do that. Otherwise it would all fall to the thread that prints. That still
// traces any that are missed, so a wrong answer here only costs time.
import ./fit { Misfit }
import ./lines

pub type Needs { burn_in: Size, is_printed: Bool }

pub fn Needs.new(burn_in: Size = 0, is_printed: Bool = false) -> Needs {
  Needs { burn_in, is_printed }
}

// Whether a digit would be in doubt, if the step with this index were accepted.
pub inline fn Needs.has_unclear_digit(self, index: Size, rough: Misfit) -> Bool {
  @is_printed and index >= @burn_in and lines.is_too_rough(rough)
}
