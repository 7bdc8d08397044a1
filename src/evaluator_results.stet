// The results that the chain and the tree work with. This is a part of the evaluator's module, and
// not one of its own, so that only an evaluation can make them.
part of evaluator

// The evaluation of a step's proposal.
pub type Trial {
  pub readonly depth: F64,               // where the step puts its boundary
  pub readonly allowance: F64,           // from the step's draw
  pub readonly misfit: Misfit?,          // none if no planet has such layers
  pub readonly state: ProofOnly<State>,  // the step that it's for
}
  claim identical(@allowance, @state.draw().allowance)

// Whether the misfit is as near to the traced one as decisions suppose. This is what proofs take
// on trust from sketches, and it's only tested.
pub spec fn Trial.is_sound(self, observed: Survey) -> Bool {
  plain.stands_for(@misfit, plain.traced(observed, @state.proposal()))
}

pub inline fn Trial.verdict(self, current: Misfit) -> Bool? {
  // A verdict from sound misfits is the plain chain's.
  claim every observed: Survey {
    if result is some(is_accepted)
        and @is_sound(observed)
        and @state.starts_near(observed, current) {
      is_accepted == @state.is_accepted(observed)
    }
  }

  step.clearly_accepts(@allowance, current, @misfit)
}

// A worker's result.
pub type Evaluation {
  pub readonly run: Run,

  // These stop at a step that's seen to go against its guess, or at a cancel.
  pub readonly trials: List<Trial>,
  pub readonly is_canceled: Bool,

  pub readonly effort: F64,     // for each trial, in the unit of a sketcher's costs
  before_last: Misfit? = none,  // the last step's starting misfit, if the run moves before that
}
  claim @trials.size <= @run.steps and (@is_canceled or @trials.size > 0)
  claim every i, tried in @trials { identical(tried.state, @run.state_at(i)) }

// The step of the last trial.
pub spec fn Evaluation.last_state(self) -> State { @run.state_at(@trials.size - 1) }

// Whether its misfits are sound, and it only stops early for a cancel or a wrong guess.
pub spec fn Evaluation.is_sound(self, observed: Survey) -> Bool {
  (every tried in @trials { tried.is_sound(observed) })
    and @last_state().starts_near(observed, @before_last)
    and (@is_canceled
      or @trials.size == @run.steps
      or not @run.is_right(observed, @trials.size - 1))
}

// The misfit that the last trial starts from, given the run's own if that's known.
pub spec fn Evaluation.last_start(self, start: Misfit?) -> Misfit? {
  if any i in 0..@trials.size - 1 { @run.expects(i) } { @before_last } else { start }
}

// Whether the run's starting misfit shows none of the first `count` guesses to be wrong. It says
// nothing of those that follow a move.
pub spec fn Evaluation.has_no_wrong_guess(self, start: Misfit, count: Int) -> Bool {
  every i in 0..min(count, @trials.size) {
    (any earlier in 0..i { @run.expects(earlier) })
      or @trials[i].verdict(start) != (not @run.expects(i))
  }
}

// Drops the trials after any that's seen to go against its guess, given the misfit that the run
// starts from. They stay dropped if a later call knows less. Returns the misfit that the last trial
// starts from, if that's known.
pub fn Evaluation.cut_at_wrong_guess(edit self, start: Misfit?) -> Misfit? {
  require not @is_canceled

  claim identical(@run, old @run) and not @is_canceled and @trials.size <= old @trials.size
  claim if start is some(misfit) {
    @has_no_wrong_guess(misfit, @trials.size - 1)
  } else {
    identical(self, old self)
  }

  claim identical(result, @last_start(start))
  claim every observed: Survey {
    if (old self).is_sound(observed) and @run.first.state().starts_near(observed, start) {
      @is_sound(observed) and @last_state().starts_near(observed, result)
    }
  }

  // The worker has already tested the steps that follow a move.
  if start is some(misfit) {
    for i in 0..@trials.size - 1 {
      invariant identical(self, old self) and @has_no_wrong_guess(misfit, i)
      invariant identical(@run.state_at(i).depths, @run.first.depths)

      if @trials[i].verdict(misfit) == (not @run.guess(i)) {
        @trials.truncate(i + 1)
        @before_last = none
        break
      }

      if @run.guess(i) { break }
    }
  }

  if @run.moves_before(@trials.size - 1) { @before_last } else { start }
}

// The two traced misfits that decide a step, and the layers that it starts from.
pub type TracedStep {
  pub readonly depths: List<F64>,
  pub readonly start: Misfit,
  pub readonly trial: Trial,
}

pub spec fn TracedStep.is_sound(self, observed: Survey) -> Bool {
  @trial.is_sound(observed) and @trial.state.starts_near(observed, @start)
}
