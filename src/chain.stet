// The Metropolis chain itself. Every sample comes from `Chain.advance`.
import ./evaluator { Evaluation, Evaluator, TracedStep, Trial }
import ./fit { Misfit }
import ./history { Leg, Move, Sample }
import ./plain
import ./step { Plan, Step }
import ./survey { Survey }

pub type Chain {
  pub readonly next: Step,
  pub readonly misfit: Misfit,
  pub readonly collected: Size = 0,     // how many steps have been handed over in legs
  pub readonly moves: List<Move> = [],  // those of the steps since then
  pub readonly samples: ProofOnly<List<Sample>>,
  pub readonly observed: ProofOnly<Survey>,
  pub readonly plan: ProofOnly<Plan>,
}
  claim every method { identical(@observed, old @observed) and @plan == old @plan }

  // The last sample is where it stands, and the moves stand for those that haven't been collected.
  claim @samples.size == @next.index + 1 and identical(@samples[@next.index].depths, @next.depths)
  claim history.tells(@moves, @samples, @collected, @next.index)
  claim every method { history.extends(@samples, old @samples) }

// Whether it stands where the plain chain does after as many steps, and has had the same samples.
pub spec fn Chain.is_plain(self) -> Bool {
  identical(@next.state(), plain.state_at(@observed, @plan, @next.index))
    and @next.state().starts_near(@observed, @misfit)
    and every steps, sample in @samples { sample.is_plain(@observed, @plan, steps) }
}

// Whether a trial is a sound one of the next step.
pub spec fn Chain.can_use(self, tried: Trial) -> Bool {
  identical(tried.state, @next.state()) and tried.is_sound(@observed)
}

// The same for the answer to a doubt.
pub spec fn Chain.can_settle(self, traced: TracedStep) -> Bool {
  @can_use(traced.trial) and traced.is_sound(@observed)
}

// Whether the next step is one that a result has a trial for, and its guesses so far were right.
pub spec fn Chain.is_within(self, evaluated: Evaluation) -> Bool {
  i = @next.index - evaluated.run.first.index
  0 <= i < evaluated.trials.size
    and identical(@next.state(), evaluated.run.state_at(i))
    and every earlier in 0..i { evaluated.run.is_right(@observed, earlier) }
}

pub fn Chain.new(observed: Survey, plan: Plan) -> Chain {
  claim identical(result.observed, observed) and result.plan == plan and result.next.index == 0
  claim if result.misfit.value.is_finite() { result.is_plain() }

  value = fit.trace_sample(observed, observed.first_depths)
  Chain {
    next: Step.first(plan, observed.first_depths),
    misfit: Misfit { value },
    samples: proof_only(
      [Sample { is_accepted: false, depths: observed.first_depths, misfit: Misfit { value } }]
    ),
    observed: proof_only(observed),
    plan: proof_only(plan),
  }
}

// Decides the next step, given the evaluation of its proposal, and returns whether it's accepted.
// Returns none if the misfits are too rough to tell.
inline fn Chain.advance(edit self, tried: Trial) -> Bool? {
  // This stops the program before a result for any other proposal could enter the chain.
  require tried.depth == @next.moved_depth()

  claim if result is none { identical(self, old self) } else { @next.index == old @next.index + 1 }

  // The verdict is the Metropolis rule's, for any traced misfits within the errors of these.
  claim every current: F64 {
    every proposed: F64? {
      if result is some(is_accepted)
          and plain.is_near(old @misfit, current)
          and plain.stands_for(tried.misfit, proposed) {
        is_accepted == plain.accepts(old @next.draw.allowance, current, proposed)
      }
    }
  }

  claim if result is some(is_accepted) {
    identical(@next.state(), (old @next).state().after(is_accepted))
  }

  claim if (old self).is_plain() and (old self).can_use(tried) {
    @is_plain() and result != (not (old @next).state().is_accepted(@observed))
  }

  // A rejected proposal leaves no trace, and an impossible one is always rejected.
  claim if result == true {
    tried.misfit is some(misfit)
      and identical(@misfit, misfit)
      and identical(@next.depths, (old @next).proposal())
  } else {
    identical(@next.depths, old @next.depths) and identical(@misfit, old @misfit)
  }

  // The step's sample has its verdict, and is where the chain then stands.
  claim if result is some(is_accepted) {
    sample = @samples[@next.index]
    sample.is_accepted == is_accepted and (not is_accepted or identical(sample.misfit, @misfit))
  }

  claim @collected == old @collected

  is_accepted = try @next.accepts(@misfit, tried.misfit)
  if is_accepted and tried.misfit is some(misfit) {
    @misfit = misfit
    @moves.push(Move {
      index: @next.index,
      boundary: @next.draw.boundary,
      depth: @next.moved_depth(),
      misfit,
    })
  }

  spec before = @samples[@next.index]
  @next.advance(is_accepted)
  spec sample = Sample {
    is_accepted,
    depths: @next.depths,
    misfit: if is_accepted { @misfit } else { before.misfit },
  }

  @samples = proof_only(@samples + [sample])
  is_accepted
}

// Decides a step that was in doubt.
fn Chain.settle(edit self, traced: TracedStep) -> Bool {
  require traced.depths == @next.depths

  claim identical(@next.state(), (old @next).state().after(result)) and @collected == old @collected
  claim if (old self).is_plain() and (old self).can_settle(traced) {
    @is_plain() and result == (old @next).state().is_accepted(@observed)
  }

  @misfit = traced.start
  @advance(traced.trial) else panic("traced misfits leave no doubt")
}

// Takes the steps of a worker's run, until one goes against its guess or is in doubt, and returns
// the verdict on the last that it tried. To go on from a doubt, call it again with `traced`.
pub fn Chain.follow(edit self, evaluated: Evaluation, traced: TracedStep?) -> Bool? {
  require traced is not none
    or (evaluated.run.first.index == @next.index and evaluated.run.first.depths == @next.depths)

  spec is_sound = (old self).is_plain()
    and (old self).is_within(evaluated)
    and evaluated.is_sound(old @observed)
    and (traced is not some(misfits) or (old self).can_settle(misfits))
  claim if is_sound { @is_plain() and @has_followed(evaluated, result) }
  claim @next.index >= old @next.index + Int(result is not none or traced is not none)
  claim @collected == old @collected

  var i = @next.index - evaluated.run.first.index
  var verdict: Bool? = if traced is some(misfits) {
    // allow(slow-guard): comparing a few depths costs nothing beside tracing the rays.
    @settle(misfits)
  } else {
    @advance(evaluated.trials[i])
  }

  while verdict == evaluated.run.guess(i) and i + 1 < evaluated.trials.size {
    invariant if is_sound { @is_plain() and @has_tried(evaluated, i, verdict) }

    i += 1
    prove if is_sound { identical(@next.state(), evaluated.run.state_at(i)) }
    verdict = @advance(evaluated.trials[i])
  }

  verdict
}

// Whether the chain has just given the plain verdict on step i of a run, or is in doubt about it.
spec fn Chain.has_tried(self, evaluated: Evaluation, i: Int, verdict: Bool?) -> Bool {
  state = evaluated.run.state_at(i)
  0 <= i < evaluated.trials.size
    and (every earlier in 0..i { evaluated.run.is_right(@observed, earlier) })
    and if verdict is some(is_accepted) {
      is_accepted == state.is_accepted(@observed)
        and identical(@next.state(), state.after(is_accepted))
    } else {
      identical(@next.state(), state)
    }
}

// Whether it has gone as far as a result can take it: to a doubt, a wrong guess or the last trial.
pub spec fn Chain.has_followed(self, evaluated: Evaluation, verdict: Bool?) -> Bool {
  i = @next.index - evaluated.run.first.index - Int(verdict is not none)
  @has_tried(evaluated, i, verdict)
    and (verdict is none
      or i == evaluated.trials.size - 1
      or not evaluated.run.is_right(@observed, i))
}

// Hands over the moves before step `end`. The list keeps its memory for the next ones.
pub fn Chain.collect(edit self, end: Size) -> Leg {
  require @collected <= end <= @next.index

  // Each leg begins where the last one ended, and has just the moves of its steps.
  claim result.begin == old @collected and result.end == end and @collected == end
  claim result.is_told() and identical(result.samples, @samples)
  claim identical(self, Chain { ..old self, collected: end, moves: @moves })

  count = @moves.partition_point(move => move.index < end)
  leg = Leg { begin: @collected, end, moves: copy @moves[..count], samples: @samples }
  @moves.remove_range(0, count)
  @collected = end
  leg
}

// Takes steps one after another, on this thread.
pub fn Chain.walk(edit self, observed: Survey, edit evaluator: Evaluator, steps: Size) -> Leg {
  claim @next.index == old @next.index + steps and @collected == @next.index
  claim result.begin == old @collected and result.end == @collected
  claim result.is_told() and identical(result.samples, @samples)
  claim if (old self).is_plain() and are_trials_sound(old @observed) { @is_plain() }

  for done in 0..steps {
    invariant @next.index == old @next.index + done
    invariant if (old self).is_plain() and are_trials_sound(old @observed) { @is_plain() }

    tried = evaluator.try_step(observed, @next, () => true) else panic("nothing cancels it")
    if @advance(tried) is none {
      // allow(slow-guard): comparing a few depths costs nothing beside tracing the rays.
      _ = @settle(evaluator.settle_doubt(observed, @next))
    }
  }

  @collect(@next.index)
}

// Whether every misfit that an evaluator has given so far was sound.
spec fn are_trials_sound(observed: Survey) -> Bool {
  (every Evaluator.try_step returned found { found is not some(tried) or tried.is_sound(observed) })
    and every Evaluator.settle_doubt returned traced { traced.is_sound(observed) }
}
