// The Metropolis chain itself. Every sample comes from `Chain.advance`.
import ./evaluator { Evaluation, Evaluator, Exact, Trial }
import ./fit { Misfit }
import ./step { Plan, Step }
import ./survey { Survey }

pub type Chain {
  pub readonly next: Step,
  pub readonly misfit: Misfit,
  pub readonly moves: List<Move> = [],  // those that haven't been collected
}

// An accepted step. A rejected one repeats the last sample, so it needs no record.
pub data Move { index: Size, boundary: Size, depth: F64, misfit: Misfit }

// The chain from the end of the last leg until it had taken `end` steps.
pub data Leg { end: Size, moves: List<Move> }

pub fn Chain.new(observed: Survey, plan: Plan) -> Chain {
  value = fit.evaluate(observed, observed.first_depths)
    else panic("a survey's first guess is a possible planet")
  Chain { next: Step.first(plan, observed.first_depths), misfit: Misfit { value } }
}

// Decides the next step, given the evaluation of its proposal, and returns whether it's accepted.
// Returns none if the misfits are too rough to tell.
inline fn Chain.advance(edit self, tried: Trial) -> Bool? {
  // This stops the program before a result for any other proposal could enter the chain.
  require tried.depth == @next.moved_depth()

  claim if result is none { identical(self, old self) } else { @next.index == old @next.index + 1 }

  // A rejected proposal leaves no trace, and an impossible one is always rejected.
  claim if result == true {
    tried.misfit is some(misfit)
      and identical(@misfit, misfit)
      and identical(@next.depths, (old @next).proposal())
  } else {
    identical(@next.depths, old @next.depths) and identical(@misfit, old @misfit)
  }

  // Just the accepted steps are recorded.
  spec index = old @next.index
  spec boundary = old @next.draw.boundary
  claim if result == true {
    identical(@moves, old @moves + [Move { index, boundary, depth: tried.depth, misfit: @misfit }])
  } else {
    identical(@moves, old @moves)
  }

  is_accepted = try @next.accepts(@misfit, tried.misfit)
  if is_accepted and tried.misfit is some(misfit) {
    @misfit = misfit
    @moves.push(Move {
      index: @next.index,
      boundary: @next.draw.boundary,
      depth: tried.depth,
      misfit,
    })
  }

  @next.advance(is_accepted)
  is_accepted
}

// Decides a step that was in doubt.
fn Chain.settle(edit self, exact: Exact) -> Bool {
  require exact.depths == @next.depths

  @misfit = exact.start
  @advance(exact.trial) else panic("exact misfits leave no doubt")
}

// Takes the steps of a worker's run, until one goes against its guess or is in doubt, and returns
// the verdict on the last that it tried. To go on from a doubt, call it again with `exact`.
pub fn Chain.follow(edit self, evaluated: Evaluation, exact: Exact?) -> Bool? {
  require exact is not none
    or (evaluated.run.first.index == @next.index and evaluated.run.first.depths == @next.depths)

  var i = @next.index - evaluated.run.first.index
  var verdict: Bool? = if exact is some(misfits) {
    // allow(slow-guard): comparing a few depths costs nothing beside tracing the rays.
    @settle(misfits)
  } else {
    @advance(evaluated.trials[i])
  }

  while verdict == evaluated.run.guess(i) and i + 1 < evaluated.trials.size {
    i += 1
    verdict = @advance(evaluated.trials[i])
  }

  verdict
}

// Hands over the moves before step `end`. The list keeps its memory for the next ones.
pub fn Chain.collect(edit self, end: Size) -> Leg {
  require end <= @next.index

  count = @moves.partition_point(move => move.index < end)
  leg = Leg { end, moves: copy @moves[..count] }
  @moves.remove_range(0, count)
  leg
}

// Takes steps one after another, on this thread.
pub fn Chain.walk(edit self, observed: Survey, edit evaluator: Evaluator, steps: Size) -> Leg {
  for _ in 0..steps {
    tried = evaluator.try_step(observed, @next, () => true) else panic("nothing cancels it")
    if @advance(tried) is none {
      // allow(slow-guard): comparing a few depths costs nothing beside tracing the rays.
      _ = @settle(evaluator.settle_doubt(observed, @next))
    }
  }

  @collect(@next.index)
}
