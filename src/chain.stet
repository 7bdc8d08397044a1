// The Metropolis chain itself. Every sample comes from `Chain.advance`.
import ./evaluator { Evaluation, Evaluator, Trial }
import ./fit { Misfit }
import ./step { Plan, Step }
import ./survey { Survey }

pub type Chain {
  pub readonly next: Step,
  pub readonly misfit: Misfit,
  pub readonly moves: List<Move> = [],  // those that haven't been collected
}

// An accepted step. A rejected one repeats the last sample, so it needs no record.
pub data Move { index: Size, boundary: Size, depth: F64, misfit: Misfit }

// The chain from the end of the last leg until it had taken `end` steps.
pub data Leg { end: Size, moves: List<Move> }

pub fn Chain.new(observed: Survey, plan: Plan) -> Chain {
  value = fit.evaluate(observed, observed.first_depths)
    else panic("a survey's first guess is a possible planet")
  Chain { next: Step.first(plan, observed.first_depths), misfit: Misfit { value } }
}

// Decides the next step, given the evaluation of its proposal, and returns whether it's accepted.
// Returns none if the misfits are too rough to tell.
inline fn Chain.advance(edit self, tried: Trial) -> Bool? {
  // This stops the program before a result for any other proposal could enter the chain.
  require tried.depth == @next.moved_depth()

  tested claim if result is none {
    identical(self, old self)
  } else {
    @next.index == old @next.index + 1
  }

  // A rejected proposal leaves no trace, and an impossible one is always rejected.
  tested claim if result == true {
    tried.misfit is some(misfit)
      and identical(@misfit, misfit)
      and @next.depths == (old @next).proposal()
      and @moves
        == old @moves + [
          Move {
            index: old @next.index,
            boundary: old @next.draw.boundary,
            depth: tried.depth,
            misfit,
          },
        ]
  } else {
    identical(@next.depths, old @next.depths)
      and identical(@misfit, old @misfit)
      and identical(@moves, old @moves)
  }

  is_accepted = try @next.accepts(@misfit, tried.misfit)
  if is_accepted and tried.misfit is some(misfit) {
    @misfit = misfit
    @moves.push(Move {
      index: @next.index,
      boundary: @next.draw.boundary,
      depth: tried.depth,
      misfit,
    })
  }

  @next.advance(is_accepted)
  is_accepted
}

// Does the same with a worker's result.
pub fn Chain.follow(edit self, evaluated: Evaluation) -> Bool? {
  require evaluated.depths == @next.depths

  if evaluated.exact_start is some(misfit) { @misfit = misfit }
  @advance(evaluated.trial)
}

pub fn Chain.collect(edit self) -> Leg { Leg { end: @next.index, moves: @moves.take() } }

// Takes steps one after another, on this thread.
pub fn Chain.walk(edit self, observed: Survey, edit evaluator: Evaluator, steps: Size) -> Leg {
  for _ in 0..steps {
    tried = evaluator.try_step(observed, @next, () => true) else panic("nothing cancels it")
    if @advance(tried) is none {
      _ = @follow(evaluator.settle_doubt(observed, @next))
        else panic("exact misfits leave no doubt")
    }
  }

  @collect()
}
