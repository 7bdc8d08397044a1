// The Metropolis chain itself. Every sample comes from `Chain.advance`.
import ./fit { Fit }
import ./step { Plan, Step }
import ./survey { Survey }

pub type Chain { pub readonly next: Step, pub readonly misfit: F64 }

// Where the chain stands after a step.
pub data Sample { index: Size, is_accepted: Bool, misfit: F64, depths: List<F64> }

pub fn Chain.new(observed: Survey, plan: Plan) -> Chain {
  first = fit.evaluate(observed, observed.first_depths)
  misfit = first.misfit else panic("a survey's first guess is a possible planet")
  Chain { next: Step.first(plan, first.depths), misfit }
}

// Decides the next step, given the evaluation of its proposal.
pub fn Chain.advance(edit self, proposed: Fit) -> Sample {
  // This stops the program before a result for any other proposal could enter the chain.
  require proposed.depths == @next.proposal()

  claim result.index == old @next.index and @next.index == result.index + 1

  // A rejected proposal leaves no trace, and an impossible one is always rejected.
  claim if result.is_accepted {
    result.depths == proposed.depths
      and proposed.misfit is some(misfit)
      and identical(result.misfit, misfit)
  } else {
    identical(result.depths, old @next.depths) and identical(result.misfit, old @misfit)
  }

  claim identical(@next.depths, result.depths) and identical(@misfit, result.misfit)

  index = @next.index
  is_accepted = @next.accepts(@misfit, proposed.misfit)
  if is_accepted and proposed.misfit is some(misfit) { @misfit = misfit }
  @next = @next.after(is_accepted)
  Sample { index, is_accepted, misfit: @misfit, depths: @next.depths }
}

// Takes steps one after another, on this thread.
pub fn Chain.walk(edit self, observed: Survey, steps: Size) -> List<Sample> {
  var samples = List<Sample>()
  for _ in 0..steps {
    // allow(slow-guard): comparing a few depths costs nothing beside the evaluation.
    samples.push(@advance(fit.evaluate(observed, @next.proposal())))
  }

  samples
}
