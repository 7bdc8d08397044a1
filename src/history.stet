// How a list of moves stands for the chain's samples.
import ./fit { Misfit }
import ./plain
import ./step { Plan }
import ./survey { Survey }

// An accepted step. A rejected one repeats the last sample, so it needs no record.
pub data Move { index: Size, boundary: Size, depth: F64, misfit: Misfit }

// The chain from when it had taken `begin` steps until it had taken `end`.
pub data Leg {
  begin: Size,
  end: Size,
  moves: List<Move>,
  samples: ProofOnly<List<Sample>> = proof_only([]),  // all of the chain's so far
}

// Where the chain stands after a step. In a list of these, item n comes after n steps, so item 0 is
// the first guess.
pub spec data Sample { is_accepted: Bool, depths: List<F64>, misfit: Misfit }

// Whether this is the plain chain's sample after so many steps.
pub spec fn Sample.is_plain(self, observed: Survey, plan: Plan, steps: Int) -> Bool {
  state = plain.state_at(observed, plan, steps)
  identical(@depths, state.depths)
    and state.starts_near(observed, @misfit)
    and @is_accepted
      == (steps > 0 and plain.state_at(observed, plan, steps - 1).is_accepted(observed))
}

pub spec fn Sample.repeated(self) -> Sample { Sample { ..self, is_accepted: false } }

pub spec fn Move.leads(self, from: Sample, to: Sample) -> Bool {
  @boundary < from.depths.size and identical(to, Sample {
    is_accepted: true,
    depths: from.depths.with_item_at(@boundary, @depth),
    misfit: @misfit,
  })
}

// Whether these are the moves of the steps from `begin` up to `end`: all of them, once and in
// order.
pub spec fn tells(moves: [Move], samples: [Sample], begin: Int, end: Int) -> Bool {
  0 <= begin <= end < samples.size
    and (every later in 0..moves.size {
      every earlier in 0..later { moves[earlier].index < moves[later].index }
    })
    and (every move in moves {
      begin <= move.index < end and move.leads(samples[move.index], samples[move.index + 1])
    })
    and every index in begin..end {
      identical(samples[index + 1], samples[index].repeated())
        or any move in moves { move.index == index }
    }
}

pub spec fn Leg.is_told(self) -> Bool { tells(@moves, @samples, @begin, @end) }

// Whether the steps from `begin` up to `end` are all rejected, except the first if `is_new`.
pub spec fn stays(samples: [Sample], begin: Int, end: Int, is_new: Bool) -> Bool {
  first = begin + Int(is_new)
  0 <= begin <= first <= end < samples.size
    and (not is_new or samples[first].is_accepted)
    and every steps in first + 1..end + 1 { identical(samples[steps], samples[first].repeated()) }
}

// The chain stays where it is between one move and the next, and after the last.
pub proof fn Leg.stays_before_move(self, next: Int) {
  require @is_told(), 0 <= next <= @moves.size

  spec begin = if next == 0 { @begin } else { @moves[next - 1].index }
  spec end = if next == @moves.size { @end } else { @moves[next].index }
  claim stays(@samples, begin, end, next > 0)
}

// Whether a list of samples has only been added to.
pub spec fn extends(later: [Sample], earlier: [Sample]) -> Bool {
  earlier.size <= later.size and identical(later[..earlier.size], earlier)
}
