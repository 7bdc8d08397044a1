// The state that workers share: the chain, and the tree of guesses ahead of it. It knows nothing of
// threads, so a test can make its calls in any order.
import ./branch { Branch, Node, Route, Ticket, horizon }
import ./chain { Chain, Leg }
import ./evaluator { Evaluation }
import ./forecast { Forecast, certain }
import ./step { Step }

pub data Job { ticket: Ticket, step: Step, is_in_doubt: Bool }

pub type Task = evaluate(Job) | print(Leg) | stop

// If printing falls this many legs behind, the chain waits for it.
const max_legs_waiting = 4

// Counts of evaluations. Those that started and never finish are the ones that a cancel cut short.
pub data Work { started: Int = 0, finished: Int = 0 }

pub type Board {
  chain: Chain,
  work: Work = Work {},
  ahead: Branch = :open,  // begins with the chain's next step
  forecast: Forecast,
  end: Size,                  // how many steps the chain is to take. No guess reaches past that.
  is_in_doubt: Bool = false,  // whether the chain's next step needs exact misfits

  // If the worker on the chain's next step stalls, this stops the others from guessing forever.
  max_nodes: Size,

  leg: Size,  // how many steps are worth printing at once
  printed: Size = 0,
}

pub fn Board.new(take start: Chain, end: Size, max_nodes: Size, leg: Size) -> Board {
  require max_nodes >= 1, leg >= 1

  Board { chain: start, forecast: Forecast(), end, max_nodes, leg }
}

fn Board.steps_left(self) -> Size { @end - @chain.next.index }

pub fn Board.work_done(self) -> Work { @work }

// Tells a free worker what to do, or returns none if it has to wait.
pub fn Board.next_task(edit self, can_print: Bool) -> Task? {
  waiting = @chain.next.index - @printed
  is_finished = @steps_left() == 0
  if can_print and (waiting >= @leg or (is_finished and waiting > 0)) {
    @printed = @chain.next.index
    return :print(@chain.collect())
  }

  if is_finished { return :stop }
  if waiting >= max_legs_waiting * @leg { return none }
  :evaluate(try @assign())
}

// Gives a free worker the likeliest open branch, or none if there's nothing to do for now.
fn Board.assign(edit self) -> Job? {
  spec depth = min((old self).steps_left(), horizon)
  claim if result is some(job) {
    any route: Route {
      branch.is_likeliest(old @ahead, route, depth)
        and branch.ticket_at(@ahead, route) == job.ticket
    }
  }

  // A worker is only left idle if the tree is full, or has no open branch.
  claim if result is none and (old @ahead).node_count() < @max_nodes {
    every route: Route { branch.chance_at(old @ahead, route, certain, depth) is none }
  }

  // Guessing cancels nothing, and leaves the chain alone.
  claim every ticket: Ticket {
    if (old self).is_wanted(ticket) { @is_wanted(ticket) }
  }

  claim identical(@chain, old @chain)

  if @ahead.node_count() >= @max_nodes { return none }
  best = try @ahead.likeliest(certain, min(@steps_left(), horizon))
  step = @ahead.step_at(best.route) else @chain.next
  job = Job { ticket: @work.started, step, is_in_doubt: @is_in_doubt and @ahead is :open }
  acceptance = @forecast.chance_of_accepting(step.draw)
  @ahead.graft(best.route, Node { step, ticket: job.ticket, acceptance })
  @work.started += 1
  job
}

// False once a job's branch has been ruled out, when its worker should give it up.
pub fn Board.is_wanted(self, ticket: Ticket) -> Bool { @ahead.has(ticket) }

// Takes a job's result, and moves the chain through every step that's now ready.
pub fn Board.finish(edit self, ticket: Ticket, evaluated: Evaluation) {
  // A result from a discarded branch changes nothing but the count of evaluations.
  claim if not (old self).is_wanted(ticket) { identical(self, Board { ..old self, work: @work }) }

  @work.finished += 1
  if not @is_wanted(ticket) { return }

  @ahead.record(ticket, evaluated)
  while edit @ahead is :taken(root) and root.result is some(proposed) {
    // allow(slow-guard): comparing a few depths costs nothing beside the evaluation.
    verdict = @chain.follow(proposed)
    @is_in_doubt = verdict is none
    is_accepted = verdict else {
      @ahead = :open
      return
    }

    @forecast.learn(root.step.draw, is_accepted)
    edit survivor = if is_accepted { root.if_accepted } else { root.if_rejected }
    @ahead = replace(edit survivor, :ruled_out)
  }

  @ahead.prune(@chain.misfit)
}
