// The state that workers share: the chain, and the tree of guesses ahead of it. It knows nothing of
// threads, so a test can make its calls in any order.
import ./branch { Branch, Node, Route, Ticket, horizon }
import ./chain { Chain }
import ./evaluator { Evaluation, Exact }
import ./forecast { Forecast, Guess, certain }
import ./history { Leg }
import ./landscape { Landscape }
import ./step { Run, Step }

pub data Job { ticket: Ticket, run: Run }

pub type Task =
  | evaluate(Job)
  | chart(List<F64>)  // make a landscape around these depths
  | settle(Step)      // work out this step's misfits exactly
  | print(Leg)
  | stop

// If printing falls this many legs behind, the chain waits for it.
const max_legs_waiting = 4

// Counts of evaluations. Those that started and never finish are the ones that a cancel cut short.
pub data Work { started: Int = 0, finished: Int = 0 }

// Whether the chain is held up at a step whose misfits are too rough to decide it.
type Doubt = settled | waiting | handed_out

pub type Board {
  chain: Chain,
  work: Work = Work {},
  ahead: Branch = :open,  // begins with the chain's next step
  forecast: Forecast,
  end: Size,  // how many steps the chain is to take. No guess reaches past that.
  doubt: Doubt = :settled,

  // If the worker on the chain's next step stalls, this stops the others from guessing forever.
  max_nodes: Size,

  leg: Size,  // how many steps are worth printing at once
  wasted_when_charted: Int = 0,
}

pub fn Board.new(take start: Chain, end: Size, max_nodes: Size, leg: Size) -> Board {
  require max_nodes >= 1, leg >= 1

  Board { chain: start, forecast: Forecast(), end, max_nodes, leg }
}

fn Board.steps_left(self) -> Size { @end - @chain.next.index }

pub fn Board.work_done(self) -> Work { @work }

// Tells a free worker what to do, or returns none if it has to wait.
pub fn Board.next_task(edit self, can_print: Bool) -> Task? {
  waiting = @chain.next.index - @chain.collected
  is_finished = @steps_left() == 0
  if can_print and (waiting >= @leg or (is_finished and waiting > 0)) {
    return :print(@chain.collect(@chain.collected + min(waiting, @leg)))
  }

  if is_finished { return :stop }
  if @doubt is :waiting {
    @doubt = :handed_out
    return :settle(@chain.next)
  }

  if waiting >= max_legs_waiting * @leg { return none }

  // A new landscape is made whenever wrong guesses have wasted several times what it costs.
  wasted = @work.started - @chain.next.index
  if wasted - @wasted_when_charted >= 8 * (@chain.next.depths.size.pow(2) / 2 + 60) {
    @wasted_when_charted = wasted
    return :chart(@chain.next.depths)
  }

  :evaluate(try @assign())
}

pub fn Board.set_landscape(edit self, take landscape: Landscape?) {
  @forecast.set_landscape(landscape)
}

// Gives a free worker the likeliest open branch, or none if there's nothing to do for now.
fn Board.assign(edit self) -> Job? {
  spec depth = min((old self).steps_left(), horizon)
  claim if result is some(job) {
    any route: Route {
      branch.is_likeliest(old @ahead, route, depth)
        and branch.ticket_at(@ahead, route) == job.ticket
    }
  }

  // A worker is only left idle if the tree is full, or has no open branch.
  claim if result is none and (old @ahead).node_count() < @max_nodes {
    every route: Route { branch.chance_at(old @ahead, route, certain, depth) is none }
  }

  // Guessing cancels nothing, and leaves the chain alone.
  claim every ticket: Ticket {
    if (old self).is_wanted(ticket) { @is_wanted(ticket) }
  }

  claim identical(@chain, old @chain)

  if @ahead.node_count() >= @max_nodes { return none }
  best = try @ahead.likeliest(certain, min(@steps_left(), horizon))
  first = @ahead.step_at(best.route) else @chain.next
  Guess { run, last, acceptance } = @forecast.guess(first, @end - first.index)
  after: Branch = if last.index + 1 == @end { :ruled_out } else { :open }
  ticket = @work.started
  @ahead.graft(best.route, Node {
    step: last,
    has_moved: run.moves_before(run.steps - 1),
    ticket,
    acceptance,
    if_accepted: after,
    if_rejected: after,
  })

  @work.started += run.steps
  Job { ticket, run }
}

// False once a job's branch has been ruled out, when its worker should give it up.
pub fn Board.is_wanted(self, ticket: Ticket) -> Bool { @ahead.has(ticket) }

// Takes a job's result, and moves the chain through every step that's now ready.
pub fn Board.finish(edit self, ticket: Ticket, evaluated: Evaluation) {
  // A result from a discarded branch changes nothing but the count of evaluations.
  claim if not (old self).is_wanted(ticket) { identical(self, Board { ..old self, work: @work }) }

  @work.finished += evaluated.trials.size
  if not @is_wanted(ticket) { return }
  if evaluated.is_canceled { panic("a job that was canceled is never wanted again") }

  @ahead.record(ticket, evaluated)
  if @doubt is :settled { @catch_up(none) }
  @prune()
}

// Takes the answer to a `settle` task.
pub fn Board.settle(edit self, exact: Exact) {
  @doubt = :settled
  @catch_up(exact)
  @prune()
}

// A chain that's in doubt may be partway through the first node, and so not at its start.
fn Board.prune(edit self) {
  @ahead.prune(if @doubt is :settled { @chain.misfit } else { none })
}

fn Board.catch_up(edit self, take exact: Exact?) {
  while edit @ahead is :taken(root) and root.result is some(evaluated) {
    // allow(slow-guard): comparing a few depths costs nothing beside the evaluation.
    is_accepted = @chain.follow(evaluated, exact.take()) else {
      @doubt = :waiting
      return
    }

    steps = @chain.next.index - evaluated.run.first.index
    @forecast.score(steps, is_accepted != evaluated.run.guess(steps - 1), evaluated.effort)

    // The node's branches only lead on from its last step.
    if @chain.next.index != root.step.index + 1 {
      @ahead = :open
      return
    }

    @forecast.learn(root.step.draw, is_accepted)
    edit survivor = if is_accepted { root.if_accepted } else { root.if_rejected }
    @ahead = replace(edit survivor, :ruled_out)
  }
}
