// The state that workers share: the chain, and the tree of guesses ahead of it. It knows nothing of
// threads, so a test can make its calls in any order.
part board_rules

import ./branch { Branch, Node, Route, Setting, Ticket, horizon }
import ./chain { Chain }
import ./evaluator { Evaluation, TracedStep }
import ./forecast { Forecast, Guess, certain }
import ./history { Leg }
import ./landscape { Landscape }
import ./plain { State }
import ./step { Run, Step }

pub data Job { ticket: Ticket, run: Run }

pub type Task =
  | evaluate(Job)
  | chart(List<F64>)  // make a landscape around these depths
  | settle(Step)      // trace this step's two misfits
  | print(Leg)
  | stop

// If printing falls this many legs behind, the chain waits for it.
const max_legs_waiting = 4

// Counts of evaluations. Those that started and never finish are the ones that a cancel cut short.
pub data Work { started: Int = 0, finished: Int = 0 }

// Whether the chain is held up at a step whose misfits are too rough to decide it.
type Doubt = settled | waiting | handed_out

pub type Board {
  chain: Chain,
  work: Work = Work {},
  ahead: Branch = :open,  // begins with the chain's next step
  forecast: Forecast,
  end: Size,  // how many steps the chain is to take. No guess reaches past that.
  doubt: Doubt = :settled,

  // If the worker on the chain's next step stalls, this stops the others from guessing forever.
  max_nodes: Size,

  leg: Size,  // how many steps are worth printing at once
  wasted_when_charted: Int = 0,

  // The run that was handed out with each ticket.
  runs: ProofOnly<SpecMap<Ticket, Run>> = proof_only(SpecMap<Ticket, Run>()),
} where max_nodes >= 1, leg >= 1
  // A new board is sound, and stays so after any calls in any order, if each result that it uses is
  // sound and is for the task that was handed out. `finish` and `settle` have their own claims.
  claim every pub method except [finish, settle] {
    if (old self).is_sound() { @is_sound() and @keeps_needed(old self) }
  }

  // While a step is in doubt, the chain stays there, and only `next_task` hands the doubt out.
  claim every pub method except [settle] {
    if old @doubt is not :settled {
      identical(@chain.next, old @chain.next) and @doubt is not :settled
    }
  }

  claim every pub method except [settle, next_task] {
    (@doubt is :handed_out) == (old @doubt is :handed_out)
  }

  claim every method except [next_task] { @chain.collected == old @chain.collected }

  // Its problem stays the same, and no sample is ever changed.
  claim every method {
    identical(@chain.observed, old @chain.observed)
      and @chain.plan == old @chain.plan
      and (@end, @max_nodes, @leg) == (old @end, old @max_nodes, old @leg)
      and history.extends(@chain.samples, old @chain.samples)
  }

  // A ticket always names the same run.
  claim every method {
    every ticket: Ticket {
      if ticket < old @work.started { identical(@runs.get(ticket), (old @runs).get(ticket)) }
    }
  }

  // No two jobs share a ticket, and one that's been canceled or used never comes back.
  claim every ticket: Ticket { @ahead.count(ticket) <= Int(ticket < @work.started) }
  claim every method {
    @work.started >= old @work.started and every ticket: Ticket {
      if ticket < old @work.started { @ahead.count(ticket) <= (old @ahead).count(ticket) }
    }
  }

  // Nor is a job that has reported ever waited for again.
  claim every method {
    every ticket: Ticket {
      if ticket < old @work.started and @ahead.awaits(ticket) { (old @ahead).awaits(ticket) }
    }
  }

pub fn Board.new(take start: Chain, end: Size, max_nodes: Size, leg: Size) -> Board {
  require start.next.index < end

  claim result.is_sound() == start.is_plain()
    and identical(result.chain, start)
    and result.end == end

  Board { chain: start, forecast: Forecast(), end, max_nodes, leg }
}

fn Board.steps_left(self) -> Size { @end - @chain.next.index }

pub fn Board.work_done(self) -> Work { @work }

// Tells a free worker what to do, or returns none if it has to wait.
pub fn Board.next_task(edit self, can_print: Bool) -> Task? {
  claim if result is some(:evaluate(job)) {
    @took_likeliest(old self, job)
      and old @work.started <= job.ticket < @work.started
      and identical(@runs.get(job.ticket), job.run)
  } else {
    identical(@ahead, old @ahead) and @work == old @work
  }

  // A worker only waits if there's no branch for it, or another has four legs to print.
  claim if result is none {
    (old self).has_no_branch()
      or (not can_print and @chain.next.index - @chain.collected >= 4 * @leg)
  }

  // The one that prints never waits unless another is working on the chain's next step.
  claim if result is none and can_print and (old self).is_sound() {
    @awaited() is not none or @doubt is :handed_out
  }

  // A leg begins where the last one ended, and no moves are collected except to be printed.
  claim if result is some(:print(leg)) {
    can_print
      and leg.begin == old @chain.collected
      and leg.begin < leg.end
      and leg.end == @chain.collected
      and leg.is_told()
      and identical(leg.samples, @chain.samples)
  } else {
    @chain.collected == old @chain.collected
  }

  // What's printed is the plain chain.
  claim if result is some(:print(leg)) and (old self).is_sound() {
    every steps, sample in leg.samples { sample.is_plain(@chain.observed, @chain.plan, steps) }
  }

  // Workers stop just when the chain has ended, and the one that prints has been given all of it.
  claim (result is some(:stop))
    == (@chain.next.index == @end and (not can_print or old @chain.collected == @end))

  // Other tasks can't crowd out the branches. Each takes a new doubt, or newly wasted work.
  claim if result is some(:settle(next)) {
    identical(next, @chain.next) and old @doubt is :waiting and @doubt is :handed_out
  } else {
    @doubt == old @doubt
  }

  claim if result is some(:chart(_)) {
    @wasted_when_charted == @work.started - @chain.next.index
      and @wasted_when_charted >= old @wasted_when_charted + 480
  } else {
    @wasted_when_charted == old @wasted_when_charted
  }

  claim identical(@chain.next, old @chain.next) and @has_kept_all(old self)

  waiting = @chain.next.index - @chain.collected
  is_finished = @steps_left() == 0
  if can_print and (waiting >= @leg or (is_finished and waiting > 0)) {
    return :print(@chain.collect(@chain.collected + min(waiting, @leg)))
  }

  if is_finished { return :stop }
  if @doubt is :waiting {
    @doubt = :handed_out
    return :settle(@chain.next)
  }

  if waiting >= max_legs_waiting * @leg { return none }

  // A new landscape is made whenever wrong guesses have wasted several times what it costs.
  wasted = @work.started - @chain.next.index
  if wasted - @wasted_when_charted >= 8 * (@chain.next.depths.size.pow(2) / 2 + 60) {
    @wasted_when_charted = wasted
    return :chart(@chain.next.depths)
  }

  :evaluate(try @assign())
}

pub fn Board.set_landscape(edit self, take landscape: Landscape?) {
  @forecast.set_landscape(landscape)
}

// Gives a free worker the likeliest open branch, or none if there's nothing to do for now.
fn Board.assign(edit self) -> Job? {
  claim if result is some(job) {
    @took_likeliest(old self, job)
  } else {
    (old self).has_no_branch()
  }

  claim if result is some(job) {
    old @work.started <= job.ticket < @work.started and @ahead.count(job.ticket) == 1
  }

  claim every ticket: Ticket {
    if @ahead.awaits(ticket) { (old @ahead).awaits(ticket) or result?.ticket == ticket }
  }

  // Guessing cancels nothing, and leaves the chain alone.
  claim @has_kept_all(old self)

  claim identical(self, Board { ..old self, ahead: @ahead, work: @work, runs: @runs })
  claim if result is some(job) {
    identical(@runs.get(job.ticket), job.run)
  } else {
    identical(self, old self)
  }

  claim if result is none and (old self).is_sound() and @chain.next.index < @end {
    @ahead is :taken(_)
  }

  claim if (old self).is_sound() { @is_sound() }
  claim if (old self).is_sound() { @keeps_needed(old self) }

  if @ahead.node_count() >= @max_nodes { return none }
  best = try @ahead.likeliest(certain, min(@steps_left(), horizon))
  first = @ahead.step_at(best.route) else @chain.next
  Guess { run, last, acceptance } = @forecast.guess(first, @end - first.index)
  after: Branch = if last.index + 1 == @end { :ruled_out } else { :open }
  ticket = @work.started
  spec (setting, root) = (@setting(), @root())
  proof if @is_rooted() {
    @ahead.is_open_with_a_chance(best.route, certain, @reach(), setting, root)
    @ahead.ignores_new_ticket(setting, ticket, run, root)
  }

  @runs = proof_only(@runs.with_entry(ticket, run))
  leaf = Node {
    step: last,
    has_moved: run.moves_before(run.steps - 1),
    ticket,
    acceptance,
    if_accepted: after,
    if_rejected: after,
  }

  // These steps keep the proof quick: the new node is sound, and so the tree stays sound.
  spec grown = Setting { ..setting, runs: @runs }
  prove if (old self).is_rooted() { Branch.taken(leaf).is_sound(grown, first.state()) }
  @ahead.graft(best.route, leaf)
  prove if (old self).is_rooted() { @ahead.is_sound(grown, root) }
  @work.started += run.steps
  Job { ticket, run }
}

// False once a job's branch has been ruled out, when its worker should give it up.
pub fn Board.is_wanted(self, ticket: Ticket) -> Bool {
  claim result == (@ahead.count(ticket) > 0)
  claim if @needs(ticket) { result }

  @ahead.has(ticket)
}

// Takes a job's result, and moves the chain through every step that's now ready.
pub fn Board.finish(edit self, ticket: Ticket, evaluated: Evaluation) {
  // A result from a discarded branch changes nothing but the count of evaluations.
  claim if not (old self).is_wanted(ticket) { identical(self, Board { ..old self, work: @work }) }

  spec is_sound = (old self).is_sound()
    and (not (old self).is_wanted(ticket) or (old self).setting().is_report(ticket, evaluated))
  claim if is_sound { @is_sound() }

  claim not @ahead.awaits(ticket)

  // The result that the chain was waiting for moves it on, or puts its next step in doubt.
  claim if is_sound and (old self).awaited() == ticket {
    @chain.next.index > old @chain.next.index or @doubt is :waiting
  }

  // What the result rules out is canceled at once, and no job that the chain needs is.
  claim if (old self).is_wanted(ticket) { @is_pruned() }
  claim if is_sound {
    every other: Ticket {
      if other != ticket and (old self).needs(other) { @needs(other) }
    }
  }

  @work.finished += evaluated.trials.size
  if not @is_wanted(ticket) { return }
  if evaluated.is_canceled { panic("a job that was canceled is never wanted again") }

  @ahead.record(ticket, evaluated)
  if @doubt is :settled { @catch_up(none) }
  @prune()
}

// Takes the answer to a `settle` task.
pub fn Board.settle(edit self, traced: TracedStep) {
  spec is_sound = (old self).is_sound() and (old @chain).can_settle(traced)
  claim if is_sound { @is_sound() and @keeps_needed(old self) }
  claim @is_pruned()
  claim if is_sound and old @doubt is not :settled { @chain.next.index > old @chain.next.index }

  @doubt = :settled
  @catch_up(traced)
  @prune()
}

fn Board.prune(edit self) {
  claim identical(self, Board { ..old self, ahead: @ahead }) and @is_pruned()
  claim if (old self).is_sound() { @is_sound() and @keeps_needed(old self) }

  // A chain that's in doubt may be partway through the first node, and have moved from its start.
  has_moved = @ahead is :taken(root)
    and root.result is some(evaluated)
    and evaluated.run.moves_before(@chain.next.index - evaluated.run.first.index)
  proof if @ahead.first_result() is some(evaluated) {
    evaluated.run.stays_until_a_move(@chain.next.index - evaluated.run.first.index)
  }

  spec (setting, start) = (@setting(), @root())
  @ahead.prune(if has_moved { none } else { @chain.misfit })

  // A sound run is only cut at a wrong guess, and the chain hasn't passed one.
  prove if (old self).is_sound() {
    @ahead.is_sound(setting, start) and identical(@root(), start)
  }

  prove if (old self).is_sound() and @ahead.first_result() is some(evaluated) {
    evaluated.is_sound(@chain.observed) and not evaluated.is_canceled
  }
}

fn Board.catch_up(edit self, traced: TracedStep?) {
  spec is_sound = (old self).can_follow(traced) and old @doubt is :settled
  claim if is_sound { @is_sound() and @keeps_needed(old self) }
  claim identical(@runs, old @runs) and @has_gone_on(old self, traced)

  var has_more = @follow_root(traced)
  while has_more {
    invariant if is_sound { @can_follow(none) and (has_more or @is_caught_up()) }
    invariant not has_more or @doubt == old @doubt

    has_more = @follow_root(none)
  }
}

// Moves the chain through the first node, if that has its result. Returns whether it went on to one
// of the node's branches.
inline fn Board.follow_root(edit self, traced: TracedStep?) -> Bool {
  spec is_sound = (old self).can_follow(traced) and old @doubt is :settled
  claim if is_sound { @can_follow(none) and (result or @is_caught_up()) }
  claim if is_sound { @keeps_needed(old self) }
  claim @work == old @work and identical(@runs, old @runs) and @has_gone_on(old self, traced)
  claim not result or @doubt == old @doubt

  :taken(root) = edit @ahead else return false
  evaluated = root.result else return false

  // allow(slow-guard): comparing a few depths costs nothing beside the evaluation.
  is_accepted = @chain.follow(evaluated, traced) else {
    @doubt = :waiting
    return false
  }

  steps = @chain.next.index - evaluated.run.first.index
  @forecast.score(steps, is_accepted != evaluated.run.guess(steps - 1), evaluated.effort)

  // The node's branches only lead on from its last step.
  if @chain.next.index != root.step.index + 1 {
    @ahead = :open
    return false
  }

  @forecast.learn(root.step.draw, is_accepted)
  edit survivor = if is_accepted { root.if_accepted } else { root.if_rejected }
  @ahead = replace(edit survivor, :ruled_out)

  // The chain went the plain chain's way from the node's last step, so that branch fits it.
  prove if is_sound and old @ahead is :taken(node) {
    identical(@ahead, node.survivor(@setting()))
      and identical(@chain.next.state(), node.step.state().after(is_accepted))
      and is_accepted == node.step.state().is_accepted(@chain.observed)
  }

  prove if is_sound { @ahead.is_sound(@setting(), @chain.next.state()) }
  proof if is_sound { @ahead.begins_at_start(@setting(), @chain.next.state()) }
  true
}
