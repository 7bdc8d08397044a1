// The tree of decisions that the chain may make next. A node is a run of steps, and all but the
// last of those are thought certain to go as guessed.
part branch_rules

import ./evaluator { Evaluation }
import ./fit { Misfit }
import ./forecast { Chance, certain }
import ./plain { State }
import ./step { Run, Step }
import ./survey { Survey }

// How many nodes ahead the tree reaches, so that a route fits in one Int.
pub const horizon = 62
pub type Depth = Int where 0 <= it <= horizon

// The decisions that lead to a branch, from the lowest bit up. A 1 is an acceptance.
pub type Route = Int where it >= 0

// Names one job. Routes change as the chain moves, but a ticket doesn't, and isn't reused.
pub type Ticket = Int

pub type Branch =
  | open       // nobody has begun its first step
  | ruled_out  // the decision went the other way
  | taken(Node)

pub data Node {
  step: Step,               // the run's last
  has_moved: Bool = false,  // whether it's guessed to accept a step before that
  ticket: Ticket,
  acceptance: Chance,          // an estimate, until the step is decided
  result: Evaluation? = none,  // none while a worker is evaluating it
  if_accepted: Branch = :open,
  if_rejected: Branch = :open,
}

// An open branch, and the estimated chance that the chain will reach it.
pub data Opening { route: Route, chance: Chance }

// The chance of reaching the branch at `route`, or none unless it's open and within `depth` nodes.
pub spec fn chance_at(from: Branch, route: Int, chance: Int, depth: Int) -> Int? {
  if depth <= 0 { return none }
  match from {
    :open => if route == 0 { chance } else { none }
    :ruled_out => none
    :taken(node) => if route % 2 == 1 {
      chance_at(node.if_accepted, route / 2, chance * node.acceptance / certain, depth - 1)
    } else {
      chance_at(node.if_rejected, route / 2, chance - chance * node.acceptance / certain, depth - 1)
    }
  }
}

// Whether the branch at `route` is open, and no other open branch has a better chance.
pub spec fn is_likeliest(from: Branch, route: Int, depth: Int) -> Bool {
  chance_at(from, route, certain, depth) is some(best) and every other: Route {
    if chance_at(from, other, certain, depth) is some(chance) { chance <= best }
  }
}

// The ticket of the last node along a route.
pub spec fn ticket_at(from: Branch, route: Int) -> Ticket? {
  :taken(node) = from else return none
  ticket_at(if route % 2 == 1 { node.if_accepted } else { node.if_rejected }, route / 2)
    else node.ticket
}

// The first node's result, if there is one yet.
pub spec fn Branch.first_result(self) -> Evaluation? {
  if self is :taken(node) { node.result } else { none }
}

// How many nodes have this ticket.
pub spec fn Branch.count(self, ticket: Ticket) -> Int {
  claim result >= 0

  :taken(node) = self else return 0
  Int(node.ticket == ticket) + node.if_accepted.count(ticket) + node.if_rejected.count(ticket)
}

// Finds the likeliest open branch within `depth` nodes, given the chance of reaching this one.
// A tie goes to the rejection.
pub fn Branch.likeliest(self, chance: Chance, depth: Depth) -> Opening? {
  claim if result is some(best) { chance_at(self, best.route, chance, depth) == best.chance }
  claim every route: Route {
    if chance_at(self, route, chance, depth) is some(other) {
      result is some(best) and other <= best.chance
    }
  }

  if depth == 0 { return none }
  match self {
    :open => Opening { route: 0, chance }
    :ruled_out => none
    :taken(node) => {
      share = chance * node.acceptance / certain
      accepted = node.if_accepted.likeliest(share, depth - 1)
      rejected = node.if_rejected.likeliest(chance - share, depth - 1)
      if accepted is some(best) and (rejected is not some(rival) or best.chance > rival.chance) {
        return Opening { route: 2 * best.route + 1, chance: best.chance }
      }

      rejected.map(best => Opening { route: 2 * best.route, chance: best.chance })
    }
  }
}

// The step that waits at an open route, or none if that's this branch itself.
pub fn Branch.step_at(self, route: Route) -> Step? {
  claim (result is none) == (self is not :taken(_))
  claim every start: State {
    if @waiting_at(route, start) is some(state) {
      identical(state, if result is some(step) { step.state() } else { start })
    }
  }

  :taken(node) = self else return none
  if route % 2 == 1 {
    node.if_accepted.step_at(route / 2) else node.step.after(true)
  } else {
    node.if_rejected.step_at(route / 2) else node.step.after(false)
  }
}

// Puts a node at an open route.
pub fn Branch.graft(edit self, route: Route, take leaf: Node) {
  require leaf.if_accepted is not :taken(_), leaf.if_rejected is not :taken(_)

  claim ticket_at(self, route) == leaf.ticket

  // No evaluation is lost to make room for it.
  claim every ticket: Ticket {
    @count(ticket) == (old self).count(ticket) + Int(ticket == leaf.ticket)
  }

  claim every setting: Setting {
    every start: State {
      if (old self).is_sound(setting, start)
          and (old self).waiting_at(route, start) is some(state)
          and Branch.taken(leaf).is_sound(setting, state) {
        @is_sound(setting, start)
      }
    }
  }

  claim self is :taken(_)
    and identical(
      @first_result(),
      if old self is :taken(_) { (old self).first_result() } else { leaf.result },
    )

  claim every setting: Setting { @keeps_needed(old self, setting) }
  claim every ticket: Ticket {
    if @awaits(ticket) { (old self).awaits(ticket) or ticket == leaf.ticket }
  }

  if edit self is :taken(node) {
    if route % 2 == 1 {
      node.if_accepted.graft(route / 2, leaf)
    } else {
      node.if_rejected.graft(route / 2, leaf)
    }
  } else {
    self = :taken(leaf)
  }
}

pub fn Branch.has(self, ticket: Ticket) -> Bool {
  claim result == (@count(ticket) > 0)

  :taken(node) = self else return false
  node.ticket == ticket or node.if_rejected.has(ticket) or node.if_accepted.has(ticket)
}

pub fn Branch.node_count(self) -> Int {
  claim (result > 0) == (self is :taken(_)) and result >= 0

  :taken(node) = self else return 0
  1 + node.if_accepted.node_count() + node.if_rejected.node_count()
}

// Gives a result to the node that has its ticket, unless that's been discarded.
pub fn Branch.record(edit self, ticket: Ticket, evaluated: Evaluation) {
  claim every other: Ticket { @count(other) == (old self).count(other) }
  claim every other: Ticket {
    if @awaits(other) { (old self).awaits(other) }
  }

  claim if @count(ticket) <= 1 { not @awaits(ticket) }
  claim (self is :ruled_out) == (old self is :ruled_out)
  claim identical(@first_result(), (old self).first_result())
    or ((old self).first_result() is none and identical(@first_result(), evaluated))
  claim every setting: Setting {
    every start: State {
      if (old self).is_sound(setting, start)
          and setting.is_report(ticket, evaluated)
          and not evaluated.is_canceled {
        @is_sound(setting, start)
      }
    }
  }

  claim if old self is :taken(node) and node.ticket == ticket { @first_result() is not none }
  claim every setting: Setting {
    every other: Ticket {
      if other != ticket and (old self).needs(setting, other) { @needs(setting, other) }
    }
  }

  :taken(node) = edit self else return
  if node.ticket == ticket {
    if node.result is not none { panic("a job only reports once") }
    node.result = copy evaluated
  } else {
    node.if_accepted.record(ticket, evaluated)
    node.if_rejected.record(ticket, evaluated)
  }
}

// Decides each step whose two misfits are known, even if earlier steps are still in doubt, and
// discards what that rules out. `current` is the misfit of the layers that this branch starts from.
pub fn Branch.prune(edit self, current: Misfit?) {
  claim every ticket: Ticket { @count(ticket) <= (old self).count(ticket) }
  claim every ticket: Ticket {
    if @awaits(ticket) { (old self).awaits(ticket) }
  }

  claim (self is :ruled_out) == (old self is :ruled_out)
  claim identical(@first_result()?.run, (old self).first_result()?.run)

  claim every setting: Setting {
    every start: State {
      if (old self).is_sound(setting, start) and start.starts_near(setting.observed, current) {
        @is_sound(setting, start)
      }
    }
  }

  claim @is_pruned(current)

  // Only what the plain chain won't reach is discarded.
  claim every setting: Setting {
    every start: State {
      every ticket: Ticket {
        if (old self).is_sound(setting, start)
            and start.starts_near(setting.observed, current)
            and (old self).needs(setting, ticket) {
          @needs(setting, ticket)
        }
      }
    }
  }

  :taken(node) = edit self else return
  (if_accepted, if_rejected) = node.decide(current)

  // allow(deep-input): the tree is never deeper than the horizon.
  node.if_accepted.prune(if_accepted)
  node.if_rejected.prune(if_rejected)
}

// Returns the misfits that the node's two branches start from, where they're known.
fn Node.decide(edit self, start: Misfit?) -> (Misfit?, Misfit?) {
  claim @is_decided(start)
    and identical(result.0, @proposed())
    and identical(result.1, @last_start(start))
  claim @ticket == old @ticket and (@result is none) == (old @result is none)
  claim @if_accepted is not :taken(_) or identical(@if_accepted, old @if_accepted)
  claim @if_rejected is not :taken(_) or identical(@if_rejected, old @if_rejected)
  claim identical(@result?.run, (old @result)?.run)
  claim every setting: Setting {
    every state: State {
      if Branch.taken(old self).is_sound(setting, state)
          and state.starts_near(setting.observed, start) {
        Branch.taken(self).is_sound(setting, state)
          and Branch.taken(self).keeps_needed(:taken(old self), setting)
          and @step.state().after(true).starts_near(setting.observed, result.0)
          and @step.state().after(false).starts_near(setting.observed, result.1)
      }
    }
  }

  current = @cut_at_wrong_guess(start)
  evaluated = @result else {
    prove every setting: Setting {
      every state: State {
        if @is_sound(setting, state) and not @has_moved { identical(@step.depths, state.depths) }
      }
    } by {
      if setting.runs.get(@ticket) is some(run) {
        run.stays_until_a_move(@step.index - state.index)
      }
    }

    return (none, if @has_moved { none } else { start })
  }

  tried = evaluated.trials[evaluated.trials.size - 1]
  proposed = tried.misfit
  verdict: Bool? = if current is some(misfit) {
    tried.verdict(misfit)
  } else if proposed is none {
    false  // No misfit is needed to reject an impossible planet.
  } else {
    none
  }

  prove every setting: Setting {
    every state: State {
      if Branch.taken(old self).is_sound(setting, state)
          and state.starts_near(setting.observed, start) {
        identical(tried.state, @step.state())
          and tried.is_sound(setting.observed)
          and verdict != (not @step.state().is_accepted(setting.observed))
      }
    }
  }

  if verdict is some(is_accepted) { @take_verdict(is_accepted) }
  (proposed, current)
}

// A wrong guess ends the run early, and all that was built on it goes. Returns the misfit that the
// node's last step starts from, if that's known.
inline fn Node.cut_at_wrong_guess(edit self, start: Misfit?) -> Misfit? {
  claim @ticket == old @ticket and (@result is none) == (old @result is none)
  claim @if_accepted is :open or identical(@if_accepted, old @if_accepted)
  claim @if_rejected is :open or identical(@if_rejected, old @if_rejected)
  claim identical(@result?.run, (old @result)?.run)
  claim if @result is some(evaluated) {
    @step.index == evaluated.run.first.index + evaluated.trials.size - 1
      and identical(result, evaluated.last_start(start))
      and (start is not some(misfit)
        or evaluated.has_no_wrong_guess(misfit, evaluated.trials.size - 1))
  } else {
    identical(self, old self)
  }

  claim every setting: Setting {
    every state: State {
      if Branch.taken(old self).is_sound(setting, state)
          and state.starts_near(setting.observed, start)
          and @result is some(evaluated) {
        Branch.taken(self).is_sound(setting, state)
          and Branch.taken(self).keeps_needed(:taken(old self), setting)
          and identical(@step.state(), evaluated.last_state())
          and @step.state().starts_near(setting.observed, result)
      }
    }
  }

  edit evaluated = @result else return none
  current = evaluated.cut_at_wrong_guess(start)
  last = evaluated.trials.size - 1
  if evaluated.run.first.index + last != @step.index {
    @step = evaluated.run.step_at(last)
    @if_accepted = :open
    @if_rejected = :open
  }

  current
}

inline fn Node.take_verdict(edit self, is_accepted: Bool) {
  claim every setting: Setting {
    every state: State {
      if Branch.taken(old self).is_sound(setting, state)
          and is_accepted == @step.state().is_accepted(setting.observed) {
        Branch.taken(self).is_sound(setting, state)
          and Branch.taken(self).keeps_needed(:taken(old self), setting)
      }
    }
  }

  if is_accepted {
    @acceptance = certain
    @if_rejected = :ruled_out
  } else {
    @acceptance = 0
    @if_accepted = :ruled_out
  }
}
