// What makes a tree of guesses right, in terms of the plain chain. None of this is compiled.
part of branch

// What a tree is judged by: the survey, the chain's length, and the run that each ticket was for.
pub spec data Setting { observed: Survey, end: Int, runs: SpecMap<Ticket, Run> }

// Whether a result is a sound one of the run that was handed out with this ticket.
pub spec fn Setting.is_report(self, ticket: Ticket, evaluated: Evaluation) -> Bool {
  @runs.get(ticket) is some(run) and identical(evaluated.run, run) and evaluated.is_sound(@observed)
}

// Whether each node is for the steps that its route leads to from `start`, and the way that the
// plain chain would go is never ruled out before the end.
pub spec fn Branch.is_sound(self, setting: Setting, start: State) -> Bool {
  match self {
    :open => start.index < setting.end
    :ruled_out => true
    :taken(node) => {
      last = node.step.state()
      node.is_sound(setting, start)
        and node.if_accepted.is_sound(setting, last.after(true))
        and node.if_rejected.is_sound(setting, last.after(false))
        and (node.survivor(setting) is not :ruled_out or last.index + 1 == setting.end)
    }
  }
}

// The branch that the plain chain would take from the node's last step.
pub spec fn Node.survivor(self, setting: Setting) -> Branch {
  if @step.state().is_accepted(setting.observed) { @if_accepted } else { @if_rejected }
}

// Whether the node agrees with its job, which begins at `start`.
pub spec fn Node.is_sound(self, setting: Setting, start: State) -> Bool {
  run = setting.runs.get(@ticket) else return false
  last = @step.index - start.index
  identical(run.first.state(), start)
    and start.index + run.steps <= setting.end
    and 0 <= last < run.steps
    and identical(@step.state(), run.state_at(last))
    and if @result is some(evaluated) {
      setting.is_report(@ticket, evaluated)
        and not evaluated.is_canceled
        and evaluated.trials.size <= last + 1
    } else {
      last == run.steps - 1 and @has_moved == any earlier in 0..last { run.expects(earlier) }
    }
}

// The step that waits at a route, or none unless that's open.
pub spec fn Branch.waiting_at(self, route: Int, start: State) -> State? {
  match self {
    :open => start
    :ruled_out => none
    :taken(node) => if route % 2 == 1 {
      node.if_accepted.waiting_at(route / 2, node.step.state().after(true))
    } else {
      node.if_rejected.waiting_at(route / 2, node.step.state().after(false))
    }
  }
}

pub proof fn Branch.is_open_with_a_chance(
  self,
  route: Int,
  chance: Int,
  depth: Int,
  setting: Setting,
  start: State,
) {
  require chance_at(self, route, chance, depth) is not none, @is_sound(setting, start)
  claim @waiting_at(route, start) is some(state) and state.index < setting.end

  if self is :taken(node) {
    share = chance * node.acceptance / certain
    if route % 2 == 1 {
      node.if_accepted.is_open_with_a_chance(
        route / 2,
        share,
        depth - 1,
        setting,
        node.step.state().after(true),
      )
    } else {
      node.if_rejected.is_open_with_a_chance(
        route / 2,
        chance - share,
        depth - 1,
        setting,
        node.step.state().after(false),
      )
    }
  }
}

pub proof fn Branch.begins_at_start(self, setting: Setting, start: State) {
  require @is_sound(setting, start)
  claim if @first_result() is some(evaluated) {
    identical(evaluated.run.first.state(), start) and evaluated.trials.size > 0
  }
}

// Handing out a new ticket doesn't affect the nodes that are there already.
pub proof fn Branch.ignores_new_ticket(
  self,
  before: Setting,
  ticket: Ticket,
  run: Run,
  start: State,
) {
  require @is_sound(before, start), @count(ticket) == 0

  spec after = Setting { ..before, runs: before.runs.with_entry(ticket, run) }
  claim @is_sound(after, start)
  claim every other: Ticket { @needs(after, other) == @needs(before, other) }

  if self is :taken(node) {
    node.if_accepted.ignores_new_ticket(before, ticket, run, node.step.state().after(true))
    node.if_rejected.ignores_new_ticket(before, ticket, run, node.step.state().after(false))
  }
}

// Whether a job is in the tree, and has yet to report.
pub spec fn Branch.awaits(self, ticket: Ticket) -> Bool {
  claim if result { @count(ticket) > 0 }

  :taken(node) = self else return false
  (node.ticket == ticket and node.result is none)
    or node.if_accepted.awaits(ticket)
    or node.if_rejected.awaits(ticket)
}

// Whether a job has yet to report, and the plain chain takes each decision that leads to it.
pub spec fn Branch.needs(self, setting: Setting, ticket: Ticket) -> Bool {
  :taken(node) = self else return false
  if node.ticket == ticket and node.result is none { return true }
  node.is_reached(setting)
    and if node.step.state().is_accepted(setting.observed) {
      node.if_accepted.needs(setting, ticket)
    } else {
      node.if_rejected.needs(setting, ticket)
    }
}

// Whether the guesses that lead from the node's first step to its last are all right.
pub spec fn Node.is_reached(self, setting: Setting) -> Bool {
  setting.runs.get(@ticket) is some(run)
    and every i in 0..@step.index - run.first.index { run.is_right(setting.observed, i) }
}

// Whether every job that was needed before is needed still.
pub spec fn Branch.keeps_needed(self, before: Branch, setting: Setting) -> Bool {
  every ticket: Ticket {
    if before.needs(setting, ticket) { @needs(setting, ticket) }
  }
}

pub proof fn Branch.has_what_it_needs(self, setting: Setting, ticket: Ticket) {
  about @needs(setting, ticket)
  claim if @needs(setting, ticket) { @count(ticket) > 0 }
}

// Whether nothing is left below a decision that the results so far rule out, given the misfit that
// this branch starts from if that's known.
pub spec fn Branch.is_pruned(self, current: Misfit?) -> Bool {
  :taken(node) = self else return true
  node.is_decided(current)
    and node.if_accepted.is_pruned(node.proposed())
    and node.if_rejected.is_pruned(node.last_start(current))
}

// The misfit of the last step's proposal, if it's known.
pub spec fn Node.proposed(self) -> Misfit? { @result?.trials.last()?.misfit }

// The misfit that the last step starts from, if it's known.
pub spec fn Node.last_start(self, current: Misfit?) -> Misfit? {
  if @result is some(evaluated) {
    evaluated.last_start(current)
  } else if @has_moved {
    none
  } else {
    current
  }
}

// Whether the node ends at the first step that's known to go against its guess, and has lost any
// branch that its last step is known not to take.
pub spec fn Node.is_decided(self, current: Misfit?) -> Bool {
  evaluated = @result else return true
  tried = evaluated.trials.last() else return false
  verdict: Bool? = if evaluated.last_start(current) is some(misfit) {
    tried.verdict(misfit)
  } else if tried.misfit is none {
    false
  } else {
    none
  }

  @step.index == evaluated.run.first.index + evaluated.trials.size - 1
    and (current is not some(misfit)
      or evaluated.has_no_wrong_guess(misfit, evaluated.trials.size - 1))
    and (verdict != true or @if_rejected is :ruled_out)
    and (verdict != false or @if_accepted is :ruled_out)
}
