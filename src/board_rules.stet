// The terms that the board's claims are stated in. None of this is compiled.
part of board

// Whether the chain and all its samples are the plain chain's, and the tree fits it.
spec fn Board.is_sound(self) -> Bool { @chain.is_plain() and @is_rooted() and @is_caught_up() }

// Whether a job has yet to report, and the plain chain is going to reach it.
spec fn Board.needs(self, ticket: Ticket) -> Bool { @ahead.needs(@setting(), ticket) }

spec fn Board.keeps_needed(self, before: Board) -> Bool {
  every ticket: Ticket {
    if before.needs(ticket) { @needs(ticket) }
  }
}

// Whether every job that the results so far rule out has been canceled.
spec fn Board.is_pruned(self) -> Bool {
  @ahead.is_pruned(if @has_left_root() { none } else { @chain.misfit })
}

// Whether the chain has accepted a step since the one that the tree begins with.
spec fn Board.has_left_root(self) -> Bool {
  @ahead.first_result() is some(evaluated)
    and any i in 0..@chain.next.index - evaluated.run.first.index { evaluated.run.expects(i) }
}

spec fn Board.setting(self) -> Setting {
  Setting { observed: @chain.observed, end: @end, runs: @runs }
}

// The tree begins where the chain stands, or where the run that it's partway through began.
spec fn Board.root(self) -> State {
  if @ahead.first_result() is some(evaluated) {
    evaluated.run.first.state()
  } else {
    @chain.next.state()
  }
}

spec fn Board.is_rooted(self) -> Bool {
  @ahead.is_sound(@setting(), @root())
    and (@ahead.first_result() is not some(evaluated) or @chain.is_within(evaluated))
    and (@ahead is not :ruled_out or @chain.next.index == @end)
}

// Whether the chain has taken every step that it can, so that only a doubt leaves a result unused.
spec fn Board.is_caught_up(self) -> Bool { (@doubt is :settled) == (@ahead.first_result() is none) }

// The job that the chain's next step is waiting for, if there is one.
spec fn Board.awaited(self) -> Ticket? {
  if @ahead is :taken(root) and root.result is none { root.ticket } else { none }
}

// How many nodes ahead a branch is available.
spec fn Board.reach(self) -> Int { min(@end - @chain.next.index, horizon) }

// Whether a job is now on the branch that was the likeliest open one.
spec fn Board.took_likeliest(self, before: Board, job: Job) -> Bool {
  any route: Route {
    branch.is_likeliest(before.ahead, route, before.reach())
      and branch.ticket_at(@ahead, route) == job.ticket
  }
}

spec fn Board.has_kept_all(self, before: Board) -> Bool {
  every ticket: Ticket { @ahead.count(ticket) >= before.ahead.count(ticket) }
}

// Whether the tree is full, or has no open branch.
spec fn Board.has_no_branch(self) -> Bool {
  @ahead.node_count() >= @max_nodes
    or every route: Route { branch.chance_at(@ahead, route, certain, @reach()) is none }
}

spec fn Board.can_follow(self, traced: TracedStep?) -> Bool {
  @chain.is_plain() and @is_rooted() and (traced is not some(misfits) or @chain.can_settle(misfits))
}

// Whether the chain has taken a step or come to a new doubt, if it had a result to go by.
spec fn Board.has_gone_on(self, before: Board, traced: TracedStep?) -> Bool {
  steps = @chain.next.index - before.chain.next.index
  steps >= 0
    and (@doubt == before.doubt or @doubt is :waiting)
    and (before.ahead.first_result() is none
      or steps > 0
      or (traced is none and @doubt is :waiting))
}
