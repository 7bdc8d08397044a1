import ./evaluator { Evaluator }
import ./fixtures
import ./survey

const first = Step.first(step.Plan { seed: 1, burn_in: 9 }, [10.0, 20.0])

// Builds a tree from each node's route and its chance of acceptance in eighths. Tickets count
// from 0.
fn tree_of(nodes: [(Int, Int)]) -> Branch {
  var tree = Branch.open
  for ticket, (route, eighths) in nodes {
    waiting = tree.step_at(route) else first
    tree.graft(route, Node { step: waiting, ticket, acceptance: certain / 8 * eighths })
  }

  tree
}

// Returns the likeliest route, and its chance in 64ths.
fn choice(nodes: [(Int, Int)], depth: Depth) -> (Int, Int)? {
  tree_of(nodes).likeliest(certain, depth).map(best => (best.route, best.chance * 64 / certain))
}

test choice {
  [], 9               => (0, 64)
  [(0, 2)], 9         => (0b0, 48)
  [(0, 5)], 9         => (0b1, 40)
  [(0, 4)], 9         => (0b0, 32)
  [(0, 2), (0, 7)], 9 => (0b10, 42)
  [(0, 3), (0, 4)], 9 => (0b1, 24)
  [(0, 2), (0, 7)], 2 => (0b1, 16)
  [(0, 2)], 1         => none
}

test "a route leads to the step that its decisions give" {
  expect tree_of([(0, 4), (1, 4)]).step_at(0b01) == first.after(true).after(false)
}

// A result for the step with this index, from layers that a small move leaves possible or not.
fn result_at(index: Size, depths: [F64]) -> Evaluation {
  observed = survey.parse(fixtures.blind)
  var evaluator = Evaluator(observed)
  var waiting = Step.first(step.Plan { seed: 1, burn_in: 9 }, depths)
  for _ in 0..index { waiting.advance(false) }
  evaluator.evaluate(observed, step.Run { first: waiting }, () => true)
}

test "a step is decided as soon as both its misfits are known, ahead of earlier steps" {
  (possible, impossible) = ([1.0, 2.0], [2.0, 1.0])
  start = result_at(0, possible).trials[0].misfit
  var tree = tree_of([(0, 4), (0b0, 4), (0b1, 4), (0b00, 4), (0b10, 4), (0b01, 4), (0b11, 4)])
  tickets = [0, 1, 2, 3, 4, 5, 6]

  // Node 1 starts from the chain's own layers, but node 2 starts from those of node 0.
  tree.record(1, result_at(1, impossible))
  tree.record(2, result_at(1, possible))
  tree.prune(start)
  expect tickets.filter(ticket => tree.has(ticket)) == [0, 1, 2, 3, 5, 6]

  tree.record(0, result_at(0, possible))
  tree.prune(start)
  expect tickets.filter(ticket => tree.has(ticket)) == [0, 2, 6]
  expect tree.likeliest(certain, 9) == Opening { route: 0b011, chance: certain / 2 }
}

test "a run that was cut short keeps its new branches when its starting misfit comes into doubt" {
  observed = survey.parse(fixtures.blind)
  var evaluator = Evaluator(observed), tree = Branch.open
  start = evaluator.traced_misfit(observed, first.depths)

  // This guesses three rejections, but the survey accepts any possible planet.
  run = step.Run { first, steps: 3 }
  tree.graft(0, Node { step: run.step_at(2), ticket: 0, acceptance: 0 })
  tree.record(0, evaluator.evaluate(observed, run, () => true))
  tree.prune(start)
  expect tree.step_at(0b1) == first.after(true)

  tree.graft(0b1, Node { step: first.after(true), ticket: 1, acceptance: 0 })
  tree.prune(none)
  expect tree.has(1) and tree.step_at(0b01) == first.after(true).after(false)
}
