// Runs several chains one after another, each on all the threads.
import ./agreement
import ./board { Work }
import ./fit { Misfit }
import ./options { Options }
import ./plain
import ./pool { Outcome, Pool }
import ./report
import ./survey { Survey }
import ./warning
import ./workers

pub type ChainCount = Int where 1 <= it <= 256

// Runs `count` chains, from the options' seed on, and passes their lines and then their summary to
// `write`.
pub fn run<E: Copy>(
  observed: Survey,
  options: Options,
  count: ChainCount,
  write: concurrent fn([u8]) fails E,
) {
  var outcomes = List<Outcome>(), work = Work {}
  for number in 1..=count {
    seed = options.seed +% u64(number - 1)
    finished = workers.run(observed, Options { ..options, seed }, number, write: write)
    work.started += finished.work.started
    work.finished += finished.work.finished
    outcomes.push(finished.printer.outcome(observed, number))
  }

  write(summary(observed, outcomes) + report.efficiency(count * options.steps(), work))
}

fn summary(observed: Survey, take outcomes: List<Outcome>) -> Text {
  // Each chain's line says whether it's stuck, and the layers are those of just the other chains.
  spec all = old outcomes
  spec is_finite = pool.are_finite(all)
  claim before report.chain(number, outcome, is_kept) {
    1 <= number <= all.size
      and identical(outcome, all[number - 1])
      and (not is_finite or is_kept != pool.is_stuck(outcome, all, observed.first_depths.size))
  }

  claim before report.pooled_layers(pooled, _) {
    not is_finite
      or identical(
        pooled.kept,
        all.filter(chain => not pool.is_stuck(chain, all, observed.first_depths.size)),
      )
  }

  // It warns of a poor fit just when even the lowest first misfit is over the limit.
  claim if is_finite and every chain in all {
    identical(plain.traced(observed, chain.first_depths), chain.first_misfit)
  } {
    (report.poor_fit called) == every chain in all { warning.is_due(observed, chain.first_depths) }
  }

  layers = observed.first_depths.size
  lowest = pool.with_lowest_first_misfit(outcomes)
  poor_fit = warning.about(observed, lowest.first_depths, Misfit { value: lowest.first_misfit })
  var out = ""
  for index, outcome in outcomes {
    out.add(report.chain(index + 1, outcome, outcome.is_kept(lowest.first_misfit, layers)))
  }

  pooled = Pool(outcomes, layers)
  r_hats = List.filled_by(layers, layer => pooled.r_hat(layer))
  out.add(report.pooled_layers(pooled, r_hats))
  if poor_fit is some(found) { out.add(report.poor_fit(found)) }
  if not r_hats.all(agreement.is_trusted) { out.add(report.disagreement()) }
  out
}
