// Runs several chains one after another, each on all the threads.
import ./board { Work }
import ./chain { Chain }
import ./printer { Printer }
import ./report
import ./step { Plan }
import ./survey { Survey }
import ./workers { ThreadCount }

pub type ChainCount = Int where 1 <= it <= 256

// Runs chains of `steps` steps, from the plan's seed on, and passes their lines and then their
// summary to `write`.
pub fn run<E: Copy>(
  observed: Survey,
  first: Plan,
  count: ChainCount,
  steps: Size,
  threads: ThreadCount,
  is_quiet: Bool,
  write: concurrent fn([u8]) fails E,
) {
  var work = Work {}
  for index in 0..count {
    plan = Plan { ..first, seed: first.seed +% u64(index) }
    start = Chain(observed, plan)
    printer = Printer(start.next.depths, start.misfit, plan.burn_in, is_quiet, chain: index + 1)
    finished = workers.run(observed, start, steps, threads, printer, write: write)
    work.started += finished.work.started
    work.finished += finished.work.finished
  }

  write(report.efficiency(count * steps, work))
}
