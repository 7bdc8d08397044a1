// Runs a chain on several threads.
import cores
import tasks
import ./board { Board, Job, Work }
import ./chain { Chain, Leg }
import ./evaluator { Evaluator }
import ./survey { Survey }

// This is as many as the runtime can start.
pub type ThreadCount = Int where 1 <= it <= 256

const nodes_per_thread = 16

locked port Jobs = Board { allow, assign, is_wanted, finish, is_finished, collect, work_done }
const job_finished = tasks.Notify.new()

// Takes `steps` steps, and passes their moves to `emit` in order. It does that `leg` steps at a
// time, so that memory doesn't grow with the chain.
pub fn run<E>(
  observed: Survey,
  take start: Chain,
  steps: Size,
  threads: ThreadCount,
  leg: Size = 2048,
  emit: fn(Leg) fails E,
) -> Work {
  require leg >= 1

  if threads == 1 {
    var evaluator = Evaluator(observed)
    for done in 0..steps by leg {
      emit(start.walk(observed, edit evaluator, min(leg, steps - done)))
    }

    return Work { started: steps, finished: steps }
  }

  with Jobs = Board(start, threads * nodes_per_thread) {
    for done in 0..steps by leg {
      Jobs.allow(min(leg, steps - done))
      cores.each(threads, _ => work(observed))
      emit(Jobs.collect())
    }

    Jobs.work_done()
  }
}

fn work(observed: Survey) {
  var evaluator = Evaluator(observed)
  while next_job() is some(job) {
    evaluated = if job.is_in_doubt {
      evaluator.settle_doubt(observed, job.step)
    } else {
      evaluator.evaluate(observed, job.step, () => Jobs.is_wanted(job.ticket)) else continue
    }

    Jobs.finish(job.ticket, evaluated)
    job_finished.wake_all()
  }
}

// Waits for a job. Returns none once the chain has taken all the steps that it's allowed.
fn next_job() -> Job? {
  var job: Job? = none
  _ = job_finished.wait_until(() => {
    job = Jobs.assign()
    job is not none or Jobs.is_finished()
  })

  job
}
