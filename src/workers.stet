// Runs a chain on several threads, the first of which also prints it.
import cores
import tasks
import ./board { Board, Task, Work }
import ./chain { Chain }
import ./evaluator { Evaluator }
import ./history { Leg }
import ./options { Options }
import ./printer { Printer }
import ./survey { Survey }

const nodes_per_thread = 16

// Samples are printed about this many steps at a time, so that memory doesn't grow with the chain.
const usual_leg = 1024

locked port Jobs = Board { next_task, is_wanted, finish, settle, set_landscape, work_done }
const board_changed = tasks.Notify.new()

// The printer that followed a chain to its end, and the evaluations that it took.
pub data Finished { printer: Printer, work: Work }

// A thread can't return a value, so the one that prints leaves it here.
locked port Handover = Slot { leave, collect }
type Slot { finished: Finished? = none }

fn Slot.leave(edit self, take finished: Finished) { @finished = finished }

fn Slot.collect(edit self) -> Finished? { @finished.take() }

// Runs the chain that the options ask for, and passes its lines to `write`. `number` is the chain's
// number, if it's one of several.
pub fn run<E: Copy>(
  observed: Survey,
  options: Options,
  number: Int? = none,
  leg: Size = usual_leg,
  write: concurrent fn([u8]) fails E,
) -> Finished {
  start = Chain(observed, options.plan())
  blank = Printer(start.next.depths, start.misfit, options, number)
  run_from(observed, start, blank, leg, write)
}

// Takes the steps that `blank` is to print, `leg` at a time.
fn run_from<E: Copy>(
  observed: Survey,
  take start: Chain,
  blank: Printer,
  leg: Size,
  write: concurrent fn([u8]) fails E,
) -> Finished {
  require leg >= 1

  (steps, threads) = (blank.options.steps(), blank.options.threads)
  if threads == 1 {
    var evaluator = Evaluator(observed, blank.options), printer = copy blank
    for done in 0..steps by leg {
      walked = start.walk(observed, edit evaluator, min(leg, steps - done))
      write(printer.lines_for(observed, edit evaluator, walked))
    }

    return Finished { printer, work: Work { started: steps, finished: steps } }
  }

  with Jobs = Board(start, steps, threads * nodes_per_thread, leg), Handover = Slot {} {
    cores.each(threads, thread => {
      var evaluator = Evaluator(observed, blank.options), printer = copy blank
      while work(observed, edit evaluator, thread == 0) is some(settled) {
        write(printer.lines_for(observed, edit evaluator, settled))
        if settled.end == steps {
          Handover.leave(Finished { printer, work: Jobs.work_done() })
          break
        }
      }
    })

    Handover.collect() else panic("the thread that prints only stops early if it fails")
  }
}

// Evaluates branches until there's a leg for this thread to print, or nothing is left to do.
fn work(observed: Survey, edit evaluator: Evaluator, can_print: Bool) -> Leg? {
  // Each result is for a task that the board handed out, as the board's claims suppose.
  claim before Jobs.finish(ticket, evaluated) {
    any Jobs.next_task returned task {
      task is some(:evaluate(job)) and job.ticket == ticket and identical(job.run, evaluated.run)
    }
  }

  claim before Jobs.settle(traced) {
    any Jobs.next_task returned task {
      task is some(:settle(next)) and identical(next.state(), traced.trial.state)
    }
  }

  var task: Task? = none
  loop {
    invariant task is none or was_handed_out(task)

    // If printing fails, the other threads are canceled. A busy one only finds out by asking.
    if not tasks.yield_now() { return none }
    match task.take() else wait_for_task(can_print) {
      :stop => return none
      :print(leg) => {
        board_changed.wake_all()
        return leg
      }
      :settle(next) => {
        Jobs.settle(evaluator.settle_doubt(observed, next))
        board_changed.wake_all()
      }
      :chart(depths) => Jobs.set_landscape(evaluator.landscape_at(observed, depths))
      :evaluate(job) => {
        evaluated = evaluator.evaluate(observed, job.run, () => Jobs.is_wanted(job.ticket))
        task = atomic Jobs {
          Jobs.finish(job.ticket, evaluated)
          Jobs.next_task(can_print)
        }

        board_changed.wake_all()
      }
    }
  }
}

spec fn was_handed_out(task: Task?) -> Bool {
  any Jobs.next_task returned given { identical(given, task) }
}

// The wait is cut short if the thread that prints has failed.
fn wait_for_task(can_print: Bool) -> Task {
  claim result is :stop or was_handed_out(result)

  var task: Task? = none
  _ = board_changed.wait_until(() => {
    task = Jobs.next_task(can_print)
    task is not none
  })

  task else :stop
}
