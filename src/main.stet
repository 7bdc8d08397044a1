// The `ahead` command. README.md describes its input and output.
import cli
import cores
import io
import ./chain { Chain }
import ./chains { ChainCount }
import ./example
import ./printer { Printer }
import ./report
import ./step { Plan }
import ./survey { Survey }
import ./workers { ThreadCount }

// Estimates a planet's layer thicknesses from the arrival times of quakes.
type Command =
  | sample(Sampling)  // run a Metropolis chain on a survey, from FILE or standard input
  | example(Example)  // print a survey of a made-up planet

data Sampling {
  file: cli.FileOrDash?,
  samples: Count = 10_000,  // how many steps to keep
  burn_in: Size = 2000,     // how many steps to take before those
  seed: u64 = 1,            // picks the chain
  chains: ChainCount?,      // how many chains to run and pool, from that seed on
  threads: ThreadCount?,    // how many threads to use, if not one for each core
  quiet: Bool,              // print only the summary
  best: Bool,               // add the sample that fits best to the summary
} where samples + burn_in <= (1 << 56) / (chains else 1), "there are too many steps to count"

data Example {
  arrivals: Count = 2000,  // how many arrival times to make up
  seed: u64 = 1,           // picks their noise
}

type Count = Int where 1 <= it <= 1 << 56

Command is cli.Cli

Sampling is cli.Cli {
  file as "FILE", samples as "-n --samples", threads as "-j --threads", quiet as "-q --quiet"
}

fn sample(observed: Survey, options: Sampling) {
  layers = observed.first_depths.size
  steps = options.burn_in + options.samples
  threads = options.threads else cores.count()
  plan = Plan { seed: options.seed, burn_in: options.burn_in }
  if not options.quiet {
    io.write_stdout(report.heading(layers, options.chains is not none))
  }

  if options.chains is some(count) {
    chains.run(
      observed,
      plan,
      count,
      steps,
      threads,
      options.quiet,
      options.best,
      text => io.write_stdout(text),
    )
    return
  }

  start = Chain(observed, plan)
  printer = Printer(
    start.next.depths,
    start.misfit,
    options.burn_in,
    options.quiet,
    finds_best: options.best,
  )
  finished = workers.run(observed, start, steps, threads, printer, text => io.write_stdout(text))
  io.write_stdout(finished.printer.summary(observed, finished.work))
}

fn main() -> u8 {
  command = cli.read<Command>("ahead") catch e { return cli.report(e) }
  {
    match command {
      :example(options) => io.write_stdout(example.text(options.arrivals, options.seed))
      :sample(options) => {
        text = io.reader_or_stdin(options.file?.path()).read_all() catch e {
          return io.report(2, "ahead: {e}")
        }

        observed = survey.parse(text) catch e { return io.report(1, "ahead: {e}") }
        sample(observed, options)
      }
    }
  } catch e {
    return if e.reason is :closed { 141 } else { io.report(3, "ahead: output was lost: {e}") }
  }

  0
}
