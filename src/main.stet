// The `ahead` command. README.md describes its input and output.
import cli
import cores
import io
import ./chains { ChainCount }
import ./example
import ./options { Options, ThreadCount }
import ./report
import ./survey { Survey }
import ./workers

// Estimates a planet's layer thicknesses from the arrival times of quakes.
type Command =
  | sample(Sampling)  // run a Metropolis chain on a survey, from FILE or standard input
  | example(Example)  // print a survey of a made-up planet

data Sampling {
  file: cli.FileOrDash?,
  samples: Count = 10_000,  // how many steps to keep
  burn_in: Size = 2000,     // how many steps to take before those
  seed: u64 = 1,            // picks the chain
  chains: ChainCount?,      // how many chains to run and pool, from that seed on
  threads: ThreadCount?,    // how many threads to use, if not one for each core
  quiet: Bool,              // print only the summary
  best: Bool,               // add the sample that fits best to the summary
} where samples + burn_in <= (1 << 56) / (chains else 1), "there are too many steps to count"

data Example {
  arrivals: Count = 2000,  // how many arrival times to make up
  seed: u64 = 1,           // picks their noise
}

type Count = Int where 1 <= it <= 1 << 56

Command is cli.Cli

Sampling is cli.Cli {
  file as "FILE", samples as "-n --samples", threads as "-j --threads", quiet as "-q --quiet"
}

fn Sampling.options(self) -> Options {
  Options {
    seed: @seed,
    burn_in: @burn_in,
    samples: @samples,
    threads: @threads else cores.count(),
    is_quiet: @quiet,
    finds_best: @best,
  }
}

fn sample(observed: Survey, options: Options, chain_count: ChainCount?) {
  if not options.is_quiet {
    io.write_stdout(report.heading(observed.first_depths.size, chain_count is not none))
  }

  if chain_count is some(count) {
    chains.run(observed, options, count, text => io.write_stdout(text))
  } else {
    finished = workers.run(observed, options, text => io.write_stdout(text))
    io.write_stdout(finished.printer.summary(observed, finished.work))
  }
}

fn main() -> u8 {
  command = cli.read<Command>("ahead") catch e { return cli.report(e) }
  {
    match command {
      :example(asked) => io.write_stdout(example.text(asked.arrivals, asked.seed))
      :sample(asked) => {
        text = io.reader_or_stdin(asked.file?.path()).read_all() catch e {
          return io.report(2, "ahead: {e}")
        }

        observed = survey.parse(text) catch e { return io.report(1, "ahead: {e}") }
        sample(observed, asked.options(), asked.chains)
      }
    }
  } catch e {
    return if e.reason is :closed { 141 } else { io.report(3, "ahead: output was lost: {e}") }
  }

  0
}
