// What's asked of one chain's run. Every part of the program takes its options in this shape.
import ./step { Plan }

// This is as many as the runtime can start.
pub type ThreadCount = Int where 1 <= it <= 256

// These defaults are the least that a run can be. The command line's own are in main.stet.
pub data Options {
  seed: u64 = 1,
  burn_in: Size = 0,
  samples: Size = 1,
  threads: ThreadCount = 1,
  is_quiet: Bool = false,    // whether to print only the summary
  finds_best: Bool = false,  // whether to add the best sample to that
}

// The options that decide which chain it is.
pub fn Options.plan(self) -> Plan { Plan { seed: @seed, burn_in: @burn_in } }

pub fn Options.steps(self) -> Size { @burn_in + @samples }
