import ./example
import ./reference
import ./step { Plan }

type Few = Int where 1 <= it <= 6

locked port Output = Written { add, text }
type Written { bytes: List<u8> = [] }

fn Written.add(edit self, more: [u8]) { @bytes.extend(more) }

fn Written.text(self) -> Text { @bytes.utf8_lossy() }

test "threads that run at the same time give the plain chain" (seed: u64, threads: Few, leg: Few) {
  // There are more sweeps than lanes, so a cancel can come in the middle of an evaluation.
  observed = survey.parse(example.text(260, seed))
  start = Chain(observed, Plan { seed, burn_in: 5 })
  printer = Printer(start.next.depths, start.misfit, 0, false)
  text = with Output = Written {} {
    simulate(
      only: [],
      () => run(observed, start, 12, threads, printer, leg, more => Output.add(more)),
    )
    Output.text()
  }

  expect text.starts_with(reference.lines(reference.samples(observed, seed, 5, 12)) + "# layer 1")
  expect text.count("(12 used, ") == 1 and not text.contains(" -")
}
