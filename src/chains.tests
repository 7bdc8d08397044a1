// These compare several chains with a slow model, which keeps every sample of the plain loop.
import ./generated
import ./reference

type Few = Int where 1 <= it <= 5
type BurnIn = Int where 0 <= it <= 30
type Samples = Int where 1 <= it <= 30

locked port Output = Written { add, text }
type Written { bytes: List<u8> = [] }

fn Written.add(edit self, more: [u8]) { @bytes.extend(more) }

fn Written.text(self) -> Text { @bytes.utf8_lossy() }

// All of the output but the heading and the last two lines.
fn model(observed: Survey, first: Plan, count: Size, samples: Size, is_quiet: Bool) -> Text {
  var seed = first.seed, out = ""
  for number in 1..=count {
    steps = reference.samples(observed, seed, first.burn_in, first.burn_in + samples)
    for line in reference.lines(steps[first.burn_in..]).lines() {
      if not is_quiet { out.add("{number} {line}\n") }
    }

    seed = if seed == u64.max_value() { 0 } else { seed + 1 }
  }

  out
}

fn compare(observed: Survey, first: Plan, count: Few, samples: Size, threads: Few, is_quiet: Bool) {
  steps = first.burn_in + samples
  text = with Output = Written {} {
    run(observed, first, count, steps, threads, is_quiet, more => Output.add(more))
    Output.text()
  }

  (output, counts) = text.cut_text("# evaluations: ")
  expect output == model(observed, first, count, samples, is_quiet)
  expect counts is some(rest) and rest.contains("({count * steps} used, ") and rest.count("\n") == 2
}

test "on any survey, several chains give the model's output" (
  seed: u64,
  burn_in: BurnIn,
  count: Few,
  samples: Samples,
  threads: Few,
  is_quiet: Bool,
) {
  compare(generated.any_survey(seed, 20), Plan { seed, burn_in }, count, samples, threads, is_quiet)
}

test "so they do when their samples straddle a leg, and their seeds pass the largest" {
  first = Plan { seed: u64.max_value() - 1, burn_in: 1000 }
  compare(survey.parse(reference.blind), first, 3, 101, each(1, 3), false)
}

type DiskFull {}

test "a failed write ends the whole run, and no later chain starts" {
  (observed, first) = (survey.parse(reference.blind), Plan { seed: 1, burn_in: 0 })
  with Output = Written {} {
    expect run(observed, first, 4, 10, each(1, 3), false, more => {
      Output.add(more)
      if more.starts_with("2 ") { fail DiskFull {} }
    }) fails DiskFull {}

    expect model(observed, first, 2, 10, false).starts_with(Output.text())
    expect Output.text().count("\n") == 20
  }
}
