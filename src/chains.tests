// These compare several chains with a slow model, which keeps every sample of the plain loop.
import math
import ./capture { DiskFull, Output, Written }
import ./example
import ./fixtures
import ./generated
import ./planet
import ./reference { Sample }

type Few = Int where 1 <= it <= 5
type BurnIn = Int where 0 <= it <= 30
type Samples = Int where 1 <= it <= 30

with Output = Written {}

// All of the output but the heading and the last two lines.
fn model(observed: Survey, options: Options, count: Size) -> Text {
  var seeds: List<u64> = [options.seed], out = ""
  for i in 1..count {
    seeds.push(if seeds[i - 1] == u64.max_value() { 0 } else { seeds[i - 1] + 1 })
  }

  (burn_in, steps) = (options.burn_in, options.burn_in + options.samples)
  chains = seeds.map(seed => reference.samples(observed, seed, burn_in, steps)[burn_in..].list())
  for i, chain in chains {
    for line in reference.lines(chain).lines() {
      if not options.is_quiet { out.add("{i + 1} {line}\n") }
    }
  }

  layers = observed.first_depths.size
  best = chains.map(chain => chain[0]).sorted_by(sample => sample.misfit)[0]
  var kept = List<List<Sample>>(), numbers = List<Int>()
  for i, chain in chains {
    out.add("# chain {i + 1}: seed {seeds[i]}, first misfit {chain[0].misfit.to_fixed(4)}, ")
    if chain[0].misfit - best.misfit > F64(layers) / 2.0 + 5.0 * (F64(layers) / 2.0).sqrt() {
      out.add("set aside\n")
    } else {
      out.add("kept\n")
      kept.push(chain)
      numbers.push(i + 1)
    }
  }

  pooled = kept.flatten()
  var disagreement = ""
  for layer in 0..layers {
    kms = column(pooled, layer)
    spread = (squares(kms) / F64(kms.size)).sqrt()
    out.add("# layer {layer + 1}: {mean(kms).to_fixed(3)} +/- {spread.to_fixed(3)} km, ")
    (rising, k) = (kms.sorted(), (kms.size + 39) / 40)
    out.add("95% from {rising[k - 1].to_fixed(3)} to {rising.reversed()[k - 1].to_fixed(3)}, ")
    found = r_hat(kept.map(chain => column(chain, layer)))
    out.add("R-hat {found?.to_fixed(3) else "unknown"}\n")
    if found is not some(value) or value > 1.05 { disagreement = reference.disagreement }
  }

  if options.finds_best {
    lowest = pooled.map(sample => sample.misfit).sorted()[0]
    at = kept.find_where(chain => chain.any(sample => sample.misfit == lowest))
      else panic("some chain has the lowest misfit")
    out.add(reference.best_line(kept[at], "chain {numbers[at]}, "))
  }

  accepted = pooled.count(sample => sample.is_accepted)
  hundredths = 10_000 * accepted / pooled.size
  tenths = hundredths / 10 + Int(hundredths % 10 >= 5)
  out.add("# accepted: {accepted} of {pooled.size} ({tenths / 10}.{tenths % 10}%)\n")
  out + reference.warning_for(observed, best) + disagreement
}

fn r_hat(chains: [List<F64>]) -> F64? {
  h = chains[0].size / 2
  halves =
    chains.map(kms => kms.first_items(h).list()) + chains.map(kms => kms.last_items(h).list())
  if h < 2 or halves.all(half => half.all(km => km == half[0])) { return none }
  within = mean(halves.map(half => squares(half) / F64(h - 1)))
  between = squares(halves.map(half => mean(half))) / F64(halves.size - 1)
  (F64(h - 1) / F64(h) + between / within).sqrt()
}

fn column(samples: [Sample], layer: Size) -> List<F64> {
  samples.map(sample => planet.thicknesses(sample.depths)[layer])
}

fn mean(values: [F64]) -> F64 { math.exact_sum(values) / F64(values.size) }

fn squares(values: [F64]) -> F64 {
  middle = mean(values)
  values.sum(value => (value - middle) * (value - middle))
}

fn compare(observed: Survey, asked: Options, count: Few) {
  steps = asked.burn_in + asked.samples
  for finds_best in [false, true] {
    options = Options { ..asked, finds_best }
    run(observed, options, count, capture.write)
    text = Output.take_text()
    (output, counts) = text.cut_text("# evaluations: ")
    expect output == model(observed, options, count)
    expect counts is some(rest)
      and rest.contains("({count * steps} used, ")
      and rest.count("\n") == 2
  }
}

test "on any survey, several chains give the model's output" (
  seed: u64,
  burn_in: BurnIn,
  count: Few,
  samples: Samples,
  threads: Few,
  is_quiet: Bool,
) {
  options = Options { seed, burn_in, samples, threads, is_quiet }
  compare(generated.any_survey(seed, 20), options, count)
}

test "chains match the model when their samples straddle a leg and their seeds pass the largest" {
  options = Options { seed: u64.max_value() - 1, burn_in: 1000, samples: 101, threads: each(1, 3) }
  compare(survey.parse(fixtures.blind), options, count: 3)
}

test "chains match the model when one is too near being set aside for a sketch to tell" (
  seed: u64,
  threads: Few,
  is_quiet: Bool,
  is_over: Bool,
) {
  // The new sigmas put the gap between two chains' first misfits beside the margin, unless they
  // change a first step's verdict.
  observed = survey.parse(example.text(20, seed))
  misfits = [seed, seed +% 1].map(each => reference.samples(observed, each, 0, 1)[0].misfit)
  gap = (misfits[0] - misfits[1]).abs()
  target = (1.5 + 5.0 * 1.5.sqrt()) * if is_over { 1.0 + 1e-12 } else { 1.0 - 1e-12 }
  factor = if gap > 0.0 { (gap / target).sqrt() } else { 1.0 }
  scaled = survey.parse(fixtures.with_sigmas_scaled(20, seed, factor))
  compare(scaled, Options { seed, samples: 4, threads, is_quiet }, count: 2)
}

test "chains match the model when their best misfits tie, or are too near for a sketch to tell" (
  seed: u64,
  burn_in: BurnIn,
  count: Few,
  is_quiet: Bool,
) {
  text = each(fixtures.with_ties)
  compare(survey.parse(text), Options { seed, burn_in, samples: 20, is_quiet }, count)
}

test "a failed write ends the whole run, and no later chain starts" {
  observed = survey.parse(fixtures.blind)
  options = Options { seed: 1, samples: 10, threads: each(1, 3) }
  expect run(observed, options, count: 4, more => {
    Output.add(more)
    if more.starts_with("2 ") { fail DiskFull {} }
  }) fails DiskFull {}

  expect model(observed, options, count: 2).starts_with(Output.text())
  expect Output.text().count("\n") == 20
}
