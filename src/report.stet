// The output. Every line but a sample begins with #, so a plotting tool can read it as it is.
import ./best { Best }
import ./board { Work }
import ./estimate { Estimate }
import ./planet
import ./pool { Outcome, Pool }
import ./warning { Warning }

pub fn heading(layers: Size, has_chains: Bool) -> Text {
  columns = List.filled_by(layers, i => "layer{i + 1}_km")
  first = if has_chains { "chain " } else { "" }
  "# {first}step accepted misfit {columns.join(" ")}\n"
}

pub fn chain(number: Int, outcome: Outcome, is_kept: Bool) -> Text {
  verdict = if is_kept { "kept" } else { "set aside" }
  "# chain {number}: seed {outcome.seed}, first misfit {outcome.first_misfit.to_fixed(4)}, {verdict}\n"
}

pub fn layers(found: Estimate, best: Best?) -> Text {
  var out = ""
  for layer in 0..found.layers.size { out.add("{thickness(found, layer)}\n") }
  if best is some(sample) { out.add(best_line("", sample)) }
  out + acceptance(found)
}

pub fn pooled_layers(pooled: Pool, r_hats: [F64?]) -> Text {
  var out = ""
  for layer, r_hat in r_hats {
    (low, high) = pooled.range(layer)
    out.add("{thickness(pooled.found, layer)}, 95% from {low.to_fixed(3)} to {high.to_fixed(3)}, ")
    out.add("R-hat {r_hat?.to_fixed(3) else "unknown"}\n")
  }

  if pooled.best_sample() is some((number, sample)) {
    out.add(best_line("chain {number}, ", sample))
  }

  out + acceptance(pooled.found)
}

fn thickness(found: Estimate, layer: Size) -> Text {
  mean = found.layers[layer].mean
  "# layer {layer + 1}: {mean.to_fixed(3)} +/- {found.spread(layer).to_fixed(3)} km"
}

fn best_line(label: Str, sample: Best) -> Text {
  kms = planet.thicknesses(sample.depths).map(km => km.to_fixed(6))
  "# best: {label}step {sample.step}, misfit {sample.misfit.to_fixed(4)}, layers {kms.join(" ")} km\n"
}

fn acceptance(found: Estimate) -> Text {
  "# accepted: {found.accepted} of {found.samples} ({percent(found.accepted, found.samples)}%)\n"
}

fn percent(part: Size, whole: Size) -> Text {
  require whole > 0

  // It's the exact fraction to one place, and a tie goes up.
  claim every tenths: Int {
    if (2 * tenths - 1) * whole <= 2000 * part < (2 * tenths + 1) * whole {
      result.bytes == signed_decimal(tenths / 10) + "." + signed_decimal(tenths % 10)
    }
  }

  rate = thousandths(part, whole)
  "{rate / 10}.{rate % 10}"
}

// A float would fall just short of many ties.
fn thousandths(part: Int, whole: Int) -> Int {
  part.mul_div(1000, whole, :half_up) else panic("a rate is a share of some steps")
}

pub fn poor_fit(found: Warning) -> Text {
  "# warning: the first sample's misfit is {found.misfit.to_fixed(4)}, "
    + "over the limit of {found.limit.to_fixed(4)}. "
    + "The chain may not have settled, or the sigmas may be too small.\n"
}

pub fn disagreement() -> Text {
  "# warning: an R-hat is over 1.05 or unknown, so the spreads can't be trusted yet. "
    + "Take more samples.\n"
}

// These are the only lines that depend on the threads, or on their timing.
pub fn efficiency(steps: Size, work: Work) -> Text {
  useful = thousandths(steps, work.started)
  "# evaluations: {work.started} ({steps} used, {work.finished - steps} discarded, "
    + "{work.started - work.finished} canceled)\n"
    + "# useful steps per evaluation: {useful / 1000}.{(useful % 1000).zero_pad(3)}\n"
}
