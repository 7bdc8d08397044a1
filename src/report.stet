// The output. Every line but a sample begins with #, so a plotting tool can read it as it is.
import ./board { Work }
import ./estimate { Estimate }

pub fn heading(layers: Size) -> Text {
  columns = List.filled_by(layers, i => "layer{i + 1}_km")
  "# step accepted misfit {columns.join(" ")}\n"
}

pub fn layers(found: Estimate) -> Text {
  var out = ""
  for i, layer in found.layers {
    out.add("# layer {i + 1}: {layer.mean.to_fixed(3)} +/- {found.spread(i).to_fixed(3)} km\n")
  }

  percent = 100.0 * F64(found.accepted) / F64(found.samples)
  out + "# accepted: {found.accepted} of {found.samples} ({percent.to_fixed(1)}%)\n"
}

// These are the only lines that depend on the threads, or on their timing.
pub fn efficiency(steps: Size, work: Work) -> Text {
  useful = F64(steps) / F64(work.started)
  "# evaluations: {work.started} ({steps} used, {work.finished - steps} discarded, "
    + "{work.started - work.finished} canceled)\n"
    + "# useful steps per evaluation: {useful.to_fixed(3)}\n"
}
