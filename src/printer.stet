// Turns the chain's moves back into samples, and prints and adds up those after the burn-in.
import ./best { Best, Leader }
import ./board { Work }
import ./estimate { Estimate }
import ./evaluator { Evaluator }
import ./fit { Misfit }
import ./history { Leg, Sample }
import ./lines
import ./options { Options }
import ./plain
import ./planet
import ./pool { Outcome }
import ./report
import ./series { Series }
import ./step { Plan }
import ./survey { Survey }
import ./warning

pub type Printer {
  pub readonly options: Options,
  found: Estimate,
  series: List<Series>,  // for each layer, but only if the chain is to be pooled
  label: Text,           // begins each line
  buffer: List<u8> = [],
  first_kept: (List<F64>, Misfit)? = none,  // the first sample after the burn-in
  leader: Leader? = none,                   // the best since then, if `finds_best`

  // Where the chain stands after `steps` steps.
  steps: Size = 0,
  depths: List<F64>,
  misfit: Misfit,
}

// Whether the summary has just the samples that follow the burn-in, each once.
spec fn Printer.has_counted(self, samples: [Sample]) -> Bool {
  @steps < samples.size
    and @found.samples == max(@steps - @options.burn_in, 0)
    and @found.accepted == acceptances(samples, @options.burn_in, @steps)
    and every i, depths in @found.added {
      identical(depths, samples[@options.burn_in + i + 1].depths)
    }
    and (@steps <= @options.burn_in or @has_kept(samples[@options.burn_in + 1]))
}

spec fn Printer.has_kept(self, first: Sample) -> Bool {
  @first_kept is some((depths, misfit))
    and identical(depths, first.depths)
    and identical(misfit, first.misfit)
}

// How many of the steps from `begin` up to `end` were accepted.
spec fn acceptances(samples: [Sample], begin: Int, end: Int) -> Int {
  if 0 <= begin <= end < samples.size {
    samples[begin + 1..end + 1].count(sample => sample.is_accepted)
  } else {
    0
  }
}

// Whether it has kept up with a chain that had these samples.
pub spec fn Printer.has_followed(self, samples: [Sample]) -> Bool {
  @has_counted(samples) and @stands_at(samples[@steps])
}

// Whether its leader is the best of the samples that it has counted, if it's to have one.
spec fn Printer.has_leader(self, observed: Survey, samples: [Sample]) -> Bool {
  if @options.finds_best and @steps > @options.burn_in {
    @leader is some(leader) and leader.leads(observed, samples, @options.burn_in, @steps)
  } else {
    @leader is none
  }
}

spec fn Printer.stands_at(self, sample: Sample) -> Bool {
  identical(@depths, sample.depths) and identical(@misfit, sample.misfit)
}

spec fn Printer.names_best(self, observed: Survey, samples: [Sample], found: Best?) -> Bool {
  if found is some(sample) {
    @options.finds_best and sample.is_best_of(observed, samples, @options.burn_in, @steps)
  } else {
    not @options.finds_best
  }
}

// A line for each of the steps from `begin` up to `end`.
spec fn text(observed: Survey, label: [u8], samples: [Sample], begin: Int, end: Int) -> [u8] {
  decreases max(end, 0)

  if not (0 <= begin < end < samples.size) { return [] }
  sample = samples[end]
  text(observed, label, samples, begin, end - 1)
    + lines.line(label, end - 1, sample.is_accepted, sample.depths, shown_misfit(observed, sample))
}

spec fn shown_misfit(observed: Survey, sample: Sample) -> Misfit {
  if lines.needs_tracing(sample.misfit) {
    Misfit { value: plain.traced(observed, sample.depths) else 0.0 }
  } else {
    sample.misfit
  }
}

// Whether each misfit that's been traced again was the plain one. That's only tested.
spec fn is_tracing_right(observed: Survey) -> Bool {
  every Evaluator.traced_misfit(_, _, depths) returned misfit {
    identical(misfit, Misfit { value: plain.traced(observed, depths) else 0.0 })
  }
}

// `chain` is the chain's number, if it's one of several.
pub fn Printer.new(depths: [F64], misfit: Misfit, options: Options, chain: Int? = none) -> Printer {
  claim result.has_followed([Sample { is_accepted: false, depths, misfit }])
  claim result.options == options
  claim result.steps == 0 and result.leader is none
  claim result.label.bytes == if chain is some(number) { signed_decimal(number) + " " } else { [] }

  label = if chain is some(number) { "{number} " } else { "" }
  series = List.filled(if chain is none { 0 } else { depths.size }, Series())
  Printer { options, found: Estimate(depths.size), series, label, depths, misfit }
}

// Returns a line for each sample in the chain's next leg.
pub fn Printer.lines_for(
  edit self,
  observed: Survey,
  edit evaluator: Evaluator,
  leg: Leg,
) -> edit [u8] {
  @print(observed, edit evaluator, leg)
  @buffer
}

// Counts a leg's samples, and leaves their lines in the buffer.
fn Printer.print(edit self, observed: Survey, edit evaluator: Evaluator, leg: Leg) {
  // This stops the program if a leg is lost or repeated on its way from the chain.
  require leg.begin == @steps

  spec is_in_step = leg.is_told() and (old self).has_followed(leg.samples)
  spec first = max(leg.begin, old @options.burn_in)
  spec was_led =
    best.are_sound(observed, leg.samples) and (old self).has_leader(observed, leg.samples)
  claim @steps == leg.end and @options == old @options
  claim @label == old @label
  claim if is_in_step { @has_followed(leg.samples) }
  claim if is_in_step and was_led { @has_leader(observed, leg.samples) }
  claim if @options.is_quiet { @buffer.is_empty() }
  claim if is_in_step and not @options.is_quiet and is_tracing_right(observed) {
    @buffer == text(observed, @label, leg.samples, first, leg.end)
  }

  var out = @buffer.take(), is_accepted = false
  out.clear()
  for done, move in leg.moves {
    invariant @options == old @options and is_accepted == (done > 0)
    invariant if is_in_step and not @options.is_quiet and is_tracing_right(observed) {
      out == text(observed, @label, leg.samples, first, @steps)
    }

    invariant @steps == if done == 0 { leg.begin } else { leg.moves[done - 1].index }
    invariant if is_in_step {
      @has_counted(leg.samples) and @stands_at(leg.samples[@steps + Int(is_accepted)])
    }

    proof if is_in_step {
      leg.stays_before_move(done)
      if first <= move.index {
        text_joins(observed, @label, leg.samples, first, max(@steps, first), move.index)
      }
    }

    @stay(observed, edit evaluator, is_accepted, move.index, edit out, leg.samples)
    @depths[move.boundary] = move.depth
    @misfit = move.misfit
    is_accepted = true
  }

  proof if is_in_step {
    leg.stays_before_move(leg.moves.size)
    if first <= leg.end {
      text_joins(observed, @label, leg.samples, first, max(@steps, first), leg.end)
    }
  }

  @stay(observed, edit evaluator, is_accepted, leg.end, edit out, leg.samples)
  @buffer = out
}

pub fn Printer.summary(self, observed: Survey, work: Work) -> Text {
  spec burn_in = @options.burn_in

  // It warns just when the plain chain's first sample after the burn-in is over the limit.
  claim every samples: List<Sample> {
    every plan: Plan {
      if @steps > burn_in
          and @has_followed(samples)
          and samples[burn_in + 1].is_plain(observed, plan, burn_in + 1) {
        (report.poor_fit called)
          == warning.is_due(observed, plain.state_at(observed, plan, burn_in + 1).depths)
      }
    }
  }

  // It names the best sample after the burn-in if that's asked for, and otherwise none.
  claim before report.layers(_, named) {
    every samples: List<Sample> {
      if @steps > burn_in and @has_leader(observed, samples) {
        @names_best(observed, samples, named)
      }
    }
  }

  (depths, misfit) = @first_kept else panic("a run has at least one sample")
  var out = report.layers(@found, @leader?.best(observed))
  if warning.about(observed, depths, misfit) is some(found) { out.add(report.poor_fit(found)) }
  out + report.efficiency(@steps, work)
}

// Sums up a chain that's one of several.
pub fn Printer.outcome(take self, observed: Survey, number: Int) -> Outcome {
  claim identical(result.found, old @found) and identical(result.series, old @series)

  spec burn_in = old @options.burn_in

  // Its first misfit is the traced one of the plain chain's first sample after the burn-in.
  claim every samples: List<Sample> {
    every plan: Plan {
      if old @steps > burn_in
          and (old self).has_followed(samples)
          and samples[burn_in + 1].is_plain(observed, plan, burn_in + 1) {
        depths = plain.state_at(observed, plan, burn_in + 1).depths
        identical(result.first_depths, depths)
          and identical(plain.traced(observed, depths), result.first_misfit)
      }
    }
  }

  claim result.number == number
  claim every samples: List<Sample> {
    if old @steps > burn_in and (old self).has_leader(observed, samples) {
      (old self).names_best(observed, samples, result.best)
    }
  }

  (first_depths, _) = @first_kept else panic("a run has at least one sample")
  Outcome {
    number,
    seed: @options.seed,
    first_depths,
    first_misfit: fit.trace_sample(observed, first_depths),
    found: @found,
    series: @series,
    best: @leader?.best(observed),
  }
}

// Repeats the layers until `end` steps have been taken. Only the first can be an acceptance.
inline fn Printer.stay(
  edit self,
  observed: Survey,
  edit evaluator: Evaluator,
  is_new: Bool,
  end: Size,
  edit out: List<u8>,
  samples: ProofOnly<List<Sample>>,
) {
  spec is_in_step = (old self).has_counted(samples)
    and history.stays(samples, old @steps, end, is_new)
    and (old self).stands_at(samples[old @steps + Int(is_new)])
  claim identical(self, Printer {
    ..old self,
    steps: end,
    found: @found,
    series: @series,
    first_kept: @first_kept,
    leader: @leader,
  })

  claim if is_in_step { @has_followed(samples) }
  claim if is_in_step
      and best.are_sound(observed, samples)
      and (old self).has_leader(observed, samples) {
    @has_leader(observed, samples)
  }

  claim if @options.is_quiet { out == old out }
  claim if is_in_step and not @options.is_quiet and is_tracing_right(observed) {
    out == old out + text(observed, @label, samples, max(old @steps, @options.burn_in), end)
  }

  first = max(@steps, @options.burn_in)
  is_accepted = is_new and first == @steps
  @steps = end
  if end <= first { return }
  if first == @options.burn_in {
    @first_kept = (@depths, @misfit)
    if @options.finds_best { @leader = Leader(first + 1, @depths, @misfit) }
  } else if is_accepted and edit @leader is some(leader) {
    leader.challenge(observed, first + 1, @depths, @misfit)
  }

  for index in first..end {
    invariant if is_in_step {
      @found.samples == index - @options.burn_in
        and @found.accepted == acceptances(samples, @options.burn_in, index)
        and every i, depths in @found.added {
          identical(depths, samples[@options.burn_in + i + 1].depths)
        }
    }

    @found.add(@depths, is_accepted and index == first)
  }

  for layer in 0..@series.size {
    @series[layer].add(planet.thickness(@depths, layer), end - first)
  }

  if @options.is_quiet { return }

  shown = if lines.is_too_rough(@misfit) {
    evaluator.traced_misfit(observed, @depths)
  } else {
    @misfit
  }

  lines.add(edit out, @label, first, end, is_accepted, @depths, shown)
  proof if is_in_step and is_tracing_right(observed) {
    text_of_a_stay(observed, @label, samples, first, end, is_accepted, @depths, shown)
  }
}

proof fn text_of_a_stay(
  observed: Survey,
  label: [u8],
  samples: [Sample],
  first: Int,
  end: Int,
  is_accepted: Bool,
  depths: [F64],
  shown: Misfit,
) {
  require 0 <= first <= end < samples.size
  require every steps in first + 1..end + 1 {
    samples[steps].is_accepted == (is_accepted and steps == first + 1)
      and identical(samples[steps].depths, depths)
      and identical(shown_misfit(observed, samples[steps]), shown)
  }

  claim text(observed, label, samples, first, end)
    == lines.repeated(label, first, end, is_accepted, depths, shown)
  decreases end

  if first < end {
    text_of_a_stay(observed, label, samples, first, end - 1, is_accepted, depths, shown)
  }
}

proof fn text_joins(
  observed: Survey,
  label: [u8],
  samples: [Sample],
  begin: Int,
  middle: Int,
  end: Int,
) {
  require 0 <= begin <= middle <= end < samples.size
  claim text(observed, label, samples, begin, end)
    == text(observed, label, samples, begin, middle) + text(observed, label, samples, middle, end)
  decreases end

  if middle < end { text_joins(observed, label, samples, begin, middle, end - 1) }
}

// So the claim on one leg leads to the next, whose list of samples is longer.
pub proof fn Printer.keeps_following(self, earlier: [Sample], later: [Sample]) {
  require @has_followed(earlier), history.extends(later, earlier)
  claim @has_followed(later)
}

pub proof fn Printer.keeps_leader(self, observed: Survey, earlier: [Sample], later: [Sample]) {
  require @has_leader(observed, earlier), history.extends(later, earlier)
  claim @has_leader(observed, later)
}
