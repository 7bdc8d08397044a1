fn verdict(allowance: F64, current: F64, proposed: F64, error: F64) -> Bool? {
  clearly_accepts(allowance, Misfit { value: current }, Misfit { value: proposed, error })
}

test verdict {
  1.0, 5.0, 5.5, 0.0             => true
  1.0, 5.0, 6.0, 0.0             => false
  1.0, 5.0, 5.5, 0.03            => true
  1.0, 5.0, 5.5, 0.04            => none
  1.0, 5.0, 6.5, 0.03            => false
  1.0, 5.0, 6.5, 0.04            => none
  1e-300, 1e60, 1e60, 0.0        => true
  F64.infinity(), 0.0, 1e60, 0.0 => true
}

test "a step is accepted if its luck is below the likelihood ratio" (seed: u64, nudge: i8) {
  first = Step.first(Plan { seed, burn_in: 0 }, [10.0])
  for rise in [F64(nudge) / 20.0, -first.draw.luck.ln() + (F64(nudge) + 0.5) * 1e-12] {
    expect first.accepts(Misfit { value: 0.0 }, Misfit { value: rise })
      == (first.draw.luck < (-rise).exp())
  }
}
