// These tests run the real main on a simulated machine.
import server/scenarios { CommandResult, run_command, start_command }
import ./reference

fn with_tool(scene: fn()) {
  scenarios.run(main, autostart: false, files: [("blind", reference.blind)], scene)
}

test "it prints the plain chain's samples after the burn-in, and their summary" with scenarios {
  // These samples straddle the end of a leg.
  kept = reference.samples(survey.parse(reference.blind), 7, 2040, 2060).split_off(2040)
  var lines = "# step accepted misfit layer1_km layer2_km\n", summary = ""
  var columns: List<List<F64>> = [[], []]
  for i, row in kept {
    (upper, lower) = (row.depths[0], row.depths[1] - row.depths[0])
    lines.add("{2041 + i} {if row.is_accepted { 1 } else { 0 }} {row.misfit.to_fixed(4)} ")
    lines.add("{upper.to_fixed(6)} {lower.to_fixed(6)}\n")
    columns[0].push(upper)
    columns[1].push(lower)
  }

  for i, column in columns {
    mean = column.sum() / 20.0
    spread = (column.sum(km => (km - mean) * (km - mean)) / 20.0).sqrt()
    summary.add("# layer {i + 1}: {mean.to_fixed(3)} +/- {spread.to_fixed(3)} km\n")
  }

  accepted = kept.count(row => row.is_accepted)
  summary.add("# accepted: {accepted} of 20 ({accepted * 5}.0%)\n")
  alone = "# evaluations: 2060 (2060 used, 0 discarded, 0 canceled)\n"
    + "# useful steps per evaluation: 1.000\n"
  command = "sample --seed 7 --burn-in 2040 -n 20"
  with_tool(() => {
    expect run_command("{command} -j 1 blind") == CommandResult { stdout: lines + summary + alone }
    expect run_command("{command} -j 1 -q", input: reference.blind)
      == CommandResult { stdout: summary + alone }
    threaded = run_command("{command} -j 3 blind")
    expect threaded.exit_code == 0
      and threaded.stdout.starts_with("{lines}{summary}# evaluations: ")
  })
}

test "the example is a survey that can be sampled" with scenarios {
  with_tool(() => {
    made_up = run_command("example --arrivals 3").stdout
    expect made_up.count("\narrival ") == 3
    expect run_command("sample - -n 1 --burn-in 0", input: made_up).stdout.contains("# layer 3: ")
  })
}

test "bad input is refused before anything is printed" with scenarios {
  with_tool(() => {
    expect run_command("sample", input: "radius 9\nlayer 4 thick")
      == CommandResult { exit_code: 1, stderr: "ahead: line 2: expected a number\n" }
    expect run_command("sample")
      == CommandResult { exit_code: 1, stderr: "ahead: the survey has no radius\n" }
    expect run_command("sample x")
      == CommandResult { exit_code: 2, stderr: "ahead: \"x\": no such file or folder\n" }
    for options in ["-n 0", "-j 0", "-j 257", "--burn-in -1", "--seed x", "-n 72057594037927936"] {
      refused = run_command("sample blind {options}")
      expect refused.exit_code == 2 and refused.stdout == ""
    }
  })
}

test "a reader that goes away ends the tool with 141" with scenarios {
  with_tool(() => {
    process = start_command("sample blind -j {each(1, 3)}")
    process.close_output()
    expect process.wait_for_exit(1m) == 141
  })
}
