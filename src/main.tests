// These tests run the real main on a simulated machine.
import server/scenarios { CommandResult, run_command, start_command }
import ./example
import ./fixtures
import ./reference

fn with_tool(scene: fn()) {
  scenarios.run(main, autostart: false, files: [("blind", fixtures.blind)], scene)
}

// Expects this output on one thread and on three, and then the two lines that depend on them. The
// survey is saved as `file` if there is one, and is otherwise standard input.
fn expect_output(options: Str, survey_text: Str, output: Str, steps: Size, file: Str? = none) {
  with_tool(() => {
    if file is some(name) { scenarios.write_file(name, survey_text) }
    command = "sample {file else ""} {options}"
    input = if file is none { survey_text } else { "" }
    expect run_command("{command} -j 1", input: input)
      == CommandResult { stdout: "{output}{none_wasted(steps)}" }
    threaded = run_command("{command} --threads 3", input: input)
    expect threaded.exit_code == 0 and threaded.stdout.starts_with("{output}# evaluations: ")
  })
}

// What one thread prints last.
fn none_wasted(steps: Size) -> Text {
  "# evaluations: {steps} ({steps} used, 0 discarded, 0 canceled)\n"
    + "# useful steps per evaluation: 1.000\n"
}

// Expects that nothing is printed but a message that has these words.
fn expect_refusal(options: Str, input: Str, exit_code: Int, words: Str) {
  with_tool(() => {
    refused = run_command("sample {options}", input: input)
    expect refused.exit_code == exit_code
      and refused.stdout == ""
      and refused.stderr.contains(words)
  })
}

const two_layers = "radius 3390\nlayer 5.5 70\nlayer 7.8 550\ncore 9\n"
  + "arrival 10 87.7 1\narrival 30 235.0 1\narrival 60 427.5 1\narrival 80 525.5 1\n"

const ill_fitting = "radius 3390\nlayer 5.5 70\ncore 7.8\n"
  + "arrival 20 162.1 0.5\narrival 40 300 0.5\narrival 60 450 0.5\n"

fn poor_guess() -> Text {
  example.text(200, 1).replace("5.5 70\n", "5.5 500\n").replace("7.8 550\n", "7.8 1500\n")
}

// Each pick is a distance and a time, and commas come between them.
fn survey_of(layers: Str, picks: Str, sigma: F64) -> Text {
  layers + picks.split(',').map(pick => "\narrival {pick.trim()} {sigma}").join("")
}

// The example command

test "the example has noisy times at evenly spaced distances, and a seed picks the noise"
    with scenarios {
  lines = """
    # A made-up planet. Its layers are really [50, 600, 850] km thick.
    radius 3390
    layer 5.5 70
    layer 7.8 550
    layer 9 900
    core 10.5
    arrival 22.50000 179.554 0.5
    arrival 67.50000 465.575 0.5
    arrival 112.50000 627.975 0.5
    arrival 157.50000 710.613 0.5
    """
  with_tool(() => {
    expect run_command("example --arrivals 4 --seed 2") == CommandResult { stdout: "{lines}\n" }
  })
}

test "the example is a survey that can be sampled" with scenarios {
  with_tool(() => {
    made_up = run_command("example --arrivals 3").stdout
    expect made_up.count("\narrival ") == 3
    expect run_command("sample - -n 1 --burn-in 0", input: made_up).stdout.contains("# layer 3: ")
  })
}

// Reading a survey

test "a survey's file may have tabs, comments, Windows line ends and lines in any order"
    with scenarios {
  moon = "# The Moon\r\nradius\t1737\r\n\r\nlayer 3 45  # crust\r\narrival 180 450.57 2\r\n"
    + "\tlayer 7.5 3.8e2\r\ncore 8.2\r\narrival 12 71.52 0.4\r\narrival 0 -0.1 0.5\r\n"
    + "arrival 75 295.32 1\r\narrival 2 20.41 0.3\r\narrival 130 410.63 1.5"
  lines = """
    # step accepted misfit layer1_km layer2_km
    151 1 0.6856 39.612285 410.674449
    152 0 0.6856 39.612285 410.674449
    153 0 0.6856 39.612285 410.674449
    154 0 0.6856 39.612285 410.674449
    155 1 1.0933 39.612285 425.920527
    156 0 1.0933 39.612285 425.920527
    # layer 1: 39.612 +/- 0.000 km
    # layer 2: 415.756 +/- 7.187 km
    # accepted: 2 of 6 (33.3%)
    """
  options = "--seed 4 --burn-in 150 --samples 6"
  expect_output(options, moon, "{lines}\n", 156, file: "surveys/moon")
}

test "a byte-order mark at the start of a file or of standard input is skipped" with scenarios {
  marked = "\u{feff}# From a spreadsheet\n{fixtures.one_layer}"
  lines = """
    # step accepted misfit layer1_km
    2001 1 3.4657 45.912761
    2002 0 3.4657 45.912761
    2003 1 3.2265 49.136387
    # layer 1: 46.987 +/- 1.520 km
    # accepted: 2 of 3 (66.7%)
    """
  expect_output("-n 3", marked, "{lines}\n", 2003, file: each(none, "marked"))
}

// Bad surveys and options

test "a byte-order mark on a later line is refused" with scenarios {
  expect_refusal("-j 1", "# From a spreadsheet\n\u{feff}{fixtures.one_layer}", 1, "line 2")
}

test "a core that's slower than the layer above it is refused" with scenarios {
  input = "radius 6371\nlayer 6 35\nlayer 13 2850\ncore 8\narrival 30 370 1\n"
  expect_refusal("", input, 1, "line 4")
}

test "a first guess that leaves no room for the core is refused" with scenarios {
  input = "radius 1000\nlayer 5 400\nlayer 6 600\ncore 8\narrival 30 100 1\n"
  expect_refusal("", input, 1, "no room")
}

test "a file that's missing is named" with scenarios { expect_refusal("missing", "", 2, "missing") }

test "bad input is refused before anything is printed" with scenarios {
  with_tool(() => {
    expect run_command("sample", input: "radius 9\nlayer 4 thick")
      == CommandResult { exit_code: 1, stderr: "ahead: line 2: expected a number\n" }
    expect run_command("sample")
      == CommandResult { exit_code: 1, stderr: "ahead: the survey has no radius\n" }
    expect run_command("sample x")
      == CommandResult { exit_code: 2, stderr: "ahead: \"x\": no such file or folder\n" }
    for options in ["-n 0", "-j 0", "-j 257", "--burn-in -1", "--seed x", "-n 72057594037927936"] {
      refused = run_command("sample blind {options}")
      expect refused.exit_code == 2 and refused.stdout == ""
    }
  })
}

test "more than 256 threads are refused" with scenarios {
  input = "radius 3390\nlayer 5.5 50\ncore 7.8\narrival 20 162.1 0.5\n"
  expect_refusal("--threads 257", input, 2, "threads")
}

test "a bad number of chains is refused, and so are too many steps in all" with scenarios {
  (options, message) = each(
    ("--chains 0", "chains"),
    ("--chains 257", "chains"),
    ("--chains -1", "chains"),
    ("--chains x", "chains"),
    ("--chains 2 --burn-in 1 -n 36028797018963968 -q", "too many steps"),
    ("--chains 3 --burn-in 0 -n 24019198012642646", "too many steps"),
    ("--chains 256 --burn-in 72057594037927936 -n 72057594037927936", "too many steps"),
  )
  expect_refusal(options, fixtures.one_layer, 2, message)
}

// One chain's samples and layers

test "the plain chain's samples after the burn-in are printed, and their summary" with scenarios {
  // These samples straddle the end of a leg.
  observed = survey.parse(fixtures.blind)
  kept = reference.samples(observed, 7, 2040, 2060).split_off(2040)
  var lines = "# step accepted misfit layer1_km layer2_km\n", summary = ""
  var columns: List<List<F64>> = [[], []]
  for i, row in kept {
    (upper, lower) = (row.depths[0], row.depths[1] - row.depths[0])
    lines.add("{2041 + i} {if row.is_accepted { 1 } else { 0 }} {row.misfit.to_fixed(4)} ")
    lines.add("{upper.to_fixed(6)} {lower.to_fixed(6)}\n")
    columns[0].push(upper)
    columns[1].push(lower)
  }

  for i, column in columns {
    mean = column.sum() / 20.0
    spread = (column.sum(km => (km - mean) * (km - mean)) / 20.0).sqrt()
    summary.add("# layer {i + 1}: {mean.to_fixed(3)} +/- {spread.to_fixed(3)} km\n")
  }

  accepted = kept.count(row => row.is_accepted)
  summary.add("# accepted: {accepted} of 20 ({accepted * 5}.0%)\n")
  summary.add(reference.warning_for(observed, kept[0]))
  options = "--seed 7 --burn-in 2040 -n 20"
  if each(false, true) {
    expect_output("{options} -q", fixtures.blind, summary, 2060)
  } else {
    expect_output(options, fixtures.blind, lines + summary, 2060, file: "survey")
  }
}

test "the samples of a crust of two layers are printed" with scenarios {
  picks = """
    0.1323 2.7357, 0.278 5.2634, 0.3262 6.0895, 0.9499 18.4251, 1.1296 21.7566,
    1.2382 23.4202, 1.2944 24.8372, 1.3085 24.8133, 1.311 25.3027, 1.3143 24.7961,
    1.325 25.9911, 1.6754 30.1018, 1.7805 32.2401, 1.8759 33.8235, 2.1333 36.7969,
    2.3255 39.2977, 2.3989 40.6624, 2.6011 43.3614, 2.7069 44.5233, 2.7891 46.0078,
    3.1456 50.7491, 3.6811 58.555, 3.9168 61.8438, 4.1724 65.3451, 4.1757 65.0837,
    4.641 71.4339, 5.0645 76.8648, 5.2034 79.5877, 5.9726 89.8354, 6.3304 95.5425,
    6.6222 98.9182, 6.7946 101.2598, 6.9057 102.8873, 7.6374 112.6667, 7.7105 114.0146,
    8.4226 124.2663, 9.04 132.0257, 9.0991 133.1932, 9.8474 144.0839, 9.8901 144.4482
    """
  input = survey_of("radius 6371\nlayer 5.8 22\nlayer 6.5 17\ncore 8", picks, 0.3)
  lines = """
    # step accepted misfit layer1_km layer2_km
    301 1 19.7810 27.418887 4.801700
    302 1 20.0831 29.449688 2.770899
    303 1 20.0256 29.402639 2.817948
    304 0 20.0256 29.402639 2.817948
    305 0 20.0256 29.402639 2.817948
    306 1 19.3338 29.402639 2.491177
    307 0 19.3338 29.402639 2.491177
    308 0 19.3338 29.402639 2.491177
    # layer 1: 29.161 +/- 0.658 km
    # layer 2: 2.937 +/- 0.720 km
    # accepted: 4 of 8 (50.0%)
    """
  expect_output("--seed 1 --burn-in 300 -n 8", input, "{lines}\n", 308)
}

test "a step that leaves no room for the core is rejected, though the misfit is the same"
    with scenarios {
  input = "radius 900\nlayer 5 430\nlayer 5 440\ncore 5\narrival 90 254 1\n"
  lines = """
    # step accepted misfit layer1_km layer2_km
    1 1 0.1559 430.000000 464.461095
    2 0 0.1559 430.000000 464.461095
    3 1 0.1559 430.000000 392.428700
    4 1 0.1559 419.969559 402.459141
    5 1 0.1559 397.640038 424.788663
    6 1 0.1559 397.640038 422.751120
    7 1 0.1559 409.688339 410.702818
    8 1 0.1559 386.065932 434.325226
    9 1 0.1559 425.627227 394.763931
    10 1 0.1559 425.627227 434.384225
    # layer 1: 415.226 +/- 15.470 km
    # layer 2: 424.553 +/- 24.454 km
    # accepted: 9 of 10 (90.0%)
    """
  expect_output("- --seed 3 --burn-in 0 -n 10", input, "{lines}\n", 10)
}

test "layers of nearly the same speed are left loose" with scenarios {
  picks = """
    0.6403 4.13, 12.9788 95.791, 18.4727 135.614, 23.6456 173.8189, 34.964 254.0194,
    35.3612 256.4234, 39.5261 286.3954, 53.3283 380.1213, 57.5119 407.2399, 59.3798 420.1357,
    61.5637 432.76, 64.7681 452.4949, 65.7865 460.2833, 72.0239 497.9929, 72.163 498.472,
    81.1887 550.4341, 91.0685 602.9831, 91.9535 608.2068, 103.6531 664.9419, 117.4647 722.427,
    121.0498 735.0061, 125.4748 751.0353, 128.8702 762.6874, 136.8023 786.0027, 142.0836 799.6102,
    144.8712 806.5941, 159.8192 831.9018, 162.0151 834.5299, 176.1615 844.5632, 177.237 844.696
    """
  input =
    survey_of("radius 3390\nlayer 8 70\nlayer 8.01 550\nlayer 8.02 900\ncore 8.03", picks, 0.5)
  lines = """
    # layer 1: 191.049 +/- 151.250 km
    # layer 2: 431.359 +/- 261.140 km
    # layer 3: 717.520 +/- 689.391 km
    # accepted: 94 of 200 (47.0%)
    """
  expect_output("--seed 1 --burn-in 200 -n 200 -q", input, "{lines}\n", 400)
}

// The acceptance rate

test "an acceptance rate of 38.25% is rounded up" with scenarios {
  lines = "# layer 1: 47.663 +/- 1.880 km\n# accepted: 153 of 400 (38.3%)\n"
  expect_output("--burn-in 200 -n 400 -q", fixtures.one_layer, lines, 600)
}

test "an acceptance rate of 35.65% is rounded up, though no float holds it" with scenarios {
  lines = "# layer 1: 47.727 +/- 1.864 km\n# accepted: 713 of 2000 (35.7%)\n"
  expect_output("--seed 10 --burn-in 200 -n 2000 -q", fixtures.one_layer, lines, 2200)
}

test "a pool's acceptance rate of 33.15% is rounded up" with scenarios {
  lines = """
    # chain 1: seed 5, first misfit 0.6176, kept
    # chain 2: seed 6, first misfit 1.1129, kept
    # chain 3: seed 7, first misfit 1.1073, kept
    # chain 4: seed 8, first misfit 2.8151, kept
    # layer 1: 50.244 +/- 2.926 km, 95% from 44.218 to 55.836, R-hat 1.036
    # layer 2: 599.533 +/- 12.623 km, 95% from 572.086 to 625.851, R-hat 1.087
    # accepted: 663 of 2000 (33.2%)
    """
  expect_output(
    "--chains 4 --seed 5 --burn-in 200 -n 500 -q",
    two_layers,
    "{lines}\n" + reference.disagreement,
    2800,
  )
}

test "an acceptance rate that's just short of a tie is rounded down" with scenarios {
  lines = "# layer 1: 47.812 +/- 1.811 km\n# accepted: 360 of 1033 (34.8%)\n"
  expect_output("--seed 277 --burn-in 200 -n 1033 -q", fixtures.one_layer, lines, 1233)
}

// The warning of a poor fit

test "the summary warns of a chain that a poor first guess left stuck" with scenarios {
  set_time_limit(120s)
  lines = """
    # layer 1: 197.990 +/- 0.621 km
    # layer 2: 0.029 +/- 0.028 km
    # layer 3: 1303.626 +/- 2.876 km
    # accepted: 3386 of 10000 (33.9%)
    """
  warning = reference.warning("29830.0013", "150.0000")
  expect_output("--seed 3 -q", poor_guess(), "{lines}\n{warning}", 12_000)
}

test "the summary warns of too short a burn-in, though the chain settles later" with scenarios {
  set_time_limit(120s)
  lines = """
    # layer 1: 50.282 +/- 1.623 km
    # layer 2: 599.288 +/- 8.228 km
    # layer 3: 848.903 +/- 11.700 km
    # accepted: 102 of 3000 (3.4%)
    """
  warning = reference.warning("2692.6871", "150.0000")
  expect_output("--burn-in 0 -n 3000 -q", example.text(200, 1), "{lines}\n{warning}", 3000)
}

test "the summary warns of a poor fit when the samples are printed" with scenarios {
  lines = """
    # step accepted misfit layer1_km
    6 1 226.3725 62.003914
    7 0 226.3725 62.003914
    8 0 226.3725 62.003914
    # layer 1: 62.004 +/- 0.000 km
    # accepted: 1 of 3 (33.3%)
    """
  warning = reference.warning("226.3725", "7.6237")
  expect_output("--burn-in 5 -n 3", ill_fitting, "{lines}\n{warning}", 8)
}

test "a misfit at the limit gives no warning, and one that's a hair over does" with scenarios {
  lines = """
    # step accepted misfit layer1_km
    1 1 14.0000 100.408732
    2 1 14.0000 106.757043
    # layer 1: 103.583 +/- 3.174 km
    # accepted: 2 of 2 (100.0%)
    """
  over = reference.warning("14.0000", "14.0000")
  (last_time, warning) = each((0.0, ""), (0.001, over[..]))
  expect_output("--burn-in 0 -n 2", fixtures.at_the_limit(last_time), "{lines}\n{warning}", 2)
}

test "an arrival that's an hour late drags the layers off, with a warning" with scenarios {
  input = fixtures.an_hour_late()
  lines = """
    # layer 1: 311.251 +/- 0.018 km
    # layer 2: 440.032 +/- 0.018 km
    # layer 3: 192.768 +/- 0.000 km
    # accepted: 1 of 100 (1.0%)
    """
  expect_output(
    "--seed 1 --burn-in 400 -n 100 -q",
    input,
    "{lines}\n" + reference.warning("25532787.1997", "150.0000"),
    500,
  )
}

// Several chains

test "--chains 1 gives the summary that several chains have" with scenarios {
  lines = """
    # chain 1: seed 1, first misfit 2.9526, kept
    # layer 1: 47.663 +/- 1.880 km, 95% from 44.118 to 51.267, R-hat 1.001
    # accepted: 153 of 400 (38.3%)
    """
  expect_output("--chains 1 --burn-in 200 -n 400 -q", fixtures.one_layer, "{lines}\n", 600)
}

test "each chain's samples are printed in turn, and seed 0 follows the largest" with scenarios {
  lines = """
    # chain step accepted misfit layer1_km
    1 51 1 3.1954 49.057269
    1 52 0 3.1954 49.057269
    1 53 0 3.1954 49.057269
    1 54 1 3.0916 46.800535
    1 55 0 3.0916 46.800535
    2 51 0 4.2155 50.690080
    2 52 1 5.0564 44.009452
    2 53 1 3.4566 49.618744
    2 54 0 3.4566 49.618744
    2 55 1 2.9610 48.039311
    # chain 1: seed 18446744073709551615, first misfit 3.1954, kept
    # chain 2: seed 0, first misfit 4.2155, kept
    # layer 1: 48.275 +/- 1.841 km, 95% from 44.009 to 50.690, R-hat 0.841
    # accepted: 5 of 10 (50.0%)
    """
  expect_output(
    "--chains 2 --seed 18446744073709551615 --burn-in 50 -n 5",
    fixtures.one_layer,
    "{lines}\n",
    110,
  )
}

test "chains that a poor first guess left stuck are set aside" with scenarios {
  set_time_limit(120s)
  lines = """
    # chain 1: seed 3, first misfit 29830.0013, set aside
    # chain 2: seed 4, first misfit 81.1725, kept
    # chain 3: seed 5, first misfit 29801.4434, set aside
    # chain 4: seed 6, first misfit 79.3884, kept
    # layer 1: 49.954 +/- 0.339 km, 95% from 49.272 to 50.619, R-hat 1.007
    # layer 2: 602.444 +/- 1.498 km, 95% from 599.590 to 605.323, R-hat 1.004
    # layer 3: 843.592 +/- 2.354 km, 95% from 839.094 to 848.268, R-hat 1.001
    # accepted: 7393 of 20000 (37.0%)
    """
  expect_output("--chains 4 --seed 3 -q", poor_guess(), "{lines}\n", 48_000)
}

test "a chain is set aside by how far its first misfit is above the lowest" with scenarios {
  lines = """
    # chain 1: seed 2051, first misfit 6.5263, kept
    # chain 2: seed 2052, first misfit 2.6571, kept
    # chain 3: seed 2053, first misfit 0.5739, kept
    # chain 4: seed 2054, first misfit 6.6197, set aside
    # layer 1: 51.066 +/- 3.440 km, 95% from 43.548 to 56.291, R-hat 1.410
    # layer 2: 596.882 +/- 15.915 km, 95% from 565.328 to 618.641, R-hat 1.684
    # accepted: 46 of 123 (37.4%)
    """
  expect_output(
    "--chains 4 --seed 2051 --burn-in 20 -n 41 -q",
    two_layers,
    "{lines}\n" + reference.disagreement,
    244,
  )
}

test "a poor fit is warned of by the lowest first misfit, before an unknown R-hat" with scenarios {
  lines = """
    # chain step accepted misfit layer1_km
    1 6 1 226.3725 62.003914
    1 7 0 226.3725 62.003914
    1 8 0 226.3725 62.003914
    2 6 1 195.8365 51.899396
    2 7 0 195.8365 51.899396
    2 8 1 196.4906 52.585618
    3 6 1 212.2250 58.903358
    3 7 0 212.2250 58.903358
    3 8 1 198.8966 54.229118
    # chain 1: seed 1, first misfit 226.3725, set aside
    # chain 2: seed 2, first misfit 195.8365, kept
    # chain 3: seed 3, first misfit 212.2250, set aside
    # layer 1: 52.128 +/- 0.323 km, 95% from 51.899 to 52.586, R-hat unknown
    # accepted: 2 of 3 (66.7%)
    """
  expect_output(
    "--chains 3 --burn-in 5 -n 3",
    ill_fitting,
    "{lines}\n" + reference.warning("195.8365", "7.6237") + reference.disagreement,
    24,
  )
}

test "a layer that varies within no half has no R-hat, though the next one does" with scenarios {
  lines = """
    # chain step accepted misfit layer1_km layer2_km
    1 101 0 0.4423 47.040865 607.429243
    1 102 1 0.9709 47.040865 618.704751
    1 103 0 0.9709 47.040865 618.704751
    1 104 0 0.9709 47.040865 618.704751
    2 101 0 0.1840 51.841702 596.756774
    2 102 0 0.1840 51.841702 596.756774
    2 103 0 0.1840 51.841702 596.756774
    2 104 0 0.1840 51.841702 596.756774
    # chain 1: seed 3, first misfit 0.4423, kept
    # chain 2: seed 4, first misfit 0.1840, kept
    # layer 1: 49.441 +/- 2.400 km, 95% from 47.041 to 51.842, R-hat unknown
    # layer 2: 606.321 +/- 10.169 km, 95% from 596.757 to 618.705, R-hat 2.917
    # accepted: 1 of 8 (12.5%)
    """
  expect_output(
    "--chains 2 --seed 3 --burn-in 100 -n 4",
    two_layers,
    "{lines}\n" + reference.disagreement,
    208,
  )
}

// The best sample

test "--best names the step at which the best sample first comes" with scenarios {
  lines = """
    # step accepted misfit layer1_km layer2_km
    101 0 0.2439 49.041471 596.551419
    102 1 0.2132 52.060947 593.531943
    103 0 0.2132 52.060947 593.531943
    104 0 0.2132 52.060947 593.531943
    105 1 0.5460 52.060947 602.541401
    106 0 0.5460 52.060947 602.541401
    107 1 1.1397 52.060947 580.608060
    108 0 1.1397 52.060947 580.608060
    # layer 1: 51.684 +/- 0.999 km
    # layer 2: 592.931 +/- 7.926 km
    # best: step 102, misfit 0.2132, layers 52.060947 593.531943 km
    # accepted: 3 of 8 (37.5%)
    """
  expect_output("--best --seed 15 --burn-in 100 -n 8", two_layers, "{lines}\n", 108)
}

test "a quiet run has the best line" with scenarios {
  lines = """
    # layer 1: 49.540 +/- 1.388 km
    # layer 2: 599.978 +/- 4.909 km
    # layer 3: 857.292 +/- 5.426 km
    # best: step 535, misfit 8.2081, layers 49.764039 602.747777 849.577649 km
    # accepted: 57 of 200 (28.5%)
    """
  expect_output("--best --seed 2 --burn-in 500 -n 200 -q", example.text(20, 1), "{lines}\n", 700)
}

test "the best sample may be a rejection that follows the burn-in" with scenarios {
  lines = """
    # step accepted misfit layer1_km
    31 0 3.0966 46.783477
    32 1 3.1421 48.909254
    33 0 3.1421 48.909254
    34 0 3.1421 48.909254
    35 0 3.1421 48.909254
    # layer 1: 48.484 +/- 0.850 km
    # best: step 31, misfit 3.0966, layers 46.783477 km
    # accepted: 1 of 5 (20.0%)
    """
  expect_output("--best --seed 16 --burn-in 30 -n 5", fixtures.one_layer, "{lines}\n", 35)
}

test "the best line comes even when there's a warning" with scenarios {
  lines = """
    # step accepted misfit layer1_km
    1 0 282.4629 70.000000
    2 0 282.4629 70.000000
    3 1 276.7335 69.336797
    4 1 258.8221 67.096496
    # layer 1: 69.108 +/- 1.193 km
    # best: step 4, misfit 258.8221, layers 67.096496 km
    # accepted: 2 of 4 (50.0%)
    """
  expect_output(
    "--best --seed 1 --burn-in 0 -n 4",
    ill_fitting,
    "{lines}\n" + reference.warning("282.4629", "7.6237"),
    4,
  )
}

test "--best finds a crust's thickness" with scenarios {
  picks = """
    0.2445 4.7874, 0.3482 6.6222, 0.3851 6.9152, 0.6273 11.6215, 1.1575 21.6344,
    1.4921 28.4294, 1.5973 29.7219, 2.0136 36.0181, 2.0414 35.9844, 2.0709 36.2326,
    2.2146 38.5789, 2.5602 42.9343, 2.7648 46.4873, 3.1827 51.8508, 3.5064 55.9692,
    3.5929 57.2809, 3.7167 59.391, 3.7216 58.7824, 3.7283 59.4583, 3.9296 62.1746,
    4.2798 66.8578, 4.5155 70.0261, 4.9637 76.4988, 5.101 78.357, 5.5005 83.3722,
    5.7572 87.0675, 5.8456 88.9625, 5.8566 88.7508, 6.3667 95.8005, 6.4657 97.2061,
    6.6011 98.7708, 7.3924 109.9649, 7.8481 116.3034, 7.8828 116.5896, 8.3073 122.0933,
    8.6884 126.9638, 8.75 128.6336, 8.8336 130.0121, 9.4548 138.8508, 9.9854 145.6896
    """
  input = survey_of("radius 6371\nlayer 6 38\ncore 8", picks, 0.3)
  lines = """
    # layer 1: 35.111 +/- 0.257 km
    # best: step 573, misfit 18.9725, layers 35.100370 km
    # accepted: 643 of 1500 (42.9%)
    """
  expect_output("--best --seed 1 --burn-in 200 -n 1500 -q", input, "{lines}\n", 1700)
}

test "with --chains, the best line is the pool's, and names its chain" with scenarios {
  lines = """
    # chain 1: seed 12, first misfit 1.9320, kept
    # chain 2: seed 13, first misfit 12.4874, set aside
    # chain 3: seed 14, first misfit 11.9749, set aside
    # chain 4: seed 15, first misfit 2.1770, kept
    # layer 1: 50.602 +/- 3.328 km, 95% from 42.972 to 56.904, R-hat 1.325
    # layer 2: 597.108 +/- 11.761 km, 95% from 573.626 to 621.938, R-hat 1.283
    # best: chain 4, step 60, misfit 0.0955, layers 48.693844 605.104583 km
    # accepted: 31 of 80 (38.8%)
    """
  expect_output(
    "--best --chains 4 --seed 12 --burn-in 20 -n 40 -q",
    two_layers,
    "{lines}\n" + reference.disagreement,
    240,
  )
}

test "the best line names its chain even if there's only one" with scenarios {
  lines = """
    # chain 1: seed 1, first misfit 0.9543, kept
    # layer 1: 47.551 +/- 0.000 km, 95% from 47.551 to 47.551, R-hat unknown
    # layer 2: 618.378 +/- 0.000 km, 95% from 618.378 to 618.378, R-hat unknown
    # best: chain 1, step 101, misfit 0.9543, layers 47.551282 618.377764 km
    # accepted: 1 of 1 (100.0%)
    """
  expect_output(
    "--best --chains 1 --seed 1 --burn-in 100 -n 1 -q",
    two_layers,
    "{lines}\n" + reference.disagreement,
    101,
  )
}

test "of equal misfits, the best line names the lowest chain" with scenarios {
  lines = """
    # chain step accepted misfit layer1_km
    1 1 1 3.1668 48.979990
    1 2 0 3.1668 48.979990
    2 1 0 2.9581 48.000000
    2 2 1 3.2660 46.317692
    3 1 0 2.9581 48.000000
    3 2 1 3.0787 48.702578
    # chain 1: seed 5, first misfit 3.1668, kept
    # chain 2: seed 6, first misfit 2.9581, kept
    # chain 3: seed 7, first misfit 2.9581, kept
    # layer 1: 48.163 +/- 0.921 km, 95% from 46.318 to 48.980, R-hat unknown
    # best: chain 2, step 1, misfit 2.9581, layers 48.000000 km
    # accepted: 3 of 6 (50.0%)
    """
  expect_output(
    "--best --chains 3 --seed 5 --burn-in 0 -n 2",
    fixtures.one_layer.replace("5.5 50", "5.5 48"),
    "{lines}\n" + reference.disagreement,
    6,
  )
}

test "a pool's best line comes before both of its warnings" with scenarios {
  lines = """
    # chain 1: seed 6, first misfit 195.6424, kept
    # chain 2: seed 7, first misfit 224.8579, set aside
    # chain 3: seed 8, first misfit 195.2883, kept
    # layer 1: 49.663 +/- 1.187 km, 95% from 46.496 to 51.823, R-hat 1.298
    # best: chain 3, step 14, misfit 195.1032, layers 49.964626 km
    # accepted: 11 of 60 (18.3%)
    """
  expect_output(
    "--chains 3 --best --quiet --seed 6 --burn-in 8 -n 30",
    ill_fitting,
    "{lines}\n" + reference.warning("195.2883", "7.6237") + reference.disagreement,
    114,
  )
}

// Lost output

test "a reader that goes away ends the tool with 141" with scenarios {
  // The last of these has just 2^56 steps, which are allowed.
  chains = each("", " --chains 3", " --chains 2 --burn-in 0 -n 36028797018963968")
  with_tool(() => {
    process = start_command("sample blind -j {each(1, 3)}{chains}")
    process.close_output()
    expect process.wait_for_exit(1m) == 141
  })
}
