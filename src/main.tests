// These tests run the real main on a simulated machine.
import csv
import server/scenarios { CommandResult, read_file, run_command, start_command }
import ./helpers { header, top_speed_header }

pub const three_tubes: Str = "hole,length_m,bore_mm\nbow,3,0.8\nmid,4,0.8\nstern,6,0.8\n"

pub fn with_tool(scene: fn()) {
  scenarios.run(main, autostart: false, files: [("tubes.csv", three_tubes)], scene)
}

// The pressures in a report's table, which ends at the first blank line.
fn pressures(report: Str) -> List<F64> {
  (table, _) = report.cut_text("\n\n")
  table.lines().filter_map(line => (try line.words().get(1)).to_float())
}

test "a survey prints each hole's pressure" with scenarios {
  input = "hole,length_m,bore_mm,sim_pressure_pa\na,3,0.8,1500\nb,4,0.8,-320\nc,6,0.8,75\n"
  with_tool(() => {
    result = run_command("- --run-length 10 --tolerance 1", input: input)
    expect result.exit_code == 0 and result.stderr == ""
    [a, b, c] = pressures(result.stdout) else panic("{result.stdout}")
    expect a.is_near(1500.0, 1.0) and b.is_near(-320.0, 1.0) and c.is_near(75.0, 1.0)
    expect result.stdout.ends_with("No blockages are suspected.\n")
  })
}

test "the options reach the scanner and the simulator" with scenarios {
  (options, exit_code, words) = each(
    ("--run-length 9 --max-runs 1", 1, "no runs were left"),
    ("--run-length 5 --speed 1 --acceleration 2", 0, "Measured 3 of 3 holes in 1 run."),
    ("--run-length 30 --sim-miss-step 8", 0, "misplaced 1 time, which threw away 3 readings"),
    ("--run-length 30 --sim-double-step 7", 0, "misplaced 1 time"),
    ("--run-length 30 --sim-jam-step 1", 1, "not measured: the valve failed"),
    ("--run-length 30 --sim-drift -500", 0, "drifted -2."),
  )

  with_tool(() => {
    result = run_command("tubes.csv {options}")
    expect result.exit_code == exit_code and result.stdout.contains(words)
  })
}

test "the same seed gives the same survey" with scenarios {
  with_tool(() => {
    first = run_command("tubes.csv --run-length 30")
    expect run_command("tubes.csv --run-length 30 --sim-seed 1") == first
    expect run_command("tubes.csv --run-length 30 --sim-seed 2") != first
  })
}

test "a report that's lost has its own exit code" with scenarios {
  with_tool(() => {
    process = start_command("tubes.csv --run-length 30")
    process.close_output()
    expect process.wait_for_exit(1m) == 3
  })
}

test "each printed pressure is within the tolerance on the command line" with scenarios {
  truths = List.filled_by(100, hole => 300.25 * F64(hole % 7) - 700.0)
  var input = "hole,length_m,bore_mm,sim_pressure_pa\n"
  for hole, truth in truths { input.add("h{hole},2,0.8,{truth}\n") }
  tolerance = each(0.5, 20.0)
  with_tool(() => {
    result = run_command("- --run-length 30 --sim-drift 500 --tolerance {tolerance}", input: input)
    expect result.exit_code == 0
    var worst = 0.0, squares = 0.0
    for hole, truth in truths {
      [name, pressure, ..] = result.stdout.lines()[hole + 1].words().list() else panic("no row")
      expect name == "h{hole}"
      error = (pressure.to_float() else panic("no pressure")) - truth
      worst = max(worst, error.abs())
      squares += error * error
    }

    // A survey that's far more exact than was asked for has wasted tank time.
    expect tolerance / 10.0 < worst <= tolerance
    expect (squares / F64(truths.size)).sqrt() < tolerance / 5.0
  })
}

pub const sample_hull: Str = embed "../examples/hull.csv"

// Surveys this list of tubes, and expects just this report.
pub fn expect_report(hull: Str, options: Str, exit_code: u8, report: Str) {
  scenarios.run(main, autostart: false, files: [("hull.csv", hull)], () => {
    expect run_command("hull.csv {options}") == CommandResult { exit_code, stdout: report }
  })
}

pub const fast_hull: Text = header + """
  stem,3,0.8,10125,
  shoulder,3.8,0.8,-3037.5,60
  keel,5,0.8,-506.25,100
  skeg,6,0.8,1620,

  """

// The rows of out.csv, below its header.
pub fn saved_rows() -> List<List<Text>> {
  rows = csv.rows(read_file("out.csv") else panic("there's no file"), ',')
  copy rows[1..]
}

test "the file has the numbers of a single speed's report, which it doesn't change" with scenarios {
  with_tool(() => {
    plain = run_command("tubes.csv --run-length 30")
    expect run_command("tubes.csv --run-length 30 --csv out.csv --density 900") == plain
    rows = saved_rows()
    expect rows.size == 3
    for hole, row in rows {
      expect plain.stdout.lines()[hole + 1].words().list().join(",")
        == [0, 2, 4, 5, 6].map(column => row[column]).join(",")
      [pressure, cp] = row[2..4].filter_map(cell => cell.to_float()) else panic("{row}")
      expect row[1] == "2" and cp.is_near(pressure / 1800.0, 0.0006)
    }
  })
}

test "a series' report and its file agree, however it ends" with scenarios {
  options = each("", "--max-runs 1", "--max-runs 2", "--sim-jam-step 1", "--sim-jam-step 31")
  holes = ["stem", "shoulder", "keel", "skeg"]
  with_tool(() => {
    result =
      run_command("- --run-length 160 --speeds 4.5,2,3 --csv out.csv {options}", input: fast_hull)

    lines = result.stdout.lines()
    rows = saved_rows()
    expect rows.size == 12
    for index, row in rows {
      [hole, speed, _, cp, _, _, _, blockage, reason] = row else panic("{row}")
      expect hole == holes[index % 4] and speed == ["4.5", "2", "3"][index / 4]
      expect lines[2 + index % 4].words().list()[1 + index / 4] == if cp == "" { "-" } else { cp }
      reasons = lines.filter_map(line => {
        (speeds, said) = (try line.strip_prefix("  {hole} at ")).cut_text(" m/s: ")
        if speeds.split_text(", ").has(speed) { said } else { none }
      })

      expect reasons.size == (if cp == "" { 1 } else { 0 }) and reasons.join("") == reason
      expect (blockage == "suspected") == result.stdout.contains("\n  {hole}: ")
      expect (blockage == "not checked")
        == lines.any(line => line.starts_with("Not checked") and line.contains(hole))
    }
  })
}

test "the file is written though the report is lost" with scenarios {
  with_tool(() => {
    process = start_command("tubes.csv --run-length 30 --speeds 1,2 --csv out.csv")
    process.close_output()
    expect process.wait_for_exit(1m) == 3 and saved_rows().size == 6
  })
}

test "the report is printed though the file is lost, and no part of that is left" with scenarios {
  with_tool(() => {
    whole = run_command("tubes.csv --run-length 30 --speeds 1,2")
    is_full = each(true, false)
    scenarios.main_host().edit_disk(disk => {
      if is_full { disk.free_bytes = 100 } else { disk.failing_syncs = 1 }
    })

    result = run_command("tubes.csv --run-length 30 --speeds 1,2 --csv out.csv")
    expect result.exit_code == 3 and result.stdout == whole.stdout
    expect result.stderr.contains("out.csv") and read_file("out.csv") is none
  })
}

test "a skipped hole is no fault, and doesn't cost the all-clear" with scenarios {
  hull = "{top_speed_header}stem,3,0.8,4,1980,\nshoulder,3.8,0.8,,-610,\nskeg,6,0.8,25,310,\n"
  options = "--run-length 160 --speeds 2,3,4.5 --tolerance 0.5 --csv out.csv"
  expect_report(hull, options, 0, """
    Pressure coefficients, in water of 1000 kg/m^3
    hole       2 m/s   3 m/s  4.5 m/s
    stem       0.990   0.990        -
    shoulder  -0.305  -0.305   -0.305
    skeg       0.155   0.155    0.155

    Measured 8 of 9 pressures in 3 runs.
    Tolerance: 0.001 at 2 m/s, 0.001 at 3 m/s, 0.001 at 4.5 m/s
    Not measured:
      stem at 4.5 m/s: above its top speed
    No blockages are suspected.

    """)
}

test "a hole is surveyed at exactly its top speed, though a faster one came first" with scenarios {
  hull = "{top_speed_header}stem,3,0.8,,4455,\nchine,3.8,0.8,2.50,-900,\ntransom,6,0.8,2.49,450,\n"
  options = "--run-length 100 --speeds 3,2,2.5 --tolerance 0.5"
  expect_report(hull, options, 0, """
    Pressure coefficients, in water of 1000 kg/m^3
    hole     3 m/s   2 m/s  2.5 m/s
    stem     0.990   0.990    0.990
    chine        -  -0.200   -0.200
    transom      -   0.100        -

    Measured 6 of 9 pressures in 3 runs.
    Tolerance: 0.001 at 3 m/s, 0.001 at 2 m/s, 0.001 at 2.5 m/s
    Not measured:
      chine at 3 m/s: above its top speed
      transom at 3, 2.5 m/s: above its top speed
    No blockages are suspected.

    """)
}

test "a speed with only skipped holes uses up none of the runs" with scenarios {
  hull = "{top_speed_header}chine,3.8,0.8,2.5,-400,\ntransom,6,0.8,2.8,200,\n"
  options = "--run-length 100 --speeds 2,3,2.5 --tolerance 0.5 --max-runs 2"
  expect_report(hull, options, 0, """
    Pressure coefficients, in water of 1000 kg/m^3
    hole      2 m/s  3 m/s  2.5 m/s
    chine    -0.200      -   -0.200
    transom   0.100      -    0.100

    Measured 4 of 6 pressures in 2 runs.
    Tolerance: 0.001 at 2 m/s, 0.001 at 3 m/s, 0.001 at 2.5 m/s
    Not measured:
      chine at 3 m/s: above its top speed
      transom at 3 m/s: above its top speed
    No blockages are suspected.

    """)
}

test "a hole is above its top speed though no runs were left" with scenarios {
  hull = "{top_speed_header}stem,3,0.8,,1980,\ntransom,6,0.8,2.5,200,\n"
  options = "--run-length 100 --speeds 2,3,2.5 --tolerance 0.5 --max-runs 1"
  expect_report(hull, options, 1, """
    Pressure coefficients, in water of 1000 kg/m^3
    hole     2 m/s  3 m/s  2.5 m/s
    stem     0.990      -        -
    transom  0.100      -        -

    Measured 2 of 6 pressures in 1 run.
    Tolerance: 0.001 at 2 m/s, 0.001 at 3 m/s, 0.001 at 2.5 m/s
    Not measured:
      stem at 3, 2.5 m/s: no runs were left
      transom at 3 m/s: above its top speed
      transom at 2.5 m/s: no runs were left
    No blockages are suspected.

    """)
}

test "a hole is above its top speed though the valve had failed" with scenarios {
  hull = "{top_speed_header}stem,3,0.8,,1980,\nskeg,6,0.8,2.5,310,\n"
  options = "--run-length 60 --speeds 2,2.5,3 --tolerance 0.5 --sim-jam-step 9"
  expect_report(hull, options, 1, """
    Pressure coefficients, in water of 1000 kg/m^3
    hole  2 m/s  2.5 m/s  3 m/s
    stem  0.990        -      -
    skeg  0.155        -      -

    Measured 2 of 6 pressures in 1 run.
    Tolerance: 0.001 at 2 m/s, 0.001 at 2.5 m/s, 0.001 at 3 m/s
    The index mark was misplaced 5 times, which threw away 0 readings.
    Not measured:
      stem at 2.5, 3 m/s: the valve failed
      skeg at 2.5 m/s: the valve failed
      skeg at 3 m/s: above its top speed
    No blockages are suspected.

    """)
}

test "a sealed tube that was skipped at first is found at a lower speed" with scenarios {
  hull = "{top_speed_header}stem,3,0.8,,4455,\ntransom,6,0.8,2.5,450,100\n"
  options = "--run-length 100 --speeds 3,2 --tolerance 0.5"
  expect_report(hull, options, 1, """
    Pressure coefficients, in water of 1000 kg/m^3
    hole     3 m/s  2 m/s
    stem     0.990  0.990
    transom      -      -

    Measured 2 of 4 pressures in 2 runs.
    Tolerance: 0.001 at 3 m/s, 0.001 at 2 m/s
    Not measured:
      transom at 3 m/s: above its top speed
      transom at 2 m/s: the tube didn't respond
    Suspected blockages:
      transom: no response, so it may be sealed

    """)
}

test "top speeds that a single speed doesn't pass skip nothing" with scenarios {
  hull = "{top_speed_header}stem,3,0.8,2,1980,\nshoulder,3.8,0.8,,-610,\nskeg,6,0.8,3,310,\n"
  options = "--run-length 60 --speed 2"
  expect_report(hull, options, 0, """
    hole      pressure Pa  lag s  dwell s  run  note
    stem           1979.5  0.104     0.32    1
    shoulder       -610.3  0.136     0.40    1
    skeg            309.9  0.282     0.67    1

    Measured 3 of 3 holes in 1 run.
    The zero was read 2 times, and drifted 0.5 Pa.
    No blockages are suspected.

    """)
}

test "a tube that's skipped at every speed may be sealed, so it's not checked" with scenarios {
  hull = "{top_speed_header}transom,6,0.8,1.5,200,100\n"
  expect_report(hull, "--run-length 60 {each("", "--speed 3")}", 0, """
    hole     pressure Pa  lag s  dwell s  run  note
    transom            -      -        -    -  not measured: above its top speed

    Measured 0 of 1 hole in 0 runs.
    Not checked for blockages: transom

    """)
}

test "the file has a skipped hole's reason, and the same verdict as the report" with scenarios {
  input = "{top_speed_header}stem,3,0.8,2,4455,\ntransom,6,0.8,1.5,200,\n"
  with_tool(() => {
    result = run_command("- --run-length 60 --speeds 3,2 --csv out.csv", input: input)
    expect result.exit_code == 0 and result.stdout.ends_with("Not checked for blockages: transom\n")
    [stem_at_3, transom_at_3, stem_at_2, transom_at_2] =
      saved_rows().map(row => row.join(",")) else panic("there aren't four rows")
    expect stem_at_3 == "stem,3,,,,,,,above its top speed"
    expect stem_at_2.contains(",0.990,") and stem_at_2.ends_with(",1,,")
    expect transom_at_3 == "transom,3,,,,,,not checked,above its top speed"
    expect transom_at_2 == "transom,2,,,,,,not checked,above its top speed"
  })
}

test "top speeds that no speed is above change nothing, however the survey ends" with scenarios {
  speed_option = each("--speed 4.5", "--speeds 4.5,2,3")
  fault = each("", "--max-runs 1", "--sim-miss-step 9", "--sim-jam-step 31")
  command = "- --run-length 160 {speed_option} {fault}"
  var limited = ""
  for line, cell in ["max_speed_m_s", "4.5", "", "25", "4.6"] {
    limited.add("{fast_hull.lines()[line]},{cell}\n")
  }

  with_tool(() => {
    expect run_command("{command} --csv limited.csv", input: limited)
      == run_command("{command} --csv plain.csv", input: fast_hull)
    expect read_file("plain.csv") is some(plain) and read_file("limited.csv") == plain
  })
}

test "the help describes the top speed" with scenarios {
  with_tool(() => {
    help = run_command("--help").stdout.words().list().join(" ")
    expect help.contains("max_speed_m_s is a hole's top speed, from 0.1 to 25 m/s")
  })
}
