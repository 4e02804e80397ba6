// These tests run the real main on a simulated machine. This file has their helpers, and tests that
// the options are heeded. The rest are in main_tests/, with a file for each subject.
import csv
import server/scenarios { CommandResult, read_file, run_command }
import ./helpers { header }
import ./tow { speed_range }

pub const three_tubes: Str = "hole,length_m,bore_mm\nbow,3,0.8\nmid,4,0.8\nstern,6,0.8\n"

pub const sample_hull: Str = embed "../examples/hull.csv"

pub const fast_hull: Text = header + """
  stem,3,0.8,10125,
  shoulder,3.8,0.8,-3037.5,60
  keel,5,0.8,-506.25,100
  skeg,6,0.8,1620,

  """

pub fn with_tool(scene: fn()) {
  scenarios.run(main, autostart: false, files: [("tubes.csv", three_tubes)], scene)
}

// Surveys this list of tubes, and expects just this report.
pub fn expect_report(hull: Str, options: Str, exit_code: u8, report: Str) {
  scenarios.run(main, autostart: false, files: [("hull.csv", hull)], () => {
    expect run_command("hull.csv {options}") == CommandResult { exit_code, stdout: report }
  })
}

// The rows of out.csv, below its header.
pub fn saved_rows() -> List<List<Text>> {
  rows = csv.rows(read_file("out.csv") else panic("there's no file"), ',')
  copy rows[1..]
}

// The pressures in a report's table, which ends at the first blank line.
fn pressures(report: Str) -> List<F64> {
  (table, _) = report.cut_text("\n\n")
  table.lines().filter_map(line => (try line.words().get(1)).to_float())
}

test "a survey prints each hole's pressure" with scenarios {
  input = "hole,length_m,bore_mm,sim_pressure_pa\na,3,0.8,1500\nb,4,0.8,-320\nc,6,0.8,75\n"
  with_tool(() => {
    result = run_command("- --run-length 10 --tolerance 1", input: input)
    expect result.exit_code == 0 and result.stderr == ""
    [a, b, c] = pressures(result.stdout) else panic("{result.stdout}")
    expect a.is_near(1500.0, 1.0) and b.is_near(-320.0, 1.0) and c.is_near(75.0, 1.0)
    expect result.stdout.ends_with("No blockages are suspected.\n")
  })
}

test "the list may come from standard input, with its columns in any order" with scenarios {
  input = "bore_mm,hole,length_m\n0.8,bow,3\n0.8,mid,4\n0.8,stern,6\n"
  with_tool(() => {
    result = run_command("- --run-length 60 --speeds 2,3 --tolerance 0.5", input: input)
    expect result == CommandResult {
      stdout: """
        Pressure coefficients, in water of 1000 kg/m^3
        hole    2 m/s   3 m/s
        bow     1.000   1.000
        mid    -0.099  -0.099
        stern   0.250   0.250

        Measured 6 of 6 pressures in 2 runs.
        Tolerance: 0.001 at 2 m/s, 0.001 at 3 m/s
        No blockages are suspected.

        """,
    }
  })
}

test "the options reach the scanner and the simulator" with scenarios {
  (options, exit_code, words) = each(
    ("--run-length 9 --max-runs 1", 1, "no runs were left"),
    ("--run-length 5 --speed 1 --acceleration 2", 0, "Measured 3 of 3 holes in 1 run."),
    ("--run-length 30 --sim-miss-step 8", 0, "misplaced 1 time, which threw away 3 readings"),
    ("--run-length 30 --sim-double-step 7", 0, "misplaced 1 time"),
    ("--run-length 30 --sim-jam-step 1", 1, "not measured: the valve failed"),
    ("--run-length 30 --sim-drift -500", 0, "drifted -2."),
  )

  with_tool(() => {
    result = run_command("tubes.csv {options}")
    expect result.exit_code == exit_code and result.stdout.contains(words)
  })
}

test "the same seed gives the same survey" with scenarios {
  with_tool(() => {
    first = run_command("tubes.csv --run-length 30")
    expect run_command("tubes.csv --run-length 30 --sim-seed 1") == first
    expect run_command("tubes.csv --run-length 30 --sim-seed 2") != first
  })
}

test "each printed pressure is within the tolerance on the command line" with scenarios {
  truths = List.filled_by(100, hole => 300.25 * F64(hole % 7) - 700.0)
  var input = "hole,length_m,bore_mm,sim_pressure_pa\n"
  for hole, truth in truths { input.add("h{hole},2,0.8,{truth}\n") }
  tolerance = each(0.5, 20.0)
  with_tool(() => {
    result = run_command("- --run-length 30 --sim-drift 500 --tolerance {tolerance}", input: input)
    expect result.exit_code == 0
    var worst = 0.0, squares = 0.0
    for hole, truth in truths {
      [name, pressure, ..] = result.stdout.lines()[hole + 1].words().list() else panic("no row")
      expect name == "h{hole}"
      error = (pressure.to_float() else panic("no pressure")) - truth
      worst = max(worst, error.abs())
      squares += error * error
    }

    // A survey that's far more exact than was asked for has wasted tank time.
    expect tolerance / 10.0 < worst <= tolerance
    expect (squares / F64(truths.size)).sqrt() < tolerance / 5.0
  })
}

test "the help describes the top speed" with scenarios {
  with_tool(() => {
    help = run_command("--help").stdout.words().list().join(" ")
    expect help.contains("max_speed_m_s is a hole's top speed, from 0.1 to 25 m/s")
  })
}

// A comment or a `where` can't name a constant, so these are written out.
test "the help and --speed's refusal agree with the constants in tow.stet" with scenarios {
  with_tool(() => {
    help = run_command("--help").stdout.words().list().join(" ")
    expect help.contains("in m/s ({usual_speed} by default)") and help.contains(speed_range)
    refused = run_command("tubes.csv --run-length 30 --speed 0")
    expect refused.stderr.contains("--speed: must be {speed_range}")
  })
}
