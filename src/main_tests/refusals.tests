// What's refused before the first run, and that a refusal leaves no file.
import random
import server/scenarios { CommandResult, read_file, run_command, start_command, write_file }
import ../helpers { header, top_speed_header }
import ../main { expect_report, sample_hull, saved_rows, three_tubes, with_tool }

fn refusal(message: Str) -> CommandResult {
  CommandResult { exit_code: 2, stderr: "towscan: {message}\n" }
}

test "input that can't be used is refused" with scenarios {
  with_tool(() => {
    expect run_command("x --run-length 30") == refusal("\"x\": no such file or folder")
    expect run_command("- --run-length 30", input: "{three_tubes}mid,1,1\n")
      == refusal("line 5: hole mid is listed twice")
    expect run_command("tubes.csv --run-length 8")
      == refusal("the run is too short, since speeding up and braking alone take 8.0 m")
    for option in ["--speed 0", "--acceleration NaN", "--tolerance 0.1", "--max-runs 0"] {
      result = run_command("tubes.csv --run-length 30 {option}")
      expect result.exit_code == 2 and result.stdout == ""
    }
  })
}

test "a list of tubes that's refused leaves no file" with scenarios {
  with_tool(() => {
    expect run_command("{each("-", "x")} --run-length 30 --csv out.csv").exit_code == 2
    expect read_file("out.csv") is none
  })
}

test "a name that differs only in case is refused, and so is an unknown column" with scenarios {
  with_tool(() => {
    write_file("hull.csv", "{header}stem,3,0.8,1980,\nskeg,6,0.8,310,\nStem,4,0.8,900,\n")
    expect run_command("hull.csv --run-length 60") == refusal("line 4: hole Stem is listed twice")
    write_file("hull.csv", "hole,length_m,bore_mm,max_speed\nstem,3,0.8,4\n")
    expect run_command("hull.csv --run-length 60") == refusal("unknown column \"max_speed\"")
  })
}

test "a top speed that's out of range is refused, and leaves no file" with scenarios {
  input = "{top_speed_header}stem,3,0.8,4,1980,\ntransom,6,0.8,0,200,\n"
  with_tool(() => {
    expect run_command("- --run-length 60 --csv out.csv", input: input)
      == refusal("line 3: max_speed_m_s must be from 0.1 to 25")
    expect read_file("out.csv") is none
  })
}

test "a series that can't be towed is refused" with scenarios {
  (options, message) = each(
    (
      "--speeds 2,4.5,3",
      "the run is too short for 4.5 m/s, since speeding up and braking alone take 40.5 m",
    ),
    ("--speeds 2,1,2.0", "--speeds: 2 m/s is listed twice"),
    ("--speeds -1,2", "--speeds: -1 m/s isn't from 0.1 to 25"),
    ("--speeds=", "--speeds: a speed is empty"),
    ("--speeds 1 --speed 2", "--speed and --speeds can't be used together"),
    ("--speeds 1 --density 899", "--density: must be from 900 to 1100"),
    ("--density 1101", "--density: must be from 900 to 1100"),
  )

  with_tool(() => {
    result = run_command("tubes.csv --run-length 30 --csv out.csv {options}")
    expect result.exit_code == 2 and result.stdout == "" and result.stderr.contains(message)
    expect read_file("out.csv") is none
  })
}

test "a file that exists or can't be created is refused, and nothing changes" with scenarios {
  name = each("out.csv", "tubes.csv", "nowhere/out.csv")
  with_tool(() => {
    write_file("out.csv", "yesterday's results")
    result = run_command("tubes.csv --run-length 60 --csv {name}")
    expect result.exit_code == 2 and result.stdout == "" and result.stderr.contains(name)
    expect read_file("out.csv") == "yesterday's results" and read_file("tubes.csv") == three_tubes
    expect read_file("nowhere/out.csv") is none
  })
}

test "of two surveys that name one file at once, one is refused" with scenarios {
  with_tool(() => {
    processes = [1, 2].map(speed => {
      start_command("tubes.csv --run-length 30 --speed {speed} --csv out.csv")
    })

    codes = processes.map(process => process.wait_for_exit(1m) else -1)
    expect codes.sorted() == [0, 2]
    expect saved_rows().map(row => row[1]).join("") == if codes[0] == 0 { "111" } else { "222" }
  })
}

test "a run with under 30 ms at speed is refused, and leaves the name free" with scenarios {
  (options, message) = each(
    (
      "--run-length 49 --speed 1.4 --acceleration 0.04",
      "the run is too short, since speeding up and braking alone take 49.0 m",
    ),
    (
      "--run-length 3.92 --speeds 1,1.4,2",
      "the run is too short for 1.4 m/s, since speeding up and braking alone take 3.9 m",
    ),
    ("--run-length 8.001", "the run is too short, since it has under 30 ms at speed"),
    ("--run-length 8.058", "the run is too short, since it has under 30 ms at speed"),
    (
      "--run-length 8.058 --speeds 1,2,3",
      "the run is too short for 2 m/s, since it has under 30 ms at speed",
    ),
  )

  three = "{header}stem,3,0.8,1980,\nshoulder,3.8,0.8,-610,\nskeg,6,0.8,310,\n"
  with_tool(() => {
    hull = each("{sample_hull}", "{header}stem,0.5,3,300,\n")
    expect run_command("- {options} --csv out.csv", input: hull) == refusal(message)
    expect read_file("out.csv") is none

    next = run_command("- --run-length 60 --speeds 2 --tolerance 0.5 --csv out.csv", input: three)
    expect next == CommandResult {
      stdout: """
        Pressure coefficients, in water of 1000 kg/m^3
        hole       2 m/s
        stem       0.990
        shoulder  -0.305
        skeg       0.155

        Measured 3 of 3 pressures in 1 run.
        Tolerance: 0.001 at 2 m/s
        No blockages are suspected.

        """,
    }

    expect read_file("out.csv") is some(saved) and saved.starts_with("hole,speed_m_s,")
    expect saved_rows().map(row => row[0]).join(" ") == "stem shoulder skeg"
  })
}

test "a run with exactly 30 ms at speed is towed, though it's too short for the tube"
    with scenarios {
  hull = "{header}stem,3,0.8,300,\n"
  expect_report(hull, "--run-length 5.168 --speeds 1.6", 1, """
    Pressure coefficients, in water of 1000 kg/m^3
    hole  1.6 m/s
    stem        -

    Measured 0 of 1 pressure in 1 run.
    Tolerance: 0.002 at 1.6 m/s
    Not measured:
      stem at 1.6 m/s: didn't settle in a whole run
    Not checked for blockages: stem

    """)
}

test "a run with 40 ms at speed measures a quick tube" with scenarios {
  hull = "{header}stem,0.5,3,300,\n"
  expect_report(hull, "--run-length 50.2 --speeds 5", 0, """
    Pressure coefficients, in water of 1000 kg/m^3
    hole  5 m/s
    stem  0.024

    Measured 1 of 1 pressure in 1 run.
    Tolerance: 0.001 at 5 m/s
    No blockages are suspected.

    """)
}

// Writes a count of units of this many decimal places.
fn decimal(units: Int, places: Size) -> Text {
  one = Int(10).pow(places)
  "{units / one}.{(units % one).zero_pad(places)}"
}

test "the shortest run that's towed has 30 ms at speed, to the last digit" (seed: u32)
    with scenarios {
  set_time_limit(120s)
  var rng = random.new(seed)

  // These are in hundredths. With a round acceleration, the shortest run has exactly 30 ms.
  acceleration = [1, 4, 20, 50, 125, 1000, 1 + rng.below(1000), 1 + rng.below(1000)][rng.below(8)]
  slowest = (100 * acceleration).isqrt() + 1
  fastest = min((199_000 * acceleration).isqrt(), 2500)
  speed = slowest + rng.below(fastest - slowest + 1)

  // This has 11 places, so that a length has up to 15 digits.
  shortest = (speed * speed * 1_000_000_000).ceil_div(acceleration) + speed * 30_000_000
  gap = Int(10).pow(rng.below(9))
  options = "--speed {decimal(speed, 2)} --acceleration {decimal(acceleration, 2)} --max-runs 1"
  with_tool(() => {
    for length in [shortest - gap, shortest - 1, shortest] {
      result = run_command("tubes.csv --run-length {decimal(length, 11)} {options} --csv out.csv")
      is_short = length < shortest
      expect result.exit_code == if is_short { 2 } else { 1 }
      expect result.stderr.contains("too short") == is_short
      expect (result.stdout == "") == is_short and (read_file("out.csv") is none) == is_short
    }
  })
}
