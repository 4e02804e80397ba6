// What README.md shows in its first example, and in the examples of its limits.
import server/scenarios { run_command }
import ../helpers { header }
import ../main { expect_report, sample_hull, with_tool }

test "the first example prints what's shown" with scenarios {
  expect_report(sample_hull, "--run-length 60", 1, """
    hole      pressure Pa  lag s  dwell s  run  note
    stem           1979.7  0.104     0.35    1
    bulb           1240.1  0.105     0.32    1
    shoulder       -609.6  0.868     1.60    1  slow
    bilge-1        -180.1  0.159     0.42    1
    bilge-2        -179.9  0.195     0.50    1
    keel-1              -      -        -    -  not measured: the tube didn't respond
    keel-2            0.5  0.194     0.50    1
    skeg            309.6  0.257     0.61    1

    Measured 7 of 8 holes in 1 run.
    The zero was read 4 times, and drifted 0.3 Pa.
    Suspected blockages:
      shoulder: 6.6 times as slow as it should be
      keel-1: no response, so it may be sealed

    """)
}

test "slips that cancel can hide a blockage" with scenarios {
  options = "--run-length 60 --sim-miss-step 13 --sim-double-step 15"
  with_tool(() => {
    report = run_command("- {options}", input: sample_hull).stdout
    expect report.contains("shoulder       1239.1") and not report.contains("misplaced")
    expect report.ends_with("Suspected blockages:\n  keel-1: no response, so it may be sealed\n")
  })
}

test "a very slow clear tube can be lost at 1 or 2 Pa" with scenarios {
  (option, reason) = each(
    ("--tolerance 1", "the zero couldn't be read near enough in time"),
    ("--sim-drift 500", "didn't settle in a minute"),
  )

  with_tool(() => {
    result = run_command("- --run-length 400 {option}", input: "{header}keel,16,0.3,300,\n")
    expect result.stdout.contains("not measured: {reason}\n")
  })
}

test "at 0.5 Pa, a start of 30 s can cost a short run all its holes" with scenarios {
  options = "--run-length 95 --speed 3 --acceleration 0.1 --tolerance 0.5"
  with_tool(() => {
    expect run_command("- {options}", input: sample_hull).stdout.contains("Measured 0 of 8 holes")
  })
}

test "neighbors at one pressure cost runs" with scenarios {
  (other_pressure, runs) = each((-180, 22), (-80, 4))
  var hull: Text = header
  for pair in 0..48 {
    hull.add("a{pair},4,0.8,-180,\nb{pair},4,0.8,{other_pressure},\n")
  }

  with_tool(() => {
    result = run_command("- --run-length 30", input: hull)
    expect result.stdout.contains("Measured 96 of 96 holes in {runs} runs.")
  })
}
