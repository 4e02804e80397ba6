// How a hole that's skipped above its top speed shows in the reports and the exit code.
import server/scenarios { read_file, run_command }
import ../helpers { top_speed_header }
import ../main { expect_report, fast_hull, with_tool }

test "a skipped hole is no fault, and doesn't cost the all-clear" with scenarios {
  hull = "{top_speed_header}stem,3,0.8,4,1980,\nshoulder,3.8,0.8,,-610,\nskeg,6,0.8,25,310,\n"
  options = "--run-length 160 --speeds 2,3,4.5 --tolerance 0.5 --csv out.csv"
  expect_report(hull, options, 0, """
    Pressure coefficients, in water of 1000 kg/m^3
    hole       2 m/s   3 m/s  4.5 m/s
    stem       0.990   0.990        -
    shoulder  -0.305  -0.305   -0.305
    skeg       0.155   0.155    0.155

    Measured 8 of 9 pressures in 3 runs.
    Tolerance: 0.001 at 2 m/s, 0.001 at 3 m/s, 0.001 at 4.5 m/s
    Not measured:
      stem at 4.5 m/s: above its top speed
    No blockages are suspected.

    """)
}

test "a hole is surveyed at exactly its top speed, though a faster one came first" with scenarios {
  hull = "{top_speed_header}stem,3,0.8,,4455,\nchine,3.8,0.8,2.50,-900,\ntransom,6,0.8,2.49,450,\n"
  options = "--run-length 100 --speeds 3,2,2.5 --tolerance 0.5"
  expect_report(hull, options, 0, """
    Pressure coefficients, in water of 1000 kg/m^3
    hole     3 m/s   2 m/s  2.5 m/s
    stem     0.990   0.990    0.990
    chine        -  -0.200   -0.200
    transom      -   0.100        -

    Measured 6 of 9 pressures in 3 runs.
    Tolerance: 0.001 at 3 m/s, 0.001 at 2 m/s, 0.001 at 2.5 m/s
    Not measured:
      chine at 3 m/s: above its top speed
      transom at 3, 2.5 m/s: above its top speed
    No blockages are suspected.

    """)
}

test "a speed with only skipped holes uses up none of the runs" with scenarios {
  hull = "{top_speed_header}chine,3.8,0.8,2.5,-400,\ntransom,6,0.8,2.8,200,\n"
  options = "--run-length 100 --speeds 2,3,2.5 --tolerance 0.5 --max-runs 2"
  expect_report(hull, options, 0, """
    Pressure coefficients, in water of 1000 kg/m^3
    hole      2 m/s  3 m/s  2.5 m/s
    chine    -0.200      -   -0.200
    transom   0.100      -    0.100

    Measured 4 of 6 pressures in 2 runs.
    Tolerance: 0.001 at 2 m/s, 0.001 at 3 m/s, 0.001 at 2.5 m/s
    Not measured:
      chine at 3 m/s: above its top speed
      transom at 3 m/s: above its top speed
    No blockages are suspected.

    """)
}

test "a hole is above its top speed though no runs were left" with scenarios {
  hull = "{top_speed_header}stem,3,0.8,,1980,\ntransom,6,0.8,2.5,200,\n"
  options = "--run-length 100 --speeds 2,3,2.5 --tolerance 0.5 --max-runs 1"
  expect_report(hull, options, 1, """
    Pressure coefficients, in water of 1000 kg/m^3
    hole     2 m/s  3 m/s  2.5 m/s
    stem     0.990      -        -
    transom  0.100      -        -

    Measured 2 of 6 pressures in 1 run.
    Tolerance: 0.001 at 2 m/s, 0.001 at 3 m/s, 0.001 at 2.5 m/s
    Not measured:
      stem at 3, 2.5 m/s: no runs were left
      transom at 3 m/s: above its top speed
      transom at 2.5 m/s: no runs were left
    No blockages are suspected.

    """)
}

test "a hole is above its top speed though the valve had failed" with scenarios {
  hull = "{top_speed_header}stem,3,0.8,,1980,\nskeg,6,0.8,2.5,310,\n"
  options = "--run-length 60 --speeds 2,2.5,3 --tolerance 0.5 --sim-jam-step 9"
  expect_report(hull, options, 1, """
    Pressure coefficients, in water of 1000 kg/m^3
    hole  2 m/s  2.5 m/s  3 m/s
    stem  0.990        -      -
    skeg  0.155        -      -

    Measured 2 of 6 pressures in 1 run.
    Tolerance: 0.001 at 2 m/s, 0.001 at 2.5 m/s, 0.001 at 3 m/s
    The index mark was misplaced 5 times, which threw away 0 readings.
    Not measured:
      stem at 2.5, 3 m/s: the valve failed
      skeg at 2.5 m/s: the valve failed
      skeg at 3 m/s: above its top speed
    No blockages are suspected.

    """)
}

test "a sealed tube that was skipped at first is found at a lower speed" with scenarios {
  hull = "{top_speed_header}stem,3,0.8,,4455,\ntransom,6,0.8,2.5,450,100\n"
  options = "--run-length 100 --speeds 3,2 --tolerance 0.5"
  expect_report(hull, options, 1, """
    Pressure coefficients, in water of 1000 kg/m^3
    hole     3 m/s  2 m/s
    stem     0.990  0.990
    transom      -      -

    Measured 2 of 4 pressures in 2 runs.
    Tolerance: 0.001 at 3 m/s, 0.001 at 2 m/s
    Not measured:
      transom at 3 m/s: above its top speed
      transom at 2 m/s: the tube didn't respond
    Suspected blockages:
      transom: no response, so it may be sealed

    """)
}

test "a tube that's far too slow keeps that reason above its top speed" with scenarios {
  hull = "{top_speed_header}stem,3,0.8,,1980,\nchine,3.8,0.8,2.5,-400,85\n"
  options = "--run-length 100 --speeds 2,3,2.5 --tolerance 0.5"
  expect_report(hull, options, 1, """
    Pressure coefficients, in water of 1000 kg/m^3
    hole   2 m/s  3 m/s  2.5 m/s
    stem   0.990  0.990    0.990
    chine      -      -        -

    Measured 3 of 6 pressures in 3 runs.
    Tolerance: 0.001 at 2 m/s, 0.001 at 3 m/s, 0.001 at 2.5 m/s
    Not measured:
      chine at 2, 3, 2.5 m/s: the tube is far too slow
    Suspected blockages:
      chine: over 10 times as slow as it should be

    """)
}

test "a single speed that's above every top speed takes no run" with scenarios {
  hull = "{top_speed_header}chine,3.8,0.8,2.5,-900,\ntransom,6,0.8,2.99,450,100\n"
  options = "--run-length 60 --speed 3"
  expect_report(hull, options, 0, """
    hole     pressure Pa  lag s  dwell s  run  note
    chine              -      -        -    -  not measured: above its top speed
    transom            -      -        -    -  not measured: above its top speed

    Measured 0 of 2 holes in 0 runs.
    Not checked for blockages: chine, transom

    """)
}

test "a tube that's skipped at every speed may be sealed, so it's not checked" with scenarios {
  hull = "{top_speed_header}transom,6,0.8,1.5,200,100\n"
  expect_report(hull, "--run-length 60 {each("", "--speed 3")}", 0, """
    hole     pressure Pa  lag s  dwell s  run  note
    transom            -      -        -    -  not measured: above its top speed

    Measured 0 of 1 hole in 0 runs.
    Not checked for blockages: transom

    """)
}

test "top speeds that a single speed doesn't pass skip nothing" with scenarios {
  hull = "{top_speed_header}stem,3,0.8,2,1980,\nshoulder,3.8,0.8,,-610,\nskeg,6,0.8,3,310,\n"
  options = "--run-length 60 --speed 2"
  expect_report(hull, options, 0, """
    hole      pressure Pa  lag s  dwell s  run  note
    stem           1979.5  0.104     0.32    1
    shoulder       -610.3  0.136     0.40    1
    skeg            309.9  0.282     0.67    1

    Measured 3 of 3 holes in 1 run.
    The zero was read 2 times, and drifted 0.5 Pa.
    No blockages are suspected.

    """)
}

test "top speeds that no speed is above change nothing, however the survey ends" with scenarios {
  speed_option = each("--speed 4.5", "--speeds 4.5,2,3")
  fault = each("", "--max-runs 1", "--sim-miss-step 9", "--sim-jam-step 31")
  command = "- --run-length 160 {speed_option} {fault}"
  var limited = ""
  for line, cell in ["max_speed_m_s", "4.5", "", "25", "4.6"] {
    limited.add("{fast_hull.lines()[line]},{cell}\n")
  }

  with_tool(() => {
    expect run_command("{command} --csv limited.csv", input: limited)
      == run_command("{command} --csv plain.csv", input: fast_hull)
    expect read_file("plain.csv") is some(plain) and read_file("limited.csv") == plain
  })
}
