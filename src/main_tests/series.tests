// The report of a series of speeds.
import server/scenarios
import ../helpers { header }
import ../main { expect_report, fast_hull }

test "a series gives a coefficient for each hole at each speed" with scenarios {
  hull = "{header}stem,3,0.8,1980,\nshoulder,3.8,0.8,-610,\nskeg,6,0.8,310,\n"
  options = "--run-length 60 --speeds 2.0,2.50,3 --tolerance 0.5 --csv out.csv"
  expect_report(hull, options, 0, """
    Pressure coefficients, in water of 1000 kg/m^3
    hole       2 m/s  2.5 m/s   3 m/s
    stem       0.990    0.990   0.990
    shoulder  -0.305   -0.305  -0.305
    skeg       0.155    0.155   0.155

    Measured 9 of 9 pressures in 3 runs.
    Tolerance: 0.001 at 2 m/s, 0.001 at 2.5 m/s, 0.001 at 3 m/s
    No blockages are suspected.

    """)
}

test "a series of one speed has the same layout, in water of any density" with scenarios {
  hull = "{header}stem,1,1.6,1153.1,\nbilge,1,1.6,-230.6,\nkeel,1,1.6,-0.07,\n"
  options = "--run-length 7.9 --speeds 1.5 --density 1025 --tolerance 0.5"
  expect_report(hull, options, 0, """
    Pressure coefficients, in water of 1025 kg/m^3
    hole   1.5 m/s
    stem     1.000
    bilge   -0.200
    keel     0.000

    Measured 3 of 3 pressures in 1 run.
    Tolerance: 0.001 at 1.5 m/s
    No blockages are suspected.

    """)
}

test "a hole that's over the range is tried again, and a sealed tube isn't" with scenarios {
  options = "--run-length 160 --speeds 4.5,2,3 --tolerance 0.5"
  expect_report(fast_hull, options, 1, """
    Pressure coefficients, in water of 1000 kg/m^3
    hole      4.5 m/s   2 m/s   3 m/s
    stem            -   1.000   1.000
    shoulder   -0.300  -0.300  -0.300
    keel            -       -       -
    skeg        0.160   0.160   0.160

    Measured 8 of 12 pressures in 3 runs.
    Tolerance: 0.001 at 4.5 m/s, 0.001 at 2 m/s, 0.001 at 3 m/s
    Not measured:
      stem at 4.5 m/s: beyond the sensor's range
      keel at 4.5, 2, 3 m/s: the tube didn't respond
    Suspected blockages:
      shoulder: 6.5 times as slow as it should be
      keel: no response, so it may be sealed

    """)
}

test "a sealed tube keeps its reason at speeds that no run reached" with scenarios {
  options = "--run-length 160 --speeds 4.5,2,3 --tolerance 0.5 --max-runs 1"
  expect_report(fast_hull, options, 1, """
    Pressure coefficients, in water of 1000 kg/m^3
    hole      4.5 m/s  2 m/s  3 m/s
    stem            -      -      -
    shoulder   -0.300      -      -
    keel            -      -      -
    skeg        0.160      -      -

    Measured 2 of 12 pressures in 1 run.
    Tolerance: 0.001 at 4.5 m/s, 0.001 at 2 m/s, 0.001 at 3 m/s
    Not measured:
      stem at 4.5 m/s: beyond the sensor's range
      stem at 2, 3 m/s: no runs were left
      shoulder at 2, 3 m/s: no runs were left
      keel at 4.5, 2, 3 m/s: the tube didn't respond
      skeg at 2, 3 m/s: no runs were left
    Suspected blockages:
      shoulder: 6.5 times as slow as it should be
      keel: no response, so it may be sealed
    Not checked for blockages: stem

    """)
}

test "a series with only a sealed tube takes one run" with scenarios {
  hull = "{header}keel,3,0.8,-40,100\n"
  options = "--run-length 30 --speeds 0.5,1.25,2"
  expect_report(hull, options, 1, """
    Pressure coefficients, in water of 1000 kg/m^3
    hole  0.5 m/s  1.25 m/s  2 m/s
    keel        -         -      -

    Measured 0 of 3 pressures in 1 run.
    Tolerance: 0.016 at 0.5 m/s, 0.003 at 1.25 m/s, 0.001 at 2 m/s
    Not measured:
      keel at 0.5, 1.25, 2 m/s: the tube didn't respond
    Suspected blockages:
      keel: no response, so it may be sealed

    """)
}

test "a valve that fails between speeds fails all the later ones" with scenarios {
  hull = "{header}stem,3,0.8,1980,\nskeg,6,0.8,310,\n"
  options = "--run-length 60 --speeds 2,2.5,3 --tolerance 0.5 --sim-jam-step 9"
  expect_report(hull, options, 1, """
    Pressure coefficients, in water of 1000 kg/m^3
    hole  2 m/s  2.5 m/s  3 m/s
    stem  0.990        -      -
    skeg  0.155        -      -

    Measured 2 of 6 pressures in 1 run.
    Tolerance: 0.001 at 2 m/s, 0.001 at 2.5 m/s, 0.001 at 3 m/s
    The index mark was misplaced 5 times, which threw away 0 readings.
    Not measured:
      stem at 2.5, 3 m/s: the valve failed
      skeg at 2.5, 3 m/s: the valve failed
    No blockages are suspected.

    """)
}

test "a series says what a doubled step cost it" with scenarios {
  hull = "{header}stem,3,0.8,1980,\nshoulder,3.8,0.8,-610,\nskeg,6,0.8,310,\n"
  options = "--run-length 60 --speeds 2,3 --tolerance 0.5 --sim-double-step 8"
  expect_report(hull, options, 0, """
    Pressure coefficients, in water of 1000 kg/m^3
    hole       2 m/s   3 m/s
    stem       0.990   0.990
    shoulder  -0.305  -0.305
    skeg       0.155   0.155

    Measured 6 of 6 pressures in 2 runs.
    Tolerance: 0.001 at 2 m/s, 0.001 at 3 m/s
    The index mark was misplaced 1 time, which threw away 2 readings.
    No blockages are suspected.

    """)
}

test "a tube that doesn't settle in a minute isn't checked" with scenarios {
  hull = "{header}keel,30,0.3,1500,\n"
  options = "--run-length 400 --speeds 2"
  expect_report(hull, options, 1, """
    Pressure coefficients, in water of 1000 kg/m^3
    hole  2 m/s
    keel      -

    Measured 0 of 1 pressure in 1 run.
    Tolerance: 0.001 at 2 m/s
    Not measured:
      keel at 2 m/s: didn't settle in a minute
    Not checked for blockages: keel

    """)
}

test "a slow start can leave the zero too far from a hole's reading" with scenarios {
  hull = "{header}stem,3,0.8,1980,\n"
  options = "--run-length 93.6 --speeds 3 --acceleration 0.1 --tolerance 0.5"
  expect_report(hull, options, 1, """
    Pressure coefficients, in water of 1000 kg/m^3
    hole  3 m/s
    stem      -

    Measured 0 of 1 pressure in 1 run.
    Tolerance: 0.001 at 3 m/s
    Not measured:
      stem at 3 m/s: the zero couldn't be read near enough in time
    Not checked for blockages: stem

    """)
}
