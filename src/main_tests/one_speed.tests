// The report of a single speed, and whom its last part suspects, clears or leaves unchecked.
import server/scenarios
import ../helpers { header }
import ../main { expect_report, sample_hull }

test "clear tubes that were all measured get the all-clear" with scenarios {
  hull = "{header}stem,3,0.8,1980,\nskeg,6,0.8,310,\n"
  expect_report(hull, "--run-length 30", 0, """
    hole  pressure Pa  lag s  dwell s  run  note
    stem       1980.1  0.104     0.30    1
    skeg        310.4  0.275     0.70    1

    Measured 2 of 2 holes in 1 run.
    The zero was read 2 times, and drifted 0.0 Pa.
    No blockages are suspected.

    """)
}

test "tubes that no run reached get no all-clear" with scenarios {
  expect_report(sample_hull, "--run-length 10 --max-runs 1", 1, """
    hole      pressure Pa  lag s  dwell s  run  note
    stem           1979.7  0.104     0.35    1
    bulb           1240.2  0.105     0.32    1
    shoulder            -      -        -    -  not measured: no runs were left
    bilge-1             -      -        -    -  not measured: no runs were left
    bilge-2             -      -        -    -  not measured: no runs were left
    keel-1              -      -        -    -  not measured: no runs were left
    keel-2              -      -        -    -  not measured: no runs were left
    skeg                -      -        -    -  not measured: no runs were left

    Measured 2 of 8 holes in 1 run.
    The zero was read 2 times, and drifted 0.2 Pa.
    Not checked for blockages: shoulder, bilge-1, bilge-2, keel-1, keel-2, skeg

    """)
}

test "tubes that a jammed valve never reached get no all-clear" with scenarios {
  hull = "{header}stem,3,0.8,1980,\nkeel,5,0.8,-95,100\n"
  expect_report(hull, "--run-length 30 --sim-jam-step 1", 1, """
    hole  pressure Pa  lag s  dwell s  run  note
    stem            -      -        -    -  not measured: the valve failed
    keel            -      -        -    -  not measured: the valve failed

    Measured 0 of 2 holes in 0 runs.
    The zero was read 5 times, and drifted -0.2 Pa.
    The index mark was misplaced 5 times, which threw away 0 readings.
    Not checked for blockages: stem, keel

    """)
}

test "a sealed tube that no run is long enough for gets no all-clear" with scenarios {
  hull = "{header}keel,10,0.5,1500,100\nskeg,3,0.8,900,\n"
  expect_report(hull, "--run-length 12", 1, """
    hole  pressure Pa  lag s  dwell s  run  note
    keel            -      -        -    -  not measured: didn't settle in a whole run
    skeg        899.6  0.096     0.29    2

    Measured 1 of 2 holes in 2 runs.
    The zero was read 4 times, and drifted 24.5 Pa.
    Not checked for blockages: keel

    """)
}

test "the tubes that weren't checked come after the suspected ones" with scenarios {
  hull = "{header}stem,3,0.8,1500,100\nkeel,10,0.5,-400,\nbilge,3,0.8,700,60\nskeg,3,0.8,900,\n"
  expect_report(hull, "--run-length 12", 1, """
    hole   pressure Pa  lag s  dwell s  run  note
    stem             -      -        -    -  not measured: the tube didn't respond
    keel             -      -        -    -  not measured: didn't settle in a whole run
    bilge        700.1  0.615     1.28    1  slow
    skeg         900.2  0.091     0.27    1

    Measured 2 of 4 holes in 3 runs.
    The zero was read 7 times, and drifted 38.2 Pa.
    Suspected blockages:
      stem: no response, so it may be sealed
      bilge: 6.6 times as slow as it should be
    Not checked for blockages: keel

    """)
}

test "a sealed tube that's suspected isn't also named as not checked" with scenarios {
  expect_report(sample_hull, "--run-length 12 --sim-miss-step 24", 1, """
    hole      pressure Pa  lag s  dwell s  run  note
    stem           1979.5  0.104     0.35    1
    bulb           1240.0  0.105     0.32    1
    shoulder       -609.9  0.868     1.60    3  slow
    bilge-1        -180.1  0.160     0.45    4
    bilge-2        -179.6  0.178     0.46    4
    keel-1              -      -        -    -  not measured: the tube didn't respond
    keel-2            0.2  0.193     0.48    4
    skeg            310.7  0.256     0.61    5

    Measured 7 of 8 holes in 5 runs.
    The zero was read 11 times, and drifted 51.9 Pa.
    The index mark was misplaced 1 time, which threw away 3 readings.
    Suspected blockages:
      shoulder: 6.6 times as slow as it should be
      keel-1: no response, so it may be sealed

    """)
}

test "a pinched tube is suspected though its hole is beyond the sensor's range" with scenarios {
  hull = "{header}stem,3,0.8,12000,55\nbulb,3,0.8,11000,\nskeg,3,0.8,900,\n"
  expect_report(hull, "--run-length 80 --speed 5", 1, """
    hole  pressure Pa  lag s  dwell s  run  note
    stem            -      -        -    -  not measured: beyond the sensor's range
    bulb            -      -        -    -  not measured: beyond the sensor's range
    skeg        900.0  0.098     0.29    1

    Measured 1 of 3 holes in 1 run.
    The zero was read 4 times, and drifted 0.6 Pa.
    Suspected blockages:
      stem: over 2 times as slow as it should be
    Not checked for blockages: bulb

    """)
}

test "a 40% blockage can go unnoticed after a small step, as README.md warns" with scenarios {
  hull = "{header}a,3,0.8,-180,\nb,3,0.8,-150,40\n"
  expect_report(hull, "--run-length 60 --sim-seed 11", 0, """
    hole  pressure Pa  lag s  dwell s  run  note
    a          -179.9  0.084     0.26    1
    b          -149.7  0.220     0.54    1

    Measured 2 of 2 holes in 1 run.
    The zero was read 2 times, and drifted 0.2 Pa.
    No blockages are suspected.

    """)
}
