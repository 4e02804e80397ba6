import ./helpers { measured, missed, tubes_named }

test "the file has a row for each speed and hole, with the whole series' verdict" {
  tubes = tubes_named(["stem", "keel, \"aft\"", "-1"])
  sweeps: List<Sweep> = [
    Sweep {
      speed: 4.0,
      outcomes: [missed(:over_range), measured(-0.04, 0.1), missed(:run_too_short)],
    },
    Sweep {
      speed: 0.5,
      outcomes: [measured(128.14, 0.1), missed(:too_slow, true), missed(:out_of_runs)],
    },
  ]

  expect text(tubes, sweeps, 1025.0) == """
    hole,speed_m_s,pressure_pa,cp,lag_s,dwell_s,run,blockage,reason
    stem,4,,,,,,,beyond the sensor's range
    "keel, ""aft""\",4,0.0,0.000,0.100,0.34,2,suspected,
    -1,4,,,,,,not checked,didn't settle in a whole run
    stem,0.5,128.1,1.000,0.100,0.34,2,,
    "keel, ""aft""\",0.5,,,,,,suspected,the tube is far too slow
    -1,0.5,,,,,,not checked,no runs were left

    """
}
