import ./rig

test "no run takes as long as the scanner would wait for it" (tow: Tow) {
  for tried in [tow, Tow { length: 2000.0, speed: 0.1, acceleration: 0.01 }] {
    expect not tried.reaches_speed()
      or tried.ramp_time() * 2 + tried.steady_time() < rig.max_run_time
  }
}
