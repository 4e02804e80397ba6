import ./rig

test "no run takes as long as the scanner would wait for it" (tow: Tow) {
  for tried in [tow, Tow { length: 2000.0, speed: 0.1, acceleration: 0.01 }] {
    expect not tried.is_long_enough()
      or tried.ramp_time() * 2 + tried.steady_time() < rig.max_run_time
  }
}

test "whole numbers and floats agree on any run that isn't at the very edge" (tow: Tow) {
  seconds = (tow.length - tow.speed * tow.speed / tow.acceleration) / tow.speed
  expect tow.is_long_enough() == (seconds >= 0.03) or seconds.is_near(0.03, 1.0e-10)
}

test "a number may have all the digits that a float can hold" {
  acceleration = 0.010000000000000002
  expect (Tow { length: 1.003, speed: 0.1, acceleration }).is_long_enough()
  expect not (Tow { length: 1.003, speed: 0.10000000000000002, acceleration }).is_long_enough()
  expect not (Tow { length: 8.059999999999999 }).is_long_enough()
}
