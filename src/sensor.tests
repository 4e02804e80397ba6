import ./helpers { clear_tubes, tank_with }
import ./tow { Tow }

fn launch_at_first_hole() {
  for _ in 0..rig.first_hole_port { _ = Rig.step() }
  Rig.launch(2.0)
}

test "a hole is measured at speed" with Rig = tank_with(clear_tubes([700.0])) {
  launch_at_first_hole()
  wait_while_accelerating()
  visit = watch(0.1, 2.0)
  expect visit.ending is :decided(:settled(curve)) and curve.reading(0.0).level.is_near(700.0, 2.0)
  expect visit.start == 4040ms and visit.dwell < 500ms
}

test "speeding up, braking or standing still interrupts a visit"
    with Rig = tank_with(clear_tubes([700.0])) {
  launch_at_first_hole()
  Rig.wait(each(1s, 14_950ms, 20s))
  expect watch(0.1, 2.0).ending == :interrupted
}

test "a visit ends after a minute" {
  with Rig = tank_with(clear_tubes([700.0], 100.0), Tow { length: 200.0 }) {
    launch_at_first_hole()
    wait_while_accelerating()
    visit = watch(100.0, 2.0)
    expect visit.ending == :out_of_time and visit.dwell == 60s
  }
}

test "a zero that braking cuts short is taken again at rest"
    with Rig = tank_with(clear_tubes([0.0])) {
  Rig.launch(2.0)
  Rig.wait(14_880ms)
  zero = read_zero(2.0)
  expect zero.time == 19_024ms and zero.level.is_near(0.0, 1.0)
}

test "the drift is a straight line through two zeros" {
  opening = Zero { time: 10s, level: 4.0 }
  closing = Zero { time: 20s, level: 6.0 }
  expect [10s, 15s, 25s].map(time => drift_at(time, opening, closing, 2.0) else -1.0)
    == [4.0, 5.0, 7.0]
  expect drift_at(100s, opening, Zero { time: 200s, level: 6.0 }, 2.0) is none
}

test "the slowest carriage is waited for until it's at speed" {
  tow = Tow { length: 2000.0, speed: 4.47, acceleration: 0.01 }
  with Rig = tank_with(clear_tubes([700.0]), tow) {
    Rig.launch(tow.speed)
    wait_while_accelerating()
    expect Rig.motion() == :steady and Rig.now() == 447s
  }
}
