import ./tubes { Truth }
import ./helpers { clear_tubes, tank_with }

fn read_pascals() -> F64 { F64(Rig.sample().counts) * rig.pascals_per_count }

fn marks(steps: Size) -> Text {
  var seen = ""
  for _ in 0..steps {
    seen.push(if Rig.step() { '|' } else { '.' })
  }

  seen
}

fn open_first_hole_at_speed() {
  _ = marks(2)
  Rig.launch(2.0)
  Rig.wait(4s)
  Rig.open()
}

test "a run speeds up, holds its speed, brakes and stops"
    with Rig = tank_with(clear_tubes([100.0])) {
  expect Rig.motion() == :at_rest
  Rig.launch(2.0)
  for (motion, time) in [
    (Motion.accelerating, 4s),
    (Motion.steady, 11s),
    (Motion.accelerating, 4s),
  ] {
    expect Rig.motion() == motion
    expect Rig.time_left() == if motion == :steady { 11s } else { 0s }
    Rig.wait(time - 1us)
    expect Rig.motion() == motion
    Rig.wait(1us)
  }

  expect Rig.motion() == :at_rest
}

test "the mark shows once a turn, unless the valve slips" {
  (faults, seen) = each(
    (Faults {}, "...|...|"),
    (Faults { missed_steps: [2] }, "....|..."),
    (Faults { doubled_steps: [2] }, "..|...|."),
    (Faults { jam_step: 5 }, "...|||||"),
  )

  with Rig = tank_with(clear_tubes([1.0, 2.0]), faults: faults) { expect marks(8) == seen }
}

test "the sensor settles toward the hole's pressure" with Rig = tank_with(clear_tubes([1000.0])) {
  open_first_hole_at_speed()
  Rig.wait(100ms)
  expect 545.0 < read_pascals() < 720.0
  Rig.wait(2s)
  expect read_pascals().is_near(1000.0, 5.0)
}

test "a sealed tube leaves the sensor as it was" {
  list = TubeList {
    ..clear_tubes([0.0]),
    truths: [Truth { pressure: 900.0, blocked_percent: 100.0 }],
  }

  with Rig = tank_with(list) {
    open_first_hole_at_speed()
    Rig.wait(5s)
    expect read_pascals().is_near(0.0, 5.0)
  }
}

test "the sensor clips" with Rig = tank_with(clear_tubes([9000.0])) {
  open_first_hole_at_speed()
  Rig.wait(2s)
  expect Rig.sample().counts == 32767
}

test "the zero drifts as the sensor warms up"
    with Rig = tank_with(clear_tubes([0.0]), faults: Faults { drift: 100.0 }) {
  Rig.open()
  Rig.wait(20m)
  expect read_pascals().is_near(63.2, 5.0)
}

test "each run has its own speed, and a pressure goes as its square"
    with Rig = tank_with(clear_tubes([800.0])) {
  _ = marks(2)
  Rig.open()
  for (speed, ramp_time, steady_time, pressure) in [
    (Speed(1.0), 2s, 28s, 200.0),
    (Speed(3.0), 6s, 4s, 1800.0),
    (Speed(2.0), 4s, 11s, 800.0),
  ] {
    Rig.launch(speed)
    Rig.wait(ramp_time)
    expect Rig.time_left() == steady_time
    Rig.wait(2s)
    expect read_pascals().is_near(pressure, 5.0)
    Rig.wait(1m)
    Rig.return_carriage()
  }
}
