// The valve never stops at a hole in a run that's faster than that hole's top speed.
import random
import ../helpers { clear_tubes, tank_with }
import ../rig { Rig }
import ../scan { Settings, any_size, describe, launched_speeds, survey, usual }
import ../simulator { Faults }
import ../tow { Speed, Tow }
import ../tubes { Tube }

test "a hole is skipped only above its top speed, in whatever order the speeds come" {
  truths = [-1600.0, 1600.0, -800.0]
  var list = clear_tubes(truths)
  list.tubes[0].top_speed = 2.49
  list.tubes[1].top_speed = 2.5
  speeds: List<Speed> = [3.0, 2.0, 2.5]
  with Rig = tank_with(list, Tow { length: 100.0, speed: speeds[0] }) {
    found = survey(list.tubes, speeds, usual)
    expect describe(found, truths) == "skipped skipped ok / ok ok ok / skipped ok ok"

    // Every turn has all five ports. The sensor is opened for six zeros and six holes.
    expect Rig.step.calls.size == 4 * 5 and Rig.open.calls.size == 6 + 6
  }
}

test "a speed at which every hole is skipped takes no run" {
  var list = clear_tubes([700.0])
  list.tubes[0].top_speed = 2.5
  speeds: List<Speed> = [3.0, 2.0, 3.5, 2.5, 4.0]
  with Rig = tank_with(list, Tow { length: 60.0, speed: speeds[0] }) {
    found = survey(list.tubes, speeds, Settings { ..usual, max_runs: each(2, 5) })
    expect describe(found, [700.0]) == "skipped / ok / skipped / ok / skipped"
    expect launched_speeds() == [2.0, 2.5] and Rig.return_carriage.calls.size == 1
  }
}

test "a hole is skipped though the survey has already stopped" {
  var list = clear_tubes([700.0])
  list.tubes[0].top_speed = 2.5
  (max_runs, faults, outcomes) = each(
    (1, Faults {}, "ok / out_of_runs / skipped / out_of_runs"),
    (9, Faults { jam_step: 8 }, "ok / valve_fault / skipped / valve_fault"),
    (9, Faults { jam_step: 2 }, "valve_fault / valve_fault / skipped / valve_fault"),
  )

  speeds: List<Speed> = [2.0, 1.0, 3.0, 2.5]
  with Rig = tank_with(list, Tow { length: 60.0, speed: speeds[0] }, faults) {
    found = survey(list.tubes, speeds, Settings { ..usual, max_runs })
    expect describe(found, [700.0]) == outcomes
  }
}

test "a hopeless tube keeps its reason above its top speed, and isn't tried again below it" {
  (percent, outcome) = each((100.0, "no_response?"), (80.0, "too_slow?"))
  var list = clear_tubes([1500.0])
  list.tubes[0].top_speed = 2.5
  list.truths[0].blocked_percent = percent
  speeds: List<Speed> = [3.0, 2.0, 3.5, 1.0]
  with Rig = tank_with(list, Tow { length: 200.0, speed: speeds[0] }) {
    found = survey(list.tubes, speeds, usual)
    expect describe(found, [1500.0]) == "skipped / {outcome} / {outcome} / {outcome}"
    expect launched_speeds() == [2.0]
  }
}

// Follows a valve that doesn't slip, and panics if it stands at a hole while the carriage is on a
// run that's too fast for that hole.
type Lookout { tubes: List<Tube>, port: Int = 0, run_speed: F64 = 0.0 }

fn Lookout.check_stop(self) {
  tube = @tubes.get(@port - rig.first_hole_port) else return
  if Rig.motion() is not :at_rest and tube.top_speed is some(top) and @run_speed > top {
    panic("the valve stopped at {tube.hole} in a run at {@run_speed} m/s")
  }
}

Lookout is Rig {
  forward now, open, motion, time_left, return_carriage

  fn step(edit self) -> Bool {
    @port = (@port + 1) % (rig.first_hole_port + @tubes.size)
    Rig.step()
  }

  fn launch(edit self, speed: Speed) {
    @run_speed = speed
    Rig.launch(speed)
  }

  fn wait(self, time: Duration) {
    @check_stop()
    Rig.wait(time)
  }

  fn sample(self) -> rig.Sample {
    @check_stop()
    Rig.sample()
  }
}

test "no run stops at a hole that it's too fast for, and the rest are measured" (seed: u32) {
  var rng = random.new(seed), speeds: List<Speed> = [1.5, 2.0, 2.5, 3.0]
  rng.shuffle(edit speeds)

  // Neighbors often need a second look, and the fastest speed often needs several runs.
  truths = List.filled_by(1 + rng.below(8), _ => 500.0 * F64(rng.below(3) - 1))
  var list = clear_tubes(truths, 0.05)
  for edit tube in list.tubes { tube.top_speed = Speed(1.0 + 0.25 * F64(rng.below(12))) }
  length = 20.0 + any_size(edit rng, 0.1, 40.0)
  found = with Rig = tank_with(list, Tow { length, speed: speeds[0] }, Faults { drift: 500.0 }) {
    with Rig = (Lookout { tubes: list.tubes }) { survey(list.tubes, speeds, usual) }
  }

  for index, outcomes in describe(found, truths).split_text(" / ").list() {
    for hole, outcome in outcomes.words().list() {
      is_allowed = list.tubes[hole].top_speed is some(top) and speeds[index] <= top
      expect outcome == if is_allowed { "ok" } else { "skipped" }
    }
  }
}
