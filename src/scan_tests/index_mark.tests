// If the index mark is misplaced, everything since the last good mark is measured again, until the
// valve counts as having failed.
import ../helpers { clear_tubes, tank_with }
import ../rig { Rig }
import ../scan {
  Settings, describe, is_all_ok, short_tow, simulate_survey, staircase, survey, usual,
}
import ../simulator { Faults }
import ../tow { Speed, Tow }

test "a slip at any step is caught, and no hole gets another's pressure" {
  truths = staircase(6)
  step = each(1..=32)
  faults = each(Faults { missed_steps: [step] }, Faults { doubled_steps: [step] })
  found = simulate_survey(clear_tubes(truths), short_tow, faults)
  expect is_all_ok(found, truths)
}

test "a misplaced mark sends back even the holes that came before the slip" {
  // Finding the mark takes 8 steps, so this is the last step of the first lap.
  found = simulate_survey(clear_tubes(staircase(6)), faults: Faults { missed_steps: [16] })
  expect found.tally.misplaced_marks == 1 and found.tally.discarded_visits == 6
  expect is_all_ok(found, staircase(6))
}

test "a jammed valve keeps what was confirmed, and nothing since" {
  truths = staircase(6)
  lost = "valve_fault valve_fault valve_fault"
  (jam_step, outcomes) = each(
    (3, "{lost} {lost}"),
    (14, "{lost} {lost}"),
    (17, "ok ok ok {lost}"),  // on the mark
    (23, "ok ok ok {lost}"),
  )

  found = simulate_survey(clear_tubes(truths, 0.15), short_tow, Faults { jam_step })
  expect describe(found, truths) == outcomes
}

test "a valve that jumps the mark three times running has failed, but keeps what was confirmed" {
  truths = [0.0, 0.0, 0.0]
  faults = Faults { doubled_steps: [16, 24, 28, 32] }
  found = simulate_survey(clear_tubes(truths, 0.05), Tow { length: 16.0 }, faults)
  expect describe(found, truths) == "ok valve_fault valve_fault"
}

// Spoils each lap that has an x in `laps`, by leaving the valve on the mark at its first step.
// Finding the mark takes a whole turn, then as at the start.
fn spoil_laps(laps: Str, holes: Size) -> Faults {
  ports = rig.first_hole_port + holes
  var steps = ports, missed_steps = List<Int>()
  for lap in laps.chars {
    if lap == 'x' {
      steps += 1
      missed_steps.push(steps)
    }

    steps += ports
  }

  Faults { missed_steps }
}

test "the fifth misplaced mark in a row ends the survey, and a good lap starts the count again" {
  lost = "valve_fault valve_fault valve_fault"
  (laps, outcomes) = each(
    ("xxxx", "ok ok ok ok ok ok"),
    ("xxxxx", "{lost} {lost}"),
    ("xxxx.xxxx", "ok ok ok ok ok ok"),
    ("xxxx.xxxxx", "ok ok ok {lost}"),
  )

  truths = staircase(6)
  found = simulate_survey(clear_tubes(truths, 0.15), short_tow, spoil_laps(laps, 6))
  expect describe(found, truths) == outcomes and found.tally.misplaced_marks == laps.count("x")
}

// A valve that misses its first step after the carriage starts to brake, in each of its first runs.
type Sticking { runs_left: Int, will_stick: Bool = false }

Sticking is Rig {
  forward now, wait, open, sample, motion, time_left, return_carriage

  fn launch(edit self, speed: Speed) {
    @will_stick = @runs_left > 0
    @runs_left -= 1
    Rig.launch(speed)
  }

  fn step(edit self) -> Bool {
    if not @will_stick or Rig.motion() is not :accelerating { return Rig.step() }
    @will_stick = false
    false
  }
}

test "a valve that spoils every run ends the survey, though it works between them" {
  // Each spoiled lap is followed by a good one that's too late to see anything, so there are never
  // two misplaced marks in a row.
  (runs_left, outcomes) = each((9, "run_too_short"), (10, "valve_fault"), (1000, "valve_fault"))
  list = clear_tubes([700.0], 5.0)
  found = with Rig = tank_with(list, short_tow) {
    with Rig = (Sticking { runs_left }) {
      survey(list.tubes, [2.0], Settings { ..usual, max_runs: 50 })
    }
  }

  expect found.tally.runs == 10 and describe(found, [700.0]) == outcomes
}
