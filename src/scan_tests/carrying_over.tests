// A hole that a run has no time for is carried into the next, and a slow tube holds up no others.
import random
import ../helpers { clear_tubes }
import ../scan {
  Settings, describe, is_all_ok, runs_of, short_tow, simulate_survey, staircase, usual,
}
import ../simulator { Faults }
import ../tow { Tow }

test "holes that don't fit in a run are carried into the next, through the drift" {
  truths = staircase(16)
  found = simulate_survey(clear_tubes(truths), short_tow, Faults { drift: 300.0 })
  expect is_all_ok(found, truths)
  expect 3 <= found.tally.runs <= 4
}

test "the last run leaves the other holes with a reason" {
  truths = staircase(5)
  settings = Settings { ..usual, max_runs: 1 }
  found = simulate_survey(clear_tubes(truths, 0.15), short_tow, settings: settings)
  expect describe(found, truths) == "ok ok ok out_of_runs out_of_runs" and found.tally.runs == 1
}

test "a survey that keeps something from each run can take any number of them" {
  truths = staircase(12)
  found = simulate_survey(clear_tubes(truths, 5.0), short_tow)
  expect found.tally.runs == 12
  expect describe(found, truths).words().all(outcome => outcome == "run_too_short")
}

test "a tube that needs more than a run gets one whole run, and holds up no others" {
  truths = staircase(3)
  var list = clear_tubes(truths)
  list.tubes[1].time_constant = 5.0
  found = simulate_survey(list, short_tow)
  expect describe(found, truths) == "ok run_too_short ok" and found.tally.runs == 2
}

test "quick tubes fill the end of a run that a slow one wouldn't fit in" {
  truths = staircase(4)
  var list = clear_tubes(truths, 0.05)
  for hole in [0, 1] { list.tubes[hole].time_constant = 0.3 }
  found = simulate_survey(list, short_tow)
  expect is_all_ok(found, truths)
  expect runs_of(found.sweeps[0]) == [1, 2, 1, 1]
}

test "a new lap doesn't spend the rest of the run on a tube that the last one passed over" {
  // The quick tubes need two laps, and there are 26 s at speed.
  truths = staircase(22)
  var list = clear_tubes(truths, 0.3)
  list.tubes[1].time_constant = 20.0
  found = simulate_survey(list, Tow { length: 60.0 }, settings: Settings { ..usual, max_runs: 1 })
  expect found.measured_count() == 21
}

test "a second look goes ahead of a tube that wouldn't settle in the rest of the run" {
  truths = [0.0, 700.0, -300.0]
  var list = clear_tubes(truths)
  list.tubes[2].time_constant = 20.0
  found = simulate_survey(list, Tow { length: 30.0 }, settings: Settings { ..usual, max_runs: 1 })
  expect describe(found, truths) == "ok ok out_of_runs"
}

test "tubes that are too slow for a run take no time from those that aren't" (seed: u32) {
  // The run is launched for the first hole, which is quick. A minute is enough for two looks at
  // every quick hole, and too little for one at a slow one.
  var rng = random.new(seed), truths = List<F64>()
  for _ in 0..2 + rng.below(20) { truths.push(500.0 * F64(rng.below(3) - 1)) }
  var list = clear_tubes(truths, each(0.001, 0.4))
  for hole in 1..truths.size {
    if rng.below(4) == 0 { list.tubes[hole].time_constant = 45.0 }
  }

  settings = Settings { ..usual, max_runs: 1 }
  found = simulate_survey(list, Tow { length: 128.0 }, settings: settings)
  for hole, outcome in describe(found, truths).words().list() {
    expect outcome == if list.tubes[hole].time_constant < 1.0 { "ok" } else { "out_of_runs" }
  }
}

test "a quick hole isn't given up because a slow one kept its lap from the zero port" {
  truths = [900.0, -900.0]
  var list = clear_tubes(truths)
  list.tubes[1].time_constant = 45.0
  tow = Tow { length: 400.0, acceleration: 0.15 }
  found = simulate_survey(list, tow, settings: Settings { tolerance: 0.5 })
  expect describe(found, truths, 0.5) == "ok dwell_too_long"
}

test "a hole that's measured on its own is measured whatever comes after it" {
  ramp_seconds = each(4.0, 8.0, 11.0, 14.0)
  steady_seconds = each(20.0, 45.0, 60.0, 100.0)
  tow = Tow { length: 2.0 * (ramp_seconds + steady_seconds), acceleration: 2.0 / ramp_seconds }
  settings = Settings { tolerance: each(0.5, 0.7), max_runs: 1 }
  time_constant = each(0.05, 1.0, 3.0)
  alone = simulate_survey(clear_tubes([900.0], time_constant), tow, settings: settings)
  expect is_all_ok(alone, [900.0], settings.tolerance)

  // The scanner can't tell beforehand that a pinched tube will be slow.
  truths = [900.0, -900.0, 300.0]
  var list = clear_tubes(truths, time_constant)
  (list.tubes[1].time_constant, list.truths[1].blocked_percent) = each((45.0, 0.0), (6.0, 60.0))
  found = simulate_survey(list, tow, settings: settings)
  expect describe(found, truths, settings.tolerance).starts_with("ok ")
}

test "a hole whose pressure was withheld isn't tried over and over while others wait" {
  // At this tolerance, the slow tube's visit is too long to follow the drift through.
  truths = staircase(12)
  var list = clear_tubes(truths, 3.0)
  list.tubes[1].time_constant = 20.0
  settings = Settings { tolerance: 0.5, max_runs: 1 }
  found = simulate_survey(list, Tow { length: 600.0 }, settings: settings)
  expect describe(found, truths, 0.5) == "ok out_of_runs" + " ok".repeat(10)
}

test "a run with time for two visits to each slow tube measures all the others" {
  // Between them, the slow ones settle, are withheld for the drift, and run out of time.
  truths = staircase(12)
  var list = clear_tubes(truths, 3.0)
  list.tubes[each(1, 2)].time_constant = each(12.0, 20.0, 45.0)
  list.tubes[each(3, 7)].time_constant = each(3.0, 17.0, 20.0)
  settings = Settings { tolerance: 0.5, max_runs: 1 }
  found = simulate_survey(list, Tow { length: 800.0 }, settings: settings)
  for hole, outcome in describe(found, truths, 0.5).words().list() {
    is_slow = list.tubes[hole].time_constant > 3.0
    expect outcome == "ok" or (is_slow and outcome is "out_of_runs" | "dwell_too_long")
  }
}
