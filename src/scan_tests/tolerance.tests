// A pressure is within the tolerance though the sensor drifts, or else it's withheld.
import ../helpers { clear_tubes }
import ../ledger { Measurement }
import ../results { Survey }
import ../scan { Settings, describe, is_all_ok, long_tow, simulate_survey, staircase }
import ../settling { Tolerance }
import ../simulator { Faults }
import ../tow { Tow }

fn Survey.measurement(self, hole: Size) -> Measurement {
  :measured(found) = @sweeps[0].outcomes[hole].finding else panic("hole {hole} wasn't measured")
  found
}

// A pressure that's outside the tolerance is too rare for a test to meet, even with half the
// margin. So this looks at the scatter, which has to leave room for five standard errors.
test "the errors are a small part of whichever tolerance was asked for" {
  tolerance: Tolerance = each(0.5, 1.0, 2.0, 10.0, 100.0)
  truths = List.filled_by(200, hole => 300.0 * F64(hole % 3) - 700.0)
  found = simulate_survey(
    clear_tubes(truths, 0.05),
    Tow { length: 13.0 },
    Faults { drift: 500.0 },
    Settings { tolerance },
  )

  expect is_all_ok(found, truths, tolerance)
  errors = List.filled_by(truths.size, hole => found.measurement(hole).pressure - truths[hole])
  expect (errors.sum(error => error * error) / F64(errors.size)).sqrt() < tolerance / 5.0
}

test "a looser tolerance spends less time on each hole, and on the zero" {
  surveys = [Tolerance(0.5), 2.0, 8.0].map(tolerance => {
    simulate_survey(clear_tubes([900.0]), settings: Settings { tolerance })
  })

  for index in 1..surveys.size {
    (tight, loose) = (surveys[index - 1], surveys[index])
    expect loose.measurement(0).dwell < tight.measurement(0).dwell
    expect loose.tally.zeros[0].time < tight.tally.zeros[0].time
  }
}

test "a long run goes back to the zero port" {
  truths = staircase(20)
  found = simulate_survey(clear_tubes(truths, 1.0), long_tow, Faults { drift: -500.0 })
  expect is_all_ok(found, truths) and found.tally.runs == 1
  zeros = found.tally.zeros
  expect zeros.size >= 4
  for index in 1..zeros.size { expect zeros[index].time - zeros[index - 1].time < 20s }
  for index in 1..zeros.size - 1 { expect zeros[index].time - zeros[index - 1].time > 15s }
}

test "a slow tube's pressure is corrected for the drift during its visit" {
  // The sensor drifts by several times the tolerance while each of these settles.
  truths = [1500.0, -900.0, 40.0, 700.0]
  faults = Faults { drift: each(-500.0, 500.0) }
  found = simulate_survey(clear_tubes(truths, 1.5), long_tow, faults, Settings { tolerance: 0.5 })
  expect is_all_ok(found, truths, 0.5)
}

test "a slow tube with a small step is within the tolerance, though the drift bends its curve" {
  (time_constant, pressure, tolerance) = each((25.0, 130.0, Tolerance(3.0)), (18.0, 90.0, 3.0))
  list = clear_tubes([pressure], time_constant)
  settings = Settings { tolerance }
  found = simulate_survey(list, long_tow, Faults { drift: 500.0 }, settings, each(0..60))
  expect describe(found, [pressure], tolerance) is "ok" | "dwell_too_long"
}

// Noise can hide an error of half the tolerance, so this sensor has just enough to blur its counts.
// What's left is the drift, which NOTES.md allows a quarter of the tolerance.
test "the drift takes only its share of the tolerance, whatever the tube and the step" {
  time_constant = each(0.01, 0.3, 2.0, 5.0, 8.0, 12.0, 18.0, 25.0)
  tolerance: Tolerance = each(0.5, 1.0, 1.5, 3.0, 10.0)
  pressure = each(-1.0, 1.0) * (20.0 + 4.0 * time_constant) * each(1.0, 1.5, 3.0, 50.0)
  faults = Faults { drift: 500.0, noise: 0.15 }
  list = clear_tubes([pressure], time_constant)
  found = simulate_survey(list, long_tow, faults, Settings { tolerance })
  outcome = describe(found, [pressure], tolerance / 3.0)
  expect outcome == "ok" or (time_constant >= 2.0 and outcome is "dwell_too_long" | "drift_unknown")
}

test "a pressure isn't printed if its zeros are too far apart to follow the drift" {
  // Speeding up and braking take 400 s each, and the zero can't be read meanwhile. The shorter run
  // has time at speed for a hole, but not for the zero after it.
  truths = staircase(2)
  (length, outcomes) = each((1602.4, "drift_unknown drift_unknown"), (1700.0, "ok ok"))
  tow = Tow { length, speed: 4.0, acceleration: 0.01 }
  found = simulate_survey(clear_tubes(truths, 0.2), tow, Faults { drift: 500.0 })
  expect describe(found, truths) == outcomes
}

test "how far apart the zeros may be depends on the tolerance" {
  // The carriage takes 400 s to speed up after the first zero, so the drift could curve a little.
  (tolerance, outcomes) = each((Tolerance(1.0), "drift_unknown"), (Tolerance(2.0), "ok"))
  tow = Tow { length: 1800.0, speed: 4.0, acceleration: 0.01 }
  settings = Settings { tolerance }
  found = simulate_survey(clear_tubes([900.0], 5.0), tow, Faults { drift: 500.0 }, settings)
  expect describe(found, [900.0], tolerance) == outcomes
}
