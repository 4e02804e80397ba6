// A hole that's beyond the sensor's range spoils no other reading.
import ../helpers { clear_tubes, tank_with }
import ../rig { Rig }
import ../scan { Settings, describe, simulate_survey, survey }
import ../settling { Tolerance }
import ../tow { Speed, Tow }

test "a hole beyond the sensor's range doesn't spoil the next" {
  truths = [100_000.0, 300.0]
  found = simulate_survey(clear_tubes(truths))
  expect describe(found, truths) == "over_range ok"
}

test "a hole isn't called over the range because the last one left the sensor past its limit" {
  // The first hole's level is found by looking ahead, and for some of these the very next sample
  // would have clipped.
  truths = [each(-20.0, 20.0) * F64(each(410..450)), 300.0]
  found = simulate_survey(clear_tubes(truths, 0.01), settings: Settings { tolerance: 10.0 })
  expect describe(found, truths, 10.0).ends_with(" ok")
}

test "a sealed tube is found although noise clips the pressure that the last hole left" {
  truths = [each(-8189.0, 8189.0), 300.0]
  var list = clear_tubes(truths, 0.001)
  list.tubes[1].time_constant = 2.0
  list.truths[1].blocked_percent = 100.0
  found = simulate_survey(list)
  expect describe(found, truths) == "ok no_response?"
}

test "the greatest pressure that a series can reach doesn't linger in the next zero" {
  // The first hole is at over six billion Pa by the second speed.
  truths = [each(-100_000.0, 100_000.0), 0.05]
  list = clear_tubes(truths, 0.00001)
  speeds: List<Speed> = [0.1, 25.0]
  tolerance: Tolerance = each(0.5, 2.0, 5.0)
  with Rig = tank_with(list, Tow { length: 400.0, speed: 0.1, acceleration: 5.0 }) {
    found = survey(list.tubes, speeds, Settings { tolerance })
    expect describe(found, truths, tolerance) == "over_range ok / over_range ok"
  }
}
