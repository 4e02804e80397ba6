// A blocked tube never passes off the last hole's pressure as its own, and a clear tube isn't
// called blocked.
import random
import ../helpers { clear_tubes, tank_with }
import ../rig { Rig }
import ../scan {
  Settings, any_size, describe, is_all_ok, long_tow, short_tow, simulate_survey, staircase, survey,
  usual,
}
import ../simulator { Faults }
import ../tow { Tow }

test "blockages are suspected, and measured where they can be" {
  truths = staircase(5)
  var list = clear_tubes(truths)
  for (hole, percent) in [(1, 55.0), (2, 80.0), (3, 100.0)] {
    list.truths[hole].blocked_percent = percent
  }

  found = simulate_survey(list)
  expect describe(found, truths) == "ok ok? too_slow? no_response? ok"
}

test "the blockages that README.md calls reliably found are suspected" (seed: u32) {
  var rng = random.new(seed)
  (percent, least_step) = each((60.0, 1.0), (40.0, 500.0))
  step = any_size(edit rng, least_step, 2000.0) * F64(2 * rng.below(2) - 1)
  var list = clear_tubes([-180.0, -180.0 + step])
  list.tubes[1].time_constant = any_size(edit rng, 0.02, 1.0)
  list.truths[1].blocked_percent = percent
  faults = Faults { drift: 1000.0 * rng.float() - 500.0 }
  settings = Settings { tolerance: any_size(edit rng, 0.5, 99.0) }
  found = simulate_survey(list, long_tow, faults, settings, seed)
  expect found.sweeps[0].outcomes[1].suspects_blockage
}

test "a tube that runs out of time says which limit it met, and is suspected only if it's pinched" {
  (tow, time_constant, reason) =
    each((short_tow, 1.0, "run_too_short"), (Tow { length: 400.0 }, 45.0, "dwell_too_long"))
  (percent, suspicion) = each((0.0, ""), (55.0, "?"))
  var list = clear_tubes([5000.0], time_constant)
  list.truths[0].blocked_percent = percent
  found = simulate_survey(list, tow)
  expect describe(found, [5000.0]) == "{reason}{suspicion}"
}

test "holes at the same pressure as the last one, or at zero, aren't taken for blocked" {
  truths = [0.0, 0.0, 500.0, 500.0, 503.0, -150.0, -150.0, 250.0, 250.0, 0.0, 3.0]
  found = simulate_survey(clear_tubes(truths), each(short_tow, long_tow), Faults { drift: 500.0 })
  expect is_all_ok(found, truths)
}

test "a sealed tube is found even if its hole is at the pressure in the sensor" {
  pressure = each(0.0, 500.0, -900.0)
  truths = [pressure, pressure, pressure]
  var list = clear_tubes(truths)
  list.truths[1].blocked_percent = 100.0
  found = simulate_survey(list)
  expect describe(found, truths) == "ok no_response? ok"
}

test "a sensor that has drifted far still tells an open hole from a sealed tube" {
  truths = List.filled(4, each(0.0, 250.0, 500.0, -300.0))
  var list = clear_tubes(truths)
  list.truths[2].blocked_percent = 100.0
  faults = Faults { drift: each(-500.0, -250.0, 250.0, 500.0) }
  found = with Rig = tank_with(list, long_tow, faults) {
    Rig.wait(3h)  // The sensor is then off by the whole of the drift.
    survey(list.tubes, [2.0], usual)
  }

  expect describe(found, truths) == "ok ok no_response? ok"
}

test "a second look that's redone after a slip starts from another pressure too" {
  truths = List.filled(3, each(0.0, 300.0, 500.0))
  step = each(1..=25)
  faults = each(Faults { missed_steps: [step] }, Faults { doubled_steps: [step] })
  found = simulate_survey(clear_tubes(truths, 0.02), faults: faults)
  expect is_all_ok(found, truths)
}

test "a second look moves the sensor through the quickest and the slowest of clear tubes" {
  // The second hole is still at first, and then as near to the zero port's pressure as it can be.
  truths = List.filled(2, each(-250.0, -125.0, 125.0, 235.0, 250.0))
  var list = clear_tubes(truths, 0.00001)
  list.tubes[1].time_constant = each(0.00001, 28.0)
  faults = Faults { drift: each(-500.0, 500.0) }
  found = simulate_survey(list, Tow { length: 400.0 }, faults, Settings { tolerance: 0.5 })
  expect describe(found, truths, 0.5) is "ok ok" | "ok dwell_too_long"
}
