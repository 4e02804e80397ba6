// Each speed of a series has its own runs, and tries every tube afresh unless it's hopeless.
import ../helpers { clear_tubes, tank_with }
import ../rig { Rig }
import ../scan { Settings, describe, launched_speeds, runs_of, survey, usual }
import ../simulator { Faults }
import ../tow { Speed, Tow }

test "each speed has its own runs, though the last one had time to spare" {
  truths = [-1600.0, 1600.0, -800.0]  // far enough apart at any speed to need no second look
  list = clear_tubes(truths)
  speeds: List<Speed> = [2.0, 0.5, 3.0]
  with Rig = tank_with(list, Tow { length: 200.0, speed: speeds[0] }, Faults { drift: 500.0 }) {
    found = survey(list.tubes, speeds, usual)
    expect describe(found, truths) == "ok ok ok / ok ok ok / ok ok ok"
    expect found.sweeps.map(sweep => runs_of(sweep)) == [[1, 1, 1], [2, 2, 2], [3, 3, 3]]
    expect launched_speeds() == [2.0, 0.5, 3.0]

    // The valve finds its mark once, and then makes one lap at each speed.
    expect Rig.step.calls.size == 4 * 5

    // The sensor goes on warming up, through the runs and the twenty minutes between them.
    expect found.tally.zeros.last() is some(zero) and zero.level > 350.0
  }
}

test "a hopeless tube is never visited again, and any other is tried afresh" {
  truths = [900.0, -700.0, 9000.0, 400.0, -300.0]
  var list = clear_tubes(truths)
  for (hole, percent) in [(0, 100.0), (1, 80.0), (3, 55.0)] {
    list.truths[hole].blocked_percent = percent
  }

  speeds: List<Speed> = [2.0, 1.0]
  with Rig = tank_with(list, Tow { length: 200.0, speed: speeds[0] }) {
    found = survey(list.tubes, speeds, usual)
    expect describe(found, truths)
      == "no_response? too_slow? over_range ok? ok / no_response? too_slow? ok ok? ok"

    // The first speed opens the sensor ten times. The second needs two zeros and three holes.
    expect Rig.open.calls.size == 10 + 5
  }
}

test "a speed with nothing to visit takes no run" {
  var list = clear_tubes([700.0])
  list.truths[0].blocked_percent = 100.0
  speeds: List<Speed> = [2.0, 1.0, 3.0]
  with Rig = tank_with(list, Tow { length: 60.0, speed: speeds[0] }) {
    found = survey(list.tubes, speeds, Settings { ..usual, max_runs: each(1, 5) })
    expect describe(found, [700.0]) == "no_response? / no_response? / no_response?"
    expect launched_speeds() == [2.0] and Rig.return_carriage never called
  }
}

test "whatever stops a series is the reason for all that's still waiting" {
  truths = [700.0, -300.0]
  var list = clear_tubes(truths)
  list.truths[1].blocked_percent = 100.0
  (ok, no_runs, failed) =
    ("ok no_response?", "out_of_runs no_response?", "valve_fault no_response?")

  // Finding the mark takes 4 steps, the first speed 8, and each of the others 4.
  (max_runs, faults, outcomes) = each(
    (1, Faults {}, [ok, no_runs, no_runs]),
    (2, Faults {}, [ok, ok, no_runs]),
    (3, Faults {}, [ok, ok, ok]),
    (1, Faults { jam_step: 13 }, [ok, no_runs, no_runs]),
    (2, Faults { jam_step: 15 }, [ok, failed, failed]),
    (3, Faults { jam_step: 17 }, [ok, ok, failed]),

    // This valve would work again by the third speed.
    (3, Faults { missed_steps: [13, 18, 23, 28, 33] }, [ok, failed, failed]),
  )

  speeds: List<Speed> = [2.0, 1.0, 3.0]
  with Rig = tank_with(list, Tow { length: 60.0, speed: speeds[0] }, faults) {
    found = survey(list.tubes, speeds, Settings { ..usual, max_runs })
    expect describe(found, truths) == outcomes.join(" / ")
  }
}
