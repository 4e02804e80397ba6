// Readings taken while the carriage is accelerating are never used.
import ../helpers { clear_tubes, tank_with }
import ../rig { Rig }
import ../scan { is_all_ok, short_tow, staircase, survey, usual }

// A carriage that also jolts now and then in mid-run, and a sensor that shows `junk` whenever the
// carriage accelerates.
type Jolting { junk: i16 }

fn is_jolting() -> Bool { Rig.motion() is :steady and Rig.now() % 1300ms < 30ms }

Jolting is Rig {
  forward now, wait, step, open, time_left, launch, return_carriage

  fn motion(self) -> rig.Motion {
    if is_jolting() { :accelerating } else { Rig.motion() }
  }

  fn sample(self) -> rig.Sample {
    is_jolted = is_jolting()
    sample = Rig.sample()
    if not is_jolted and sample.motion is not :accelerating { return sample }
    rig.Sample { counts: @junk, motion: :accelerating }
  }
}

test "what the sensor shows while accelerating makes no difference" (junk: i16) {
  truths = staircase(8)
  list = clear_tubes(truths, 0.05)
  surveys = [junk, 0].map(shown => {
    with Rig = tank_with(list, short_tow) {
      with Rig = (Jolting { junk: shown }) { survey(list.tubes, [2.0], usual) }
    }
  })

  expect surveys[0] == surveys[1] and is_all_ok(surveys[0], truths)
}
