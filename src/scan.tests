import random
import ./helpers { clear_tubes, tank_with }
import ./simulator { Faults }
import ./tow { Tow }
import ./tubes { TubeList }

pub const usual = Settings { tolerance: 2.0 }
pub const long_tow = Tow { length: 200.0 }
pub const short_tow = Tow { length: 11.0 }  // 1.5 s at speed

pub fn simulate_survey(
  list: TubeList,
  tow: Tow = long_tow,
  faults: Faults = Faults {},
  settings: Settings = usual,
  seed: Int = 1,
) -> Survey {
  found = with Rig = tank_with(list, tow, faults, seed) {
    survey(list.tubes, [tow.speed], settings)
  }

  expect found.sweeps.size == 1
  found
}

// Pressures that are all far apart, so that a reading from the wrong hole can't pass.
pub fn staircase(count: Size) -> List<F64> { List.filled_by(count, i => 150.0 * F64(i) - 1000.0) }

// Gives a word for each hole's outcome, and " / " between speeds. The word is "ok" for a pressure
// that's within the tolerance, "WRONG" for any other, or else the reason that there's none. A "?"
// follows it if a blockage is suspected. `truths` are the pressures at the first speed.
pub fn describe(found: Survey, truths: [F64], tolerance: F64 = 2.0) -> Text {
  sweeps = found.sweeps.map(sweep => {
    expect sweep.outcomes.size == truths.size
    scale = (sweep.speed / found.sweeps[0].speed).powi(2)
    words = List.filled_by(
      truths.size,
      hole => word_for(sweep.outcomes[hole], truths[hole] * scale, tolerance),
    )
    words.join(" ")
  })

  sweeps.join(" / ")
}

fn word_for(outcome: Outcome, truth: F64, tolerance: F64) -> Text {
  word: Text = match outcome.finding {
    :measured(found) => if found.pressure.is_near(truth, tolerance) { "ok" } else { "WRONG" }
    :missed(reason) => reason.name
  }

  if outcome.suspects_blockage { "{word}?" } else { word }
}

pub fn is_all_ok(found: Survey, truths: [F64], tolerance: F64 = 2.0) -> Bool {
  describe(found, truths, tolerance).words().all(outcome => outcome == "ok")
}

// The run that each hole was measured in, or else 0.
pub fn runs_of(sweep: Sweep) -> List<Int> {
  sweep.outcomes.map(outcome => if outcome.finding is :measured(found) { found.run } else { 0 })
}

table Condition | percent: F64 | outcome: Str {
  clear         | 0.0          | "ok"
  pinched       | 58.0         | "ok?"
  sealed        | 100.0        | "no_response?"
}

// A few levels and small offsets, so that neighbors are often at nearly the same pressure.
type Level = Int where -2 <= it <= 2
type Offset = Int where -20 <= it <= 20
type Holes = List<(Level, Offset, Condition)> where 1 <= it.size <= 8
type Slips = List<u8> where it.size <= 4

test "any hull is surveyed truly, through slips and drift" (
  holes: Holes,
  slips: Slips,
  doubles: Bool,
  drift: i8,
  seed: u32,
) {
  truths = holes.map(((level, offset, _)) => F64(500 * level + offset))
  var list = clear_tubes(truths, 0.05)
  for index, (_, _, condition) in holes { list.truths[index].blocked_percent = condition.percent }
  steps = slips.map(step => Int(step) % 40 + 1)
  faults = Faults {
    drift: F64(drift),
    missed_steps: if doubles { [] } else { steps },
    doubled_steps: if doubles { steps } else { [] },
  }

  (found, showed_mark) = with Rig = tank_with(list, Tow { length: 16.0 }, faults, seed) {
    (survey(list.tubes, [2.0], usual), Rig.step.calls.map(call => call.result == true))
  }

  // The mark can't show a turn in which every step is doubled. See README.md.
  ports = rig.first_hole_port + holes.size
  for index, showed in showed_mark {
    doubled = List.filled_by(ports, later => faults.doubled_steps.has(index + 2 + later))
    if showed and ports % 2 == 1 and not doubled.has(false) { return }
  }

  // Three doubled steps can hide the mark for three turns, which ends the survey.
  lost_the_mark = showed_mark.size >= 3 * ports and not showed_mark.last_items(3 * ports).has(true)
  for hole, outcome in describe(found, truths).words().list() {
    expect outcome == holes[hole].2.outcome or (lost_the_mark and outcome == "valve_fault")
  }
}

// Each power of ten in the range is as likely as any other.
pub fn any_size(edit rng: random.Rng, low: F64, high: F64) -> F64 {
  low * (high / low).pow(rng.float())
}

test "no survey misleads, at any tolerance and with tubes of any size" (seed: u32) {
  var rng = random.new(seed), truths = List<F64>()
  for _ in 0..6 {
    near = if rng.below(2) == 0 { truths.last() else 0.0 } else { 4000.0 * rng.float() - 2000.0 }
    truths.push(near + any_size(edit rng, 1.0, 300.0) * F64(2 * rng.below(2) - 1))
  }

  var list = clear_tubes(truths)
  for hole in 0..truths.size {
    list.tubes[hole].time_constant = any_size(edit rng, 0.00001, 0.3)
    list.truths[hole].blocked_percent = [0.0, 0.0, 100.0, 100.0 * rng.float()][rng.below(4)]
  }

  tolerance: Tolerance = each(0.5, any_size(edit rng, 0.5, 99.0), 100.0)
  tow = Tow { length: 8.0 + any_size(edit rng, 12.0, 100.0) }
  faults = Faults { drift: 1000.0 * rng.float() - 500.0, missed_steps: [1 + rng.below(40)] }
  found = simulate_survey(list, tow, faults, Settings { tolerance }, seed)
  for hole, outcome in describe(found, truths, tolerance).words().list() {
    percent = list.truths[hole].blocked_percent
    expect not outcome.starts_with("WRONG")
    if percent == 0.0 { expect outcome == "ok" }
    if percent == 100.0 { expect outcome == "no_response?" }
  }
}

pub fn launched_speeds() -> List<F64> { Rig.launch.calls.map(call => F64(call.args.speed)) }

test "each speed has its own runs, though the last one had time to spare" {
  truths = [-1600.0, 1600.0, -800.0]  // far enough apart at any speed to need no second look
  list = clear_tubes(truths)
  speeds: List<Speed> = [2.0, 0.5, 3.0]
  with Rig = tank_with(list, Tow { length: 200.0, speed: speeds[0] }, Faults { drift: 500.0 }) {
    found = survey(list.tubes, speeds, usual)
    expect describe(found, truths) == "ok ok ok / ok ok ok / ok ok ok"
    expect found.sweeps.map(sweep => runs_of(sweep)) == [[1, 1, 1], [2, 2, 2], [3, 3, 3]]
    expect launched_speeds() == [2.0, 0.5, 3.0]

    // The valve finds its mark once, and then makes one lap at each speed.
    expect Rig.step.calls.size == 4 * 5

    // The sensor goes on warming up, through the runs and the twenty minutes between them.
    expect found.tally.zeros.last() is some(zero) and zero.level > 350.0
  }
}

test "a hopeless tube is never visited again, and any other is tried afresh" {
  truths = [900.0, -700.0, 9000.0, 400.0, -300.0]
  var list = clear_tubes(truths)
  for (hole, percent) in [(0, 100.0), (1, 80.0), (3, 55.0)] {
    list.truths[hole].blocked_percent = percent
  }

  speeds: List<Speed> = [2.0, 1.0]
  with Rig = tank_with(list, Tow { length: 200.0, speed: speeds[0] }) {
    found = survey(list.tubes, speeds, usual)
    expect describe(found, truths)
      == "no_response? too_slow? over_range ok? ok / no_response? too_slow? ok ok? ok"

    // The first speed opens the sensor ten times. The second needs two zeros and three holes.
    expect Rig.open.calls.size == 10 + 5
  }
}

test "a speed with nothing to visit takes no run" {
  var list = clear_tubes([700.0])
  list.truths[0].blocked_percent = 100.0
  speeds: List<Speed> = [2.0, 1.0, 3.0]
  with Rig = tank_with(list, Tow { length: 60.0, speed: speeds[0] }) {
    found = survey(list.tubes, speeds, Settings { ..usual, max_runs: each(1, 5) })
    expect describe(found, [700.0]) == "no_response? / no_response? / no_response?"
    expect launched_speeds() == [2.0] and Rig.return_carriage never called
  }
}

test "whatever stops a series is the reason for all that's still waiting" {
  truths = [700.0, -300.0]
  var list = clear_tubes(truths)
  list.truths[1].blocked_percent = 100.0
  (ok, no_runs, failed) =
    ("ok no_response?", "out_of_runs no_response?", "valve_fault no_response?")

  // Finding the mark takes 4 steps, the first speed 8, and each of the others 4.
  (max_runs, faults, outcomes) = each(
    (1, Faults {}, [ok, no_runs, no_runs]),
    (2, Faults {}, [ok, ok, no_runs]),
    (3, Faults {}, [ok, ok, ok]),
    (1, Faults { jam_step: 13 }, [ok, no_runs, no_runs]),
    (2, Faults { jam_step: 15 }, [ok, failed, failed]),
    (3, Faults { jam_step: 17 }, [ok, ok, failed]),

    // This valve would work again by the third speed.
    (3, Faults { missed_steps: [13, 18, 23, 28, 33] }, [ok, failed, failed]),
  )

  speeds: List<Speed> = [2.0, 1.0, 3.0]
  with Rig = tank_with(list, Tow { length: 60.0, speed: speeds[0] }, faults) {
    found = survey(list.tubes, speeds, Settings { ..usual, max_runs })
    expect describe(found, truths) == outcomes.join(" / ")
  }
}

test "no series misleads, and its first speed goes just as it would alone" (seed: u32) {
  var rng = random.new(seed)
  speeds = List.filled_by(2 + rng.below(3), _ => Speed(any_size(edit rng, 0.5, 3.0)))
  truths = List.filled_by(5, _ => any_size(edit rng, 1.0, 3000.0) * F64(rng.below(3) - 1))
  var list = clear_tubes(truths)
  for hole in 0..truths.size {
    list.tubes[hole].time_constant = any_size(edit rng, 0.001, 0.3)
    list.truths[hole].blocked_percent = [0.0, 0.0, 100.0, 100.0 * rng.float()][rng.below(4)]
  }

  length = 18.0 + any_size(edit rng, 1.0, 40.0)
  faults = Faults { drift: 1000.0 * rng.float() - 500.0, missed_steps: [1 + rng.below(60)] }
  settings = Settings { tolerance: any_size(edit rng, 0.5, 99.0), max_runs: 1 + rng.below(9) }
  (found, launched) = with Rig = tank_with(list, Tow { length, speed: speeds[0] }, faults) {
    (survey(list.tubes, speeds, settings), launched_speeds())
  }

  alone = simulate_survey(list, Tow { length, speed: speeds[0] }, faults, settings)
  expect found.sweeps[0] == alone.sweeps[0]
  for index, outcomes in describe(found, truths, settings.tolerance).split_text(" / ").list() {
    expect not outcomes.contains("WRONG")
    expect runs_of(found.sweeps[index]).all(run => run == 0 or launched[run - 1] == speeds[index])
    for hole, outcome in outcomes.words().list() {
      if list.truths[hole].blocked_percent == 0.0 { expect not outcome.ends_with("?") }
    }
  }
}

test "a hole is skipped only above its top speed, in whatever order the speeds come" {
  truths = [-1600.0, 1600.0, -800.0]
  var list = clear_tubes(truths)
  list.tubes[0].top_speed = 2.49
  list.tubes[1].top_speed = 2.5
  speeds: List<Speed> = [3.0, 2.0, 2.5]
  with Rig = tank_with(list, Tow { length: 100.0, speed: speeds[0] }) {
    found = survey(list.tubes, speeds, usual)
    expect describe(found, truths) == "skipped skipped ok / ok ok ok / skipped ok ok"

    // Every turn has all five ports. The sensor is opened for six zeros and six holes.
    expect Rig.step.calls.size == 4 * 5 and Rig.open.calls.size == 6 + 6
  }
}

test "a speed at which every hole is skipped takes no run" {
  var list = clear_tubes([700.0])
  list.tubes[0].top_speed = 2.5
  speeds: List<Speed> = [3.0, 2.0, 3.5, 2.5, 4.0]
  with Rig = tank_with(list, Tow { length: 60.0, speed: speeds[0] }) {
    found = survey(list.tubes, speeds, Settings { ..usual, max_runs: each(2, 5) })
    expect describe(found, [700.0]) == "skipped / ok / skipped / ok / skipped"
    expect launched_speeds() == [2.0, 2.5] and Rig.return_carriage.calls.size == 1
  }
}

test "a hole is skipped though the survey has already stopped" {
  var list = clear_tubes([700.0])
  list.tubes[0].top_speed = 2.5
  (max_runs, faults, outcomes) = each(
    (1, Faults {}, "ok / out_of_runs / skipped / out_of_runs"),
    (9, Faults { jam_step: 8 }, "ok / valve_fault / skipped / valve_fault"),
    (9, Faults { jam_step: 2 }, "valve_fault / valve_fault / skipped / valve_fault"),
  )

  speeds: List<Speed> = [2.0, 1.0, 3.0, 2.5]
  with Rig = tank_with(list, Tow { length: 60.0, speed: speeds[0] }, faults) {
    found = survey(list.tubes, speeds, Settings { ..usual, max_runs })
    expect describe(found, [700.0]) == outcomes
  }
}

test "a hopeless tube keeps its reason above its top speed, and isn't tried again below it" {
  (percent, outcome) = each((100.0, "no_response?"), (80.0, "too_slow?"))
  var list = clear_tubes([1500.0])
  list.tubes[0].top_speed = 2.5
  list.truths[0].blocked_percent = percent
  speeds: List<Speed> = [3.0, 2.0, 3.5, 1.0]
  with Rig = tank_with(list, Tow { length: 200.0, speed: speeds[0] }) {
    found = survey(list.tubes, speeds, usual)
    expect describe(found, [1500.0]) == "skipped / {outcome} / {outcome} / {outcome}"
    expect launched_speeds() == [2.0]
  }
}

// Follows a valve that doesn't slip, and panics if it stands at a hole while the carriage is on a
// run that's too fast for that hole.
type Lookout { tubes: List<Tube>, port: Int = 0, run_speed: F64 = 0.0 }

fn Lookout.check_stop(self) {
  tube = @tubes.get(@port - rig.first_hole_port) else return
  if Rig.motion() is not :at_rest and tube.top_speed is some(top) and @run_speed > top {
    panic("the valve stopped at {tube.hole} in a run at {@run_speed} m/s")
  }
}

Lookout is Rig {
  forward now, open, motion, time_left, return_carriage

  fn step(edit self) -> Bool {
    @port = (@port + 1) % (rig.first_hole_port + @tubes.size)
    Rig.step()
  }

  fn launch(edit self, speed: Speed) {
    @run_speed = speed
    Rig.launch(speed)
  }

  fn wait(self, time: Duration) {
    @check_stop()
    Rig.wait(time)
  }

  fn sample(self) -> rig.Sample {
    @check_stop()
    Rig.sample()
  }
}

test "no run stops at a hole that it's too fast for, and the rest are measured" (seed: u32) {
  var rng = random.new(seed), speeds: List<Speed> = [1.5, 2.0, 2.5, 3.0]
  rng.shuffle(edit speeds)

  // Neighbors often need a second look, and the fastest speed often needs several runs.
  truths = List.filled_by(1 + rng.below(8), _ => 500.0 * F64(rng.below(3) - 1))
  var list = clear_tubes(truths, 0.05)
  for edit tube in list.tubes { tube.top_speed = Speed(1.0 + 0.25 * F64(rng.below(12))) }
  length = 20.0 + any_size(edit rng, 0.1, 40.0)
  found = with Rig = tank_with(list, Tow { length, speed: speeds[0] }, Faults { drift: 500.0 }) {
    with Rig = (Lookout { tubes: list.tubes }) { survey(list.tubes, speeds, usual) }
  }

  for index, outcomes in describe(found, truths).split_text(" / ").list() {
    for hole, outcome in outcomes.words().list() {
      is_allowed = list.tubes[hole].top_speed is some(top) and speeds[index] <= top
      expect outcome == if is_allowed { "ok" } else { "skipped" }
    }
  }
}
