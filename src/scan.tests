// The helpers for tests of whole surveys, and the tests that try every rule at once on drawn hulls.
// scan_tests/ has a file for each rule.
import random
import ./helpers { clear_tubes, tank_with }
import ./simulator { Faults }
import ./tow { Tow }
import ./tubes { TubeList }

pub const usual = Settings { tolerance: 2.0 }
pub const long_tow = Tow { length: 200.0 }
pub const short_tow = Tow { length: 11.0 }  // 1.5 s at speed

pub fn simulate_survey(
  list: TubeList,
  tow: Tow = long_tow,
  faults: Faults = Faults {},
  settings: Settings = usual,
  seed: Int = 1,
) -> Survey {
  found = with Rig = tank_with(list, tow, faults, seed) {
    survey(list.tubes, [tow.speed], settings)
  }

  expect found.sweeps.size == 1
  found
}

// Pressures that are all far apart, so that a reading from the wrong hole can't pass.
pub fn staircase(count: Size) -> List<F64> { List.filled_by(count, i => 150.0 * F64(i) - 1000.0) }

// Gives a word for each hole's outcome, and " / " between speeds. The word is "ok" for a pressure
// that's within the tolerance, "WRONG" for any other, or else the reason that there's none. A "?"
// follows it if a blockage is suspected. `truths` are the pressures at the first speed.
pub fn describe(found: Survey, truths: [F64], tolerance: F64 = 2.0) -> Text {
  sweeps = found.sweeps.map(sweep => {
    expect sweep.outcomes.size == truths.size
    scale = (sweep.speed / found.sweeps[0].speed).powi(2)
    words = List.filled_by(
      truths.size,
      hole => word_for(sweep.outcomes[hole], truths[hole] * scale, tolerance),
    )
    words.join(" ")
  })

  sweeps.join(" / ")
}

fn word_for(outcome: Outcome, truth: F64, tolerance: F64) -> Text {
  word: Text = match outcome.finding {
    :measured(found) => if found.pressure.is_near(truth, tolerance) { "ok" } else { "WRONG" }
    :missed(reason) => reason.name
  }

  if outcome.suspects_blockage { "{word}?" } else { word }
}

pub fn is_all_ok(found: Survey, truths: [F64], tolerance: F64 = 2.0) -> Bool {
  describe(found, truths, tolerance).words().all(outcome => outcome == "ok")
}

// The run that each hole was measured in, or else 0.
pub fn runs_of(sweep: Sweep) -> List<Int> {
  sweep.outcomes.map(outcome => if outcome.finding is :measured(found) { found.run } else { 0 })
}

pub fn launched_speeds() -> List<F64> { Rig.launch.calls.map(call => F64(call.args.speed)) }

// Each power of ten in the range is as likely as any other.
pub fn any_size(edit rng: random.Rng, low: F64, high: F64) -> F64 {
  low * (high / low).pow(rng.float())
}

table Condition | percent: F64 | outcome: Str {
  clear         | 0.0          | "ok"
  pinched       | 58.0         | "ok?"
  sealed        | 100.0        | "no_response?"
}

// A few levels and small offsets, so that neighbors are often at nearly the same pressure.
type Level = Int where -2 <= it <= 2
type Offset = Int where -20 <= it <= 20
type Holes = List<(Level, Offset, Condition)> where 1 <= it.size <= 8
type Slips = List<u8> where it.size <= 4

test "any hull is surveyed truly, through slips and drift" (
  holes: Holes,
  slips: Slips,
  doubles: Bool,
  drift: i8,
  seed: u32,
) {
  truths = holes.map(((level, offset, _)) => F64(500 * level + offset))
  var list = clear_tubes(truths, 0.05)
  for index, (_, _, condition) in holes { list.truths[index].blocked_percent = condition.percent }
  steps = slips.map(step => Int(step) % 40 + 1)
  faults = Faults {
    drift: F64(drift),
    missed_steps: if doubles { [] } else { steps },
    doubled_steps: if doubles { steps } else { [] },
  }

  (found, showed_mark) = with Rig = tank_with(list, Tow { length: 16.0 }, faults, seed) {
    (survey(list.tubes, [2.0], usual), Rig.step.calls.map(call => call.result == true))
  }

  // The mark can't show a turn in which every step is doubled. See README.md.
  ports = rig.first_hole_port + holes.size
  for index, showed in showed_mark {
    doubled = List.filled_by(ports, later => faults.doubled_steps.has(index + 2 + later))
    if showed and ports % 2 == 1 and not doubled.has(false) { return }
  }

  // Three doubled steps can hide the mark for three turns, which ends the survey.
  lost_the_mark = showed_mark.size >= 3 * ports and not showed_mark.last_items(3 * ports).has(true)
  for hole, outcome in describe(found, truths).words().list() {
    expect outcome == holes[hole].2.outcome or (lost_the_mark and outcome == "valve_fault")
  }
}

test "no survey misleads, at any tolerance and with tubes of any size" (seed: u32) {
  var rng = random.new(seed), truths = List<F64>()
  for _ in 0..6 {
    near = if rng.below(2) == 0 { truths.last() else 0.0 } else { 4000.0 * rng.float() - 2000.0 }
    truths.push(near + any_size(edit rng, 1.0, 300.0) * F64(2 * rng.below(2) - 1))
  }

  var list = clear_tubes(truths)
  for hole in 0..truths.size {
    list.tubes[hole].time_constant = any_size(edit rng, 0.00001, 0.3)
    list.truths[hole].blocked_percent = [0.0, 0.0, 100.0, 100.0 * rng.float()][rng.below(4)]
  }

  tolerance: Tolerance = each(0.5, any_size(edit rng, 0.5, 99.0), 100.0)
  tow = Tow { length: 8.0 + any_size(edit rng, 12.0, 100.0) }
  faults = Faults { drift: 1000.0 * rng.float() - 500.0, missed_steps: [1 + rng.below(40)] }
  found = simulate_survey(list, tow, faults, Settings { tolerance }, seed)
  for hole, outcome in describe(found, truths, tolerance).words().list() {
    percent = list.truths[hole].blocked_percent
    expect not outcome.starts_with("WRONG")
    if percent == 0.0 { expect outcome == "ok" }
    if percent == 100.0 { expect outcome == "no_response?" }
  }
}

test "no series misleads, and its first speed goes just as it would alone" (seed: u32) {
  var rng = random.new(seed)
  speeds = List.filled_by(2 + rng.below(3), _ => Speed(any_size(edit rng, 0.5, 3.0)))
  truths = List.filled_by(5, _ => any_size(edit rng, 1.0, 3000.0) * F64(rng.below(3) - 1))
  var list = clear_tubes(truths)
  for hole in 0..truths.size {
    list.tubes[hole].time_constant = any_size(edit rng, 0.001, 0.3)
    list.truths[hole].blocked_percent = [0.0, 0.0, 100.0, 100.0 * rng.float()][rng.below(4)]
  }

  length = 18.0 + any_size(edit rng, 1.0, 40.0)
  faults = Faults { drift: 1000.0 * rng.float() - 500.0, missed_steps: [1 + rng.below(60)] }
  settings = Settings { tolerance: any_size(edit rng, 0.5, 99.0), max_runs: 1 + rng.below(9) }
  (found, launched) = with Rig = tank_with(list, Tow { length, speed: speeds[0] }, faults) {
    (survey(list.tubes, speeds, settings), launched_speeds())
  }

  alone = simulate_survey(list, Tow { length, speed: speeds[0] }, faults, settings)
  expect found.sweeps[0] == alone.sweeps[0]
  for index, outcomes in describe(found, truths, settings.tolerance).split_text(" / ").list() {
    expect not outcomes.contains("WRONG")
    expect runs_of(found.sweeps[index]).all(run => run == 0 or launched[run - 1] == speeds[index])
    for hole, outcome in outcomes.words().list() {
      if list.truths[hole].blocked_percent == 0.0 { expect not outcome.ends_with("?") }
    }
  }
}
