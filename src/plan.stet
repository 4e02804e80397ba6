// Chooses where a lap stops next.
import ./ledger { Entry }
import ./rig
import ./tubes { Tube }

// How many time constants a visit tends to take. A wrong guess costs only time.
const usual_dwell = 3.0

// A hole whose reading stayed still gets a second look from at least this far away, in Pa. An open
// tube then has to move the sensor, whatever its hole's pressure is.
const min_contrast = 240.0

// Whether a visit is worth making while the sensor has this pressure in it.
pub fn can_learn(entry: Entry, pressure: F64) -> Bool {
  match entry {
    :waiting => true
    :still_at(level) => (level - pressure).abs() >= min_contrast
    :done(_) => false
  }
}

// Whether a tube that's this many steps away should settle before the carriage brakes.
pub fn should_settle(tube: Tube, steps: Int, time_left: Duration) -> Bool {
  (time_left - rig.step_time * steps).float_seconds() >= usual_dwell * tube.time_constant
}

// A lap can begin with any hole that isn't done, since it can fill the sensor from either the zero
// port or the reference port. It's the first from `from` on that should settle in time. If none
// should, or the run hasn't begun, it's the first of all, so no hole waits for ever.
pub fn first_hole(entries: [Entry], tubes: [Tube], from: Size, time_left: Duration) -> Size? {
  require entries.size == tubes.size
  claim match result {
    some(hole) => hole < entries.size and entries[hole] is not :done(_)
    none => entries.all(entry => entry is :done(_))
  }

  for hole in from..entries.size {
    if entries[hole] is :done(_) { continue }
    if should_settle(tubes[hole], rig.first_hole_port + hole, time_left) { return hole }
  }

  entries.find_where(entry => entry is not :done(_))
}

// Returns the nearest hole after `current` that should settle before the carriage brakes. If none
// should, it returns the nearest of all.
pub fn next_hole(
  entries: [Entry],
  tubes: [Tube],
  current: Size,
  pressure: F64,
  time_left: Duration,
) -> Size? {
  require entries.size == tubes.size
  claim if result is some(hole) {
    current < hole < entries.size and can_learn(entries[hole], pressure)
  }

  var nearest: Size? = none
  for hole in current + 1..entries.size {
    if not can_learn(entries[hole], pressure) { continue }
    if nearest is none { nearest = hole }
    if time_left <= rig.step_time * (hole - current) { break }
    if should_settle(tubes[hole], hole - current, time_left) { return hole }
  }

  nearest
}
