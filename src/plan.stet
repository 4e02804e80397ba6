// Chooses where a lap stops next.
import ./ledger { Entry }

// A hole whose reading stayed still gets a second look from at least this far away, in Pa. An open
// tube then has to move the sensor, whatever its hole's pressure is.
const min_contrast = 200.0

// Whether a visit is worth making while the sensor has this pressure in it.
pub fn can_learn(entry: Entry, pressure: F64) -> Bool {
  match entry {
    :waiting => true
    :still_at(level) => (level - pressure).abs() >= min_contrast
    :done(_) => false
  }
}

// A lap begins with the first hole that isn't done, since it can fill the sensor from either the
// zero port or the reference port. So no hole waits for ever.
pub fn first_hole(entries: [Entry]) -> Size? { entries.find_where(entry => entry is not :done(_)) }

// The valve turns only one way, so this looks at the holes after `current`.
pub fn next_hole(entries: [Entry], current: Size, pressure: F64) -> Size? {
  for hole in current + 1..entries.size {
    if can_learn(entries[hole], pressure) { return hole }
  }

  none
}
