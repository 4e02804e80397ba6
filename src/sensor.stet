// Takes readings: a hole's curve, and the zero port's level. No other module reads the sensor.
import ./rig { Rig }
import ./settling { Curve, Tolerance, Verdict }

// The zero can't be read during a visit, and drift spoils a fit that's any longer.
pub const max_dwell = 60s

const max_samples_in_run = rig.max_run_time / rig.sample_time

const zero_errors_per_tolerance = 10.0

// The most that reading the zero takes, apart from waiting while the carriage accelerates.
pub const max_zero_time = 2s

// What the sensor shows, in Pa, when it should show nothing.
pub data Zero { time: Duration, level: F64 }

pub type Ending = decided(Verdict) | interrupted | out_of_time

// One stay at a hole. The sensor keeps `last_level` until the next.
pub data Visit {
  ending: Ending,
  start: Duration,
  dwell: Duration,
  last_level: F64,
  looks_slow: Bool,
}

pub fn wait_while_accelerating() {
  for _ in 0..max_samples_in_run {
    if Rig.motion() is not :accelerating { return }
    Rig.wait(rig.sample_time)
  }

  rig.run_never_ended()
}

pub fn wait_until_at_rest() {
  for _ in 0..max_samples_in_run {
    if Rig.motion() is :at_rest { return }
    Rig.wait(max(Rig.time_left(), rig.sample_time))
  }

  rig.run_never_ended()
}

// Follows the hole that the valve is at, for as long as the carriage holds its speed.
pub fn watch(time_constant: F64, tolerance: Tolerance) -> Visit {
  var curve = Curve.new(time_constant, tolerance)
  start = Rig.now()
  Rig.open()
  ending = follow(edit curve)
  Visit {
    ending,
    start,
    dwell: Rig.now() - start,
    last_level: curve.latest_level,
    looks_slow: curve.looks_slow,
  }
}

fn follow(edit curve: Curve) -> Ending {
  // One sample that isn't at speed voids the whole visit, and nothing else interrupts it.
  claim (result is :interrupted) == any Rig.sample returned sample { sample.motion is not :steady }

  for _ in 0..max_dwell / rig.sample_time {
    sample = Rig.sample()
    if sample.motion is not :steady { return :interrupted }
    if curve.add(sample.counts) is some(verdict) { return :decided(verdict) }
  }

  :out_of_time
}

// Fills the sensor from the zero or the reference port, which the valve has to be at.
pub fn vent() {
  Rig.open()
  Rig.wait(rig.vent_time)
}

// Reads the zero port, which the valve has to be at. That works at rest as well as at speed.
pub fn read_zero(tolerance: Tolerance) -> Zero {
  samples = (zero_errors_per_tolerance * rig.sensor_noise / tolerance).powi(2).ceil().to_int()
    else panic("a tolerance isn't 0")
  vent()
  for _ in 0..max_samples_in_run {
    wait_while_accelerating()
    if average(samples) is some(zero) { return zero }
  }

  rig.run_never_ended()
}

// Returns none if the carriage accelerates before it's done.
fn average(samples: Int) -> Zero? {
  claim (result is none) == any Rig.sample returned sample { sample.motion is :accelerating }

  start = Rig.now()
  var total = 0
  for _ in 0..samples {
    sample = Rig.sample()
    if sample.motion is :accelerating { return none }
    total += sample.counts
  }

  Zero {
    time: start + rig.sample_time * (samples - 1) / 2,
    level: F64(total) / F64(samples) * rig.pascals_per_count,
  }
}

// How fast the sensor drifted between two zeros, in Pa/s.
pub fn drift_rate(opening: Zero, closing: Zero) -> F64 {
  require opening.time < closing.time

  (closing.level - opening.level) / (closing.time - opening.time).float_seconds()
}

// Whether the drift has to be near the line through two zeros, at a time that's `since` after the
// first and `until` before the second.
pub fn is_drift_known(since: Duration, until: Duration, tolerance: Tolerance) -> Bool {
  spread = (since.float_seconds() * until.float_seconds()).abs()
  rig.max_drift_curvature * spread / 2.0 <= tolerance / 4.0
}

// The sensor's drift at a time between two zeros, or a little after them. Returns none if they're
// so far off that the drift could have curved away from the line between them.
pub fn drift_at(time: Duration, opening: Zero, closing: Zero, tolerance: Tolerance) -> F64? {
  since = time - opening.time
  if not is_drift_known(since, closing.time - time, tolerance) { return none }
  opening.level + since.float_seconds() * drift_rate(opening, closing)
}
