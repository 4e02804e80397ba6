// Decides, a sample at a time, when a tube has shown enough of its curve.
//
// The samples are averaged into a fixed number of bins, which are merged in pairs when they run
// out. The averages of an exponential are an exponential with the same level, so the fit loses
// little, and takes the same time and memory however long the valve stays.
import ./fit { Fit }
import ./rig

pub type Tolerance = F64 where 0.5 <= it <= 100.0, "must be from 0.5 to 100"  // Pa

const max_bins = 32
const min_bins = max_bins / 2

// The test is repeated until it passes, which favors lucky noise, so these margins are wide.
const level_errors_per_tolerance = 6.0
const ratio_errors = 5.0

// A change has to stand well clear of the noise and the drift, or it says nothing about the tube.
fn min_change(seconds: F64) -> F64 { 8.0 * rig.sensor_noise + 4.0 * rig.max_drift_rate * seconds }

// The start of a slow curve, plus noise, can look like the whole of a quick one. So however good a
// fit looks, it has to have seen this many time constants, at the longest that the tube's could be.
const min_time_constants = 1.5

// From any further off, noise and a minute's drift can't take a reading to the end of the range.
const limit_margin = 50.0  // Pa

// These are multiples of the time constant that the tube should have.
const patience = 2.0  // how long to look before giving up
pub const suspect_slowness = 2
pub const hopeless_slowness = 10

// Levels are in Pa, with the sensor's drift still in them.
pub type Verdict =
  | settled(Curve)  // It has shown enough. Its `reading` says where it was heading.
  | still(F64)  // The reading stayed at this level. The tube is sealed, or the hole is at it too.
  | too_slow
  | over_range
  | began_at_limit  // It clipped, but that may be down to what the last hole left in the sensor.

pub data Reading {
  level: F64,
  drift_delay: Duration,  // the level has the drift as of this long after the first sample
  time_constant: F64,     // in seconds
}

pub type Curve {
  expected_time_constant: F64,
  tolerance: Tolerance,
  bins: [F64; max_bins] = [0.0; max_bins],
  bin_count: Size = 0,
  bin_width: Size = 1,  // in samples
  partial_sum: Int = 0,
  partial_count: Size = 0,
  began_at_limit: Bool = false,
  pub readonly latest_level: F64 = 0.0,
  // Whether the latest fit shows a tube that's clearly slower than it should be.
  pub readonly looks_slow: Bool = false,
}

pub fn Curve.new(expected_time_constant: F64, tolerance: Tolerance) -> Curve {
  Curve { expected_time_constant, tolerance }
}

// Takes the next sample, the first of which is from the moment that the port opened. Returns none
// while more are needed.
pub fn Curve.add(edit self, counts: i16) -> Verdict? {
  claim never allocates

  if @bin_count == 0 { @began_at_limit = is_near_limit(counts) }
  if counts == i16.min_value() or counts == i16.max_value() {
    return if @began_at_limit { :began_at_limit } else { :over_range }
  }

  @latest_level = F64(counts) * rig.pascals_per_count
  @partial_sum += counts
  @partial_count += 1
  if @partial_count < @bin_width { return none }

  @close_bin()
  if @bin_count < min_bins { return none }
  @judge()
}

fn is_near_limit(counts: i16) -> Bool {
  F64(i16.max_value() - Int(counts).abs()) * rig.pascals_per_count < limit_margin
}

fn Curve.close_bin(edit self) {
  @bins[@bin_count] = F64(@partial_sum) / F64(@bin_width) * rig.pascals_per_count
  @bin_count += 1
  (@partial_sum, @partial_count) = (0, 0)
  if @bin_count < max_bins { return }

  for index in 0..min_bins {
    @bins[index] = (@bins[2 * index] + @bins[2 * index + 1]) / 2.0
  }

  @bin_count = min_bins
  @bin_width *= 2
}

fn Curve.judge(edit self) -> Verdict? {
  seconds = @bin_seconds() * F64(@bin_count)
  may_give_up = seconds >= patience * @expected_time_constant
  last_bin = @bins[@bin_count - 1]

  // This is the change that the fit would see. A step within the first bin is mostly averaged away.
  if (last_bin - @bins[0]).abs() < min_change(seconds) {
    return if may_give_up { :still(last_bin) } else { none }
  }

  found = @fit(drift_rate: 0.0)
  @looks_slow = @is_surely_slower(found, suspect_slowness)
  if @has_seen_the_bend(found) and found.level_error * level_errors_per_tolerance <= @tolerance {
    return :settled(self)
  }

  if may_give_up and @is_surely_slower(found, hopeless_slowness) { :too_slow } else { none }
}

// Fits a settled curve again, once it's known how many Pa the sensor drifted each second. The drift
// has to come out of the points, since it can bend a slow curve that has a small step.
pub fn Curve.reading(self, drift_rate: F64) -> Reading {
  found = @fit(drift_rate)
  drift_delay = @time_of_bin(found.level_index)
  Reading {
    level: found.level + drift_rate * drift_delay.float_seconds(),
    drift_delay,
    time_constant: -@bin_seconds() / found.ratio.ln(),
  }
}

// Fits the bins as they would be if the drift had stopped at the first sample.
fn Curve.fit(self, drift_rate: F64) -> Fit {
  var points = @bins
  for index in 0..@bin_count {
    points[index] -= drift_rate * @time_of_bin(F64(index)).float_seconds()
  }

  fit.exponential(points[..@bin_count], rig.sensor_noise / F64(@bin_width).sqrt())
}

fn Curve.has_seen_the_bend(self, found: Fit) -> Bool {
  bins_per_time_constant = F64(@bin_count) / min_time_constants
  bins_per_time_constant * @bin_seconds() >= @expected_time_constant
    and found.ratio + ratio_errors * found.ratio_error <= (-1.0 / bins_per_time_constant).exp()
}

fn Curve.is_surely_slower(self, found: Fit, times: Int) -> Bool {
  // Noise after a small step can pass for a lag of part of a sample, so that's never called slow.
  time_constant = max(F64(times) * @expected_time_constant, rig.sample_time.float_seconds())
  limit = (-@bin_seconds() / time_constant).exp()
  found.ratio - ratio_errors * found.ratio_error > limit
}

fn Curve.bin_seconds(self) -> F64 { (rig.sample_time * @bin_width).float_seconds() }

// The time from the first sample to the middle of the bin at this index.
fn Curve.time_of_bin(self, index: F64) -> Duration {
  samples = (index + 0.5) * F64(@bin_width) - 0.5
  rig.sample_time * (samples.round().to_int() else panic("a settled fit is finite"))
}
