// The hardware, as the scanner sees it: a rotary valve, one pressure sensor and the carriage.
import ./tow { Speed }

// The valve's ports, in the order that it reaches them. It turns only one way.
pub const zero_port = 0       // is open to still air, and has the index mark
pub const reference_port = 1  // has a steady pressure that's far from zero
pub const first_hole_port = 2

// The data sheet.
pub const step_time = 20ms
pub const sample_time = 2ms
pub const vent_time = 100ms  // for the sensor to reach the zero or reference port's pressure
pub const max_run_time = 6h  // from launch to rest, for the longest and slowest run
pub const zero_pressure = 0.0  // Pa
pub const reference_pressure = 500.0  // Pa
pub const pascals_per_count = 0.25
pub const sensor_noise = 1.0             // Pa, the standard deviation of one sample
pub const max_drift_rate = 0.5           // Pa/s
pub const max_drift_curvature = 0.00035  // Pa/s^2

// Braking counts as accelerating.
pub type Motion = at_rest | accelerating | steady

// The counts stop at the ends of their range.
pub data Sample { counts: i16, motion: Motion }

pub port Rig {
  // The time since the sensor was switched on.
  now() readonly -> Duration
  wait(time: Duration)

  // Shuts the sensor off, with the pressure that it has, and sends the valve one step. Returns
  // whether the index mark shows afterward, which is all that the valve says of where it is.
  step() -> Bool

  // Connects the sensor to the port that the valve is at.
  open()

  // Reads the sensor, which has to be connected, and then lets `sample_time` pass.
  sample() -> Sample

  motion() readonly -> Motion

  // How long it is until the carriage brakes, if it's at speed, and otherwise 0.
  time_left() readonly -> Duration

  // Starts a run. The carriage has to be at rest at the head of the tank, where it is at first,
  // and the run has to be long enough for the speed.
  launch(speed: Speed)

  // Brings the carriage back from the end of a run, and waits until the water is calm.
  return_carriage()
}

// The survey ends only if each run does, so whatever waits on the carriage gives up here.
pub fn run_never_ended() -> never { panic("the carriage is still moving after the longest run") }
