// A simulated rig. It panics if the scanner breaks one of the hardware's rules.
import math { pi }
import random
import ./rig { Motion, Rig, Sample }
import ./tow { Speed, Tow }
import ./tubes { TubeList }

const water_density = 1000.0             // kg/m^3
const pressure_per_acceleration = 400.0  // Pa for each m/s^2, from the water that the hull shoves
const vent_time_constant = 0.005         // seconds
const warm_up_time_constant = 1200.0     // seconds
const time_between_runs = 10m

// The most that the sensor holds, in Pa, as if it had a relief valve. It's far beyond the range
// that it can read. A series can scale a hole to billions of Pa, and without this limit, enough of
// that would outlast the data sheet's `vent_time` to spoil the zero.
const relief_pressure = 1.0e6

// What goes wrong. Steps are numbered from 1, over the whole survey.
pub data Faults {
  drift: F64 = 0.0,  // how far the sensor's zero moves as it warms up, in Pa
  noise: F64 = rig.sensor_noise,
  missed_steps: List<Int> = [],
  doubled_steps: List<Int> = [],
  jam_step: Int? = none,  // the valve never moves again from this step on
}

type Port {
  pressure: F64,  // for a hole, at the first speed
  rate: F64,      // one over the time constant, so 0 if the tube is sealed
  is_hole: Bool,
}

pub type Tank {
  first_speed: Speed,
  tow: Tow,  // the latest run's
  ramp_time: Duration = 0s,
  steady_time: Duration = 0s,
  ports: List<Port>,
  faults: Faults,
  rng: random.Rng,
  clock: Duration = 0s,
  launched_at: Duration? = none,
  position: Size = 0,
  steps: Int = 0,
  is_open: Bool = false,
  pressure: F64 = 0.0,  // in the sensor
}

// The list's pressures are those at this tow's speed.
pub fn Tank.new(list: TubeList, tow: Tow, faults: Faults, seed: Int) -> Tank {
  require tow.is_long_enough()

  var rng = random.new(seed)
  var ports: List<Port> = [vent(rig.zero_pressure), vent(rig.reference_pressure)]
  for index, truth in list.truths {
    // No tube is quite its nominal size. Resistance goes as one over the open area squared.
    clear_time_constant = list.tubes[index].time_constant * (0.8 + 0.45 * rng.float())
    open_area = 1.0 - truth.blocked_percent / 100.0
    pressure = truth.pressure else hull_pressure(index, list.truths.size, tow.speed)
    ports.push(Port { pressure, rate: open_area * open_area / clear_time_constant, is_hole: true })
  }

  Tank { first_speed: tow.speed, tow, ports, faults, rng }
}

fn vent(pressure: F64) -> Port {
  Port { pressure, rate: 1.0 / vent_time_constant, is_hole: false }
}

// A made-up hull, with its holes evenly spaced from bow to stern: stagnation at the bow, suction at
// the shoulders, some recovery at the stern, and the hull's own waves along the side.
pub fn hull_pressure(index: Size, count: Size, speed: F64) -> F64 {
  x = F64(index) / F64(max(count - 1, 1))
  coefficient =
    1.2 * (-x / 0.05).exp() + 0.45 * ((x - 1.0) / 0.08).exp() - 0.2 + 0.1 * (5.0 * pi * x).sin()
  coefficient * water_density * speed * speed / 2.0
}

// The speed as a multiple of the first speed, and the acceleration in m/s^2.
data Travel { motion: Motion, speed: F64 = 0.0, acceleration: F64 = 0.0 }

fn Tank.travel(self) -> Travel {
  start = @launched_at else return Travel { motion: :at_rest }
  elapsed = @clock - start
  left = @ramp_time * 2 + @steady_time - elapsed
  if left <= 0s { return Travel { motion: :at_rest } }
  speed = @tow.speed / @first_speed
  if elapsed >= @ramp_time and left > @ramp_time { return Travel { motion: :steady, speed } }
  Travel {
    motion: :accelerating,
    speed: speed * min(elapsed, left).float_seconds() / @ramp_time.float_seconds(),
    acceleration: if elapsed < @ramp_time { @tow.acceleration } else { -@tow.acceleration },
  }
}

// Lets time pass. What the port has at the start is taken to hold throughout.
fn Tank.advance(edit self, time: Duration) {
  if @is_open {
    port = @ports[@position]
    travel = @travel()
    target = if port.is_hole {
      port.pressure * travel.speed * travel.speed + pressure_per_acceleration * travel.acceleration
    } else {
      port.pressure
    }

    filled = target + (@pressure - target) * (-port.rate * time.float_seconds()).exp()
    @pressure = filled.clamp(-relief_pressure, relief_pressure)
  }

  @clock += time
}

// How many ports the valve really moves on a step.
fn Faults.ports_moved(self, step: Int) -> Size {
  if @missed_steps.has(step) or (@jam_step is some(first) and step >= first) { return 0 }
  if @doubled_steps.has(step) { 2 } else { 1 }
}

pub Tank is Rig {
  fn now(self) -> Duration { @clock }

  fn wait(edit self, time: Duration) { @advance(time) }

  fn step(edit self) -> Bool {
    @is_open = false
    @steps += 1
    @position = (@position + @faults.ports_moved(@steps)) % @ports.size
    @advance(rig.step_time)
    @position == rig.zero_port
  }

  fn open(edit self) { @is_open = true }

  fn sample(edit self) -> Sample {
    if not @is_open { panic("the sensor was read while it was shut off") }
    travel = @travel()
    drift = @faults.drift * (1.0 - (-@clock.float_seconds() / warm_up_time_constant).exp())
    jolt = 40.0 * travel.acceleration  // The diaphragm feels the carriage too.
    pascals = @pressure + drift + jolt + @faults.noise * @rng.normal()
    @advance(rig.sample_time)

    // A real converter clips like this.
    counts = (pascals / rig.pascals_per_count).round().to_int_clamped(-32768, 32767)
    Sample { counts: i16(counts), motion: travel.motion }
  }

  fn motion(self) -> Motion { @travel().motion }

  fn time_left(self) -> Duration {
    start = @launched_at else return 0s
    if @travel().motion is :steady { start + @ramp_time + @steady_time - @clock } else { 0s }
  }

  fn launch(edit self, speed: Speed) {
    if @launched_at is not none { panic("the carriage was launched from the far end") }
    @tow.speed = speed
    if not @tow.is_long_enough() {
      panic("the carriage was launched on a run that's too short for its speed")
    }

    @ramp_time = @tow.ramp_time()
    @steady_time = @tow.steady_time()
    @launched_at = @clock
  }

  fn return_carriage(edit self) {
    if @launched_at is none or @travel().motion != :at_rest {
      panic("the carriage was sent back before the end of a run")
    }

    @advance(time_between_runs)
    @launched_at = none
  }
}
