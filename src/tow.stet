// The shape of one run: speed up, hold the speed, and brake just as hard to a stop.

pub type Meters = F64 where 1.0 <= it <= 2000.0, "must be from 1 to 2000"
pub type Speed = F64 where 0.1 <= it <= 25.0, "must be from 0.1 to 25"
pub type Acceleration = F64 where 0.01 <= it <= 10.0, "must be from 0.01 to 10"

pub data Tow { length: Meters, speed: Speed = 2.0, acceleration: Acceleration = 0.5 }

// The distance that speeding up and braking take between them.
pub fn Tow.ramp_length(self) -> F64 { @speed * @speed / @acceleration }

pub fn Tow.reaches_speed(self) -> Bool { @length > @ramp_length() }

// The time to speed up, which is also the time to brake.
pub fn Tow.ramp_time(self) -> Duration { from_seconds(@speed / @acceleration) }

pub fn Tow.steady_time(self) -> Duration { from_seconds((@length - @ramp_length()) / @speed) }

fn from_seconds(seconds: F64) -> Duration {
  micros = (seconds * 1.0e6).round().to_int() else panic("a tow's ranges keep its times finite")
  micros * 1us
}

test "a 30 m run at 2 m/s has 11 s at speed" {
  tow = Tow { length: 30.0 }
  expect tow.reaches_speed() and tow.ramp_time() == 4s and tow.steady_time() == 11s
  expect not (Tow { length: 8.0 }).reaches_speed()
}
