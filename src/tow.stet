// The shape of one run: speed up, hold the speed, and brake just as hard to a stop.
import big

// No tube can be measured in less time at speed than this.
pub const min_steady_time = 30ms

pub type Meters = F64 where 1.0 <= it <= 2000.0, "must be from 1 to 2000"
pub type Acceleration = F64 where 0.01 <= it <= 10.0, "must be from 0.01 to 10"

// The message of a `where` has to be written out, so it can't use `speed_range` as others do.
pub type Speed = F64 where 0.1 <= it <= 25.0, "must be from 0.1 to 25"
pub const speed_range: Str = "from 0.1 to 25"

pub const usual_speed: Speed = 2.0
pub const usual_acceleration: Acceleration = 0.5

pub data Tow {
  length: Meters,
  speed: Speed = usual_speed,
  acceleration: Acceleration = usual_acceleration,
}

// The distance that speeding up and braking take between them.
pub fn Tow.ramp_length(self) -> F64 { @speed * @speed / @acceleration }

// Whether the run has `min_steady_time` at speed. Floats would put some runs on the wrong side of
// that, so this multiplies out (length - speed^2 / acceleration) / speed, in whole numbers.
pub fn Tow.is_long_enough(self) -> Bool {
  (length, speed, acceleration) = (exactly(@length), exactly(@speed), exactly(@acceleration))
  spare = length.mul(acceleration).sub(speed.mul(speed))
  spare.mul_int(1000).compare(speed.mul(acceleration).mul_int(min_steady_time.ms())) >= 0
}

// The decimal that a number prints as, times 10^18. None from 0.01 up has more places than that.
fn exactly(number: F64) -> big.Integer {
  text = "{number}"
  (whole, fraction) = text.cut('.')
  big.Integer.parse_decimal("{whole}{(fraction else "").pad_end(18, '0')}")
    else panic("a tow's numbers print with no exponent")
}

// The time to speed up, which is also the time to brake.
pub fn Tow.ramp_time(self) -> Duration { from_seconds(@speed / @acceleration) }

pub fn Tow.steady_time(self) -> Duration { from_seconds((@length - @ramp_length()) / @speed) }

fn from_seconds(seconds: F64) -> Duration {
  micros = (seconds * 1.0e6).round().to_int() else panic("a tow's ranges keep its times finite")
  micros * 1us
}

test "a 30 m run at 2 m/s has 11 s at speed" {
  tow = Tow { length: 30.0 }
  expect tow.is_long_enough() and tow.ramp_time() == 4s and tow.steady_time() == 11s
  expect not (Tow { length: 8.0 }).is_long_enough()
}
