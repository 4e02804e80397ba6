// Turns pressures into pressure coefficients, which can be compared from one speed to another.
import ./settling { Tolerance }
import ./tow { Speed }

pub type Density = F64 where 900.0 <= it <= 1100.0, "must be from 900 to 1100"  // kg/m^3

// Floats can put a tolerance that's an exact number of thousandths a few bits above it.
const float_error = 1.0e-14

fn dynamic_pressure(speed: Speed, density: Density) -> F64 { 0.5 * density * speed * speed }

pub fn text(pressure: F64, speed: Speed, density: Density) -> Text {
  digits = (pressure / dynamic_pressure(speed, density)).to_fixed(3)
  if digits == "-0.000" { "0.000" } else { digits }
}

// It's rounded up, so that it never promises more than was asked for.
pub fn tolerance_text(tolerance: Tolerance, speed: Speed, density: Density) -> Text {
  thousandths = 1000.0 * tolerance / dynamic_pressure(speed, density)
  ((thousandths * (1.0 - float_error)).ceil() / 1000.0).to_fixed(3)
}

test "a coefficient has three decimals, and no negative zero" {
  expect [1980.0, -610.0, 0.0, -0.9, -1.1].map(pressure => text(pressure, 2.0, 1000.0))
    == ["0.990", "-0.305", "0.000", "0.000", "-0.001"]
  expect text(1153.1, 1.5, 1025.0) == "1.000"
}

test "a tolerance is rounded up just as whole numbers would round it" {
  density = each(900, 1000, 1025, 1100)
  for speed_tenths in 1..=250 {
    for tolerance_tenths in 5..=100 {
      thousandths = (20_000 * tolerance_tenths).ceil_div(density * speed_tenths * speed_tenths)
      expect tolerance_text(F64(tolerance_tenths) / 10.0, F64(speed_tenths) / 10.0, F64(density))
        == "{thousandths / 1000}.{(thousandths % 1000).zero_pad(3)}"
    }
  }
}
