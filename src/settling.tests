import random

data Trial {
  from: F64 = 0.0,
  to: F64,
  time_constant: F64 = 0.1,
  expected_time_constant: F64 = 0.1,
  drift_rate: F64 = 0.0,
  tolerance: Tolerance = 2.0,
}

data Ending { verdict: Verdict, seconds: F64, looks_slow: Bool }

fn Trial.run(self, seed: Int = 1) -> Ending {
  var curve = Curve.new(@expected_time_constant, @tolerance), rng = random.new(seed)
  for index in 0..30_000 {
    seconds = F64(index) * 0.002
    pascals =
      @to + (@from - @to) * (-seconds / @time_constant).exp() + rng.normal() + @drift_rate * seconds
    counts = i16((pascals * 4.0).round().to_int_clamped(-32768, 32767))
    if curve.add(counts) is some(verdict) {
      return Ending { verdict, seconds, looks_slow: curve.looks_slow }
    }
  }

  panic("there was no verdict in a minute")
}

fn Ending.settled(self) -> Reading {
  :settled(curve) = @verdict else panic("it didn't settle")
  curve.reading(0.0)
}

test "it moves on long before the reading itself is within the tolerance" {
  ending = (Trial { to: 2000.0 }).run()
  expect ending.settled().level.is_near(2000.0, 2.0)
  expect ending.settled().time_constant.is_near(0.1, 0.001)
  expect ending.seconds < 0.69 / 2.0  // The reading itself takes ln(1000) time constants.
}

test "a clear tube settles within the tolerance, and isn't suspected" (seed: u32) {
  var rng = random.new(seed)
  from = 4000.0 * rng.float() - 2000.0
  to = from + each(-1.0, 1.0) * 20.0 * F64(250).pow(rng.float())
  tolerance: Tolerance = each(0.5, 2.0, 100.0)
  time_constant = 0.125 * rng.float() + 0.00001
  ending = (Trial { from, to, tolerance, time_constant }).run(seed)
  expect not ending.looks_slow

  // A small step that's over within the first bin is left for a second look.
  if ending.verdict is :still(level) {
    expect (to - from).abs() < 100.0 and time_constant < 0.02 and level.is_near(to, 3.0)
    return
  }

  expect ending.settled().level.is_near(to, tolerance)
}

test "a pinched tube is measured, but looks slow" {
  ending = (Trial { to: -600.0, time_constant: 0.5 }).run()
  expect ending.settled().level.is_near(-600.0, 2.0) and ending.looks_slow
}

test "a nearly sealed tube is given up early" {
  ending = (Trial { to: 1500.0, time_constant: 5.0 }).run()
  expect ending.verdict == :too_slow and ending.seconds < 0.5
}

test "a reading that doesn't move is never taken as settled" {
  trial =
    each(Trial { from: 300.0, to: 900.0, time_constant: 1.0e9 }, Trial { from: 300.0, to: 301.0 })
  expect trial.run().verdict is :still(level) and level.is_near(300.0, 3.0)
}

test "a clipped sample ends the curve" {
  expect (Trial { to: each(-50_000.0, 50_000.0) }).run().verdict == :over_range
}

test "noise at the start of a slow curve isn't taken for a quick one" {
  trial = Trial { to: 200.0, time_constant: 1.0, expected_time_constant: 1.0, tolerance: 10.0 }
  for seed in 0..300 { expect trial.run(seed).settled().level.is_near(200.0, 10.0) }
}

test "a small step in a very quick tube isn't taken for a blockage" {
  trial = Trial {
    to: 10.0,
    time_constant: 0.0002,
    expected_time_constant: 0.0002,
    drift_rate: 0.4,
    tolerance: 0.5,
  }

  for seed in 0..300 { expect trial.run(seed).verdict is :still(_) | :settled(_) }
}

test "drift alone isn't taken for a response" {
  trial = Trial { to: 0.0, expected_time_constant: 20.0, drift_rate: 0.5 }
  expect trial.run().verdict is :still(_)
}

test "noise just after a small step isn't taken for a lag in a tube that has none" {
  (to, seed) = each((8.9143, 1642), (6.9442, 9136), (11.6633, 22338), (13.5413, 82866))
  tolerance: Tolerance = each(0.5, 2.0)
  trial = Trial { to, time_constant: 0.00001, expected_time_constant: 0.00001, tolerance }
  ending = trial.run(seed)
  expect ending.verdict is :still(_) | :settled(_) and not ending.looks_slow
}

test "a tube is suspected from twice as slow as it should be, and given up from ten times" {
  (slowness, looks_slow, is_hopeless) =
    each((1.98, false, false), (2.2, true, false), (9.9, true, false), (11.0, true, true))
  trial = Trial { to: 2000.0, time_constant: 0.02 * slowness, expected_time_constant: 0.02 }
  for seed in 0..50 {
    ending = trial.run(seed)
    expect ending.looks_slow == looks_slow and (ending.verdict is :too_slow) == is_hopeless
  }
}

test "a reading is called still only after twice the time constant that its tube should have" {
  ending = (Trial { to: 0.0, expected_time_constant: 1.0 }).run()
  expect ending.verdict is :still(_) and 1.99 < ending.seconds < 2.1
}
