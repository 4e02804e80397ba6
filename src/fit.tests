import random

fn curve(count: Size, level: F64, amplitude: F64, ratio: F64) -> List<F64> {
  List.filled_by(count, i => level + amplitude * ratio.powi(i))
}

fn with_noise(points: [F64], edit rng: random.Rng) -> List<F64> {
  points.map(point => point + rng.normal())
}

// The plain version: the least sum of squared misses at a ratio, by the textbook straight-line fit.
fn plain_misfit(points: [F64], ratio: F64) -> F64 {
  xs = List.filled_by(points.size, i => ratio.powi(i))
  mean_x = xs.sum() / F64(xs.size)
  mean_y = points.sum() / F64(xs.size)
  products = List.filled_by(xs.size, i => (xs[i] - mean_x) * (points[i] - mean_y))
  gradient = products.sum() / xs.sum(x => (x - mean_x).powi(2))
  List.filled_by(xs.size, i => (points[i] - mean_y - gradient * (xs[i] - mean_x)).powi(2)).sum()
}

test "an exact curve gives back its level and ratio" {
  ratio = each(0.0, 0.3, 0.9, 0.98)
  found = exponential(curve(each(16, 32), 250.0, each(-4000.0, 10.0), ratio), 1.0)
  expect found.level.is_near(250.0, 0.01)
  expect found.ratio.is_near(ratio, 0.00001)
}

test "no ratio on a fine grid fits better" (seed: u32) {
  var rng = random.new(seed)
  exact = curve(24, 100.0, 20.0 + 2000.0 * rng.float(), 0.97 * rng.float())
  points = with_noise(exact, edit rng)
  best = plain_misfit(points, exponential(points, 1.0).ratio)
  for step in 0..100 {
    expect best <= plain_misfit(points, F64(step) / 100.0) + 0.0001
  }
}

test "the errors are the size of the real scatter" {
  var rng = random.new(1), level_squares = 0.0, ratio_squares = 0.0
  exact = curve(24, -80.0, 300.0, 0.9)
  for _ in 0..1000 {
    found = exponential(with_noise(exact, edit rng), 1.0)
    level_squares += (found.level + 80.0).powi(2)
    ratio_squares += (found.ratio - 0.9).powi(2)
  }

  expected = exponential(exact, 1.0)
  expect ((level_squares / 1000.0).sqrt() / expected.level_error).is_near(1.0, 0.08)
  expect ((ratio_squares / 1000.0).sqrt() / expected.ratio_error).is_near(1.0, 0.08)
}

test "points that stray from the curve widen the errors" {
  var points = curve(24, 0.0, 300.0, 0.8)
  before = exponential(points, 1.0).level_error
  points[12] += 50.0
  expect exponential(points, 1.0).level_error > 5.0 * before
}

test "a steady drift shows in the level as of level_index" {
  var points = curve(24, 40.0, 1000.0, each(0.5, 0.92))
  for index in 0..points.size { points[index] += 0.1 * F64(index) }
  found = exponential(points, 1.0)
  expect (found.level - 0.1 * found.level_index).is_near(40.0, 0.02)
}
