// Fits `level + amplitude * ratio^i` to evenly spaced points, by least squares.

// The errors are standard errors.
pub data Fit {
  level: F64,
  level_error: F64,
  ratio: F64,  // what's left of the amplitude after each point
  ratio_error: F64,
  // If the points also drift at a steady rate, the level has the drift as of this index in it. A
  // fit looks ahead, so that can be past the last point.
  level_index: F64,
}

// Any closer to 1, the curve is too near a straight line to solve for.
const max_ratio = 0.999

// This narrows the ratio to about 1e-8, which is as far as the sums can tell.
const search_steps = 38

const golden_ratio = 0.6180339887498949

// `noise` is the least that a point's standard deviation can be. If the points scatter more than
// that, the errors grow to match.
pub fn exponential(points: [F64], noise: F64) -> Fit {
  require points.size > 3

  count = F64(points.size)
  mean = points.sum() / count
  ratio = best_ratio(points, mean)

  // Near the best ratio, the fit is linear in a constant, the decay and its slope by the ratio.
  var sums = Sums {}, decay = 1.0, slope = 0.0
  for index, point in points {
    sums.add(F64(index) - (count - 1.0) / 2.0, point - mean, decay, slope)
    (decay, slope) = (decay * ratio, slope * ratio + decay)
  }

  mean_decay = sums.decay / count
  mean_slope = sums.slope / count
  decay_spread = sums.decay_decay - sums.decay * mean_decay
  slope_spread = sums.slope_slope - sums.slope * mean_slope
  shared_spread = sums.decay_slope - sums.decay * mean_slope
  determinant = decay_spread * slope_spread - shared_spread * shared_spread

  // How much the level leans on each of the two.
  by_decay = (mean_decay * slope_spread - mean_slope * shared_spread) / determinant
  by_slope = (mean_slope * decay_spread - mean_decay * shared_spread) / determinant

  amplitude = sums.decay_point / decay_spread
  residue = sums.point_point - amplitude * sums.decay_point
  variance = max(noise * noise, residue / (count - 3.0))
  Fit {
    level: mean - amplitude * mean_decay,
    level_error: (variance * (1.0 / count + by_decay * mean_decay + by_slope * mean_slope)).sqrt(),
    ratio,
    ratio_error: (variance * decay_spread / determinant).sqrt() / amplitude.abs(),
    level_index: (count - 1.0) / 2.0 - by_decay * sums.decay_index - by_slope * sums.slope_index,
  }
}

// Sums of terms and their products. Indexes and points are measured from their means.
type Sums {
  decay: F64 = 0.0,
  slope: F64 = 0.0,
  decay_decay: F64 = 0.0,
  decay_slope: F64 = 0.0,
  slope_slope: F64 = 0.0,
  decay_index: F64 = 0.0,
  slope_index: F64 = 0.0,
  decay_point: F64 = 0.0,
  point_point: F64 = 0.0,
}

fn Sums.add(edit self, index: F64, point: F64, decay: F64, slope: F64) {
  @decay += decay
  @slope += slope
  @decay_decay += decay * decay
  @decay_slope += decay * slope
  @slope_slope += slope * slope
  @decay_index += decay * index
  @slope_index += slope * index
  @decay_point += decay * point
  @point_point += point * point
}

// A golden-section search. Each ratio has an exact best level and amplitude, so only the ratio has
// to be searched for.
fn best_ratio(points: [F64], mean: F64) -> F64 {
  var low = 0.0, high = max_ratio
  var left = high - golden_ratio * high, right = golden_ratio * high
  var left_score = explained(points, mean, left), right_score = explained(points, mean, right)
  for _ in 0..search_steps {
    if left_score > right_score {
      (high, right, right_score) = (right, left, left_score)
      left = high - golden_ratio * (high - low)
      left_score = explained(points, mean, left)
    } else {
      (low, left, left_score) = (left, right, right_score)
      right = low + golden_ratio * (high - low)
      right_score = explained(points, mean, right)
    }
  }

  (low + high) / 2.0
}

// How much of the points' sum of squares a decay at this ratio accounts for.
fn explained(points: [F64], mean: F64, ratio: F64) -> F64 {
  var decay = 1.0, total = 0.0, squares = 0.0, products = 0.0
  for point in points {
    total += decay
    squares += decay * decay
    products += decay * (point - mean)
    decay *= ratio
  }

  products * products / (squares - total * total / F64(points.size))
}
