// Interpolation between two neighboring grid points.

import ./axis

// Returns the value at t on the straight line that has a at 0 and b at 1. No arithmetic is done at
// 0, so a stored value comes back bit for bit.
pub inline fn line_at(a: F64, b: F64, t: F64) -> F64 {
  if t == 0.0 { a } else if t < 0.0 { beyond(a, b, t) } else { between(a, b, t) }
}

// Returns the value that's a fraction t of the way from a to b. The clamp only takes off rounding.
pub inline fn between(a: F64, b: F64, t: F64) -> F64 {
  (a + t * (b - a)).clamp(lesser(a, b), greater(a, b))
}

// Continues the line through a and b to a negative t. A value that's out of range becomes NaN,
// since it could overflow on a later axis, where a clamp would hide that.
inline fn beyond(a: F64, b: F64, t: F64) -> F64 {
  value = a + t * (b - a)
  if axis.is_in_range(value) { value } else { F64.nan() }
}

// How much a grid point's slope owes to a cell and to the cell on the point's other side.
pub data Weights { own: F64, other: F64 }

// These make the slope Fritsch and Butland's weighted harmonic mean of the two cells', as in PCHIP.
pub fn Weights.new(own_width: F64, other_width: F64) -> Weights {
  share = other_width / (own_width + other_width)
  Weights { own: 1.0 + share, other: (2.0 - share) * (other_width / own_width) }
}

// Returns the Bezier control value beside `start`, in the cell from `start` to `end`. `outer` is
// the value on start's other side. At an end of the axis there are no weights, and the curve leaves
// along the cell's own straight line.
pub inline fn control(outer: F64, start: F64, end: F64, weights: Weights?) -> F64 {
  some(Weights { own, other }) = weights else return between(start, end, 1.0 / 3.0)

  // At a peak, a trough or the edge of a plateau, the curve has to leave level.
  (rise, outer_rise) = (end - start, start - outer)
  carries_on = lesser(rise, outer_rise) > 0.0 or greater(rise, outer_rise) < 0.0
  between(start, end, if carries_on { outer_rise / (own * outer_rise + other * rise) } else { 0.0 })
}

// A Bezier curve from `start` at 0 to `end` at 1, with a control value near each.
pub data Cubic { start: F64, near_start: F64, near_end: F64, end: F64 }

// Returns the value at a t from 0 to 1. The clamp only takes off rounding.
pub inline fn Cubic.at(self, t: F64) -> F64 {
  if t == 0.0 { return @start }

  s = 1.0 - t
  pull = 3.0 * s * t * (s * (@near_start - @start) + t * (@near_end - @start))
  low = lesser(lesser(@start, @end), lesser(@near_start, @near_end))
  high = greater(greater(@start, @end), greater(@near_start, @near_end))
  (@start + (pull + t * t * t * (@end - @start))).clamp(low, high)
}

// Returns how fast the value changes with t.
pub inline fn Cubic.rate(self, t: F64) -> F64 {
  s = 1.0 - t
  (first, second, third) = @rises()
  3.0 * (s * s * first + 2.0 * s * t * second + t * t * third)
}

inline fn Cubic.rises(self) -> (F64, F64, F64) {
  (@near_start - @start, @near_end - @near_start, @end - @near_end)
}

// These are one instruction each, where `min` and `max` take several to order NaNs and zeros.
inline fn lesser(a: F64, b: F64) -> F64 {
  if a < b { a } else { b }
}

inline fn greater(a: F64, b: F64) -> F64 {
  if a > b { a } else { b }
}
