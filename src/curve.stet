// Interpolation between two neighboring grid points.

import ./axis

// Returns the value at t on the straight line that has a at 0 and b at 1. No arithmetic is done at
// 0, so a stored value comes back bit for bit.
pub inline fn line_at(a: F64, b: F64, t: F64) -> F64 {
  if t == 0.0 { a } else if t < 0.0 { beyond(a, b, t) } else { between(a, b, t) }
}

// Returns the value that's a fraction t of the way from a to b. The clamp only takes off rounding.
pub inline fn between(a: F64, b: F64, t: F64) -> F64 {
  (a + t * (b - a)).clamp(lesser(a, b), greater(a, b))
}

// Continues the line through a and b to a negative t. A value that's out of range becomes NaN,
// since it could overflow on a later axis, where a clamp would hide that.
inline fn beyond(a: F64, b: F64, t: F64) -> F64 {
  value = a + t * (b - a)
  if axis.is_in_range(value) { value } else { F64.nan() }
}

// These are one instruction each, where `min` and `max` take several to order NaNs and zeros.
inline fn lesser(a: F64, b: F64) -> F64 {
  if a < b { a } else { b }
}

inline fn greater(a: F64, b: F64) -> F64 {
  if a > b { a } else { b }
}
