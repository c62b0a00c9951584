// Interpolation between two neighboring grid points.

import ./axis

// Returns the value that's a fraction t of the way from a to b. The clamp only takes off rounding.
pub inline fn between(a: F64, b: F64, t: F64) -> F64 {
  (a + t * (b - a)).clamp(lesser(a, b), greater(a, b))
}

// Continues the line through a and b to a negative t. A value that's out of range becomes NaN,
// since it could overflow on a later axis, where a clamp would hide that.
pub inline fn beyond(a: F64, b: F64, t: F64) -> F64 {
  value = a + t * (b - a)
  if axis.is_in_range(value) { value } else { F64.nan() }
}

// These are one instruction each, where `min` and `max` take several to order NaNs and zeros.
inline fn lesser(a: F64, b: F64) -> F64 {
  if a < b { a } else { b }
}

inline fn greater(a: F64, b: F64) -> F64 {
  if a > b { a } else { b }
}
