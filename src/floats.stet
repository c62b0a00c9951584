// Lemmas that rule out overflow, and so NaN, for numbers up to max_magnitude. The prover only works
// out ranges for much smaller numbers, but it knows that rounding keeps their order.

import ./axis { is_in_range }

pub proof fn difference_is_finite(a: F64, b: F64) {
  require is_in_range(a), is_in_range(b)
  claim (a - b).abs() <= 2e300

  differences_keep_order(a, b, 1e300, -1e300)
  differences_keep_order(-1e300, 1e300, a, b)
}

pub proof fn a_part_is_no_larger(share: F64, whole: F64) {
  require 0.0 <= share <= 1.0, whole.abs() <= 2e300
  claim (share * whole).abs() <= 2e300
}

pub proof fn sum_is_finite(a: F64, b: F64) {
  require a.abs() <= 2e300, b.abs() <= 2e300
  claim (a + b).abs() <= 4e300

  sums_keep_order(a, b, 2e300, 2e300)
  sums_keep_order(-2e300, -2e300, a, b)
}

proof fn differences_keep_order(a: F64, b: F64, c: F64, d: F64) {
  require a.is_finite(), b.is_finite(), c.is_finite(), d.is_finite(), a <= c, d <= b
  claim a - b <= c - d

  // Change one side at a time.
  prove a - b <= c - b <= c - d
}

proof fn sums_keep_order(a: F64, b: F64, c: F64, d: F64) {
  require a.is_finite(), b.is_finite(), c.is_finite(), d.is_finite(), a <= c, b <= d
  claim a + b <= c + d

  // Change one side at a time.
  prove a + b <= c + b <= c + d
}
