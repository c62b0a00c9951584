// Interpolation between two neighboring grid points.

import ./axis { is_in_range }
import ./floats

// Returns the value at t on the straight line that has a at 0 and b at 1. No arithmetic is done at
// 0, so a stored value comes back bit for bit.
pub inline fn line_at(a: F64, b: F64, t: F64) -> F64 {
  if t == 0.0 { a } else if t < 0.0 { beyond(a, b, t) } else { between(a, b, t) }
}

// Returns the value that's a fraction t of the way from a to b. The clamp only takes off rounding.
pub inline fn between(a: F64, b: F64, t: F64) -> F64 {
  claim never_passes(result, a, b)
  claim result.is_nan() or not (a.is_nan() or b.is_nan())
  claim if is_in_range(a) and is_in_range(b) and 0.0 <= t <= 1.0 { not result.is_nan() }

  proof if is_in_range(a) and is_in_range(b) { floats.difference_is_finite(b, a) }
  (a + t * (b - a)).clamp(lesser(a, b), greater(a, b))
}

pub proof fn between_rises(a: F64, b: F64, s: F64, t: F64) {
  require is_in_range(a), is_in_range(b), a < b, 0.0 <= s <= t <= 1.0
  claim between(a, b, s) <= between(a, b, t)

  floats.difference_is_finite(b, a)
  prove s * (b - a) <= t * (b - a)
  prove a + s * (b - a) <= a + t * (b - a)
}

// Says that a value is neither above both a and b, nor below both.
spec fn never_passes(value: F64, a: F64, b: F64) -> Bool {
  not (value > a and value > b) and not (value < a and value < b)
}

// Continues the line through a and b to a negative t. A value that's out of range becomes NaN,
// since it could overflow on a later axis, where a clamp would hide that.
inline fn beyond(a: F64, b: F64, t: F64) -> F64 {
  value = a + t * (b - a)
  if is_in_range(value) { value } else { F64.nan() }
}

// How much a grid point's slope owes to a cell and to the cell on the point's other side.
pub data Weights { own: F64, other: F64 }

// `other` may be infinite, beside a cell that's far wider.
pub spec fn Weights.are_sound(self) -> Bool { 1.0 <= @own <= 2.0 and @other >= 0.0 }

// These make the slope Fritsch and Butland's weighted harmonic mean of the two cells', as in PCHIP.
pub fn Weights.new(own_width: F64, other_width: F64) -> Weights {
  claim if 0.0 < own_width <= 2e300 and 0.0 < other_width <= 2e300 { result.are_sound() }

  share = other_width / (own_width + other_width)
  Weights { own: 1.0 + share, other: (2.0 - share) * (other_width / own_width) }
}

// Returns the Bezier control value beside `start`, in the cell from `start` to `end`. `outer` is
// the value on start's other side.
pub inline fn control(outer: F64, start: F64, end: F64, weights: Weights) -> F64 {
  spec is_sound = is_in_range(outer) and is_in_range(start) and is_in_range(end)
  claim never_passes(result, start, end)
  claim if is_sound and weights.are_sound() { not result.is_nan() }

  proof if is_sound {
    floats.difference_is_finite(end, start)
    floats.difference_is_finite(start, outer)
  }

  // At a peak, a trough or the edge of a plateau, the curve has to leave level.
  (rise, outer_rise) = (end - start, start - outer)
  carries_on = lesser(rise, outer_rise) > 0.0 or greater(rise, outer_rise) < 0.0
  fraction = outer_rise / (weights.own * outer_rise + weights.other * rise)
  prove if is_sound and weights.are_sound() and carries_on { 0.0 <= fraction <= 1.0 }
  between(start, end, if carries_on { fraction } else { 0.0 })
}

// At an end of the axis, the curve leaves along the cell's own straight line.
pub inline fn end_control(start: F64, end: F64) -> F64 { between(start, end, 1.0 / 3.0) }

// A Bezier curve from `start` at 0 to `end` at 1, with a control value near each.
pub data Cubic { start: F64, near_start: F64, near_end: F64, end: F64 }

pub spec fn Cubic.is_in_range(self) -> Bool {
  is_in_range(@start) and is_in_range(@near_start) and is_in_range(@near_end) and is_in_range(@end)
}

// Returns the value at a t from 0 to 1. The clamp only takes off rounding.
pub inline fn Cubic.at(self, t: F64) -> F64 {
  spec four = [@start, @near_start, @near_end, @end]
  claim not four.all(value => result > value) and not four.all(value => result < value)
  claim if t != 0.0 and four.any(value => value.is_nan()) { result.is_nan() }
  claim if @is_in_range() and 0.0 <= t <= 1.0 { not result.is_nan() }

  if t == 0.0 { return @start }

  s = 1.0 - t

  // No term overflows, so none is NaN.
  proof if @is_in_range() and 0.0 <= t <= 1.0 {
    floats.difference_is_finite(@near_start, @start)
    floats.difference_is_finite(@near_end, @start)
    floats.difference_is_finite(@end, @start)
    floats.a_part_is_no_larger(s, @near_start - @start)
    floats.a_part_is_no_larger(t, @near_end - @start)
    floats.a_part_is_no_larger(t * t * t, @end - @start)
    floats.sum_is_finite(s * (@near_start - @start), t * (@near_end - @start))
  }

  pull = 3.0 * s * t * (s * (@near_start - @start) + t * (@near_end - @start))
  low = lesser(lesser(@start, @end), lesser(@near_start, @near_end))
  high = greater(greater(@start, @end), greater(@near_start, @near_end))
  (@start + (pull + t * t * t * (@end - @start))).clamp(low, high)
}

// Returns how fast the value changes with t.
pub inline fn Cubic.rate(self, t: F64) -> F64 {
  s = 1.0 - t
  (first, second, third) = @rises()
  3.0 * (s * s * first + 2.0 * s * t * second + t * t * third)
}

// Returns the values of t inside the cell where the curve has a peak or a trough, in order.
pub fn Cubic.turning_points(self) -> [F64?; 2] {
  claim are_inside_in_order(result)

  var turns = @level_points()

  // Rounding can move a level point from an end to just inside it, where it would be counted as a
  // second answer. So one is kept only if the curve really does turn back there.
  var before = @start
  for i in 0..2 {
    some(t) = turns[i] else continue
    value = @at(t)
    after = if i == 0 and turns[1] is some(next) { @at(next) } else { @end }
    if lesser(before, after) <= value <= greater(before, after) {
      turns[i] = none
    } else {
      before = value
    }
  }

  turns
}

// Returns the roots of `rate` that are inside the cell, in order.
fn Cubic.level_points(self) -> [F64?; 2] {
  claim are_inside_in_order(result)

  (first, second, third) = @rises()
  (least, most) = (lesser(first, lesser(second, third)), greater(first, greater(second, third)))
  if least >= 0.0 or most <= 0.0 { return [none, none] }

  // Scaling keeps the squares from overflowing or vanishing.
  scale = greater(most, -least)
  (a, b, c) = (first / scale, second / scale, third / scale)
  discriminant = b * b - a * c
  if discriminant <= 0.0 { return [none, none] }

  // This form of the quadratic formula doesn't cancel, and still works if the rate is linear.
  q = (a - b) + discriminant.sqrt().copysign(a - b)
  (one, other) = (q / (a - 2.0 * b + c), a / q)
  [if_inside(lesser(one, other)), if_inside(greater(one, other))]
}

pub spec fn are_inside_in_order(turns: [F64?; 2]) -> Bool {
  (first, second) = (turns[0] else 0.0, turns[1] else 1.0)
  0.0 <= first <= second <= 1.0
}

fn if_inside(t: F64) -> F64? {
  if 0.0 < t < 1.0 { t } else { none }
}

// Newton's method nearly always ends within this many steps. If it doesn't, bisection is sure to.
const newton_steps = 20
const bisection_steps = 54

// Returns the t at which the curve has the wanted value, given a stretch where it crosses that
// once.
pub fn Cubic.solve(self, wanted: F64, low_t: F64, high_t: F64, is_rising: Bool) -> F64 {
  spec is_in_cell = 0.0 <= low_t <= 1.0 and 0.0 <= high_t <= 1.0
  claim if is_in_cell { 0.0 <= result <= 1.0 }

  var low = low_t, high = high_t, t = 0.5 * (low_t + high_t)
  for step in 0..newton_steps + bisection_steps {
    invariant if is_in_cell { 0.0 <= low <= 1.0 and 0.0 <= high <= 1.0 and 0.0 <= t <= 1.0 }

    miss = @at(t) - wanted
    if miss == 0.0 { break }
    if (miss < 0.0) == is_rising { low = t } else { high = t }

    newton = t - miss / @rate(t)
    if (newton - t).abs() <= F64.epsilon() * t { break }
    t = if step < newton_steps and low < newton < high { newton } else { 0.5 * (low + high) }
  }

  t
}

inline fn Cubic.rises(self) -> (F64, F64, F64) {
  (@near_start - @start, @near_end - @near_start, @end - @near_end)
}

// These are one instruction each, where `min` and `max` take several to order NaNs and zeros.
inline fn lesser(a: F64, b: F64) -> F64 {
  if a < b { a } else { b }
}

inline fn greater(a: F64, b: F64) -> F64 {
  if a > b { a } else { b }
}
