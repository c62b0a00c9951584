// One axis of a table: its grid points, and where a coordinate falls among them.

import ./flags { Flags }
import ./floats

// The largest size of a grid point or a value. It leaves room for their differences in a double.
export const max_magnitude = 1e300

pub fn is_in_range(number: F64) -> Bool { number.abs() <= max_magnitude }

// Other claims use the code's own `is_in_range`, so this holds it to the documented limit.
claim every number: F64 { is_in_range(number) == (-1e300 <= number <= 1e300) }

// What happens to a coordinate that's beyond an axis's ends. `refuse` is first so that an axis
// which C has zeroed gets it.
pub type Edge = refuse | clamp | extend

// How values are joined along an axis: by straight lines, or by cubic curves that don't overshoot.
pub type Curve = linear | smooth

pub type Breakpoints = List<F64> where it.size > 0 and find_bad_point(it) is none

// Returns the position of the first point that's out of range, or isn't above the one before it.
pub fn find_bad_point(points: [F64]) -> Size? {
  claim (result is none) == (points.all(is_in_range) and is_rising(points))

  for at, point in points {
    if not is_in_range(point) or (at > 0 and point <= points[at - 1]) { return at }
  }

  none
}

pub spec fn are_breakpoints(points: [F64]) -> Bool {
  points.size > 0 and (every point in points { is_in_range(point) }) and is_rising(points)
}

spec fn is_rising(points: [F64]) -> Bool {
  every j in 0..points.size {
    every i in 0..j { points[i] < points[j] }
  }
}

pub data Axis { points: Breakpoints, edge: Edge, curve: Curve = :linear }

// A coordinate, as a fraction of the way from the grid point `anchor` to its neighbor `far`. A grid
// point is always its own anchor, with a fraction of 0, so the last one's neighbor is below it.
// Beyond an end the fraction is negative. If `far` is the anchor, the value is level there.
pub data Position { anchor: Size, far: Size, fraction: F64 }

// Says whether the axis has any curves. Through two points, the smooth curve is a straight line.
pub fn Axis.is_curved(self) -> Bool { @curve == :smooth and @points.size > 2 }

pub fn Axis.covers(self, x: F64) -> Bool { @points[0] <= x <= @points[@points.size - 1] }

// Applies the edge policy. A NaN is always refused, and there's no extending to infinity.
pub fn Axis.flags_at(self, x: F64) -> Flags {
  claim result == 0
    or result == flags.clamped
    or result == flags.extended
    or result == flags.refused
  claim (result == 0) == not @is_outside(x)
  claim (result == flags.clamped) == @must_clamp(x)
  claim (result == flags.extended) == @must_extend(x)
  claim (result == flags.refused) == @must_refuse(x)

  if @covers(x) { return 0 }
  if x.is_nan() { return flags.refused }

  match @edge {
    :refuse => flags.refused
    :clamp => flags.clamped
    :extend => if x.is_finite() { flags.extended } else { flags.refused }
  }
}

pub spec fn Axis.is_outside(self, x: F64) -> Bool {
  x.is_nan() or x < @points[0] or x > @points[@points.size - 1]
}

pub spec fn Axis.must_clamp(self, x: F64) -> Bool {
  @is_outside(x) and @edge == :clamp and not x.is_nan()
}

pub spec fn Axis.must_extend(self, x: F64) -> Bool {
  @is_outside(x) and @edge == :extend and x.is_finite()
}

pub spec fn Axis.must_refuse(self, x: F64) -> Bool {
  @is_outside(x) and not @must_clamp(x) and not @must_extend(x)
}

// Says that a position is in one of the axis's cells, on its extension, or level at a grid point.
pub spec fn Axis.has(self, position: Position) -> Bool {
  Position { anchor, far, fraction } = position
  anchor < @points.size
    and far < @points.size
    and anchor - 1 <= far <= anchor + 1
    and (far != anchor or fraction == 0.0)
}

// Finds the cell for a coordinate that isn't refused.
pub fn Axis.locate(self, x: F64) -> Position {
  claim never panics
  claim @has(result)
  claim if @covers(x) or @must_clamp(x) { 0.0 <= result.fraction <= 1.0 }
  claim every i, point in @points {
    if point == x { result.anchor == i and result.fraction == 0.0 }
  }

  claim if @covers(x) and not @points.has(x) {
    result.far == result.anchor + 1 and @points[result.anchor] < x < @points[result.far]
  }

  claim if @must_clamp(x) {
    result.far == result.anchor
      and result.anchor == if x < @points[0] { 0 } else { @points.size - 1 }
  }

  last = @points.size - 1
  anchor = @last_at_or_below(x)
  if last == 0 or (@edge == :clamp and not @covers(x)) {
    return Position { anchor, far: anchor, fraction: 0.0 }
  }

  far = if anchor == last { last - 1 } else { anchor + 1 }
  origin = @points[anchor]
  proof floats.difference_is_finite(@points[far], origin)
  Position { anchor, far, fraction: (x - origin) / (@points[far] - origin) }
}

// Returns the last grid point that isn't above x, or the first one if they all are.
fn Axis.last_at_or_below(self, x: F64) -> Size {
  claim result < @points.size and (result == 0 or @points[result] <= x)
  claim result + 1 == @points.size or not @points[result + 1] <= x

  var low = 0, count = @points.size
  while count > 1 {
    invariant every i in low + count..@points.size { not @points[i] <= x }
    decreases count

    // Queries can fall anywhere, so this adds a product to save a branch that's hard to predict.
    half = count / 2
    low += half * Int(@points[low + half] <= x)
    count -= half
  }

  low
}

// Returns the grid point that's on the other side of `point` from its neighbor `across`.
pub fn Axis.next_out(self, point: Size, across: Size) -> Size? {
  outer = 2 * point - across
  if 0 <= outer < @points.size { outer } else { none }
}
