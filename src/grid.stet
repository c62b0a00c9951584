// Checks a caller's strided table, and copies it into a grid of the library's own.

import ./axis { Axis, Curve, Edge }

// How the caller describes one axis.
pub data AxisSpec {
  // The coordinates of the grid points, each above the one before. There must be at least one.
  points: [F64],

  // How many doubles (not bytes) to move in the values for one step along this axis. It may be
  // negative, or 0 if the values don't depend on this axis.
  stride: Int,
  edge: Edge = :refuse,
  curve: Curve = :linear,
}

pub data PointId { axis: Size, point: Size }

// Why a table was refused. Every position counts from 0.
pub type BadTable =
  | no_axes
  // This axis has no points.
  | empty_axis(Size)
  // This point is NaN, larger than max_magnitude, or not above the one before it.
  | bad_point(PointId)
  // The strides lead outside the values that were passed.
  | out_of_bounds
  // The value at this position in the caller's array is NaN, or larger than max_magnitude.
  | bad_value(Size)
  // There are more grid points than memory could be addressed for.
  | too_large

// Says what's wrong, for a log. Free the text with aerotable_drop_Text.
export fn BadTable.message(self) -> Text {
  match self {
    :no_axes => "the table has no axes"
    :empty_axis(index) => "axis {index} has no points"
    :bad_point(id) => "point {id.point} of axis {id.axis} is out of range or out of order"
    :out_of_bounds => "the strides lead outside the values"
    :bad_value(at) => "value {at} is NaN or out of range"
    :too_large => "the table has too many grid points"
  }
}

// The values are packed, with the first axis varying fastest.
pub type Grid { pub readonly axes: List<Axis>, pub readonly values: List<F64> }
  claim @axes.size > 0
  claim every value in @values { axis.is_in_range(value) }

// Returns the distance in the packed values between neighbors on axis k.
pub spec fn stride_of(axes: [Axis], k: Int) -> Int {
  if 0 < k <= axes.size { stride_of(axes, k - 1) * axes[k - 1].points.size } else { 1 }
}

// Returns a grid point's position in the packed values, going by its first k indexes.
pub spec fn offset_of(axes: [Axis], indexes: [Int], k: Int) -> Int {
  if 0 < k <= indexes.size {
    offset_of(axes, indexes, k - 1) + indexes[k - 1] * stride_of(axes, k - 1)
  } else {
    0
  }
}

pub spec fn Grid.is_point(self, indexes: [Int], point: [F64]) -> Bool {
  indexes.size == @axes.size and point.size == @axes.size and every k in 0..@axes.size {
    0 <= indexes[k] < @axes[k].points.size and @axes[k].points[indexes[k]] == point[k]
  }
}

// Says that the grid has just these bits at a grid point.
pub spec fn Grid.stores(self, indexes: [Int], value: F64) -> Bool {
  at = offset_of(@axes, indexes, indexes.size)
  0 <= at < @values.size and identical(@values[at], value)
}

pub fn Grid.new(specs: [AxisSpec], values: [F64], first: Int) -> Grid fails BadTable {
  if specs.is_empty() { fail :no_axes }

  var axes = List<Axis>()
  for index, described in specs {
    if described.points.is_empty() { fail :empty_axis(index) }
    if axis.find_bad_point(described.points) is some(point) {
      fail :bad_point(PointId { axis: index, point })
    }

    axes.push(Axis { points: copy described.points, edge: described.edge, curve: described.curve })
  }

  if not is_within(specs, first, values.size) { fail :out_of_bounds }
  count = count_points(specs) else fail :too_large
  Grid { axes, values: pack(specs, values, first, count) }
}

// Says whether every grid point's position is in an array of this size.
fn is_within(specs: [AxisSpec], first: Int, size: Size) -> Bool {
  if not 0 <= first < size { return false }

  var lowest = first, highest = first
  for described in specs {
    reach = described.stride.checked_mul(described.points.size - 1) else return false
    if reach < -lowest or reach >= size - highest { return false }
    if reach < 0 { lowest += reach } else { highest += reach }
  }

  true
}

// Strides that overlap can describe far more points than the caller has values.
fn count_points(specs: [AxisSpec]) -> Size? {
  var bytes = 8
  for described in specs {
    bytes = try Size.of(try bytes.checked_mul(described.points.size))
  }

  bytes / 8
}

// Only the values at grid points are read, so padding between them may hold anything.
fn pack(specs: [AxisSpec], values: [F64], first: Int, count: Size) -> List<F64> fails BadTable {
  claim if succeeds {
    every value in result { axis.is_in_range(value) }
  }

  var packed = List<F64>(), indexes = List.filled(specs.size, 0), at = first
  packed.reserve(count)
  for _ in 0..count {
    if not axis.is_in_range(values[at]) { fail :bad_value(at) }
    packed.push(values[at])

    // The indexes count up like an odometer.
    for k, described in specs {
      if indexes[k] + 1 < described.points.size {
        indexes[k] += 1
        at += described.stride
        break
      }

      at -= indexes[k] * described.stride
      indexes[k] = 0
    }
  }

  packed
}
