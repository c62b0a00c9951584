// Checks a caller's strided table, and copies it into a grid of the library's own.

part proofs/grid

import ./axis { Axis, Curve, Edge }

// The most items that a list has room for.
const max_grid_points = 1 << 48

// No value is below this, so it's the same as having no floor.
pub const no_floor = -F64.infinity()

// How the caller describes one axis.
pub data AxisSpec {
  // The coordinates of the grid points, each above the one before. There must be at least one.
  points: [F64],

  // How many doubles (not bytes) to move in the values for one step along this axis. It may be
  // negative, or 0 if the values don't depend on this axis.
  stride: Int,
  edge: Edge = :refuse,
  curve: Curve = :linear,
}

pub data PointId { axis: Size, point: Size }

// Why a table was refused. Every position counts from 0.
pub type BadTable =
  | no_axes
  // This axis has no points.
  | empty_axis(Size)
  // This point is NaN, larger than max_magnitude, or not above the one before it.
  | bad_point(PointId)
  // The strides lead outside the values that were passed.
  | out_of_bounds
  // The value at this position in the caller's array is NaN, or larger than max_magnitude.
  | bad_value(Size)
  // There are more grid points than memory could be addressed for.
  | too_large
  // The floor is NaN, or is larger than max_magnitude and isn't minus infinity.
  | bad_floor
  // The value at this position in the caller's array is below the floor. A lookup there couldn't
  // both give it back exactly and keep to the floor.
  | below_floor(Size)

// Says what's wrong, for a log. Free the text with aerotable_drop_Text.
export fn BadTable.message(self) -> Text {
  match self {
    :no_axes => "the table has no axes"
    :empty_axis(index) => "axis {index} has no points"
    :bad_point(id) => "point {id.point} of axis {id.axis} is out of range or out of order"
    :out_of_bounds => "the strides lead outside the values"
    :bad_value(at) => "value {at} is NaN or out of range"
    :too_large => "the table has too many grid points"
    :bad_floor => "the floor is NaN or out of range"
    :below_floor(at) => "value {at} is below the floor"
  }
}

// The values are packed, with the first axis varying fastest. `largest` is the size of the largest.
pub type Grid {
  pub readonly axes: List<Axis>,
  pub readonly values: List<F64>,
  pub readonly largest: F64,
  pub readonly floor: F64,
}
  claim @axes.size > 0 and @values.size == stride_of(@axes, @axes.size)
  claim every value in @values { is_good_value(value, @floor) }
  claim @largest == 0.0 or any value in @values { value.abs() == @largest }
  claim is_good_floor(@floor)

pub fn Grid.has_floor(self) -> Bool { @floor != no_floor }

// Says that a value is the floor, which lookups also give wherever the surface is below it.
pub fn Grid.is_floor(self, value: F64) -> Bool { @has_floor() and value == @floor }

// Returns the distance in the packed values between neighbors on axis k.
pub spec fn stride_of(axes: [Axis], k: Int) -> Int {
  if 0 < k <= axes.size { stride_of(axes, k - 1) * axes[k - 1].points.size } else { 1 }
}

// Returns a grid point's position in the packed values, going by its first k indexes.
pub spec fn offset_of(axes: [Axis], indexes: [Int], k: Int) -> Int {
  if 0 < k <= indexes.size {
    offset_of(axes, indexes, k - 1) + indexes[k - 1] * stride_of(axes, k - 1)
  } else {
    0
  }
}

pub spec fn Grid.is_point(self, indexes: [Int], point: [F64]) -> Bool {
  indexes.size == @axes.size and point.size == @axes.size and every k in 0..@axes.size {
    0 <= indexes[k] < @axes[k].points.size and @axes[k].points[indexes[k]] == point[k]
  }
}

// Returns the value at a grid point.
pub spec fn Grid.stored(self, indexes: [Int]) -> F64 {
  @values.get(offset_of(@axes, indexes, indexes.size)) else 0.0
}

// Says that the grid has just these bits at a grid point.
pub spec fn Grid.stores(self, indexes: [Int], value: F64) -> Bool {
  at = offset_of(@axes, indexes, indexes.size)
  0 <= at < @values.size and identical(@values[at], value)
}

pub proof fn every_grid_point_is_stored(grid: Grid, indexes: [Int]) {
  require indexes.size == grid.axes.size
  require every k in 0..indexes.size { 0 <= indexes[k] < grid.axes[k].points.size }
  claim grid.stores(indexes, grid.stored(indexes))

  offset_is_inside(grid.axes, indexes, indexes.size)
}

// Says that the indexes name a grid point of the caller's table.
pub spec fn are_indexes(indexes: [Int], specs: [AxisSpec]) -> Bool {
  indexes.size == specs.size and every k in 0..specs.size { 0 <= indexes[k] < specs[k].points.size }
}

// Returns how far a grid point's value is from the first one in the caller's array, going by its
// first k indexes.
pub spec fn strided(specs: [AxisSpec], indexes: [Int], k: Int) -> Int {
  if 0 < k <= indexes.size and k <= specs.size {
    strided(specs, indexes, k - 1) + indexes[k - 1] * specs[k - 1].stride
  } else {
    0
  }
}

// Returns how many grid points the first k axes make.
spec fn point_count(specs: [AxisSpec], k: Int) -> Int {
  if 0 < k <= specs.size { point_count(specs, k - 1) * specs[k - 1].points.size } else { 1 }
}

// Says that the strides never lead outside an array of this size.
pub spec fn stays_inside(specs: [AxisSpec], first: Int, size: Int) -> Bool {
  every indexes: [Int] {
    if are_indexes(indexes, specs) { 0 <= first + strided(specs, indexes, specs.size) < size }
  }
}

// Says that there's nothing wrong with a caller's table. The limit is written out, so that the
// code's can't change without this.
pub spec fn is_good_table(specs: [AxisSpec], values: [F64], first: Int, floor: F64) -> Bool {
  specs.size > 0
    and (every described in specs { axis.are_breakpoints(described.points) })
    and point_count(specs, specs.size) <= 1 << 48
    and stays_inside(specs, first, values.size)
    and is_good_floor(floor)
    and are_good_values(specs, values, first, floor)
}

spec fn is_good_floor(floor: F64) -> Bool { floor == -F64.infinity() or -1e300 <= floor <= 1e300 }

spec fn is_good_value(value: F64, floor: F64) -> Bool { axis.is_in_range(value) and value >= floor }

spec fn are_good_values(specs: [AxisSpec], values: [F64], first: Int, floor: F64) -> Bool {
  every indexes: [Int] {
    at = first + strided(specs, indexes, specs.size)
    if are_indexes(indexes, specs) { 0 <= at < values.size and is_good_value(values[at], floor) }
  }
}

// Says that the grid has the caller's axes, and at each grid point the bits that the strides lead
// to.
pub spec fn Grid.is_copy_of(self, specs: [AxisSpec], values: [F64], first: Int) -> Bool {
  are_copies(@axes, specs) and every indexes: [Int] {
    at = first + strided(specs, indexes, specs.size)
    if are_indexes(indexes, specs) { 0 <= at < values.size and @stores(indexes, values[at]) }
  }
}

spec fn are_copies(axes: [Axis], specs: [AxisSpec]) -> Bool {
  axes.size == specs.size and every k in 0..specs.size {
    identical(axes[k].points[..], specs[k].points)
      and axes[k].edge == specs[k].edge
      and axes[k].curve == specs[k].curve
  }
}

pub fn Grid.new(specs: [AxisSpec], values: [F64], first: Int, floor: F64 = no_floor) -> Grid
    fails BadTable {
  claim never panics
  claim succeeds == is_good_table(specs, values, first, floor)
  claim if succeeds {
    result.is_copy_of(specs, values, first) and identical(result.floor, floor)
  }

  if specs.is_empty() { fail :no_axes }
  if floor != no_floor and not axis.is_in_range(floor) { fail :bad_floor }

  var axes = List<Axis>()
  for index, described in specs {
    if described.points.is_empty() { fail :empty_axis(index) }
    if axis.find_bad_point(described.points) is some(point) {
      fail :bad_point(PointId { axis: index, point })
    }

    axes.push(Axis { points: copy described.points, edge: described.edge, curve: described.curve })
  }

  if not is_within(specs, first, values.size) { fail :out_of_bounds }
  count = count_points(specs) else fail :too_large
  proof copies_pack_alike(axes, specs, [], specs.size)
  copied = pack(specs, values, first, count, floor)
  packed = Grid { axes, largest: largest_size(copied), values: copied, floor }
  proof packing_makes_a_copy(packed, specs, values, first)
  packed
}

fn largest_size(values: [F64]) -> F64 {
  claim never panics
  claim result == 0.0 or any value in values { value.abs() == result }

  var largest = 0.0
  for value in values {
    if value.abs() > largest { largest = value.abs() }
  }

  largest
}

// Says whether every grid point's position is in an array of this size.
fn is_within(specs: [AxisSpec], first: Int, size: Size) -> Bool {
  proved require have_points(specs)
  claim never panics
  claim result == stays_inside(specs, first, size)

  proof reach_decides(specs, first, size)
  if not 0 <= first < size { return false }

  var lowest = first, highest = first
  for k, described in specs {
    invariant lowest == first + reach_down(specs, k) and highest == first + reach_up(specs, k)
    invariant 0 <= lowest <= highest < size

    reach = described.stride.checked_mul(described.points.size - 1) else return false
    if reach < -lowest or reach >= size - highest { return false }
    if reach < 0 { lowest += reach } else { highest += reach }
  }

  true
}

// Strides that overlap can describe far more points than the caller has values.
fn count_points(specs: [AxisSpec]) -> Size? {
  proved require have_points(specs)
  claim never panics
  claim (result is not none) == (point_count(specs, specs.size) <= max_grid_points)
  claim if result is some(count) { count == point_count(specs, specs.size) }

  var count = 1
  for k, described in specs {
    invariant count == point_count(specs, k) and 1 <= count <= max_grid_points

    proof count_grows(specs, k + 1, specs.size)
    count = try count.checked_mul(described.points.size)
    if count > max_grid_points { return none }
  }

  count
}

// Only the values at grid points are read, so padding between them may hold anything.
fn pack(specs: [AxisSpec], values: [F64], first: Int, count: Size, floor: F64) -> List<F64>
    fails BadTable {
  spec rank = specs.size
  proved require have_points(specs), stays_inside(specs, first, values.size)
  proved require count == point_count(specs, rank), count <= max_grid_points, is_good_floor(floor)
  claim never panics
  claim succeeds == are_good_values(specs, values, first, floor)
  claim if succeeds {
    result.size == count and is_packed(result, specs, values, first)
  }

  claim if succeeds {
    every value in result { is_good_value(value, floor) }
  }

  prove every other: [Int] {
    if are_indexes(other, specs) { 0 <= packed_at(specs, other, rank) < count }
  } by {
    packs_inside(specs, other, rank)
  }

  var packed = List<F64>(), indexes = List.filled(specs.size, 0), at = first
  packed.reserve(count)
  proof zeros_come_first(specs, indexes, rank)
  for done in 0..count {
    // The odometer is at the next grid point to pack, and `at` is where the caller has its value.
    invariant are_indexes(indexes, specs) and at == first + strided(specs, indexes, rank)
    invariant every value in packed { is_good_value(value, floor) }
    invariant done == count or packed_at(specs, indexes, rank) == done

    if not axis.is_in_range(values[at]) { fail :bad_value(at) }
    if values[at] < floor { fail :below_floor(at) }
    proof packs_one_more(packed, specs, values, first, indexes)
    packed.push(values[at])
    advance(specs, edit indexes, edit at, proof_only(first), proof_only(values.size))
  }

  packed
}

// Counts the indexes up like an odometer, and moves their position in the caller's array with them.
inline fn advance(
  specs: [AxisSpec],
  edit indexes: [Int],
  edit at: Int,
  first: ProofOnly<Int>,
  size: ProofOnly<Size>,
) {
  spec rank = specs.size
  spec next = packed_at(specs, old indexes, rank) + 1
  proved require stays_inside(specs, first, size)
  proved require are_indexes(indexes, specs), at == first + strided(specs, indexes, rank)
  claim never panics
  claim are_indexes(indexes, specs) and at == first + strided(specs, indexes, rank)
  claim next == point_count(specs, rank) or next == packed_at(specs, indexes, rank)

  for k, described in specs {
    invariant are_indexes(indexes, specs) and at == first + strided(specs, indexes, rank)
    invariant packed_at(specs, indexes, rank) + point_count(specs, k) == next

    if indexes[k] + 1 < described.points.size {
      proof changing_an_index(specs, indexes, k, indexes[k] + 1, rank)
      indexes[k] += 1
      at += described.stride
      return
    }

    proof changing_an_index(specs, indexes, k, 0, rank)
    at -= indexes[k] * described.stride
    indexes[k] = 0
  }

  proof zeros_come_first(specs, indexes, rank)
}
