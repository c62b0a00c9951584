// A table's value at any point, as a formula for claims to use. It's never built.
//
// It takes the same steps as cell.stet, with the same rounding, but names each value by its layer
// on every axis, and so has no offsets or scratch space. Rules about a value are proved of this
// formula.

part proofs/surface

import ./axis { Axis, Position, is_in_range }
import ./curve { Cubic, Weights }
import ./floats
import ./grid { Grid, every_grid_point_is_stored }

// A position on each axis of a grid.
pub spec type Query { pub readonly grid: Grid, pub readonly positions: List<Position> }
  claim are_on_axes(@positions, @grid.axes)

spec fn are_on_axes(positions: [Position], axes: [Axis]) -> Bool {
  positions.size == axes.size and every k in 0..positions.size { axes[k].has(positions[k]) }
}

pub spec fn query_of(grid: Grid, positions: [Position]) -> Query {
  require are_on_axes(positions, grid.axes)

  Query { grid, positions }
}

pub spec fn Query.rank(self) -> Int { @positions.size }

// Returns how many layers axis k has.
pub spec fn Query.width(self, k: Int) -> Int {
  require 0 <= k < @rank()

  Position { anchor, far, fraction } = @positions[k]
  if far == anchor { 1 } else if @grid.axes[k].is_curved() and fraction >= 0.0 { 4 } else { 2 }
}

pub spec fn Query.has(self, layers: [Int]) -> Bool {
  layers.size == @rank() and every k in 0..@rank() { 0 <= layers[k] < @width(k) }
}

// Returns the grid point that one of an axis's layers is gathered from.
pub spec fn Query.index(self, k: Int, layer: Int) -> Int {
  require 0 <= k < @rank()

  Position { anchor, far, .. } = @positions[k]
  outer = if layer == 2 { 2 * anchor - far } else { 2 * far - anchor }
  is_outer = layer >= 2 and 0 <= outer < @grid.axes[k].points.size
  if layer == 1 { far } else if is_outer { outer } else { anchor }
}

pub spec fn Query.indexes(self, layers: [Int]) -> [Int] {
  require layers.size == @rank()
  claim result.size == @rank() and every k in 0..@rank() { result[k] == @index(k, layers[k]) }

  range_list(0, @rank()).map(k => @index(k, layers[k]))
}

// Returns the value at these layers, once the first `done` axes have their control values.
pub spec fn Query.control(self, done: Int, layers: [Int]) -> F64 {
  require layers.size == @rank(), done <= @rank()
  decreases done

  if done <= 0 { return @grid.stored(@indexes(layers)) }

  k = done - 1
  here = @control(k, layers)
  if layers[k] < 2 { return here }

  Position { anchor, far, .. } = @positions[k]
  start = @control(k, layers.with_item_at(k, 0))
  end = @control(k, layers.with_item_at(k, 1))
  if layers[k] == 2 {
    control_beside(here, start, end, weights_of(@grid.axes[k], anchor, far))
  } else {
    control_beside(here, end, start, weights_of(@grid.axes[k], far, anchor))
  }
}

pub spec fn control_beside(outer: F64, start: F64, end: F64, weights: Weights?) -> F64 {
  some(both) = weights else return curve.end_control(start, end)
  curve.control(outer, start, end, both)
}

pub spec fn weights_of(along: Axis, point: Int, across: Int) -> Weights? {
  (xs, outer) = (along.points, 2 * point - across)
  if not (0 <= outer < xs.size and 0 <= point < xs.size and 0 <= across < xs.size) { return none }

  Weights.new((xs[across] - xs[point]).abs(), (xs[outer] - xs[point]).abs())
}

// Returns the value at these layers, once the axes from k on are folded. An axis whose fraction is
// 0 has nothing to fold, and stays at its layer.
pub spec fn Query.folded(self, k: Int, layers: [Int]) -> F64 {
  require layers.size == @rank(), k >= 0
  decreases @rank() - k

  if k >= @rank() { return @control(@rank(), layers) }

  t = @positions[k].fraction
  if t == 0.0 { return @folded(k + 1, layers) }

  start = @folded(k + 1, layers.with_item_at(k, 0))
  end = @folded(k + 1, layers.with_item_at(k, 1))
  if @width(k) < 4 { return curve.line_at(start, end, t) }

  near_start = @folded(k + 1, layers.with_item_at(k, 2))
  near_end = @folded(k + 1, layers.with_item_at(k, 3))
  Cubic { start, near_start, near_end, end }.at(t)
}

// Returns layer 0 for every axis.
pub spec fn Query.anchors(self) -> [Int] {
  claim result.size == @rank() and every layer in result { layer == 0 }

  range_list(0, @rank()).map(_ => 0)
}

pub spec fn Query.value(self) -> F64 { @folded(0, @anchors()) }

pub spec fn query_at(grid: Grid, point: [F64]) -> Query {
  require point.size == grid.axes.size
  claim identical(result.grid, grid) and result.rank() == point.size
  claim every k in 0..point.size {
    identical(result.positions[k], grid.axes[k].locate(point[k]))
  }

  Query { grid, positions: range_list(0, point.size).map(k => grid.axes[k].locate(point[k])) }
}

// Returns the value at a point that no axis refuses, as it is without the floor.
pub spec fn value_at(grid: Grid, point: [F64]) -> F64 {
  require point.size == grid.axes.size

  query_at(grid, point).value()
}

// Returns what a lookup gives at a point that no axis refuses.
pub spec fn lookup_at(grid: Grid, point: [F64]) -> F64 {
  require point.size == grid.axes.size

  floored(value_at(grid, point), grid)
}

pub spec fn floored(value: F64, grid: Grid) -> F64 {
  if value < grid.floor { grid.floor } else { value }
}

pub proof fn a_grid_point_has_its_stored_value(grid: Grid, point: [F64], indexes: [Int]) {
  require grid.is_point(indexes, point)
  claim grid.stores(indexes, value_at(grid, point))

  query = query_at(grid, point)
  nothing_is_folded(query, 0)
  anchors_are_kept(query, query.rank())
  prove query.indexes(query.anchors()) == indexes
  every_grid_point_is_stored(grid, indexes)
}

// Says that no axis extends the point or refuses it.
pub spec fn is_inside_or_clamped(axes: [Axis], point: [F64]) -> Bool {
  point.size == axes.size and every k in 0..axes.size {
    not axes[k].is_outside(point[k]) or axes[k].must_clamp(point[k])
  }
}

// Says that the indexes are a corner of the point's cell. On an axis where the point is at a grid
// point, or is clamped to one, only that one counts.
pub spec fn is_corner(indexes: [Int], axes: [Axis], point: [F64]) -> Bool {
  indexes.size == axes.size
    and point.size == axes.size
    and every k in 0..axes.size { is_beside(indexes[k], axes[k].points, point[k]) }
}

spec fn is_beside(i: Int, xs: [F64], x: F64) -> Bool {
  0 <= i < xs.size and (i == 0 or xs[i - 1] < x) and (i == xs.size - 1 or x < xs[i + 1])
}

// Says that a value is a number, and is neither above all the corners of its cell nor below them
// all.
pub spec fn is_within_corners(value: F64, grid: Grid, point: [F64]) -> Bool {
  (any indexes: [Int] {
    is_corner(indexes, grid.axes, point) and grid.stored(indexes) <= value
  })
    and (any indexes: [Int] {
      is_corner(indexes, grid.axes, point) and grid.stored(indexes) >= value
    })
}

pub proof fn never_overshoots(grid: Grid, point: [F64]) {
  require is_inside_or_clamped(grid.axes, point)
  claim is_within_corners(value_at(grid, point), grid, point)

  query = query_at(grid, point)
  prove is_around(query, point)
  folding_stays_within(query, point, 0, query.anchors())
}

// Only an extension can go below the floor, since no stored value is.
pub proof fn inside_is_not_floored(grid: Grid, point: [F64]) {
  require is_inside_or_clamped(grid.axes, point)
  claim value_at(grid, point) >= grid.floor

  never_overshoots(grid, point)
  prove every indexes: [Int] {
    if is_corner(indexes, grid.axes, point) { grid.stored(indexes) >= grid.floor }
  } by {
    if is_corner(indexes, grid.axes, point) { every_grid_point_is_stored(grid, indexes) }
  }
}

// Returns the value at each grid point of one axis, with the other coordinates fixed, and without
// the floor.
pub spec fn values_along(grid: Grid, along: Size, point: [F64]) -> [F64] {
  spec xs = grid.axes[along].points

  require point.size == grid.axes.size, along < point.size

  claim result.size == xs.size
  claim every i in 0..xs.size {
    identical(result[i], value_at(grid, point.with_item_at(along, xs[i])))
  }

  grid.axes[along].points.map(x => value_at(grid, point.with_item_at(along, x)))
}

// Returns what lookups give at those grid points.
pub spec fn lookups_along(grid: Grid, along: Size, point: [F64]) -> [F64] {
  spec values = values_along(grid, along, point)

  require point.size == grid.axes.size, along < point.size

  claim result.size == values.size
  claim every i in 0..values.size { identical(result[i], floored(values[i], grid)) }

  values_along(grid, along, point).map(value => floored(value, grid))
}

// Says that a query is at the point on every axis but one, and at a grid point on that one.
pub spec fn Query.is_along(self, along: Size, point: [F64]) -> Bool {
  point.size == @rank()
    and along < @rank()
    and @positions[along].fraction == 0.0
    and every k in 0..@rank() {
      k == along or identical(@positions[k], @grid.axes[k].locate(point[k]))
    }
}

// Returns what's left in one of an axis's layers, once all the other axes are folded.
pub spec fn Query.layer_value(self, along: Size, layer: Int) -> F64 {
  require along < @rank()

  @folded(0, @anchors().with_item_at(along, layer))
}

// The ends of the curve across a cell are exactly the surface's values there.
pub proof fn ends_agree_with_lookups(query: Query, along: Size, point: [F64], layer: Int) {
  require query.is_along(along, point), 0 <= layer < min(query.width(along), 2)
  claim identical(
    query.layer_value(along, layer),
    values_along(query.grid, along, point)[query.index(along, layer)],
  )

  x = query.grid.axes[along].points[query.index(along, layer)]
  there = query_at(query.grid, point.with_item_at(along, x))
  folds_agree(query, query.anchors().with_item_at(along, layer), there, there.anchors(), along, 0)
}

// Only an extension can go out of range, and then it gives NaN.
pub proof fn layers_are_in_range(query: Query, along: Size, point: [F64], layer: Int) {
  spec value = query.layer_value(along, layer)

  require query.is_along(along, point), 0 <= layer < query.width(along)

  claim is_in_range(value)
    or (value.is_nan() and any k in 0..query.rank() {
      k != along
        and query.grid.axes[k].is_outside(point[k])
        and not query.grid.axes[k].must_clamp(point[k])
    })

  folds_are_in_range(query, 0, query.anchors().with_item_at(along, layer))
}
