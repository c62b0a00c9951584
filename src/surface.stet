// A table's value at any point, as a formula for claims to use. It's never built.
//
// It takes the same steps as cell.stet, with the same rounding, but names each value by its layer
// on every axis, and so has no offsets or scratch space. Rules about a value are proved of this
// formula.

import ./axis { Axis, Position }
import ./curve { Cubic, Weights }
import ./grid { Grid }

// A position on each axis of a grid.
pub spec data Query { grid: Grid, positions: List<Position> }
  where positions.size == grid.axes.size
    and every k in 0..positions.size { grid.axes[k].has(positions[k]) }

pub spec fn Query.rank(self) -> Int { @positions.size }

// Returns how many layers axis k has.
pub spec fn Query.width(self, k: Int) -> Int {
  require 0 <= k < @rank()

  Position { anchor, far, fraction } = @positions[k]
  if far == anchor { 1 } else if @grid.axes[k].is_curved() and fraction >= 0.0 { 4 } else { 2 }
}

pub spec fn Query.has(self, layers: [Int]) -> Bool {
  layers.size == @rank() and every k in 0..@rank() { 0 <= layers[k] < @width(k) }
}

// Returns the grid point that one of an axis's layers is gathered from.
pub spec fn Query.index(self, k: Int, layer: Int) -> Int {
  require 0 <= k < @rank()

  Position { anchor, far, .. } = @positions[k]
  outer = if layer == 2 { 2 * anchor - far } else { 2 * far - anchor }
  is_outer = layer >= 2 and 0 <= outer < @grid.axes[k].points.size
  if layer == 1 { far } else if is_outer { outer } else { anchor }
}

pub spec fn Query.indexes(self, layers: [Int]) -> [Int] {
  require layers.size == @rank()
  claim result.size == @rank() and every k in 0..@rank() { result[k] == @index(k, layers[k]) }

  range_list(0, @rank()).map(k => @index(k, layers[k]))
}

// Returns the value at these layers, once the first `done` axes have their control values.
pub spec fn Query.control(self, done: Int, layers: [Int]) -> F64 {
  require layers.size == @rank(), done <= @rank()
  decreases done

  if done <= 0 { return @grid.stored(@indexes(layers)) }

  k = done - 1
  here = @control(k, layers)
  if layers[k] < 2 { return here }

  Position { anchor, far, .. } = @positions[k]
  start = @control(k, layers.with_item_at(k, 0))
  end = @control(k, layers.with_item_at(k, 1))
  if layers[k] == 2 {
    control_beside(here, start, end, weights_of(@grid.axes[k], anchor, far))
  } else {
    control_beside(here, end, start, weights_of(@grid.axes[k], far, anchor))
  }
}

pub spec fn control_beside(outer: F64, start: F64, end: F64, weights: Weights?) -> F64 {
  some(both) = weights else return curve.end_control(start, end)
  curve.control(outer, start, end, both)
}

pub spec fn weights_of(along: Axis, point: Int, across: Int) -> Weights? {
  (xs, outer) = (along.points, 2 * point - across)
  if not (0 <= outer < xs.size and 0 <= point < xs.size and 0 <= across < xs.size) { return none }

  Weights.new((xs[across] - xs[point]).abs(), (xs[outer] - xs[point]).abs())
}
