// Looks up one point at a time in a grid.

import ./axis { Axis, Position }
import ./cell { Cell }
import ./flags { Flags }
import ./grid { Grid }
import ./surface { query_at, value_at }

// The result for one query point. The value is NaN just when the flags have `refused`.
pub data Reading { value: F64, flags: Flags }

// Scratch space, which is made once for a batch.
pub type Reader { positions: List<Position>, cell: Cell }

pub fn Reader.new(grid: Grid) -> Reader {
  start = Position { anchor: 0, far: 0, fraction: 0.0 }
  Reader { positions: List.filled(grid.axes.size, start), cell: Cell.new(grid) }
}

// `slopes` has room for one slope for each axis, or is empty if they aren't wanted.
pub fn Reader.read(edit self, grid: Grid, point: [F64], edit slopes: [F64]) -> Reading {
  require point.size == grid.axes.size
  claim is_flagged_rightly(result, grid.axes, point)
  claim is_on_surface(result, grid, point)
  claim keeps_to_floor(result, grid, point)
  claim is_exact_on_grid(result, grid, point)
  claim is_answered_within_corners(result, grid, point)

  proof if surface.is_inside_or_clamped(grid.axes, point) {
    surface.never_overshoots(grid, point)
    surface.inside_is_not_floored(grid, point)
  }

  prove every indexes: [Int] {
    if grid.is_point(indexes, point) { grid.stores(indexes, value_at(grid, point)) }
  } by {
    if grid.is_point(indexes, point) {
      surface.a_grid_point_has_its_stored_value(grid, point, indexes)
    }
  }

  raised = edge_flags(grid.axes, point)
  if flags.has(raised, flags.refused) { return refuse(raised, edit slopes) }

  for k, along in grid.axes {
    invariant every j in 0..k { identical(@positions[j], grid.axes[j].locate(point[j])) }

    @positions[k] = along.locate(point[k])
  }

  @cell.gather(grid, @positions)
  prove identical(@positions, query_at(grid, point).positions)
  query: ProofOnly<surface.Query> = proof_only(query_at(grid, point))
  value = if slopes.is_empty() {
    @cell.value(query)
  } else {
    @cell.value_and_slopes(edit slopes, query)
  }

  if value.is_nan() { return refuse(raised, edit slopes) }  // It was extended out of range.
  if value < grid.floor {
    slopes.fill(0.0)
    return Reading { value: grid.floor, flags: raised | flags.floored }
  }

  Reading { value, flags: raised }
}

// Says that a reading is flagged as its axes' policies demand.
pub spec fn is_flagged_rightly(reading: Reading, axes: [Axis], point: [F64]) -> Bool {
  point.size == axes.size
    and flags.has(reading.flags, flags.clamped)
      == (any k in 0..axes.size { axes[k].must_clamp(point[k]) })
    and flags.has(reading.flags, flags.extended)
      == (any k in 0..axes.size { axes[k].must_extend(point[k]) })
    and flags.has(reading.flags, flags.refused) == reading.value.is_nan()
    and (reading.flags & ~flags.floored) <= flags.clamped | flags.extended | flags.refused
    and (every k in 0..axes.size {
      if axes[k].must_refuse(point[k]) { reading.value.is_nan() }
    })
    and (every k in 0..axes.size {
      if axes[k].is_outside(point[k]) { reading.flags != 0 }
    })
}

// Says that unless an axis refuses the point, the reading is the surface's value there, or the
// floor if that's higher.
pub spec fn is_on_surface(reading: Reading, grid: Grid, point: [F64]) -> Bool {
  if point.size != grid.axes.size { return false }
  if any k in 0..point.size { grid.axes[k].must_refuse(point[k]) } { return true }

  value = surface.lookup_at(grid, point)
  if value.is_nan() { reading.value.is_nan() } else { identical(reading.value, value) }
}

// Says that a reading is never below the floor, and is floored just when it's a number that isn't
// the one it would be with no floor.
pub spec fn keeps_to_floor(reading: Reading, grid: Grid, point: [F64]) -> Bool {
  point.size == grid.axes.size
    and not reading.value < grid.floor
    and flags.has(reading.flags, flags.floored)
      == (not reading.value.is_nan() and not identical(reading.value, value_at(grid, point)))
}

// Says that if the point is a grid point, the reading is the stored value, with no flags.
pub spec fn is_exact_on_grid(reading: Reading, grid: Grid, point: [F64]) -> Bool {
  every indexes: [Int] {
    if grid.is_point(indexes, point) { grid.stores(indexes, reading.value) and reading.flags == 0 }
  }
}

// Says that a point which is inside the table or clamped to it is never refused, and gets a value
// within its cell's corners. One that's inside has no flags.
pub spec fn is_answered_within_corners(reading: Reading, grid: Grid, point: [F64]) -> Bool {
  if not surface.is_inside_or_clamped(grid.axes, point) { return true }

  is_inside = every k in 0..point.size { not grid.axes[k].is_outside(point[k]) }
  reading.flags == (if is_inside { 0 } else { flags.clamped })
    and surface.is_within_corners(reading.value, grid, point)
}

fn edge_flags(axes: [Axis], point: [F64]) -> Flags {
  require point.size == axes.size
  claim flags.has(result, flags.clamped) == any k in 0..axes.size { axes[k].must_clamp(point[k]) }
  claim flags.has(result, flags.extended) == any k in 0..axes.size { axes[k].must_extend(point[k]) }
  claim flags.has(result, flags.refused) == any k in 0..axes.size { axes[k].must_refuse(point[k]) }
  claim (result == 0) == every k in 0..axes.size { not axes[k].is_outside(point[k]) }
  claim result <= flags.clamped | flags.extended | flags.refused

  var raised: Flags = 0
  for at, along in axes {
    invariant flags.has(raised, flags.clamped) == any k in 0..at { axes[k].must_clamp(point[k]) }
    invariant flags.has(raised, flags.extended) == any k in 0..at { axes[k].must_extend(point[k]) }
    invariant flags.has(raised, flags.refused) == any k in 0..at { axes[k].must_refuse(point[k]) }

    raised |= along.flags_at(point[at])
  }

  raised
}

fn refuse(raised: Flags, edit slopes: [F64]) -> Reading {
  slopes.fill(F64.nan())
  Reading { value: F64.nan(), flags: raised | flags.refused }
}
