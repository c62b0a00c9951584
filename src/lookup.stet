// Looks up one point at a time in a grid.

import ./axis { Axis, Position }
import ./cell { Cell }
import ./flags { Flags }
import ./grid { Grid }

// The result for one query point. The value is NaN just when the flags have `refused`.
pub data Reading { value: F64, flags: Flags }

// Scratch space, which is made once for a batch.
pub type Reader { positions: List<Position>, cell: Cell }

pub fn Reader.new(grid: Grid) -> Reader {
  start = Position { anchor: 0, far: 0, fraction: 0.0 }
  Reader { positions: List.filled(grid.axes.size, start), cell: Cell.new(grid) }
}

// `slopes` has room for one slope for each axis, or is empty if they aren't wanted.
pub fn Reader.read(edit self, grid: Grid, point: [F64], edit slopes: [F64]) -> Reading {
  require point.size == grid.axes.size
  claim is_flagged_rightly(result, grid.axes, point)
  claim is_exact_on_grid(result, grid, point)

  raised = edge_flags(grid.axes, point)
  if flags.has(raised, flags.refused) { return refuse(raised, edit slopes) }

  for k, along in grid.axes {
    invariant every j in 0..k { is_anchored(@positions[j], grid.axes[j], point[j]) }
    invariant every j in 0..k { grid.axes[j].has(@positions[j]) }

    @positions[k] = along.locate(point[k])
  }

  @cell.gather(grid, @positions)
  prove every indexes: [Int] {
    if grid.is_point(indexes, point) {
      cell.are_anchors(indexes, @positions) and @cell.is_at_anchor() and raised == 0
    }
  }

  value = if slopes.is_empty() { @cell.value() } else { @cell.value_and_slopes(edit slopes) }
  if value.is_nan() { return refuse(raised, edit slopes) }  // It was extended out of range.

  Reading { value, flags: raised }
}

// Says that a reading is flagged as its axes' policies demand.
pub spec fn is_flagged_rightly(reading: Reading, axes: [Axis], point: [F64]) -> Bool {
  point.size == axes.size
    and flags.has(reading.flags, flags.clamped)
      == (any k in 0..axes.size { axes[k].must_clamp(point[k]) })
    and flags.has(reading.flags, flags.extended)
      == (any k in 0..axes.size { axes[k].must_extend(point[k]) })
    and flags.has(reading.flags, flags.refused) == reading.value.is_nan()
    and (every k in 0..axes.size {
      if axes[k].must_refuse(point[k]) { reading.value.is_nan() }
    })
    and (every k in 0..axes.size {
      if axes[k].is_outside(point[k]) { reading.flags != 0 }
    })
}

// Says that if the point is a grid point, the reading is the stored value, with no flags.
pub spec fn is_exact_on_grid(reading: Reading, grid: Grid, point: [F64]) -> Bool {
  every indexes: [Int] {
    if grid.is_point(indexes, point) { grid.stores(indexes, reading.value) and reading.flags == 0 }
  }
}

spec fn is_anchored(position: Position, along: Axis, x: F64) -> Bool {
  every i, point in along.points {
    if point == x { position.anchor == i and position.fraction == 0.0 }
  }
}

fn edge_flags(axes: [Axis], point: [F64]) -> Flags {
  require point.size == axes.size
  claim flags.has(result, flags.clamped) == any k in 0..axes.size { axes[k].must_clamp(point[k]) }
  claim flags.has(result, flags.extended) == any k in 0..axes.size { axes[k].must_extend(point[k]) }
  claim flags.has(result, flags.refused) == any k in 0..axes.size { axes[k].must_refuse(point[k]) }
  claim (result == 0) == every k in 0..axes.size { not axes[k].is_outside(point[k]) }

  var raised: Flags = 0
  for at, along in axes {
    invariant flags.has(raised, flags.clamped) == any k in 0..at { axes[k].must_clamp(point[k]) }
    invariant flags.has(raised, flags.extended) == any k in 0..at { axes[k].must_extend(point[k]) }
    invariant flags.has(raised, flags.refused) == any k in 0..at { axes[k].must_refuse(point[k]) }

    raised |= along.flags_at(point[at])
  }

  raised
}

fn refuse(raised: Flags, edit slopes: [F64]) -> Reading {
  slopes.fill(F64.nan())
  Reading { value: F64.nan(), flags: raised | flags.refused }
}
