// Looks up one point at a time in a grid.

import ./axis { Position }
import ./cell { Cell }
import ./flags { Flags }
import ./grid { Grid }

// The result for one query point. The value is NaN just when the flags have `refused`.
pub data Reading { value: F64, flags: Flags }

// Scratch space, which is made once for a batch.
pub type Reader { positions: List<Position>, cell: Cell }

pub fn Reader.new(grid: Grid) -> Reader {
  start = Position { anchor: 0, far: 0, fraction: 0.0 }
  Reader { positions: List.filled(grid.axes.size, start), cell: Cell.new(grid) }
}

// `slopes` has room for one slope for each axis, or is empty if they aren't wanted.
pub fn Reader.read(edit self, grid: Grid, point: [F64], edit slopes: [F64]) -> Reading {
  var raised: Flags = 0
  for k, each_axis in grid.axes { raised |= each_axis.flags_at(point[k]) }
  if flags.has(raised, flags.refused) { return refuse(raised, edit slopes) }

  for k, each_axis in grid.axes { @positions[k] = each_axis.locate(point[k]) }
  @cell.gather(grid, @positions)
  value = if slopes.is_empty() { @cell.value() } else { @cell.value_and_slopes(edit slopes) }
  if value.is_nan() { return refuse(raised, edit slopes) }  // It was extended out of range.

  Reading { value, flags: raised }
}

fn refuse(raised: Flags, edit slopes: [F64]) -> Reading {
  slopes.fill(F64.nan())
  Reading { value: F64.nan(), flags: raised | flags.refused }
}
