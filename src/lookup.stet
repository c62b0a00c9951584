// Looks up one point at a time in a grid.

import ./axis { Position }
import ./cell { Cell }
import ./flags { Flags }
import ./grid { Grid }

// The result for one query point. The value is NaN just when the flags have `refused`.
pub data Reading { value: F64, flags: Flags }

// Scratch space, which is made once for a batch.
pub type Reader { positions: List<Position>, cell: Cell }

pub fn Reader.new(grid: Grid) -> Reader {
  start = Position { anchor: 0, far: 0, fraction: 0.0 }
  Reader { positions: List.filled(grid.axes.size, start), cell: Cell.new(grid) }
}

pub fn Reader.read(edit self, grid: Grid, point: [F64]) -> Reading {
  var raised: Flags = 0
  for k, each_axis in grid.axes { raised |= each_axis.flags_at(point[k]) }
  if flags.has(raised, flags.refused) { return refusal(raised) }

  for k, each_axis in grid.axes { @positions[k] = each_axis.locate(point[k]) }
  @cell.gather(grid, @positions)
  value = @cell.value()
  if value.is_nan() { return refusal(raised) }  // It was extended out of range.

  Reading { value, flags: raised }
}

fn refusal(raised: Flags) -> Reading { Reading { value: F64.nan(), flags: raised | flags.refused } }
