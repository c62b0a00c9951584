// Measures how far rounding may move the values on a line through a grid.
//
// Between grid lines, a value is blended from several rows. Two that should be equal often round
// apart, as where rows that slope opposite ways cancel, and that mustn't be mistaken for a slope.
// ties.stet and extensions.stet judge such values by four measures:
//
// - A margin is how far rounding may move the value at one coordinate. It goes by the corners that
//   the value is blended from, and the order of cell.stet's arithmetic.
// - An overshoot is how far lookups just below a knot may round past the knot's value. It can be
//   more than the knot's margin, since they work from the other end of the cell.
// - A scatter is how far lookups may stray from an extension's traced line, for each cell width
//   out. It's part of the margins at the two ends of the extended cell.
// - The limit caps the other three, and is one number for the whole line. It's cheap to test, so a
//   miss that's over it needs nothing else worked out.

import ./axis { Axis, Position }
import ./grid { Grid }
import ./profile { Profile }

// What a stored value adds to a margin, for its size. It covers the rounding of a decimal number to
// a double, and of the arithmetic afterward.
const unit = 4.0 * F64.epsilon()

// A grid point's size counts as at most this many cell widths, so that its rounding stays under a
// billionth of the cell. Otherwise a very narrow cell would tie values that plainly differ.
const most_widths = 1e6

// A smooth row that flattens out rounds to its end early, by up to the cube root of `unit` in
// cells. Over that distance, another row changes by less than this share of its step across the
// cell.
const flat_share = 1e-4

// A value that a lookup gives can be solved for, up to this many cell widths outside each axis.
pub const reach_cells = 1000.0

// The smallest double that has full precision. Smaller ones are rounded as coarsely as it is.
pub const least_size = 2.2250738585072014e-308

// A line through a grid, along one axis and at a position on each of the others.
pub data Line { grid: read Grid, along: Size, positions: [Position], limit: F64 }

pub inline fn Line.own_axis(self) -> read Axis { @grid.axes[@along] }

// Returns a line's limit. A billionth of the table's largest value covers the rounding on one other
// axis's extension, as far as its reach. Two or more magnify each other's, and so need more.
pub fn limit_for(grid: Grid, along: Size, positions: [Position]) -> F64 {
  claim if magnification(positions, along, positions.size) <= reach_cells {
    result == 1e-9 * max(grid.largest, least_size)
  }

  var cells = 1.0
  for k, position in positions {
    invariant identical(cells, magnification(positions, along, k))

    if k != along and position.fraction < -1.0 { cells *= min(-position.fraction, reach_cells) }
  }

  limit = 1e-9 * max(grid.largest, least_size)
  if cells <= reach_cells { limit } else { limit * (cells / reach_cells) }
}

// Returns how many times the other axes among the first k magnify rounding, within their reach.
pub spec fn magnification(positions: [Position], along: Size, k: Int) -> F64 {
  if not 0 < k <= positions.size { return 1.0 }

  (earlier, fraction) = (magnification(positions, along, k - 1), positions[k - 1].fraction)
  if k - 1 != along and fraction < -1.0 { earlier * min(-fraction, reach_cells) } else { earlier }
}

// Says that the value at x is a stored one, which hasn't been rounded.
pub fn Line.is_grid_point(self, x: F64) -> Bool {
  every k in 0..@grid.axes.size { @position(k, x).fraction == 0.0 }
}

// Returns how far rounding may move the value at x. Another axis's coordinate is rounded too, as
// are the grid points around it, and that moves the line a little way across its cell.
pub fn Line.margin_at(self, x: F64) -> F64 {
  var margin = @values_margin(x)
  for k, each_axis in @grid.axes {
    Position { anchor, far, fraction } = @positions[k]
    if k == @along or fraction == 0.0 { continue }

    width = (each_axis.points[far] - each_axis.points[anchor]).abs()
    from = min(each_axis.points[anchor].abs() / width, most_widths)
    to = min(each_axis.points[far].abs() / width, most_widths)
    widths = min((1.0 - fraction) * from + fraction.abs() * to, F64.max_value())
    (up, down) = @steps_across(k, x)
    margin += widths * (up + down)
  }

  margin
}

// Returns how far lookups just below a knot may round past its value. They work from the other end
// of the cell, and so have its rounding, but no curve ever goes beyond its own control values.
pub fn Line.overshoot_at(self, profile: Profile, knot: Size) -> F64 {
  (along, x) = (@own_axis(), profile.xs[knot].nextafter(-F64.infinity()))
  if not along.covers(x) { return 0.0 }

  // Each row then stops at its own end, so only those that slope against the rest can overshoot.
  (up, down) = @steps_across(@along, x)
  against = if @blends_last() { min(up, down) } else { 0.0 }
  by_rows = if along.is_curved() { against * (flat_share / unit) } else { against }
  min(max(by_rows, profile.bulge_before(knot)), up + down)
}

// Returns how far lookups may stray from an extension's traced line, for each cell width out.
pub fn Line.scatter(self, end: F64, inner: F64) -> F64 {
  if not @blends_last() or @has_level_rows(end) { return 0.0 }
  @values_margin(end) + @values_margin(inner)
}

// Says that a lookup follows each row along the line before it blends them, and so doesn't round as
// the traced curve does. It takes the axes from last to first.
fn Line.blends_last(self) -> Bool {
  @positions[..@along].any(position => position.fraction != 0.0)
}

// Says that each row at x is level across its cell, and that there's no smooth blend, which would
// depend on rows further off.
fn Line.has_level_rows(self, x: F64) -> Bool {
  if any k in 0..@grid.axes.size { @grid.axes[k].is_curved() and @position(k, x).fraction > 0.0 } {
    return false
  }

  (values, across) = (@grid.values[..], @stride_across(@along, x))
  @corners(x, held: @along).all(corner => values[corner.offset] == values[corner.offset + across])
}

// Returns the part of the margin at x that goes by the size of the stored values.
fn Line.values_margin(self, x: F64) -> F64 {
  var margin = 0.0
  for Corner { offset, weight } in @corners(x) {
    margin += weight.abs() * max(@grid.values[offset].abs(), least_size)
  }

  margin
}

// Returns how much the corners at x go up across their cell on axis k, and how much they go down,
// weighted as in a margin.
fn Line.steps_across(self, k: Size, x: F64) -> (F64, F64) {
  across = @stride_across(k, x)
  var up = 0.0, down = 0.0
  for Corner { offset, weight } in @corners(x, held: k) {
    step = weight * (@grid.values[offset + across] - @grid.values[offset])
    if step > 0.0 { up += step } else { down -= step }
  }

  (up, down)
}

// Returns how far it is in the grid's values from axis k's anchor to its far point.
fn Line.stride_across(self, k: Size, x: F64) -> Int {
  Position { anchor, far, .. } = @position(k, x)
  var stride = far - anchor
  for each_axis in @grid.axes[..k] { stride *= each_axis.points.size }
  stride
}

// A corner's place in the grid's values, and how much of it goes into a margin. An extension gives
// its far corners negative weights.
data Corner { offset: Int, weight: F64 }

// Returns the corners that the value at x is blended from. An axis that's held stays at its anchor.
fn Line.corners(self, x: F64, held: Size? = none) -> List<Corner> {
  var corners: List<Corner> = [Corner { offset: 0, weight: unit }], stride = 1
  for k, each_axis in @grid.axes {
    Position { anchor, far, fraction } = @position(k, x)

    // The anchor's value is added in whole, and an extension magnifies it.
    (at_anchor, at_far) = if held == k { (1.0, 0.0) } else { (1.0 - min(fraction, 0.0), fraction) }
    for i in 0..corners.size {
      Corner { offset, weight } = corners[i]
      corners[i] = Corner { offset: offset + anchor * stride, weight: weight * at_anchor }
      if at_far != 0.0 {
        corners.push(Corner { offset: offset + far * stride, weight: weight * at_far })
      }
    }

    stride *= each_axis.points.size
  }

  corners
}

fn Line.position(self, k: Size, x: F64) -> Position {
  if k == @along { @grid.axes[k].locate(x) } else { @positions[k] }
}
