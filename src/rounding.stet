// Keeps rounding from hiding an inverse lookup's answers, or making them up.
//
// Between grid lines, a value is blended from several rows. Two that should be equal often round
// apart, as where rows that slope opposite ways cancel, and that mustn't be mistaken for a slope.

import ./axis { Position }
import ./grid { Grid }
import ./profile { Extent, Profile, Ties, Way }

// What a stored value adds to a margin, for its size. It covers the rounding of a decimal number to
// a double, and of the arithmetic afterward.
const unit = 4.0 * F64.epsilon()

// A grid point's size counts as at most this many cell widths, so that its rounding stays under a
// billionth of the cell. Otherwise a very narrow cell would tie values that plainly differ.
const most_widths = 1e6

// An extension magnifies rounding by its length in cells. Up to `sure_cells` of them, that's still
// less than `sure_share` of the values that it's worked out from.
const sure_cells = 1e8
const sure_share = 2e-7

// A smooth row that flattens out rounds to its end early, by up to the cube root of `unit` in
// cells. Over that distance, another row changes by less than this share of its step across the
// cell.
const flat_share = 1e-4

// A value that a lookup gives can be solved for, up to this many cell widths outside each axis.
pub const reach_cells = 1000.0

// The smallest double that has full precision. Smaller ones are rounded as coarsely as it is.
pub const least_size = 2.2250738585072014e-308

// A line through a grid, along one axis and at a position on each of the others. However large its
// margins are, no miss of more than `limit` is taken for rounding inside the axis.
pub data Line { grid: read Grid, along: Size, positions: [Position], limit: F64 }

// Returns a line's limit. A billionth of the table's largest value covers the rounding on one other
// axis's extension, as far as its reach. Two or more magnify each other's, and so need more.
pub fn limit_for(grid: Grid, along: Size, positions: [Position]) -> F64 {
  claim result == 1e-9 * max(grid.largest, least_size) or are_two_extended(positions, along)

  var cells = 1.0
  for k, position in positions {
    invariant cells == 1.0 or any i in 0..k { i != along and positions[i].fraction < 0.0 }
    invariant cells <= reach_cells or are_two_extended(positions, along)

    if k != along and position.fraction < -1.0 { cells *= min(-position.fraction, reach_cells) }
  }

  limit = 1e-9 * max(grid.largest, least_size)
  if cells <= reach_cells { limit } else { limit * (cells / reach_cells) }
}

pub spec fn are_two_extended(positions: [Position], along: Size) -> Bool {
  any j in 0..positions.size {
    any i in 0..j {
      i != along and j != along and positions[i].fraction < 0.0 and positions[j].fraction < 0.0
    }
  }
}

// Returns the knots that have the wanted value to within rounding, or none if rounding makes no
// difference to which those are.
pub fn Line.ties(self, profile: Profile, wanted: F64) -> Ties? {
  require @along < @grid.axes.size
  claim if result is some(ties) { @spans(ties.span, profile, wanted) }

  var tied: (Size, Size)? = none, are_exact = true
  for knot, value in profile.values {
    invariant if tied is some((first, last)) {
      first <= last < knot and @may_tie(profile, first, wanted) and @may_tie(profile, last, wanted)
    }

    invariant are_exact or @just_misses(profile, wanted)

    if @counts_as(profile, knot, wanted) {
      tied = (if tied is some((first, _)) { first } else { knot }, knot)
      if value != wanted { are_exact = false }
    }
  }

  if are_exact { return none }

  (first, last) = try tied
  (lowest, highest) = (profile.xs[first], profile.xs[last])
  are_several = lowest < highest
  Ties {
    span: Extent { lowest, highest: if are_several { highest } else { lowest }, are_several },
    takes_before: first > 0 and @stands_for(profile, first, first - 1, wanted),
    takes_after: last + 1 < profile.xs.size and @stands_for(profile, last, last, wanted),
  }
}

// Says that a tied knot is the answer, in place of any crossing in one of the pieces beside it.
fn Line.stands_for(self, profile: Profile, knot: Size, piece: Size, wanted: F64) -> Bool {
  profile.xs[piece] < profile.xs[piece + 1]
    and @is_tied_in(profile, piece, profile.values[knot], wanted)
    and not @turns_past(profile, knot, wanted)
}

// Says that the curve passes the wanted value on its way to a knot, and turns back there. Just
// short of a peak there are two crossings, however little the peak passes the value.
pub fn Line.turns_past(self, profile: Profile, knot: Size, wanted: F64) -> Bool {
  knot > 0
    and profile.crossing(knot - 1, wanted) is not none
    and profile.crossing(knot, wanted) is not none
    and not @counts_as(profile, knot - 1, wanted)
    and not @counts_as(profile, knot + 1, wanted)
}

// Says that each end of a span is a knot that's near the wanted value.
pub spec fn Line.spans(self, ties: Extent, profile: Profile, wanted: F64) -> Bool {
  Extent { lowest, highest, are_several } = ties
  @just_misses(profile, wanted)
    and (if are_several { lowest < highest } else { identical(lowest, highest) })
    and @is_near_at(lowest, profile, wanted)
    and @is_near_at(highest, profile, wanted)
}

pub spec fn Line.is_near_at(self, x: F64, profile: Profile, wanted: F64) -> Bool {
  any knot in 0..profile.xs.size { profile.xs[knot] == x and @may_tie(profile, knot, wanted) }
}

// Says that a blended value is near the wanted one without being equal to it.
pub spec fn Line.just_misses(self, profile: Profile, wanted: F64) -> Bool {
  any knot in 0..profile.xs.size {
    @may_tie(profile, knot, wanted)
      and profile.values[knot] != wanted
      and not @is_grid_point(profile.xs[knot])
  }
}

// Says that a knot inside the axis has the wanted value, or is blended and misses it by rounding.
pub inline fn Line.counts_as(self, profile: Profile, knot: Size, wanted: F64) -> Bool {
  @may_tie(profile, knot, wanted)
    and (profile.values[knot] == wanted
      or (not @is_grid_point(profile.xs[knot]) and @is_tied(profile, knot, wanted)))
}

// Says that a knot is inside the axis, and near enough to the wanted value to be worth a closer
// look. That also limits the margin where another axis is extended very far.
pub inline fn Line.may_tie(self, profile: Profile, knot: Size, wanted: F64) -> Bool {
  (profile.values[knot] - wanted).abs() <= @limit and @grid.axes[@along].covers(profile.xs[knot])
}

// Says whether a knot is within its own margin of the wanted value, or within that of a neighbor
// which is tied as well. The values between the two are blended from the corners of both. It's also
// tied with any value that lookups could overshoot to.
fn Line.is_tied(self, profile: Profile, knot: Size, wanted: F64) -> Bool {
  miss = (profile.values[knot] - wanted).abs()
  for other in max(knot - 1, 0)..min(knot + 2, profile.xs.size) {
    if not @may_tie(profile, other, wanted) { continue }
    if max(miss, (profile.values[other] - wanted).abs()) <= @margin_at(profile.xs[other]) {
      return true
    }
  }

  miss <= @overshoot_at(profile, knot)
}

// Returns how far lookups just below a knot may round past its value. They work from the other end
// of the cell, and so have its rounding, but no curve ever goes beyond its own control values.
fn Line.overshoot_at(self, profile: Profile, knot: Size) -> F64 {
  (along, x) = (@grid.axes[@along], profile.xs[knot].nextafter(-F64.infinity()))
  if not along.covers(x) { return 0.0 }

  // Each row then stops at its own end, so only those that slope against the rest can overshoot.
  (up, down) = @steps_across(@along, x)
  against = if @blends_last() { min(up, down) } else { 0.0 }
  by_rows = if along.is_curved() { against * (flat_share / unit) } else { against }
  min(max(by_rows, profile.bulge_before(knot)), up + down)
}

// Says that a tied knot's value is also tied by the rounding in one of the pieces beside it. An
// extension's rounding takes in its whole cell's, and a piece of no width has none of its own.
pub fn Line.is_tied_in(self, profile: Profile, piece: Size, value: F64, wanted: F64) -> Bool {
  (start, end) = (profile.xs[piece], profile.xs[piece + 1])
  if value == wanted or start == end or not (start.is_finite() and end.is_finite()) { return true }

  (value - wanted).abs() <= max(@margin_at(start), @margin_at(end))
}

// Says that a blended extension's slope is only rounding, going by its own cell's.
pub fn Line.is_level_beyond(self, profile: Profile, way: Way) -> Bool {
  (end, inner) = @end_cell(way)
  drift = profile.drift(way).abs()
  @grid.axes[@along].edge == :extend
    and drift <= @limit
    and not @is_grid_point(end)
    and drift <= @margin_at(end) + @margin_at(inner)
}

// Returns where a blended, level extension starts to have the wanted value, if it does. That's the
// axis's end if it's tied, or else the nearest that lookups within reach could round to the value.
pub fn Line.level_from(self, profile: Profile, way: Way, wanted: F64) -> F64? {
  // Within reach, a level extension's lookups stray by at most three limits for each cell width.
  miss = wanted - profile.end_value(way)
  if miss.abs() > 4.0 * reach_cells * @limit or not @is_level_beyond(profile, way) { return none }

  (end, inner) = @end_cell(way)
  is_tied = any knot in 0..profile.xs.size {
    profile.xs[knot] == end and @counts_as(profile, knot, wanted)
  }

  if is_tied { return end }

  // This is how much nearer lookups may come with each cell width. The little extra keeps the
  // rounding here from starting the stretch just past one that gives the value.
  toward = if miss > 0.0 { profile.drift(way) } else { -profile.drift(way) }
  gain = (toward + min(@scatter(end, inner), 2.0 * @limit)) * (1.0 + 1e-9)
  cells = (miss.abs() - min(@margin_at(end), @limit)) / gain
  if not (gain > 0.0 and cells <= reach_cells) { return none }

  x = end + cells * (end - inner)
  if @grid.axes[@along].covers(x) { end.nextafter(way.infinity) } else { x }
}

// Returns how far lookups may stray from an extension's traced line, for each cell width out.
fn Line.scatter(self, end: F64, inner: F64) -> F64 {
  if not @blends_last() or @has_level_rows(end) { return 0.0 }
  @values_margin(end) + @values_margin(inner)
}

// Says that a lookup follows each row along the line before it blends them, and so doesn't round as
// the traced curve does. It takes the axes from last to first.
fn Line.blends_last(self) -> Bool {
  @positions[..@along].any(position => position.fraction != 0.0)
}

// Says that each row at x is level across its cell, and that there's no smooth blend, which would
// depend on rows further off.
fn Line.has_level_rows(self, x: F64) -> Bool {
  if any k in 0..@grid.axes.size { @grid.axes[k].is_curved() and @position(k, x).fraction > 0.0 } {
    return false
  }

  (values, across) = (@grid.values[..], @stride_across(@along, x))
  @corners(x, held: @along).all(corner => values[corner.offset] == values[corner.offset + across])
}

// Returns the grid point at one end of the axis, and the one next to it.
fn Line.end_cell(self, way: Way) -> (F64, F64) {
  xs = @grid.axes[@along].points
  last = xs.size - 1
  if way == :down { (xs[0], xs[min(1, last)]) } else { (xs[last], xs[max(last - 1, 0)]) }
}

// Says that a level extension still has the wanted value at x, where a lookup gives this one. The
// stretch may miss it by a margin, and the lookup's own rounding comes on top of that.
pub fn Line.stays_level_at(self, x: F64, value: F64, wanted: F64) -> Bool {
  if value == wanted { return true }
  if @is_spoiled_at(x, value, wanted) { return false }

  along = @grid.axes[@along]
  inner = along.points[along.locate(x).far]
  (value - wanted).abs() <= 2.0 * max(@margin_at(x), @margin_at(inner))
}

// Says that a lookup's value at x is blended from several rows, and is the wanted one but for that.
// A lookup that gives the floor, or is on a level piece, may be nowhere near a crossing.
pub fn Line.ties_at(self, profile: Profile, x: F64, value: F64, wanted: F64) -> Bool {
  miss = (value - wanted).abs()
  miss <= @limit
    and not @grid.is_floor(value)
    and not @is_grid_point(@grid.axes[@along].points[0])
    and miss <= @margin_at(x)
    and not @is_level_at(profile, x)
}

// Says that x is on a piece inside the axis whose slope is only rounding.
fn Line.is_level_at(self, profile: Profile, x: F64) -> Bool {
  along = @grid.axes[@along]
  if not along.points[0] <= x < along.points[along.points.size - 1] { return false }

  next = profile.xs.count(knot_x => knot_x <= x)
  (profile.values[next] - profile.values[next - 1]).abs()
    <= @margin_at(profile.xs[next - 1]) + @margin_at(profile.xs[next])
}

// Says that a lookup at x was refused, or is so far out that rounding has taken it off the wanted
// value, if it ever had that.
pub fn Line.is_spoiled_at(self, x: F64, value: F64, wanted: F64) -> Bool {
  value.is_nan() or ((value - wanted).abs() > sure_share * wanted.abs() and @is_lost_at(x, wanted))
}

// Says that x is so far out on the extension of a blended cell that rounding hides whether it has
// the wanted value.
pub fn Line.is_lost_at(self, x: F64, wanted: F64) -> Bool {
  along = @grid.axes[@along]
  Position { anchor, fraction, .. } = along.locate(x)
  fraction < -sure_cells
    and not @is_grid_point(along.points[anchor])
    and @margin_at(x) > sure_share * wanted.abs()
}

// Says that the value at x is a stored one, which hasn't been rounded.
pub fn Line.is_grid_point(self, x: F64) -> Bool {
  every k in 0..@grid.axes.size { @position(k, x).fraction == 0.0 }
}

// Returns how far rounding may move the value at x. Another axis's coordinate is rounded too, as
// are the grid points around it, and that moves the line a little way across its cell.
fn Line.margin_at(self, x: F64) -> F64 {
  var margin = @values_margin(x)
  for k, each_axis in @grid.axes {
    Position { anchor, far, fraction } = @positions[k]
    if k == @along or fraction == 0.0 { continue }

    width = (each_axis.points[far] - each_axis.points[anchor]).abs()
    from = min(each_axis.points[anchor].abs() / width, most_widths)
    to = min(each_axis.points[far].abs() / width, most_widths)
    widths = min((1.0 - fraction) * from + fraction.abs() * to, F64.max_value())
    (up, down) = @steps_across(k, x)
    margin += widths * (up + down)
  }

  margin
}

// Returns the part of the margin at x that goes by the size of the stored values.
fn Line.values_margin(self, x: F64) -> F64 {
  var margin = 0.0
  for Corner { offset, weight } in @corners(x) {
    margin += weight.abs() * max(@grid.values[offset].abs(), least_size)
  }

  margin
}

// Returns how much the corners at x go up across their cell on axis k, and how much they go down,
// weighted as in a margin.
fn Line.steps_across(self, k: Size, x: F64) -> (F64, F64) {
  across = @stride_across(k, x)
  var up = 0.0, down = 0.0
  for Corner { offset, weight } in @corners(x, held: k) {
    step = weight * (@grid.values[offset + across] - @grid.values[offset])
    if step > 0.0 { up += step } else { down -= step }
  }

  (up, down)
}

// Returns how far it is in the grid's values from axis k's anchor to its far point.
fn Line.stride_across(self, k: Size, x: F64) -> Int {
  Position { anchor, far, .. } = @position(k, x)
  var stride = far - anchor
  for each_axis in @grid.axes[..k] { stride *= each_axis.points.size }
  stride
}

// A corner's place in the grid's values, and how much of it goes into a margin. An extension gives
// its far corners negative weights.
data Corner { offset: Int, weight: F64 }

// Returns the corners that the value at x is blended from. An axis that's held stays at its anchor.
fn Line.corners(self, x: F64, held: Size? = none) -> List<Corner> {
  var corners: List<Corner> = [Corner { offset: 0, weight: unit }], stride = 1
  for k, each_axis in @grid.axes {
    Position { anchor, far, fraction } = @position(k, x)

    // The anchor's value is added in whole, and an extension magnifies it.
    (at_anchor, at_far) = if held == k { (1.0, 0.0) } else { (1.0 - min(fraction, 0.0), fraction) }
    for i in 0..corners.size {
      Corner { offset, weight } = corners[i]
      corners[i] = Corner { offset: offset + anchor * stride, weight: weight * at_anchor }
      if at_far != 0.0 {
        corners.push(Corner { offset: offset + far * stride, weight: weight * at_far })
      }
    }

    stride *= each_axis.points.size
  }

  corners
}

fn Line.position(self, k: Size, x: F64) -> Position {
  if k == @along { @grid.axes[k].locate(x) } else { @positions[k] }
}
