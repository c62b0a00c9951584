// Judges the extensions of the axis that's solved along, where rounding grows with each cell width.

import ./axis { Position }
import ./margins { Line, reach_cells }
import ./profile { Profile, Way }
import ./ties

// An extension magnifies rounding by its length in cells. Up to `sure_cells` of them, that's still
// less than `sure_share` of the values that it's worked out from.
const sure_cells = 1e8
const sure_share = 2e-7

// A scatter comes from the margins at a cell's two ends, and each counts for at most one limit.
const most_scatter_limits = 2.0

// With each cell width, a level extension's lookups can stray by its drift, which is at most one
// limit, and by its scatter. One more limit leaves room for the margin at the axis's end.
const most_stray_limits = 1.0 + most_scatter_limits + 1.0

// Says that a blended extension's slope is only rounding, going by its own cell's.
pub fn is_level(line: Line, profile: Profile, way: Way) -> Bool {
  (end, inner) = end_cell(line, way)
  drift = profile.drift(way).abs()
  line.own_axis().edge == :extend
    and drift <= line.limit
    and not line.is_grid_point(end)
    and drift <= line.margin_at(end) + line.margin_at(inner)
}

// Returns where a blended, level extension starts to have the wanted value, if it does. That's the
// axis's end if it's tied, or else the nearest that lookups within reach could round to the value.
pub fn level_from(line: Line, profile: Profile, way: Way, wanted: F64) -> F64? {
  // This first test only saves working out margins for a value that's plainly out of reach.
  miss = wanted - profile.end_value(way)
  if miss.abs() > most_stray_limits * reach_cells * line.limit { return none }
  if not is_level(line, profile, way) { return none }

  (end, inner) = end_cell(line, way)
  is_tied = any knot in 0..profile.xs.size {
    profile.xs[knot] == end and ties.is_tied(line, profile, knot, wanted)
  }

  if is_tied { return end }

  // This is how much nearer lookups may come with each cell width. The little extra keeps the
  // rounding here from starting the stretch just past one that gives the value.
  toward = if miss > 0.0 { profile.drift(way) } else { -profile.drift(way) }
  gain = (toward + min(line.scatter(end, inner), most_scatter_limits * line.limit)) * (1.0 + 1e-9)
  cells = (miss.abs() - min(line.margin_at(end), line.limit)) / gain
  if not (gain > 0.0 and cells <= reach_cells) { return none }

  x = end + cells * (end - inner)
  if line.own_axis().covers(x) { end.nextafter(way.infinity) } else { x }
}

// Returns the grid point at one end of the axis, and the one next to it.
fn end_cell(line: Line, way: Way) -> (F64, F64) {
  xs = line.own_axis().points
  last = xs.size - 1
  if way == :down { (xs[0], xs[min(1, last)]) } else { (xs[last], xs[max(last - 1, 0)]) }
}

// Says that a level extension still has the wanted value at x, where a lookup gives this one. The
// stretch may miss it by a margin, and the lookup's own rounding comes on top of that.
pub fn stays_level_at(line: Line, x: F64, value: F64, wanted: F64) -> Bool {
  if value == wanted { return true }
  if lookup_is_useless(line, x, value, wanted) { return false }

  along = line.own_axis()
  inner = along.points[along.locate(x).far]
  (value - wanted).abs() <= 2.0 * max(line.margin_at(x), line.margin_at(inner))
}

// Says that a lookup at x was refused, or is so far out that its miss may be nothing but rounding.
pub fn lookup_is_useless(line: Line, x: F64, value: F64, wanted: F64) -> Bool {
  value.is_nan()
    or ((value - wanted).abs() > sure_share * wanted.abs() and is_too_far_to_tell(line, x, wanted))
}

// Says that x is so far out on the extension of a blended cell that rounding hides whether it has
// the wanted value.
pub fn is_too_far_to_tell(line: Line, x: F64, wanted: F64) -> Bool {
  along = line.own_axis()
  Position { anchor, fraction, .. } = along.locate(x)
  fraction < -sure_cells
    and not line.is_grid_point(along.points[anchor])
    and line.margin_at(x) > sure_share * wanted.abs()
}
