// Decides which of a profile's knots are tied with a wanted value, and so count as having it.
//
// A tied knot usually misses the value a little, so the curve also crosses the value just beside
// it. `sides_of_tie` says when those are one answer, for inverses and lists alike.

import ./margins { Line }
import ./profile { Extent, Profile, Way }

// Where the curve is, compared with the wanted value. Past its ends, it's on neither side.
pub type Side = below | neither | above

pub fn side_of(value: F64, wanted: F64) -> Side {
  if value < wanted { :below } else if value > wanted { :above } else { :neither }
}

// The side that a knot counts as being on: in itself, in the piece before it, and in the piece
// after it. A knot that's on neither is an answer, and stands for any crossing in such a piece.
pub data Sides { own: Side, before: Side, after: Side }

// Returns a knot's sides. `is_level` says that it's on a level extension that has the wanted value.
pub inline fn sides_at(
  line: Line,
  profile: Profile,
  knot: Size,
  wanted: F64,
  is_level: Bool,
) -> Sides {
  side = side_of(profile.values[knot], wanted)
  if side == :neither or not (is_level or is_tied(line, profile, knot, wanted)) {
    return Sides { own: side, before: side, after: side }
  }

  sides_of_tie(line, profile, knot, wanted, [:down, :up], is_level)
}

// This is the rule for whether a tied knot is an answer, and for which crossings it stands for.
// Margins are slow to work out, so it only looks at the pieces in `ways`, and the other piece keeps
// the side of the knot's own value.
inline fn sides_of_tie(
  line: Line,
  profile: Profile,
  knot: Size,
  wanted: F64,
  ways: [Way],
  is_level: Bool = false,
) -> Sides {
  side = side_of(profile.values[knot], wanted)
  var sides = Sides { own: side, before: side, after: side }
  if side == :neither or (not is_level and turns_past(line, profile, knot, wanted)) { return sides }

  sides.own = :neither
  if ways.has(:down) and piece_hides_miss(line, profile, knot, knot - 1, wanted) {
    sides.before = :neither
  }

  if ways.has(:up) and piece_hides_miss(line, profile, knot, knot + 1, wanted) {
    sides.after = :neither
  }

  sides
}

// Says that the curve passes the wanted value on its way to a knot, and turns back there. Just
// short of a peak there are two crossings, however little the peak passes the value. But rounding
// alone doesn't split a floored stretch in two.
fn turns_past(line: Line, profile: Profile, knot: Size, wanted: F64) -> Bool {
  if line.grid.is_floor(wanted) and profile.values[knot] > wanted { return false }

  knot > 0
    and profile.crossing(knot - 1, wanted) is not none
    and profile.crossing(knot, wanted) is not none
    and not is_tied(line, profile, knot - 1, wanted)
    and not is_tied(line, profile, knot + 1, wanted)
}

// Says that a knot's miss is within the rounding of the piece between it and a neighbor. It may be
// tied by just one of its pieces, if the other has much smaller values.
fn piece_hides_miss(line: Line, profile: Profile, knot: Size, neighbor: Int, wanted: F64) -> Bool {
  (start, end) = (profile.xs[knot], profile.xs.get(neighbor) else return false)

  // An extension's rounding takes in its whole cell's, and a piece of no width has none of its own.
  if start == end or not (start.is_finite() and end.is_finite()) { return true }

  (profile.values[knot] - wanted).abs() <= max(line.margin_at(start), line.margin_at(end))
}

// Returns a profile's exact answers together with its tied knots.
pub fn with_tied_knots(line: Line, profile: Profile, wanted: F64, exact: Extent?) -> Extent? {
  require line.along < line.grid.axes.size
  proved require if exact is some(found) { found.lowest <= found.highest }
  claim identical(result, exact)
    or (result is some(all) and adds_near_knots(line, profile, wanted, exact, all))

  (first, last) = outermost_ties(line, profile, wanted) else return exact
  knots = Extent.between(profile.xs[first], profile.xs[last])
  some(found) = exact else return knots

  var lowest = min(found.lowest, knots.lowest), highest = max(found.highest, knots.highest)
  is_just_before = first > 0 and profile.xs[first - 1] < found.lowest <= knots.lowest
  if is_just_before and sides_of_tie(line, profile, first, wanted, [:down]).before == :neither {
    lowest = knots.lowest
  }

  is_just_after =
    last + 1 < profile.xs.size and knots.highest <= found.highest < profile.xs[last + 1]
  if is_just_after and sides_of_tie(line, profile, last, wanted, [:up]).after == :neither {
    highest = knots.highest
  }

  if found.are_several or lowest < highest {
    Extent { lowest, highest, are_several: true }
  } else {
    knots
  }
}

// Returns the first and last tied knots, or none if rounding makes no difference to which are tied.
fn outermost_ties(line: Line, profile: Profile, wanted: F64) -> (Size, Size)? {
  require line.along < line.grid.axes.size
  claim if result is some((first, last)) {
    first <= last < profile.xs.size
      and is_within_limit(line, profile, first, wanted)
      and is_within_limit(line, profile, last, wanted)
      and has_near_miss(line, profile, wanted)
  }

  var tied: (Size, Size)? = none, are_exact = true
  for knot, value in profile.values {
    invariant if tied is some((first, last)) {
      first <= last < knot
        and is_within_limit(line, profile, first, wanted)
        and is_within_limit(line, profile, last, wanted)
    }

    invariant are_exact or has_near_miss(line, profile, wanted)

    if is_tied(line, profile, knot, wanted) {
      tied = (if tied is some((first, _)) { first } else { knot }, knot)
      if value != wanted { are_exact = false }
    }
  }

  if are_exact { none } else { tied }
}

// Says that a knot inside the axis has the wanted value, or is blended and misses it by rounding.
pub inline fn is_tied(line: Line, profile: Profile, knot: Size, wanted: F64) -> Bool {
  is_within_limit(line, profile, knot, wanted)
    and (profile.values[knot] == wanted
      or (not line.is_grid_point(profile.xs[knot])
        and misses_by_rounding(line, profile, knot, wanted)))
}

// Says that a knot is inside the axis, and misses the wanted value by no more than the limit.
pub inline fn is_within_limit(line: Line, profile: Profile, knot: Size, wanted: F64) -> Bool {
  (profile.values[knot] - wanted).abs() <= line.limit and line.own_axis().covers(profile.xs[knot])
}

// Says that a knot's miss is within its own margin or its overshoot, or within the margin of a
// neighbor which is tied as well. The values between the two are blended from the corners of both.
fn misses_by_rounding(line: Line, profile: Profile, knot: Size, wanted: F64) -> Bool {
  miss = (profile.values[knot] - wanted).abs()
  for other in max(knot - 1, 0)..min(knot + 2, profile.xs.size) {
    if not is_within_limit(line, profile, other, wanted) { continue }
    if max(miss, (profile.values[other] - wanted).abs()) <= line.margin_at(profile.xs[other]) {
      return true
    }
  }

  miss <= line.overshoot_at(profile, knot)
}

// Says that a lookup's value at x is blended from several rows, and is the wanted one but for that.
// A lookup that gives the floor, or is on a level piece, may be nowhere near a crossing.
pub fn lookup_is_at_crossing(
  line: Line,
  profile: Profile,
  x: F64,
  value: F64,
  wanted: F64,
) -> Bool {
  miss = (value - wanted).abs()
  miss <= line.limit
    and not line.grid.is_floor(value)
    and not line.is_grid_point(line.own_axis().points[0])
    and miss <= line.margin_at(x)
    and not is_on_level_piece(line, profile, x)
}

// Says that x is on a piece inside the axis whose slope is only rounding.
fn is_on_level_piece(line: Line, profile: Profile, x: F64) -> Bool {
  along = line.own_axis()
  if not along.points[0] <= x < along.points[along.points.size - 1] { return false }

  next = profile.xs.count(knot_x => knot_x <= x)
  (profile.values[next] - profile.values[next - 1]).abs()
    <= line.margin_at(profile.xs[next - 1]) + line.margin_at(profile.xs[next])
}

// Says that an extent has all the knots that the exact answers span, and that each of its ends is
// one of theirs, or is a knot that's near the wanted value.
pub spec fn adds_near_knots(
  line: Line,
  profile: Profile,
  wanted: F64,
  exact: Extent?,
  all: Extent,
) -> Bool {
  has_near_miss(line, profile, wanted)
    and all.lowest <= all.highest
    and (all.are_several or identical(all.lowest, all.highest))
    and (is_near_knot(line, profile, all.lowest, wanted)
      or (exact is some(found) and all.are_several and identical(all.lowest, found.lowest)))
    and (is_near_knot(line, profile, all.highest, wanted)
      or (exact is some(found) and all.are_several and identical(all.highest, found.highest)))
    and if exact is some(found) { profile.keeps_knots(all, found) } else { true }
}

pub spec fn is_near_knot(line: Line, profile: Profile, x: F64, wanted: F64) -> Bool {
  any knot in 0..profile.xs.size {
    profile.xs[knot] == x and is_within_limit(line, profile, knot, wanted)
  }
}

// Says that a blended value is near the wanted one without being equal to it.
pub spec fn has_near_miss(line: Line, profile: Profile, wanted: F64) -> Bool {
  any knot in 0..profile.xs.size {
    is_within_limit(line, profile, knot, wanted)
      and profile.values[knot] != wanted
      and not line.is_grid_point(profile.xs[knot])
  }
}
