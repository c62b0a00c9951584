// Decides which of a profile's knots are tied with a wanted value, and so count as having it.

import ./margins { Line }
import ./profile { Extent, Profile, Ties }

// Says that a knot inside the axis has the wanted value, or is blended and misses it by rounding.
pub inline fn is_tied(line: Line, profile: Profile, knot: Size, wanted: F64) -> Bool {
  is_within_limit(line, profile, knot, wanted)
    and (profile.values[knot] == wanted
      or (not line.is_grid_point(profile.xs[knot])
        and misses_by_rounding(line, profile, knot, wanted)))
}

// Says that a knot is inside the axis, and misses the wanted value by no more than the limit.
pub inline fn is_within_limit(line: Line, profile: Profile, knot: Size, wanted: F64) -> Bool {
  (profile.values[knot] - wanted).abs() <= line.limit and line.own_axis().covers(profile.xs[knot])
}

// Says that a knot's miss is within its own margin or its overshoot, or within the margin of a
// neighbor which is tied as well. The values between the two are blended from the corners of both.
fn misses_by_rounding(line: Line, profile: Profile, knot: Size, wanted: F64) -> Bool {
  miss = (profile.values[knot] - wanted).abs()
  for other in max(knot - 1, 0)..min(knot + 2, profile.xs.size) {
    if not is_within_limit(line, profile, other, wanted) { continue }
    if max(miss, (profile.values[other] - wanted).abs()) <= line.margin_at(profile.xs[other]) {
      return true
    }
  }

  miss <= line.overshoot_at(profile, knot)
}

// Returns the knots that have the wanted value to within rounding, or none if rounding makes no
// difference to which those are.
pub fn tied_knots(line: Line, profile: Profile, wanted: F64) -> Ties? {
  require line.along < line.grid.axes.size
  claim if result is some(ties) { are_near_knots(line, ties.span, profile, wanted) }

  var tied: (Size, Size)? = none, are_exact = true
  for knot, value in profile.values {
    invariant if tied is some((first, last)) {
      first <= last < knot
        and is_within_limit(line, profile, first, wanted)
        and is_within_limit(line, profile, last, wanted)
    }

    invariant are_exact or has_near_miss(line, profile, wanted)

    if is_tied(line, profile, knot, wanted) {
      tied = (if tied is some((first, _)) { first } else { knot }, knot)
      if value != wanted { are_exact = false }
    }
  }

  if are_exact { return none }

  (first, last) = try tied
  (lowest, highest) = (profile.xs[first], profile.xs[last])
  are_several = lowest < highest
  Ties {
    span: Extent { lowest, highest: if are_several { highest } else { lowest }, are_several },
    takes_before: first > 0 and stands_for(line, profile, first, first - 1, wanted),
    takes_after: last + 1 < profile.xs.size and stands_for(line, profile, last, last, wanted),
  }
}

// Says that a tied knot is the answer, in place of any crossing in one of the pieces beside it.
fn stands_for(line: Line, profile: Profile, knot: Size, piece: Size, wanted: F64) -> Bool {
  profile.xs[piece] < profile.xs[piece + 1]
    and piece_hides_miss(line, profile, piece, profile.values[knot], wanted)
    and not turns_past(line, profile, knot, wanted)
}

// Says that the curve passes the wanted value on its way to a knot, and turns back there. Just
// short of a peak there are two crossings, however little the peak passes the value.
pub fn turns_past(line: Line, profile: Profile, knot: Size, wanted: F64) -> Bool {
  knot > 0
    and profile.crossing(knot - 1, wanted) is not none
    and profile.crossing(knot, wanted) is not none
    and not is_tied(line, profile, knot - 1, wanted)
    and not is_tied(line, profile, knot + 1, wanted)
}

// Says that a tied knot's miss is also within the rounding of one of the pieces beside it. An
// extension's rounding takes in its whole cell's, and a piece of no width has none of its own.
pub fn piece_hides_miss(
  line: Line,
  profile: Profile,
  piece: Size,
  value: F64,
  wanted: F64,
) -> Bool {
  (start, end) = (profile.xs[piece], profile.xs[piece + 1])
  if value == wanted or start == end or not (start.is_finite() and end.is_finite()) { return true }

  (value - wanted).abs() <= max(line.margin_at(start), line.margin_at(end))
}

// Says that a lookup's value at x is blended from several rows, and is the wanted one but for that.
// A lookup that gives the floor, or is on a level piece, may be nowhere near a crossing.
pub fn lookup_is_at_crossing(
  line: Line,
  profile: Profile,
  x: F64,
  value: F64,
  wanted: F64,
) -> Bool {
  miss = (value - wanted).abs()
  miss <= line.limit
    and not line.grid.is_floor(value)
    and not line.is_grid_point(line.own_axis().points[0])
    and miss <= line.margin_at(x)
    and not is_on_level_piece(line, profile, x)
}

// Says that x is on a piece inside the axis whose slope is only rounding.
fn is_on_level_piece(line: Line, profile: Profile, x: F64) -> Bool {
  along = line.own_axis()
  if not along.points[0] <= x < along.points[along.points.size - 1] { return false }

  next = profile.xs.count(knot_x => knot_x <= x)
  (profile.values[next] - profile.values[next - 1]).abs()
    <= line.margin_at(profile.xs[next - 1]) + line.margin_at(profile.xs[next])
}

// Says that each end of an extent is a knot that's near the wanted value.
pub spec fn are_near_knots(line: Line, knots: Extent, profile: Profile, wanted: F64) -> Bool {
  Extent { lowest, highest, are_several } = knots
  has_near_miss(line, profile, wanted)
    and (if are_several { lowest < highest } else { identical(lowest, highest) })
    and is_near_knot(line, lowest, profile, wanted)
    and is_near_knot(line, highest, profile, wanted)
}

pub spec fn is_near_knot(line: Line, x: F64, profile: Profile, wanted: F64) -> Bool {
  any knot in 0..profile.xs.size {
    profile.xs[knot] == x and is_within_limit(line, profile, knot, wanted)
  }
}

// Says that a blended value is near the wanted one without being equal to it.
pub spec fn has_near_miss(line: Line, profile: Profile, wanted: F64) -> Bool {
  any knot in 0..profile.xs.size {
    is_within_limit(line, profile, knot, wanted)
      and profile.values[knot] != wanted
      and not line.is_grid_point(profile.xs[knot])
  }
}
