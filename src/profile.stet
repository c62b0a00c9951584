// A table's values along one axis, with the other coordinates fixed, and the search of them for a
// wanted value.
//
// The curve is cut at knots, which are its grid points and the turning points between them. From
// one knot to the next it only rises, only falls or stays level, so the knots' values alone say
// how often it meets a wanted value.

part proofs/profile

import ./axis { is_in_range }
import ./curve { Cubic }
import ./floats

// The curve across one cell.
pub type Arc = straight(F64, F64) | curved(Cubic)

// The curve from one knot to the next. It's part of the arc that runs from `origin` to `far`, or of
// that arc's extension. On a cubic, it's the part from `low_t` to `high_t`.
data Piece { origin: F64, far: F64, arc: Arc, low_t: F64 = 0.0, high_t: F64 = 1.0 }

// Piece i joins knots i and i + 1.
pub type Profile {
  pub readonly xs: List<F64> = [0.0],
  pub readonly values: List<F64> = [0.0],
  pieces: List<Piece> = [],
}
  claim @xs.size == @pieces.size + 1 and @values.size == @xs.size
  claim are_in_order(@xs) and every value in @values { not value.is_nan() }
  claim every i in 0..min(@pieces.size, @values.size - 1) {
    @pieces[i].can_join(@values[i], @values[i + 1])
  }

pub spec fn are_in_order(xs: [F64]) -> Bool {
  every j in 0..xs.size {
    every i in 0..=j { xs[i] <= xs[j] }
  }
}

// Says that between knots with these values, solving the piece never divides 0 by 0 or multiplies
// it by infinity.
spec fn Piece.can_join(self, from: F64, to: F64) -> Bool {
  is_solvable = match @arc {
    :straight(start, end) => (start != end or start == from or start == to)
      and (@origin != @far or (start == end and from == to))
    :curved(_) => @origin != @far and 0.0 <= @low_t <= 1.0 and 0.0 <= @high_t <= 1.0
  }

  is_solvable and is_in_range(@origin) and is_in_range(@far) and @arc.is_in_range()
}

// How far a value's answers reach. They may be several though the lowest and the highest are the
// same number, since two crossings can round to one coordinate.
pub data Extent { lowest: F64, highest: F64, are_several: Bool }

// Returns the extent from `lowest` to `highest`, which has several answers if they differ.
pub fn Extent.between(lowest: F64, highest: F64, has_several: Bool = false) -> Extent {
  are_several = has_several or lowest < highest
  Extent { lowest, highest: if are_several { highest } else { lowest }, are_several }
}

// A direction along the axis, such as the one that an extension goes in.
pub table Way | infinity: F64 {
  down        | -F64.infinity()
  up          | F64.infinity()
}

// Says that the curve has these ends, and so hasn't been extended.
pub spec fn Profile.runs_between(self, low: F64, high: F64) -> Bool {
  @xs[0] == low
    and @xs[@xs.size - 1] == high
    and is_in_range(low)
    and is_in_range(high)
    and is_in_range(@values[0])
    and (@pieces.is_empty()
      or (@pieces[0].arc.ends().0 == @values[0]
        and @pieces[@pieces.size - 1].arc.ends().1 == @values[@pieces.size]))
}

pub spec fn Profile.passes(self, x: F64, value: F64) -> Bool {
  any i in 0..@xs.size { @xs[i] == x and @values[i] == value }
}

// Says that the curve has a knot at each of these coordinates, with its value.
pub spec fn Profile.follows(self, xs: [F64], values: [F64]) -> Bool {
  xs.size == values.size and every i in 0..xs.size { @passes(xs[i], values[i]) }
}

// Says that a value is neither above all of the knots' values nor below them all.
pub spec fn Profile.reaches(self, wanted: F64) -> Bool {
  (any value in @values { value <= wanted }) and (any value in @values { value >= wanted })
}

pub fn Profile.new() -> Profile { Profile {} }

pub fn Profile.start(edit self, x: F64, value: F64) {
  proved require is_in_range(x), is_in_range(value)
  claim identical(@xs, [x]) and identical(@values, [value])

  @xs.clear()
  @values.clear()
  @pieces.clear()
  @xs.push(x)
  @values.push(value)
}

// Adds the cell from the last knot to the grid point `far`.
pub fn Profile.add_cell(edit self, far: F64, arc: Arc) {
  proved require @runs_between(@xs[0], @xs[@xs.size - 1]), is_in_range(far), @xs[@xs.size - 1] < far
  proved require arc.is_in_range(), arc.ends().0 == @values[@values.size - 1]
  claim @runs_between((old @xs)[0], far) and identical(@values[@values.size - 1], arc.ends().1)
  claim @starts_with(old self) and (arc is :curved(_) or @xs.size == old @xs.size + 1)

  var piece = Piece { origin: @xs[@xs.size - 1], far, arc }
  if arc is :curved(cubic) {
    turns = cubic.turning_points()
    for i, turn in turns {
      invariant identical(piece, Piece {
        origin: (old @xs)[old @xs.size - 1],
        far,
        arc,
        low_t: piece.low_t,
      })

      invariant 0.0 <= piece.low_t <= 1.0
        and (piece.low_t == 0.0 or any j in 0..i { turns[j] == piece.low_t })
      invariant @starts_with(old self)
      invariant (if @pieces.first() is some(first) { first.arc } else { arc }).ends().0
        == @values[0]
      invariant @xs[@xs.size - 1] <= curve.between(piece.origin, far, piece.low_t)

      some(t) = turn else continue
      proof curve.between_rises(piece.origin, far, piece.low_t, t)
      @add_knot(Piece { ..piece, high_t: t }, curve.between(piece.origin, far, t), cubic.at(t))
      piece.low_t = t
    }
  }

  @add_knot(piece, far, arc.ends().1)
}

pub spec fn Profile.starts_with(self, earlier: Profile) -> Bool {
  earlier.xs.size <= @xs.size and every i in 0..earlier.xs.size {
    identical(@xs[i], earlier.xs[i]) and identical(@values[i], earlier.values[i])
  }
}

fn Profile.add_knot(edit self, piece: Piece, x: F64, value: F64) {
  proved require @xs[@xs.size - 1] <= x,
    not value.is_nan(),
    piece.can_join(@values[@values.size - 1], value)
  claim identical(@xs, old @xs + [x]) and identical(@values, old @values + [value])
  claim identical(@pieces, old @pieces + [piece])

  @pieces.push(piece)
  @xs.push(x)
  @values.push(value)
}

pub fn Arc.ends(self) -> (F64, F64) {
  match self {
    :straight(start, end) => (start, end)
    :curved(cubic) => (cubic.start, cubic.end)
  }
}

pub spec fn Arc.is_in_range(self) -> Bool {
  match self {
    :straight(start, end) => is_in_range(start) and is_in_range(end)
    :curved(cubic) => cubic.is_in_range()
  }
}

pub fn Arc.has_nan(self) -> Bool {
  match self {
    :straight(start, end) => start.is_nan() or end.is_nan()
    :curved(Cubic { start, near_start, near_end, end }) =>
      [start, near_start, near_end, end].any(value => value.is_nan())
  }
}

// Continues both ends to knots at infinity, along their cells' straight lines.
pub fn Profile.extend_ends(edit self) {
  proved require @runs_between(@xs[0], @xs[@xs.size - 1])
  claim identical(@xs, [-F64.infinity()] + old @xs + [F64.infinity()])
  claim identical(@values[1..@values.size - 1], old @values) and @has_limits()

  var below = Piece { origin: @xs[0], far: @xs[0], arc: :straight(@values[0], @values[0]) }
  var above = below
  if @pieces.first() is some(first) and @pieces.last() is some(last) {
    (low, after_low) = first.arc.ends()
    (before_high, high) = last.arc.ends()
    below = Piece { origin: first.origin, far: first.far, arc: :straight(low, after_low) }
    above = Piece { origin: last.far, far: last.origin, arc: :straight(high, before_high) }
  }

  @pieces.insert(0, below)
  @xs.insert(0, -F64.infinity())
  @values.insert(0, below.limit())
  @add_knot(above, F64.infinity(), above.limit())
}

// Returns the value at an end of the axis, whether or not the curve is extended there.
pub fn Profile.end_value(self, way: Way) -> F64 {
  (outer, inward) = if way == :down { (0, 1) } else { (@xs.size - 1, -1) }
  @values[if @xs[outer].is_finite() { outer } else { outer + inward }]
}

// Returns how much an extension's value changes with each cell width that it goes out.
pub fn Profile.drift(self, way: Way) -> F64 {
  piece = (if way == :down { @pieces.first() } else { @pieces.last() }) else return 0.0
  (start, end) = piece.arc.ends()
  if (piece.origin < piece.far) == (way == :down) { start - end } else { end - start }
}

// Returns how far the control values of the cell before a knot go on past the cell's end, or at
// most 0 if they don't.
pub fn Profile.bulge_before(self, knot: Size) -> F64 {
  :curved(Cubic { start, near_start, near_end, end }) = @pieces[knot - 1].arc else return 0.0
  if start < end { max(near_start, near_end) - end } else { end - min(near_start, near_end) }
}

// Returns where a piece crosses the wanted value, if it does so between its knots.
pub fn Profile.crossing(self, piece: Size, wanted: F64) -> F64? {
  claim never panics
  claim if result is some(x) { piece + 1 < @xs.size and @xs[piece] <= x <= @xs[piece + 1] }

  if crosses(@values, piece, wanted) { @answer_at(piece, wanted) } else { none }
}

// Says that x is a knot with the wanted value, or the crossing of that by a piece.
pub spec fn Profile.is_answer(self, x: F64, wanted: F64) -> Bool {
  any i in 0..@xs.size {
    (@values[i] == wanted and @xs[i] == x) or identical(@crossing(i, wanted), some(x))
  }
}

// Says that a knot at infinity only has a finite value if the curve is level out to it.
pub spec fn Profile.has_limits(self) -> Bool {
  every i in 0..@xs.size {
    neighbor = if i == 0 { 1 } else { i - 1 }
    @xs[i].is_finite() or not @values[i].is_finite() or @values.get(neighbor) == @values[i]
  }
}

pub fn Profile.drop_first(edit self) {
  claim old @xs.size > 1
    and identical(@xs, (old @xs)[1..])
    and identical(@values, (old @values)[1..])

  _ = @pieces.remove(0)
  _ = @xs.remove(0)
  _ = @values.remove(0)
}

pub fn Profile.drop_last(edit self) {
  claim identical(@xs, (old @xs)[..old @xs.size - 1])
    and identical(@values, (old @values)[..old @xs.size - 1])

  claim every wanted: F64 {
    @xs.size < 2 or identical(@crossing(0, wanted), (old self).crossing(0, wanted))
  }

  last = @pieces.size - 1
  _ = @pieces.remove(last)
  _ = @xs.remove(last + 1)
  _ = @values.remove(last + 1)
}

// Returns the value that the piece's line tends to, as it goes back past its origin.
fn Piece.limit(self) -> F64 {
  (start, end) = @arc.ends()
  if start == end { start } else { F64.infinity().copysign(start - end) }
}

// Returns the value nearest to `wanted` that the curve reaches.
pub fn Profile.nearest_value(self, wanted: F64) -> F64 {
  claim wanted.is_nan() or @reaches(result)
  claim if @reaches(wanted) { result == wanted }

  var low = @values[0], high = @values[0]
  for i, value in @values {
    invariant every j in 0..i { low <= @values[j] <= high }

    (low, high) = (min(low, value), max(high, value))
  }

  wanted.clamp(low, high)
}

pub fn Profile.solve(self, wanted: F64) -> Extent? {
  claim misses_none(result, @xs, @values, wanted)
  claim if result is some(extent) {
    invents_none(extent, @xs, @values, wanted) and shows_extensions(extent, @xs, @values, wanted)
  }

  claim if result is some(extent) {
    @is_answer(extent.lowest, wanted) and @is_answer(extent.highest, wanted)
  }

  (first, last) = try find_meetings(@values, wanted)
  lowest = @answer_at(first, wanted)
  highest = if last == first { lowest } else { @answer_at(last, wanted) }
  Extent { lowest, highest, are_several: last != first }
}

// Says that the answers span every place where these values meet the wanted one, and are several
// if there's more than one such place.
pub spec fn misses_none(found: Extent?, xs: [F64], values: [F64], wanted: F64) -> Bool {
  some(extent) = found else return not any i in 0..values.size { meets(values, i, wanted) }
  (extent.are_several or not meets_twice(values, wanted))
    and xs.size == values.size
    and every i in 0..xs.size {
      if meets(values, i, wanted) {
        extent.lowest <= xs[meeting_end(values, i, wanted)] and xs[i] <= extent.highest
      }
    }
}

// Says that each answer is at a place where these values meet the wanted one, and that they're
// several only if there's more than one such place.
pub spec fn invents_none(extent: Extent, xs: [F64], values: [F64], wanted: F64) -> Bool {
  Extent { lowest, highest, are_several } = extent
  is_at_a_meeting(lowest, xs, values, wanted)
    and is_at_a_meeting(highest, xs, values, wanted)
    and lowest <= highest
    and if are_several { meets_twice(values, wanted) } else { identical(lowest, highest) }
}

// Says that if an extension meets the wanted value, an answer is past the knot that it starts from.
pub spec fn shows_extensions(extent: Extent, xs: [F64], values: [F64], wanted: F64) -> Bool {
  if xs.size < 2 or values.size != xs.size { return true }

  last = xs.size - 1
  is_met_below = xs[0] == -F64.infinity() and xs[1].is_finite() and meets(values, 0, wanted)
  is_met_above = xs[last] == F64.infinity()
    and xs[last - 1].is_finite()
    and (values[last] == wanted or (values[last - 1] != wanted and meets(values, last - 1, wanted)))

  (not is_met_below or extent.lowest < xs[1])
    and (not is_met_above or extent.highest > xs[last - 1])
}

pub spec fn is_at_a_meeting(x: F64, xs: [F64], values: [F64], wanted: F64) -> Bool {
  xs.size == values.size and any i in 0..xs.size {
    meets(values, i, wanted) and xs[i] <= x <= xs[meeting_end(values, i, wanted)]
  }
}

// A meeting is either at its knot, or between that and the next.
spec fn meeting_end(values: [F64], i: Int, wanted: F64) -> Int {
  if values.get(i) == wanted { i } else { i + 1 }
}

pub spec fn meets_twice(values: [F64], wanted: F64) -> Bool {
  any j in 0..values.size {
    any i in 0..j { meets(values, i, wanted) and meets(values, j, wanted) }
  }
}

// Returns the first and last knots where the curve meets the wanted value, either at the knot or on
// the way to the next. A level stretch meets it at both of its knots.
fn find_meetings(values: [F64], wanted: F64) -> (Size, Size)? {
  proved require every value in values { not value.is_nan() }
  claim (result is none) == not any i in 0..values.size { meets(values, i, wanted) }
  claim if result is some((first, last)) {
    first <= last < values.size
      and meets(values, first, wanted)
      and meets(values, last, wanted)
      and every i in 0..values.size {
        if meets(values, i, wanted) { first <= i <= last }
      }
  }

  // The curve stays on one side of the value before its first meeting, and after its last.
  arrival = max(try values.find_where(v => v >= wanted), try values.find_where(v => v <= wanted))
  last =
    min(try values.find_last_where(v => v >= wanted), try values.find_last_where(v => v <= wanted))
  (if values[arrival] == wanted { arrival } else { arrival - 1 }, last)
}

inline fn crosses(values: [F64], knot: Size, wanted: F64) -> Bool {
  next = values.get(knot + 1) else return false
  values[knot] < wanted < next or values[knot] > wanted > next
}

pub spec fn meets(values: [F64], i: Int, wanted: F64) -> Bool {
  0 <= i < values.size
    and (values[i] == wanted
      or (i + 1 < values.size and values[i] < wanted and values[i + 1] > wanted)
      or (i + 1 < values.size and values[i] > wanted and values[i + 1] < wanted))
}

fn Profile.answer_at(self, knot: Size, wanted: F64) -> F64 {
  claim if meets(@values, knot, wanted) {
    @xs[knot] <= result <= @xs[meeting_end(@values, knot, wanted)]
  }

  claim if crosses(@values, knot, wanted) and @xs[knot] < @xs[knot + 1] {
    (@xs[knot] != -F64.infinity() or result < @xs[knot + 1])
      and (@xs[knot + 1] != F64.infinity() or result > @xs[knot])
  }

  if @values[knot] == wanted { return @xs[knot] }

  piece = @pieces[knot]
  proof floats.difference_is_finite(piece.far, piece.origin)
  proof floats.difference_is_finite(piece.arc.ends().1, piece.arc.ends().0)
  t = match piece.arc {
    :straight(start, end) => (wanted - start) / (end - start)
    :curved(cubic) => cubic.solve(wanted, piece.low_t, piece.high_t, @values[knot] < wanted)
  }

  // The clamp only takes off rounding, which could put an answer from inside the table just outside
  // it, or one from an extension on the table's end, where it wouldn't be flagged.
  (low, high) = (@xs[knot], @xs[knot + 1])
  x = (piece.origin + t * (piece.far - piece.origin)).clamp(low, high)
  if low == -F64.infinity() and x == high { return high.nextafter(low) }
  if high == F64.infinity() and x == low { return low.nextafter(high) }
  x
}
