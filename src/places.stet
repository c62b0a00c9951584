// Every place where a traced curve has one value, from lowest to highest.

import ./extensions
import ./margins { Line }
import ./profile { Extent, Profile, Way }
import ./ties { Side, side_of }

// A range of coordinates. It includes its ends, which may be infinite.
pub data Interval { low: F64, high: F64 }

pub fn Interval.has(self, x: F64) -> Bool { @low <= x <= @high }

// A place is one coordinate, or a level stretch. The curve is on one side of the value before it,
// and on one after it. Within `around`, which is the pieces that it touches, the curve only
// comes toward the place and then goes away.
pub data Place { first: F64, last: F64, before: Side, after: Side, around: Interval }

// One end of a range, and the value that a lookup gives there.
pub data End { x: F64, value: F64, is_low: Bool }

// Scratch space, which is made once for a batch.
pub type Places { pub readonly all: List<Place> = [] }
  claim are_in_order(@all)

pub spec fn are_several(all: [Place]) -> Bool {
  all.size > 1 or (all.size == 1 and all[0].first < all[0].last)
}

// Says that a place takes in x, or else is wholly in the range.
pub spec fn is_held(all: [Place], x: F64, range: Interval) -> Bool {
  any place in all {
    place.first <= x <= place.last or (range.has(place.first) and range.has(place.last))
  }
}

pub spec fn are_in_order(all: [Place]) -> Bool {
  every j in 0..all.size {
    all[j].first <= all[j].last and every i in 0..j { all[i].last <= all[j].first }
  }
}

pub fn Places.new() -> Places { Places {} }

// Finds the places, given the lowest and the highest as an inverse lookup has them.
pub fn Places.find(edit self, line: Line, profile: Profile, wanted: F64, found: Extent?) {
  proved require if found is some(extent) { extent.lowest <= extent.highest }
  claim if found is some(extent) {
    @all.size > 0 and (are_several(@all) or not extent.are_several)
  } else {
    @all.is_empty()
  }

  @all.clear()
  some(extent) = found else return

  @walk_knots(line, profile, wanted)
  if far_stretch(line, profile, :down, wanted, extent) is some(place) { @insert(0, place) }
  if far_stretch(line, profile, :up, wanted, extent) is some(place) { @insert(@all.size, place) }
  if line.grid.is_floor(wanted) { @join_floored(extent) }

  // An extension that was dropped has no knot, but may still be level.
  if extent.lowest == -F64.infinity() { @all[0].first = extent.lowest }
  if extent.highest == F64.infinity() { @all[@all.size - 1].last = extent.highest }
  @fit_to(extent)
}

// Adds a place for each run of knots that are answers, and for each crossing that none stands for.
fn Places.walk_knots(edit self, line: Line, profile: Profile, wanted: F64) {
  proved require @all.is_empty()

  level = level_ends(line, profile, wanted)
  var sides = ties.sides_at(line, profile, 0, wanted, level.takes_in(profile.xs[0]))
  var before = Side.neither, from = -1
  for knot, x in profile.xs {
    invariant every place in @all { place.last <= profile.xs[min(knot, profile.xs.size - 1)] }

    // These are the sides that the piece after the knot starts and ends on.
    is_answer = sides.own == :neither
    var near = Side.neither, far = Side.neither
    if profile.xs.get(knot + 1) is some(next) {
      near = sides.after
      sides = ties.sides_at(line, profile, knot + 1, wanted, level.takes_in(next))
      far = sides.before
    }

    if is_answer {
      (after, to) = if near == :neither { (far, knot + 1) } else { (near, knot) }
      around = between_knots(profile, from, to)
      if knot > 0 and before == :neither {
        edit stretch = @all[@all.size - 1]
        (stretch.last, stretch.after, stretch.around.high) = (x, after, around.high)
      } else {
        @all.push(Place { first: x, last: x, before, after, around })
      }
    }

    if near != :neither and far != :neither and profile.crossing(knot, wanted) is some(at) {
      around = between_knots(profile, knot, knot + 1)
      @all.push(Place { first: at, last: at, before: near, after: far, around })
    }

    (before, from) = if far == :neither { (near, knot) } else { (far, knot + 1) }
  }
}

// The ends of the axis from which a level extension has the wanted value. It may be level only to
// within rounding, and then its knot's value is infinite.
data LevelEnds { low: F64?, high: F64? }

fn level_ends(line: Line, profile: Profile, wanted: F64) -> LevelEnds {
  points = line.own_axis().points
  (low, high) = (points[0], points[points.size - 1])
  LevelEnds {
    low: if extensions.level_from(line, profile, :down, wanted) == low { low } else { none },
    high: if extensions.level_from(line, profile, :up, wanted) == high { high } else { none },
  }
}

fn LevelEnds.takes_in(self, x: F64) -> Bool {
  (@low is some(low) and x <= low) or (@high is some(high) and x >= high)
}

// Returns the part of a level extension that has the value, if that starts outside the axis. The
// knots don't show it, and the extension has no other place.
fn far_stretch(line: Line, profile: Profile, way: Way, wanted: F64, extent: Extent) -> Place? {
  if extent.lowest != way.infinity and extent.highest != way.infinity { return none }

  start = try extensions.level_from(line, profile, way, wanted)
  if line.own_axis().covers(start) { return none }

  side = side_of(profile.end_value(way), wanted)
  (before, after) = if way == :down { (Side.neither, side) } else { (side, Side.neither) }
  (first, last) = (min(start, way.infinity), max(start, way.infinity))
  Place { first, last, before, after, around: Interval { low: first, high: last } }
}

fn Places.insert(edit self, at: Size, place: Place) {
  require at <= @all.size, place.first <= place.last
  require at == 0 or @all[at - 1].last <= place.first
  require at == @all.size or place.last <= @all[at].first

  @all.insert(at, place)
}

// Given the places where the curve meets the floor, makes a level stretch of each part that's below
// it. One that reaches an end of the curve goes as far as an inverse lookup's answers do.
fn Places.join_floored(edit self, extent: Extent) {
  proved require extent.lowest <= extent.highest

  if @all.is_empty() {
    whole = Interval { low: extent.lowest, high: extent.highest }
    @all.push(Place {
      first: whole.low,
      last: whole.high,
      before: :neither,
      after: :neither,
      around: whole,
    })
  }

  var last = 0
  spec apart = @all
  for i in 1..@all.size {
    invariant last < i and @all.size == apart.size and are_in_order(@all[..=last])
    invariant identical(@all[last].last, apart[i - 1].last) and identical(@all[i..], apart[i..])

    place = @all[i]
    if place.before == :below {
      edit stretch = @all[last]
      (stretch.last, stretch.after, stretch.around.high) =
        (place.last, place.after, place.around.high)
    } else {
      last += 1
      @all[last] = place
    }
  }

  @all.truncate(last + 1)
  if @all[0].before == :below {
    (@all[0].first, @all[0].before) = (min(@all[0].first, extent.lowest), :neither)
  }

  if @all[last].after == :below {
    (@all[last].last, @all[last].after) = (max(@all[last].last, extent.highest), :neither)
  }
}

// Gives the list an inverse lookup's ends, and makes it several just when that is. The two go by
// the same sides, so they can only differ where knots and crossings have rounded to one coordinate.
fn Places.fit_to(edit self, extent: Extent) {
  proved require extent.lowest <= extent.highest
  claim @all.size > 0 and (are_several(@all) or not extent.are_several)

  if not extent.are_several {
    @merge_at(extent.lowest)
    return
  }

  if @all.size == 1 and @all[0].first == @all[0].last { @split_in_two() }
  if extent.lowest < @all[0].first { @all[0].move_to(extent.lowest) }
  if extent.highest > @all[@all.size - 1].last { @all[@all.size - 1].move_to(extent.highest) }
}

// Makes one place of them all.
fn Places.merge_at(edit self, x: F64) {
  proved require not x.is_nan()

  after = @all[@all.size - 1].after
  @all.truncate(1)
  @all[0] = Place { ..@all[0], first: x, last: x, after }
}

// Makes two places of the only one, with the curve on the value's other side between them.
fn Places.split_in_two(edit self) {
  proved require @all.size == 1, @all[0].first == @all[0].last

  only = @all[0]
  between = opposite(if only.before == :neither { only.after } else { only.before })
  @all[0].after = between
  @all.push(Place { ..only, before: between })
}

// Lets a lookup at each end of the range say whether a place is there. A place's coordinate is
// rounded, and so could be on the wrong side of the end. With `trusts_ends`, a lookup inside the
// axis that gives the wanted value has a place, whether or not the knots show one.
pub fn Places.settle_ends(
  edit self,
  line: Line,
  profile: Profile,
  wanted: F64,
  range: Interval,
  ends: [End; 2],
  trusts_ends: Bool,
) {
  proved require every end in ends { range.has(end.x) }
  claim @all.size >= old @all.size and (are_several(@all) or not are_several(old @all))
  claim if old @all.size == 0 {
    @all.is_empty() or (trusts_ends and any end in ends { end.value == wanted })
  }

  claim every end in ends {
    if trusts_ends and line.own_axis().covers(end.x) and end.value == wanted {
      is_held(@all, end.x, range)
    }
  }

  for end in ends {
    if not extensions.lookup_is_useless(line, end.x, end.value, wanted) {
      is_trusted = trusts_ends and line.own_axis().covers(end.x)
      @settle_end(line, profile, wanted, range, end, is_trusted)
    }
  }
}

fn Places.settle_end(
  edit self,
  line: Line,
  profile: Profile,
  wanted: F64,
  range: Interval,
  end: End,
  is_trusted: Bool,
) {
  proved require range.has(end.x)
  claim @all.size >= old @all.size and (are_several(@all) or not are_several(old @all))
  claim if is_trusted and end.value == wanted {
    is_held(@all, end.x, range)
  } else {
    @all.size == old @all.size
  }

  claim every other: F64 {
    if is_held(old @all, other, range) { is_held(@all, other, range) }
  }

  End { x, value, is_low } = end
  next = @all.find_where(place => place.last >= x) else @all.size
  if next < @all.size and @all[next].first <= x { return }

  below: Int? = if next > 0 and @all[next - 1].around.has(x) { next - 1 } else { none }
  above: Int? = if next < @all.size and @all[next].around.has(x) { next } else { none }
  (inner, outer) = if is_low { (above, below) } else { (below, above) }
  if value == wanted {
    if (inner else outer) is some(i) {
      @all[i].move_to(x)
    } else if is_trusted {
      @all.insert(next, place_at(x, profile))
    }

    return
  }

  if inner is some(i) and @all[i].cut_to(range) is not none { return }

  // By the lookup, the curve may still be at the value, or may not have come to it yet.
  some(i) = outer else return
  facing = if i < next { @all[i].after } else { @all[i].before }
  if side_of(value, wanted) == opposite(facing)
      or ties.lookup_is_at_crossing(line, profile, x, value, wanted) {
    @all[i].move_to(x)
  }
}

// Makes a place for a coordinate where a lookup gives the value, though the knots don't show it.
fn place_at(x: F64, profile: Profile) -> Place {
  next = profile.xs.count(knot_x => knot_x <= x)
  around = between_knots(profile, next - 1, next)

  // The last knot goes the same way as the piece before it.
  to = min(next, profile.xs.size - 1)
  before = side_of(profile.values[max(to - 1, 0)], profile.values[to])
  Place { first: x, last: x, before, after: opposite(before), around }
}

fn between_knots(profile: Profile, from: Int, to: Int) -> Interval {
  Interval {
    low: profile.xs.get(from) else -F64.infinity(),
    high: profile.xs.get(to) else F64.infinity(),
  }
}

pub fn Place.is_level(self) -> Bool {
  @first < @last or (@before == :neither and @after == :neither)
}

// Returns the part of a place that's in a range, if there is any.
pub fn Place.cut_to(self, range: Interval) -> Interval? {
  (low, high) = (max(@first, range.low), min(@last, range.high))
  if low <= high { Interval { low, high } } else { none }
}

// Moves a place to x, or stretches a level one to take x in.
fn Place.move_to(edit self, x: F64) {
  if @is_level() {
    (@first, @last) = (min(@first, x), max(@last, x))
  } else {
    (@first, @last) = (x, x)
  }
}

table opposite(side: Side) -> Side {
  :below   => :above
  :neither => :neither
  :above   => :below
}
