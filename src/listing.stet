// Lists every answer of an inverse lookup, for one point at a time.

part listing_rules, proofs/listing

import ./axis { Axis }
import ./flags { Flags }
import ./grid { Grid }
import ./inverse { Solver }
import ./places { End, Interval, Place, Places }
import ./probe { Probe, Question }
import ./profile { Extent, Profile }
import ./surface
import ./ties { Side }

// What the curve does at an answer. Like the flags, it's a number so that C needn't initialize it.
pub type Shape = u32

// The curve crosses the value on its way up.
export const rises: Shape = 1

// The curve crosses the value on its way down.
export const falls: Shape = 2

// The curve touches the value from below, and turns back.
export const peak: Shape = 3

// The curve touches the value from above, and turns back.
export const trough: Shape = 4

// The curve stays at the value.
export const level: Shape = 5

// One answer. Its coordinates can differ only if it's level. Its flags are `extended` if any of it
// is outside the axis, and otherwise 0. Unused room has NaN coordinates, and 0 for the rest.
pub data Answer { first: F64, last: F64, shape: Shape, flags: Flags }

// How many answers a point has, whether or not there was room for them. The count is 0 just when
// the flags have `refused`.
pub data Tally { count: Int, flags: Flags }

// Scratch space, which is made once for a batch.
pub type Lister { pub readonly solver: Solver, probe: Probe, places: Places, found: List<Answer> }

pub fn Lister.new(grid: Grid, along: Size) -> Lister {
  claim result.solver.along == along

  Lister {
    solver: Solver.new(grid, along),
    probe: Probe.new(grid),
    places: Places.new(),
    found: [],
  }
}

// Fills the room with the lowest answers in the range.
pub fn Lister.list(edit self, asked: Question, range: Interval, edit room: [Answer]) -> Tally {
  proved require @is_for(asked)
  claim @solver.along == old @solver.along
  claim fills_room(result, room, asked.own_axis(), range)
  claim is_flagged_rightly(result, room, asked, range)
  claim flags_agree_with_lookups(result, asked, range)
  claim keeps_to_floor(result, asked)
  claim can_be_looked_up(result, room, asked)

  raised = @gather(asked, range)
  from_answers = flags_of(@found, room.size)
  proof flags.union_has_both(raised, from_answers)

  fill(edit room, @found)
  Tally { count: @found.size, flags: raised | from_answers }
}

// Applies the edge policies, and finds the answers unless those refuse the point.
fn Lister.gather(edit self, asked: Question, range: Interval) -> Flags {
  proved require @is_for(asked)
  claim @is_for(asked) and is_gathered(@found, result, asked, range)
  claim must_refuse(asked, range) or accounts_for_lookups(@found, result, asked, range)
  claim if asked.wanted < asked.grid.floor {
    @found.is_empty() or flags.has(result, flags.unreachable)
  }

  from_others = inverse.other_flags(asked.grid.axes, asked.along, asked.point)
  from_range = range_flags(range, asked.own_axis())
  raised = from_others | from_range
  proof flags.union_has_both(from_others, from_range)

  @found.clear()
  if flags.has(raised, flags.refused) or asked.wanted.is_nan() { return raised | flags.refused }

  from_search = @search(asked, clamped_range(range, asked.own_axis()))
  proof flags.union_has_both(raised, from_search)
  raised | from_search
}

fn fill(edit room: [Answer], found: [Answer]) {
  spec count = min(found.size, room.size)
  claim identical(room[..count], found[..count])
  claim every i in count..room.size { room[i].first.is_nan() and room[i].last.is_nan() }

  unused = Answer { first: F64.nan(), last: F64.nan(), shape: 0, flags: 0 }
  for i in 0..room.size { room[i] = found.get(i) else unused }
}

// Applies the edge policy to a range that's wholly outside, and refuses one that's out of order.
fn range_flags(range: Interval, along: Axis) -> Flags {
  if not range.low <= range.high { return flags.refused }
  if range.high >= along.points[0] and range.low <= along.points[along.points.size - 1] { return 0 }

  match along.edge {
    :refuse => flags.refused
    :clamp => flags.clamped
    :extend => 0
  }
}

// Leaves out the part of a range where the axis has no answers, or moves it to the nearer end.
fn clamped_range(range: Interval, along: Axis) -> Interval {
  if along.edge == :extend { return range }

  (low, high) = (along.points[0], along.points[along.points.size - 1])
  Interval { low: range.low.clamp(low, high), high: range.high.clamp(low, high) }
}

// Returns the flags that the answers themselves call for.
fn flags_of(found: [Answer], room: Size) -> Flags {
  claim flags.has(result, flags.truncated) == (found.size > room)
  claim flags.has(result, flags.extended) == any answer in found { answer.flags != 0 }
  claim flags.has(result, flags.several)
    == (found.size > 1 or any answer in found { answer.first < answer.last })
  claim (result & ~(flags.truncated | flags.extended | flags.several)) == 0

  var raised: Flags = 0
  if found.size > 1 or found.any(answer => answer.first < answer.last) { raised |= flags.several }
  if found.any(answer => answer.flags != 0) { raised |= flags.extended }
  if found.size > room { raised |= flags.truncated }
  raised
}

// Finds the answers in the range, or the nearest places if there are none and the axis clamps.
fn Lister.search(edit self, asked: Question, range: Interval) -> Flags {
  proved require @is_ready(asked, range), not asked.wanted.is_nan()
  claim @is_for(asked)
    and are_listed(@found, asked, range)
    and is_searched(@found, result, asked, range)
  claim if asked.wanted < asked.grid.floor {
    @found.is_empty() or flags.has(result, flags.unreachable)
  }

  ends = [
    @probe.end_at(asked, range.low, is_low: true),
    @probe.end_at(asked, range.high, is_low: false),
  ]

  raised = @collect(asked, range, ends, trusts_ends: probe.can_trust_lookups(asked))
  if flags.has(raised, flags.refused) or not @found.is_empty() { return raised }

  if asked.own_axis().edge == :clamp
      and nearest_value(@solver.profile, asked, range, ends) is some(nearest) {
    // The nearest value may be one that only a lookup gives, and still needs its place.
    _ = @collect(Question { ..asked, wanted: nearest }, range, ends, trusts_ends: true)
  }

  raised | flags.unreachable | (if @found.is_empty() { flags.refused } else { flags.clamped })
}

// Finds the answers in the range. Returns `elsewhere` if there's any more outside it, or `refused`
// if an extension goes too far to give them.
fn Lister.collect(
  edit self,
  asked: Question,
  range: Interval,
  ends: [End; 2],
  trusts_ends: Bool,
) -> Flags {
  proved require @is_ready(asked, range), are_ends(ends, range)
  claim @is_for(asked) and are_listed(@found, asked, range)
  claim result == 0 or result == flags.elsewhere or result == flags.refused
  claim if asked.wanted < asked.grid.floor and every end in ends { end.value != asked.wanted } {
    @found.is_empty()
  }

  claim if result == flags.refused {
    @found.is_empty() and (asked.wanted.is_nan() or is_extensible(asked))
  } else {
    shows_all(@found, result == flags.elsewhere, asked) and every end in ends {
      if trusts_ends and end.value == asked.wanted and asked.own_axis().covers(end.x) {
        not @found.is_empty()
      }
    }
  }

  others = inverse.other_flags(asked.grid.axes, asked.along, asked.point)
  extent: Extent? = match @solver.find(asked.grid, asked.point, asked.wanted, others) {
    :reached(answers) => answers
    :nearest(_) | :unreachable => none
    :refused => return flags.refused
  }

  (line, profile) = (@solver.line(asked.grid), @solver.profile)
  @places.find(line, profile, asked.wanted, extent)
  @places.settle_ends(line, profile, asked.wanted, range, ends, trusts_ends)
  is_elsewhere = @cut_places(asked, range)

  // A lookup rounds in another order, so it may go out of range where the traced curve just didn't.
  is_extended = flags.has(others, flags.extended) or @found.any(answer => answer.flags != 0)
  if is_extended and not @can_look_up_all(asked) {
    @found.clear()
    return flags.refused
  }

  proof if not is_extended { inside_can_be_looked_up(@found, asked) }
  if is_elsewhere { flags.elsewhere } else { 0 }
}

// Makes an answer of each place's part in the range, and says whether anything was left out.
fn Lister.cut_places(edit self, asked: Question, range: Interval) -> Bool {
  spec own = asked.own_axis()
  proved require @is_ready(asked, range)
  claim @is_for(asked) and are_in_range(@found, own, range) and identical(@places, old @places)
  claim result or are_whole(@found, @places.all)
  claim @found.size <= @places.all.size
  claim every x in [range.low, range.high] {
    if own.covers(x) and places.is_held(@places.all, x, range) { not @found.is_empty() }
  }

  line = @solver.line(asked.grid)
  var is_elsewhere = false
  for i, place in @places.all {
    invariant are_in_range(@found, own, range) and @found.size <= i
    invariant every answer in @found { i > 0 and answer.last <= @places.all[i - 1].last }
    invariant is_elsewhere or are_whole(@found, @places.all[..i])
    invariant every x in [range.low, range.high] {
      if own.covers(x) and places.is_held(@places.all[..i], x, range) { not @found.is_empty() }
    }

    is_whole = range.has(place.first) and range.has(place.last)
    if not is_whole { is_elsewhere = true }
    cut = place.cut_to(range) else continue
    part = if is_whole { cut } else { @probe.sure_part(asked, line, place, cut) else continue }
    @found.push(answer_at(place, part, asked.own_axis()))
  }

  is_elsewhere
}

fn Lister.can_look_up_all(edit self, asked: Question) -> Bool {
  proved require @is_for(asked), asked.is_open(), @solver.is_at(asked.grid, asked.point)
  claim @is_for(asked) and identical(@found, old @found)
  claim if result { lookups_accept_answers(@found, asked) }

  for Answer { first, last, .. } in @found {
    if not @solver.can_look_up_ends(asked.grid, first, last, proof_only(asked.point)) {
      return false
    }
  }

  true
}

// Returns the value in the range that's nearest to the wanted one. It's at a knot or at an end.
fn nearest_value(profile: Profile, asked: Question, range: Interval, ends: [End]) -> F64? {
  var values = ends.map(end => end.value)
  values.retain(value => not value.is_nan())
  for knot, x in profile.xs {
    if range.has(x) { values.push(max(profile.values[knot], asked.grid.floor)) }
  }

  // Distances from a far-off value would all round to the same number.
  target = asked.wanted.clamp(try values.min(), try values.max())
  values.min_by(value => (value - target).abs())
}

fn answer_at(place: Place, part: Interval, along: Axis) -> Answer {
  shape = if place.is_level() { level } else { shape_between(place.before, place.after) }
  is_inside = along.covers(part.low) and along.covers(part.high)
  Answer {
    first: part.low,
    last: part.high,
    shape,
    flags: if is_inside { 0 } else { flags.extended },
  }
}

// At an end of the axis, the one side decides.
table shape_between(before: Side, after: Side) -> Shape {
  :below   | :below   => peak
  :above   | :above   => trough
  :below   | _        => rises
  :above   | _        => falls
  :neither | :above   => rises
  :neither | :below   => falls
  :neither | :neither => level
}
