// Lemmas that carry what's known about a profile's knots over to the grid points among them.

part of profile

// Returns the first knot, starting at `from`, that meets the wanted value.
pub spec fn next_meeting(values: [F64], from: Int, wanted: F64) -> Int {
  decreases values.size - from
  claim result >= from

  if from >= values.size or meets(values, from, wanted) { return from }
  next_meeting(values, from + 1, wanted)
}

pub proof fn meets_on_the_way(values: [F64], from: Int, to: Int, wanted: F64) {
  spec knot = next_meeting(values, from, wanted)

  require 0 <= from < to < values.size, every value in values { not value.is_nan() }
  require values[from] <= wanted < values[to] or values[from] >= wanted > values[to]
  decreases to - from

  claim knot < to and meets(values, knot, wanted)

  if not meets(values, from, wanted) { meets_on_the_way(values, from + 1, to, wanted) }
}

// Returns a knot that's at this place on the curve.
spec fn Profile.knot_at(self, x: F64, value: F64) -> Int {
  claim if @passes(x, value) {
    0 <= result < @xs.size and @xs[result] == x and @values[result] == value
  }

  range_list(0, @xs.size).find_where(i => @xs.get(i) == x and @values.get(i) == value) else 0
}

// Where two neighboring grid points' values meet the wanted one, so does a knot between them.
proof fn a_knot_meets_too(profile: Profile, xs: [F64], values: [F64], wanted: F64, i: Int) {
  spec knot = next_meeting(profile.values, profile.knot_at(xs[i], values[i]), wanted)

  require axis.are_breakpoints(xs), profile.follows(xs, values), meets(values, i, wanted)

  claim meets(profile.values, knot, wanted) and xs[i] <= profile.xs[knot]
  claim profile.xs[meeting_end(profile.values, knot, wanted)] <= xs[meeting_end(values, i, wanted)]
  claim if values[i] == wanted {
    knot == profile.knot_at(xs[i], values[i])
  } else {
    knot < profile.knot_at(xs[i + 1], values[i + 1])
  }

  if values[i] != wanted {
    from = profile.knot_at(xs[i], values[i])
    meets_on_the_way(profile.values, from, profile.knot_at(xs[i + 1], values[i + 1]), wanted)
  }
}

proof fn two_knots_meet_too(
  profile: Profile,
  xs: [F64],
  values: [F64],
  wanted: F64,
  i: Int,
  j: Int,
) {
  require axis.are_breakpoints(xs), profile.follows(xs, values)
  require i < j, meets(values, i, wanted), meets(values, j, wanted)
  claim meets_twice(profile.values, wanted)

  a_knot_meets_too(profile, xs, values, wanted, i)
  a_knot_meets_too(profile, xs, values, wanted, j)
  prove profile.passes(xs[i], values[i])
    and profile.passes(xs[i + 1], values[i + 1])
    and profile.passes(xs[j], values[j])
  prove profile.knot_at(xs[i], values[i]) < profile.knot_at(xs[i + 1], values[i + 1])
}

// Turning points and extensions can add answers, but never hide one that the grid points show.
pub proof fn extra_knots_keep_meetings(
  profile: Profile,
  found: Extent?,
  xs: [F64],
  values: [F64],
  wanted: F64,
) {
  require axis.are_breakpoints(xs), profile.follows(xs, values)
  require misses_none(found, profile.xs, profile.values, wanted)
  claim misses_none(found, xs, values, wanted)

  prove every i in 0..xs.size {
    if meets(values, i, wanted) {
      found is some(extent)
        and extent.lowest <= xs[meeting_end(values, i, wanted)]
        and xs[i] <= extent.highest
    }
  } by {
    if meets(values, i, wanted) { a_knot_meets_too(profile, xs, values, wanted, i) }
  }

  prove every j in 0..xs.size {
    every i in 0..j {
      if meets(values, i, wanted) and meets(values, j, wanted) {
        meets_twice(profile.values, wanted)
      }
    }
  } by {
    if meets(values, i, wanted) and meets(values, j, wanted) {
      two_knots_meet_too(profile, xs, values, wanted, i, j)
    }
  }
}

// Says that a curve's knots are just these, and any at infinity.
pub spec fn Profile.only_extends(self, xs: [F64], values: [F64]) -> Bool {
  from = if @xs[0] == -F64.infinity() { 1 } else { 0 }
  to = if @xs[@xs.size - 1] == F64.infinity() { @xs.size - 1 } else { @xs.size }
  xs.size == to - from and values.size == xs.size and every i in 0..xs.size {
    identical(@xs[from + i], xs[i]) and identical(@values[from + i], values[i])
  }
}

// If neither answer is on an extension, the grid points account for them.
pub proof fn extensions_add_none_inside(
  profile: Profile,
  extent: Extent,
  xs: [F64],
  values: [F64],
  wanted: F64,
) {
  require axis.are_breakpoints(xs), profile.only_extends(xs, values)
  require invents_none(extent, profile.xs, profile.values, wanted)
  require shows_extensions(extent, profile.xs, profile.values, wanted)
  require xs[0] <= extent.lowest, extent.highest <= xs[xs.size - 1]
  claim invents_none(extent, xs, values, wanted)

  from = if profile.xs[0] == -F64.infinity() { 1 } else { 0 }
  prove every i in 0..profile.xs.size {
    if meets(profile.values, i, wanted) {
      meets(values, i - from, wanted)
        and profile.xs[i] == xs[i - from]
        and profile.xs[meeting_end(profile.values, i, wanted)]
          == xs[meeting_end(values, i - from, wanted)]
    }
  }
}

// An extension's answers are all outside the axis, so the grid points account for one that's
// inside.
pub proof fn inside_is_at_a_meeting(
  profile: Profile,
  x: F64,
  xs: [F64],
  values: [F64],
  wanted: F64,
) {
  require axis.are_breakpoints(xs), profile.only_extends(xs, values), profile.is_answer(x, wanted)
  claim if xs[0] <= x <= xs[xs.size - 1] { is_at_a_meeting(x, xs, values, wanted) }

  from = if profile.xs[0] == -F64.infinity() { 1 } else { 0 }
  prove every i in 0..profile.xs.size {
    is_here = (profile.values[i] == wanted and profile.xs[i] == x)
      or identical(profile.crossing(i, wanted), some(x))
    if is_here and xs[0] <= x <= xs[xs.size - 1] {
      meets(values, i - from, wanted)
        and xs[i - from] <= x <= xs[meeting_end(values, i - from, wanted)]
    }
  }
}

// Says that one extent leaves out no knot that another reaches, and is several if that is.
pub spec fn Profile.keeps_knots(self, all: Extent, found: Extent) -> Bool {
  (all.are_several or not found.are_several) and every x in @xs {
    (x < found.lowest or all.lowest <= x) and (x > found.highest or x <= all.highest)
  }
}

// Counting knots as answers never hides an answer that the grid points show.
pub proof fn ties_keep_meetings(
  profile: Profile,
  found: Extent,
  all: Extent,
  xs: [F64],
  values: [F64],
  wanted: F64,
) {
  require profile.follows(xs, values), misses_none(found, xs, values, wanted)
  require profile.keeps_knots(all, found)
  claim misses_none(all, xs, values, wanted)
}

// A curve reaches every value between two that it has.
pub proof fn has_no_gaps(profile: Profile, wanted: F64) {
  require profile.reaches(wanted)
  claim any i in 0..profile.values.size { meets(profile.values, i, wanted) }
}
