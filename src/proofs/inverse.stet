// What a solver knows between its steps, and the lemmas that carry it from one to the next.

part of inverse

// Says that every axis has the point's position, except the one that's solved along.
pub spec fn Solver.is_at(self, grid: Grid, point: [F64]) -> Bool {
  point.size == grid.axes.size
    and @positions.size == point.size
    and @along < point.size
    and every k in 0..point.size {
      k == @along or identical(@positions[k], grid.axes[k].locate(point[k]))
    }
}

spec fn runs_along(profile: Profile, along: Axis) -> Bool {
  profile.runs_between(along.points[0], along.points[along.points.size - 1])
}

// Says that a curve goes through these values at an axis's first grid points. If the axis isn't
// curved, it has no other knots.
spec fn is_traced(profile: Profile, along: Axis, values: [F64]) -> Bool {
  values.size <= along.points.size
    and profile.follows(along.points[..values.size], values)
    and (along.is_curved()
      or (identical(profile.xs, along.points[..values.size]) and identical(profile.values, values)))
}

// Says that the profile is the whole curve through a point that no axis refuses, and that it hasn't
// been extended.
spec fn Solver.has_traced(self, grid: Grid, point: [F64]) -> Bool {
  @is_at(grid, point)
    and not another_refuses(grid.axes, @along, point)
    and runs_along(@profile, grid.axes[@along])
    and is_traced(@profile, grid.axes[@along], values_along(grid, @along, point))
}

proof fn tracing_a_cell(before: Profile, after: Profile, along: Axis, values: [F64], far: Int) {
  spec last = after.xs.size - 1

  require 0 < far < values.size,
    values.size == along.points.size,
    is_traced(before, along, values[..far])
  require after.starts_with(before), along.is_curved() or last == before.xs.size
  require identical(after.xs[last], along.points[far]), identical(after.values[last], values[far])

  claim is_traced(after, along, values[..=far])
}

// Says that the curve goes through the surface's values at the grid points. If the axis isn't
// curved, its only other knots are at infinity.
spec fn Solver.keeps_grid_points(self, grid: Grid, point: [F64]) -> Bool {
  if point.size != grid.axes.size or @along >= point.size { return false }

  (own, values) = (grid.axes[@along], values_along(grid, @along, point))
  @profile.follows(own.points, values)
    and (own.is_curved() or @profile.only_extends(own.points, values))
}

// Says that answers keep the rules, apart from those that the floor adds.
spec fn is_sound(found: Extent?, grid: Grid, along: Size, point: [F64], wanted: F64) -> Bool {
  point.size == grid.axes.size
    and along < point.size
    and (if found is some(extent) { can_be_given(extent, grid, along, point) } else { true })
    and solves_without_floor(found, grid, along, point, wanted)
}

// Says that an outcome keeps the rules, in its own terms.
pub spec fn is_right(outcome: Outcome, grid: Grid, along: Size, point: [F64], wanted: F64) -> Bool {
  if point.size != grid.axes.size or along >= point.size { return false }
  if wanted.is_nan() or another_refuses(grid.axes, along, point) { return outcome is :refused }

  does_clamp = grid.axes[along].edge == :clamp
  match outcome {
    :reached(extent) => can_be_given(extent, grid, along, point)
      and solves_with_floor(extent, grid, along, point, wanted)
    :nearest(extent) => does_clamp
      and can_be_given(extent, grid, along, point)
      and solves_with_floor(none, grid, along, point, wanted)
    :unreachable => not does_clamp and solves_with_floor(none, grid, along, point, wanted)
    :refused => another_extends(grid.axes, along, point)
  }
}

// Says that a solution has an outcome's answers, and adds just its flags to the other axes'.
spec fn is_written_from(solution: Solution, outcome: Outcome, along: Axis, others: Flags) -> Bool {
  Solution { lowest, highest, flags: raised } = solution
  has_answers = outcome is :reached(_) | :nearest(_)
  is_beyond = has_answers and (along.is_outside(lowest) or along.is_outside(highest))
  is_unreachable = outcome is :nearest(_) | :unreachable

  (raised != 0 or others == 0)
    and adds_flag(raised, others, flags.clamped, outcome is :nearest(_))
    and adds_flag(raised, others, flags.extended, is_beyond)
    and adds_flag(raised, others, flags.refused, not has_answers)
    and adds_flag(raised, others, flags.unreachable, is_unreachable)
    and if outcome is :reached(extent) | :nearest(extent) {
      identical(lowest, extent.lowest)
        and identical(highest, extent.highest)
        and adds_flag(raised, others, flags.several, extent.are_several)
    } else {
      lowest.is_nan() and highest.is_nan()
    }
}

spec fn adds_flag(raised: Flags, others: Flags, flag: Flags, is_added: Bool) -> Bool {
  flags.has(raised, flag) == (is_added or flags.has(others, flag))
}

// Says that these are just the flags that the other axes' policies give.
pub spec fn are_other_flags(raised: Flags, axes: [Axis], along: Size, point: [F64]) -> Bool {
  flags.has(raised, flags.clamped) == another_clamps(axes, along, point)
    and flags.has(raised, flags.extended) == another_extends(axes, along, point)
    and flags.has(raised, flags.refused) == another_refuses(axes, along, point)
    and not flags.has(raised, flags.several)
    and not flags.has(raised, flags.unreachable)
    and not flags.has(raised, flags.elsewhere)
    and not flags.has(raised, flags.truncated)
}

// An infinite end isn't one to look up.
pub spec fn lookups_accept_ends(
  first: F64,
  last: F64,
  grid: Grid,
  along: Size,
  point: [F64],
) -> Bool {
  every x in [first, last] {
    if x.is_finite() { lookup_accepts(x, grid, along, point) }
  }
}

// Says that a curve has a value, or goes below it where that's the floor.
spec fn reaches_with_floor(profile: Profile, grid: Grid, value: F64) -> Bool {
  profile.reaches(value) or (grid.is_floor(value) and any own in profile.values { own < value })
}

// Judges answers by the surface's values at the grid points, as they are before the floor is
// applied.
spec fn solves_without_floor(
  found: Extent?,
  grid: Grid,
  along: Size,
  point: [F64],
  wanted: F64,
) -> Bool {
  require point.size == grid.axes.size, along < point.size

  spans_just_the_meetings(found, values_along(grid, along, point), grid, along, point, wanted)
}

// Says that on a straight axis, an answer inside it is where the grid points meet the wanted value,
// wherever the other answer is.
spec fn inside_ends_are_meetings(
  found: Extent?,
  grid: Grid,
  along: Size,
  point: [F64],
  wanted: F64,
) -> Bool {
  require point.size == grid.axes.size, along < point.size

  some(extent) = found else return true
  (own, values) = (grid.axes[along], values_along(grid, along, point))
  own.is_curved() or every x in [extent.lowest, extent.highest] {
    if own.covers(x) { is_at_a_meeting(x, own.points, values, wanted) }
  }
}

// Says that a span has every grid point where the surface is below the floor.
spec fn takes_in_floored(lowest: F64, highest: F64, grid: Grid, along: Size, point: [F64]) -> Bool {
  require point.size == grid.axes.size, along < point.size

  every i, value in values_along(grid, along, point) {
    if value < grid.floor { lowest <= grid.axes[along].points[i] <= highest }
  }
}

// Lookups only meet the floor at grid points, where the surface is at it or below it.
proof fn floored_points_are_every_meeting(
  found: Extent?,
  all: Extent,
  grid: Grid,
  along: Size,
  point: [F64],
  floor: F64,
) {
  spec xs = grid.axes[along].points

  require point.size == grid.axes.size, along < point.size, grid.is_floor(floor)
  require misses_none(found, xs, values_along(grid, along, point), floor)
  require takes_in_floored(all.lowest, all.highest, grid, along, point)
  require if found is some(met) { all.lowest <= met.lowest and met.highest <= all.highest }
  require all.are_several or not all.lowest < all.highest

  claim misses_none(all, xs, lookups_along(grid, along, point), floor)

  (values, lookups) = (values_along(grid, along, point), lookups_along(grid, along, point))
  prove every i in 0..xs.size {
    if meets(lookups, i, floor) {
      lookups[i] == floor
        and (values[i] < floor or meets(values, i, floor))
        and all.lowest <= xs[i] <= all.highest
    }
  }
}

// Lookups meet a value above the floor just where the surface does.
proof fn the_floor_changes_nothing(
  found: Extent?,
  grid: Grid,
  along: Size,
  point: [F64],
  wanted: F64,
) {
  require point.size == grid.axes.size, along < point.size
  require wanted >= grid.floor,
    not grid.is_floor(wanted),
    solves_without_floor(found, grid, along, point, wanted)
  claim solves_with_floor(found, grid, along, point, wanted)

  (values, lookups) = (values_along(grid, along, point), lookups_along(grid, along, point))
  prove every i in 0..values.size {
    meets(lookups, i, wanted) == meets(values, i, wanted)
      and (lookups[i] == wanted) == (values[i] == wanted)
  }

  prove every i in 0..values.size {
    if is_close(values[i], wanted, grid) { is_close(lookups[i], wanted, grid) }
  }
}

// Says that answers are in order, and can be looked up unless another axis is extended.
spec fn can_be_given(extent: Extent, grid: Grid, along: Size, point: [F64]) -> Bool {
  Extent { lowest, highest, are_several } = extent
  along < grid.axes.size
    and lowest <= highest
    and (are_several or identical(lowest, highest))
    and (grid.axes[along].edge == :extend or is_inside(extent, grid.axes[along]))
    and (if lowest.is_finite() {
      is_accepted_unless_extended(lowest, grid, along, point)
    } else {
      are_several
    })
    and (if highest.is_finite() {
      is_accepted_unless_extended(highest, grid, along, point)
    } else {
      are_several
    })
}

spec fn is_accepted_unless_extended(x: F64, grid: Grid, along: Size, point: [F64]) -> Bool {
  another_extends(grid.axes, along, point) or lookup_accepts(x, grid, along, point)
}

// Says that each answer beyond the axis's ends can be looked up, or else ends a level stretch.
spec fn extends_soundly(
  profile: Profile,
  grid: Grid,
  along: Size,
  point: [F64],
  wanted: F64,
) -> Bool {
  along < grid.axes.size and every i in 0..profile.xs.size {
    own = grid.axes[along]
    is_level = not profile.xs[i].is_finite() and meets_twice(profile.values, wanted)
    (profile.values[i] != wanted or own.covers(profile.xs[i]) or is_level)
      and if profile.crossing(i, wanted) is some(x) {
        own.covers(x) or (x.is_finite() and lookup_accepts(x, grid, along, point))
      } else {
        true
      }
  }
}

// Says that a curve has all of another's knots, and at most one more before them.
spec fn has_same_knots_inside(extended: Profile, profile: Profile) -> Bool {
  from = if extended.xs[0].is_finite() { 0 } else { 1 }
  from + profile.xs.size <= extended.xs.size and every i in 0..profile.xs.size {
    identical(extended.xs[from + i], profile.xs[i])
      and identical(extended.values[from + i], profile.values[i])
  }
}

proof fn lookups_accept_an_answer(
  x: F64,
  profile: Profile,
  grid: Grid,
  along: Size,
  point: [F64],
  wanted: F64,
) {
  require point.size == grid.axes.size,
    along < point.size,
    not another_refuses(grid.axes, along, point)
  require grid.axes[along].covers(x)
    or (profile.is_answer(x, wanted) and extends_soundly(profile, grid, along, point, wanted))
  claim if x.is_finite() {
    is_accepted_unless_extended(x, grid, along, point)
  } else {
    meets_twice(profile.values, wanted) and not grid.axes[along].covers(x)
  }

  lookups_accept_the_inside(x, grid, along, point)
}

proof fn lookups_accept_the_inside(x: F64, grid: Grid, along: Size, point: [F64]) {
  require point.size == grid.axes.size,
    along < point.size,
    not another_refuses(grid.axes, along, point)
  claim if grid.axes[along].covers(x) { is_accepted_unless_extended(x, grid, along, point) }

  if grid.axes[along].covers(x) and not another_extends(grid.axes, along, point) {
    surface.never_overshoots(grid, point.with_item_at(along, x))
  }
}

// Adding ties hides no answer, and on a straight axis it only adds grid points that just miss.
proof fn ties_agree_with_lookups(
  solver: Solver,
  grid: Grid,
  point: [F64],
  found: Extent?,
  all: Extent,
  wanted: F64,
) {
  spec (profile, along) = (solver.profile, solver.along)
  spec line = solver.line(grid)

  require solver.is_at(grid, point), solver.keeps_grid_points(grid, point)
  require not another_refuses(grid.axes, along, point)
  require adds_near_knots(line, profile, wanted, found, all),
    solves_without_floor(found, grid, along, point, wanted)
  require if found is some(extent) { extent.lowest <= extent.highest }
  require inside_ends_are_meetings(found, grid, along, point, wanted)

  claim solves_without_floor(all, grid, along, point, wanted)

  (own, values) = (grid.axes[along], values_along(grid, along, point))
  if found is some(extent) {
    ties_keep_meetings(profile, extent, all, own.points, values, wanted)
  }

  prove misses_none(all, own.points, values, wanted)
  if not own.is_curved()
      and is_inside(all, own)
      and not others_are_far_out(grid.axes, along, point) {
    the_limit_is_a_billionth(solver, grid, point)
    ties_are_at_grid_points(solver, grid, point, wanted)
    prove owes_to_rounding(all, own.points, values, wanted, grid)
  }
}

spec fn is_close_enough(limit: F64, grid: Grid) -> Bool {
  any stored in grid.values { limit <= 1e-9 * max(stored.abs(), margins.least_size) }
}

proof fn only_one_axis_counts(axes: [Axis], along: Size, point: [F64], extended: Int, k: Int) {
  require point.size == axes.size, not another_refuses(axes, along, point), 0 <= k <= axes.size
  require every j in 0..axes.size {
    j == along or j == extended or not axes[j].must_extend(point[j])
  }

  decreases k
  claim widths_out(axes, along, point, k) <= if 0 <= extended < k { 1000.0 } else { 1.0 }

  if k > 0 { only_one_axis_counts(axes, along, point, extended, k - 1) }
}

proof fn positions_are_as_far_out(solver: Solver, grid: Grid, point: [F64], k: Int) {
  require solver.is_at(grid, point), 0 <= k <= point.size
  decreases k
  claim identical(
    margins.magnification(solver.positions, solver.along, k),
    widths_out(grid.axes, solver.along, point, k),
  )

  if k > 0 { positions_are_as_far_out(solver, grid, point, k - 1) }
}

proof fn the_limit_is_a_billionth(solver: Solver, grid: Grid, point: [F64]) {
  require solver.is_at(grid, point), not another_refuses(grid.axes, solver.along, point)
  require not others_are_far_out(grid.axes, solver.along, point)
  claim is_close_enough(solver.line(grid).limit, grid)

  positions_are_as_far_out(solver, grid, point, point.size)
  prove solver.line(grid).limit == 1e-9 * max(grid.largest, margins.least_size)

  stride_is_positive(grid.axes, grid.axes.size)
  if grid.largest == 0.0 {
    prove margins.least_size <= max(grid.values[0].abs(), margins.least_size)
  }
}

proof fn ties_are_at_grid_points(solver: Solver, grid: Grid, point: [F64], wanted: F64) {
  spec (profile, along) = (solver.profile, solver.along)
  spec line = solver.line(grid)
  spec (xs, values) = (grid.axes[along].points, values_along(grid, along, point))

  require solver.is_at(grid, point), solver.keeps_grid_points(grid, point)
  require not grid.axes[along].is_curved(), has_near_miss(line, profile, wanted)
  require is_close_enough(line.limit, grid)

  claim another_blends(grid.axes, along, point)
  claim any value in values { value != wanted and is_close(value, wanted, grid) }
  claim every x: F64 {
    if is_near_knot(line, profile, x, wanted) {
      any i in 0..xs.size { xs[i] == x and is_close(values[i], wanted, grid) }
    }
  }

  from = if profile.xs[0] == -F64.infinity() { 1 } else { 0 }
  prove every knot in 0..profile.xs.size {
    if is_within_limit(line, profile, knot, wanted) {
      0 <= knot - from < xs.size
        and identical(xs[knot - from], profile.xs[knot])
        and identical(values[knot - from], profile.values[knot])
        and is_close(values[knot - from], wanted, grid)
    }
  }
}
