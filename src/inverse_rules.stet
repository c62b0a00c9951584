// What's claimed of every solution that's written for C.

part of inverse

// Says that a solution is flagged as the other axes' policies demand, and that its own axis adds a
// flag only for the reason that the flag stands for.
pub spec fn is_flagged_rightly(
  solution: Solution,
  axes: [Axis],
  along: Size,
  point: [F64],
  wanted: F64,
) -> Bool {
  if point.size != axes.size or along >= axes.size { return false }

  Solution { lowest, highest, flags: raised } = solution
  own = axes[along]
  is_refused = flags.has(raised, flags.refused)
  is_unreachable = flags.has(raised, flags.unreachable)
  is_beyond = not is_refused and (own.is_outside(lowest) or own.is_outside(highest))
  must_refuse = wanted.is_nan() or another_refuses(axes, along, point)

  (every k in 0..axes.size {
    if k != along and axes[k].is_outside(point[k]) { raised != 0 }
  })
    and flags.has(raised, flags.clamped)
      == (another_clamps(axes, along, point) or (is_unreachable and not is_refused))
    and flags.has(raised, flags.extended) == (another_extends(axes, along, point) or is_beyond)
    and (is_refused or not must_refuse)
    and (is_refused or not is_unreachable or own.edge == :clamp)
    and (not is_refused or (lowest.is_nan() and highest.is_nan()))
}

// Says that a solution which isn't refused has numbers for answers, which are in order, are the
// same unless they're several, and are inside the axis unless it extends.
pub spec fn is_in_order(solution: Solution, along: Axis) -> Bool {
  Solution { lowest, highest, flags: raised } = solution
  if flags.has(raised, flags.refused) { return true }

  lowest <= highest
    and (flags.has(raised, flags.several) or identical(lowest, highest))
    and (along.edge == :extend or not (along.is_outside(lowest) or along.is_outside(highest)))
}

// Judges a solution by what lookups give at the grid points of the axis that it's solved along.
// Wherever those meet the wanted value, the answers span it, and if they meet it twice, it's
// flagged as several. If straight lines join them, any other answer is outside the axis, or
// else comes from rounding between grid lines, or is for the floor.
pub spec fn agrees_with_lookups(
  solution: Solution,
  grid: Grid,
  along: Size,
  point: [F64],
  wanted: F64,
) -> Bool {
  if point.size != grid.axes.size or along >= point.size { return false }
  if wanted.is_nan() or another_refuses(grid.axes, along, point) { return true }

  // The only other reason to give up is that another axis is extended too far.
  is_refused = flags.has(solution.flags, flags.refused)
  if is_refused and not flags.has(solution.flags, flags.unreachable) {
    return another_extends(grid.axes, along, point)
  }

  (not is_refused or grid.axes[along].edge != :clamp)
    and solves_with_floor(extent_of(solution), grid, along, point, wanted)
}

// Judges answers by what lookups give at the grid points, which is never below the floor.
spec fn solves_with_floor(
  found: Extent?,
  grid: Grid,
  along: Size,
  point: [F64],
  wanted: F64,
) -> Bool {
  require point.size == grid.axes.size, along < point.size

  values = lookups_along(grid, along, point)
  if grid.is_floor(wanted) {
    return misses_none(found, grid.axes[along].points, values, wanted)
  }

  (found is none or wanted >= grid.floor)
    and spans_just_the_meetings(found, values, grid, along, point, wanted)
}

// Says that the answers span every place where these values meet the wanted one. If straight lines
// join the values and the answers are inside the axis, only rounding adds any other.
spec fn spans_just_the_meetings(
  found: Extent?,
  values: [F64],
  grid: Grid,
  along: Size,
  point: [F64],
  wanted: F64,
) -> Bool {
  require point.size == grid.axes.size, along < point.size

  own = grid.axes[along]
  is_straight = own.curve == :linear or own.points.size <= 2
  misses_none(found, own.points, values, wanted)
    and if found is some(extent) and is_straight and is_inside(extent, own) {
      invents_none(extent, own.points, values, wanted)
        or (another_blends(grid.axes, along, point)
          and owes_to_rounding(extent, own.points, values, wanted, grid))
        or others_are_far_out(grid.axes, along, point)
    } else {
      true
    }
}

// Says that one of these values just misses the wanted one, and that each answer is at such a value
// or at a place where they meet it.
spec fn owes_to_rounding(
  extent: Extent,
  xs: [F64],
  values: [F64],
  wanted: F64,
  grid: Grid,
) -> Bool {
  xs.size == values.size
    and (any value in values { value != wanted and is_close(value, wanted, grid) })
    and every x in [extent.lowest, extent.highest] {
      is_at_a_meeting(x, xs, values, wanted)
        or any i in 0..xs.size { xs[i] == x and is_close(values[i], wanted, grid) }
    }
}

// Says that two values are within a billionth of the table's largest of each other. A value that's
// too small for full precision counts as the smallest that isn't.
spec fn is_close(a: F64, b: F64, grid: Grid) -> Bool {
  any stored in grid.values {
    (a - b).abs() <= 1e-9 * max(stored.abs(), 2.2250738585072014e-308)
  }
}

spec fn is_inside(extent: Extent, along: Axis) -> Bool {
  not along.is_outside(extent.lowest) and not along.is_outside(extent.highest)
}

// The harm: if lookups rise past the wanted value and fall back, as at a stall, C is never handed
// one answer or none. It's told that there are several, and gets one from each side of the peak.
pub proof fn a_stall_is_flagged(
  solution: Solution,
  grid: Grid,
  along: Size,
  point: [F64],
  wanted: F64,
  before: Size,
  peak: Size,
  after: Size,
) {
  spec values = lookups_along(grid, along, point)

  require agrees_with_lookups(solution, grid, along, point, wanted)
  require not another_extends(grid.axes, along, point), not another_refuses(grid.axes, along, point)
  require before < peak < after < values.size
  require values[before] < wanted < values[peak], values[after] < wanted

  claim flags.has(solution.flags, flags.several)
    and not flags.has(solution.flags, flags.unreachable)
  claim solution.lowest <= grid.axes[along].points[peak] <= solution.highest

  prove every i in 0..values.size { not values[i].is_nan() } by {
    surface.never_overshoots(grid, point.with_item_at(along, grid.axes[along].points[i]))
  }

  profile.meets_on_the_way(values, before, peak, wanted)
  profile.meets_on_the_way(values, peak, after, wanted)
}

// Returns the answers that C reads from a solution, or none if it's flagged as unreachable.
spec fn extent_of(solution: Solution) -> Extent? {
  Solution { lowest, highest, flags: raised } = solution
  if flags.has(raised, flags.unreachable) { return none }

  Extent { lowest, highest, are_several: flags.has(raised, flags.several) }
}

// Says that a lookup at an answer isn't refused. Only several answers can reach to infinity.
pub spec fn can_be_looked_up(solution: Solution, grid: Grid, along: Size, point: [F64]) -> Bool {
  flags.has(solution.flags, flags.refused) or every x in [solution.lowest, solution.highest] {
    if x.is_finite() {
      lookup_accepts(x, grid, along, point)
    } else {
      flags.has(solution.flags, flags.several)
    }
  }
}

// Says that a lookup at x isn't refused, given that no other axis refuses the point.
spec fn lookup_accepts(x: F64, grid: Grid, along: Size, point: [F64]) -> Bool {
  point.size == grid.axes.size
    and along < point.size
    and not grid.axes[along].must_refuse(x)
    and not value_at(grid, point.with_item_at(along, x)).is_nan()
}

spec fn another_blends(axes: [Axis], along: Size, point: [F64]) -> Bool {
  any k in 0..min(axes.size, point.size) {
    k != along and not axes[k].points.has(point[k]) and not axes[k].must_clamp(point[k])
  }
}

pub spec fn another_clamps(axes: [Axis], along: Size, point: [F64]) -> Bool {
  any k in 0..min(axes.size, point.size) { k != along and axes[k].must_clamp(point[k]) }
}

pub spec fn another_extends(axes: [Axis], along: Size, point: [F64]) -> Bool {
  any k in 0..min(axes.size, point.size) { k != along and axes[k].must_extend(point[k]) }
}

// Says that the other axes are so far out that together they magnify rounding over 1,000 times.
spec fn others_are_far_out(axes: [Axis], along: Size, point: [F64]) -> Bool {
  widths_out(axes, along, point, axes.size) > 1000.0
}

// Multiplies together how many cell widths the point is outside each other axis among the first k.
// Each counts as at least 1, and at most 1,000.
spec fn widths_out(axes: [Axis], along: Size, point: [F64], k: Int) -> F64 {
  claim result >= 1.0

  if not 0 < k <= min(axes.size, point.size) { return 1.0 }

  (earlier, own) =
    (widths_out(axes, along, point, k - 1), -axes[k - 1].locate(point[k - 1]).fraction)
  if k - 1 != along and own > 1.0 { earlier * min(own, 1000.0) } else { earlier }
}

// It takes at least two other axes to be that far out, however far one of them is extended.
pub proof fn one_axis_is_never_far_out(axes: [Axis], along: Size, point: [F64], extended: Int) {
  require point.size == axes.size, not another_refuses(axes, along, point)
  require every k in 0..axes.size {
    k == along or k == extended or not axes[k].must_extend(point[k])
  }

  claim not others_are_far_out(axes, along, point)

  only_one_axis_counts(axes, along, point, extended, axes.size)
}

pub spec fn another_refuses(axes: [Axis], along: Size, point: [F64]) -> Bool {
  any k in 0..min(axes.size, point.size) { k != along and axes[k].must_refuse(point[k]) }
}
