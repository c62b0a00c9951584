// What a solver knows between its steps, and the lemmas that carry it from one to the next.

part of inverse

// Says that every axis has the point's position, except the one that's solved along.
spec fn Solver.is_at(self, grid: Grid, point: [F64]) -> Bool {
  point.size == grid.axes.size
    and @positions.size == point.size
    and @along < point.size
    and every k in 0..point.size {
      k == @along or identical(@positions[k], grid.axes[k].locate(point[k]))
    }
}

spec fn runs_along(line: Profile, along: Axis) -> Bool {
  line.runs_between(along.points[0], along.points[along.points.size - 1])
}

// Says that a curve goes through these values at an axis's first grid points. If the axis isn't
// curved, it has no other knots.
spec fn is_traced(line: Profile, along: Axis, values: [F64]) -> Bool {
  values.size <= along.points.size
    and line.follows(along.points[..values.size], values)
    and (along.is_curved()
      or (identical(line.xs, along.points[..values.size]) and identical(line.values, values)))
}

proof fn tracing_a_cell(before: Profile, after: Profile, along: Axis, values: [F64], far: Int) {
  spec last = after.xs.size - 1

  require 0 < far < values.size,
    values.size == along.points.size,
    is_traced(before, along, values[..far])
  require after.starts_with(before), along.is_curved() or last == before.xs.size
  require identical(after.xs[last], along.points[far]), identical(after.values[last], values[far])

  claim is_traced(after, along, values[..=far])
}

// Says that a solution has just the flags that come from the axis that it's solved along.
spec fn is_flagged_by(solution: Solution, along: Axis) -> Bool {
  Solution { lowest, highest, flags: raised } = solution
  if flags.has(raised, flags.refused) {
    return raised == flags.refused | flags.unreachable and lowest.is_nan() and highest.is_nan()
  }

  flags.has(raised, flags.extended) == (along.is_outside(lowest) or along.is_outside(highest))
    and flags.has(raised, flags.clamped) == flags.has(raised, flags.unreachable)
    and (along.edge == :clamp or not flags.has(raised, flags.unreachable))
}

// Says that each answer beyond the axis's ends can be looked up, or else ends a level stretch.
spec fn extends_soundly(line: Profile, grid: Grid, along: Size, point: [F64], wanted: F64) -> Bool {
  along < grid.axes.size and every i in 0..line.xs.size {
    own = grid.axes[along]
    is_level = not line.xs[i].is_finite() and profile.meets_twice(line.values, wanted)
    (line.values[i] != wanted or own.covers(line.xs[i]) or is_level)
      and if line.crossing(i, wanted) is some(x) {
        own.covers(x) or (x.is_finite() and has_value_at(x, grid, along, point))
      } else {
        true
      }
  }
}

// Says that a curve has all of another's knots, and at most one more before them.
spec fn has_same_knots_inside(extended: Profile, line: Profile) -> Bool {
  from = if extended.xs[0].is_finite() { 0 } else { 1 }
  from + line.xs.size <= extended.xs.size and every i in 0..line.xs.size {
    identical(extended.xs[from + i], line.xs[i])
      and identical(extended.values[from + i], line.values[i])
  }
}

proof fn answer_has_a_value(
  x: F64,
  line: Profile,
  grid: Grid,
  along: Size,
  point: [F64],
  wanted: F64,
) {
  require point.size == grid.axes.size,
    along < point.size,
    not another_refuses(grid.axes, along, point)
  require grid.axes[along].covers(x)
    or (line.is_answer(x, wanted) and extends_soundly(line, grid, along, point, wanted))
  claim if x.is_finite() {
    another_extends(grid.axes, along, point) or has_value_at(x, grid, along, point)
  } else {
    profile.meets_twice(line.values, wanted) and not grid.axes[along].covers(x)
  }

  if grid.axes[along].covers(x) and not another_extends(grid.axes, along, point) {
    surface.never_overshoots(grid, point.with_item_at(along, x))
  }
}
