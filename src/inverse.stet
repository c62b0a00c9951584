// Solves backward along one axis of a grid, for one point at a time.

import ./axis { Axis, Position, is_in_range }
import ./cell { Cell }
import ./flags { Flags }
import ./grid { Grid }
import ./profile { Answers, Arc, Profile, invents_none, misses_none }
import ./surface { Query, value_at, values_along }

// The lowest and highest coordinates that give a wanted value. They're the same unless the flags
// have `several`, and they're NaN just when the flags have `refused`.
pub data Solution { lowest: F64, highest: F64, flags: Flags }

// Scratch space, which is made once for a batch.
pub type Solver {
  pub readonly along: Size,
  positions: List<Position>,
  cell: Cell,
  profile: Profile,
}

pub fn Solver.new(grid: Grid, along: Size) -> Solver {
  claim result.along == along

  positions = List.filled(grid.axes.size, Position { anchor: 0, far: 0, fraction: 0.0 })
  Solver { along, positions, cell: Cell.new(grid), profile: Profile.new() }
}

// Says that every axis has the point's position, except the one that's solved along.
spec fn Solver.is_at(self, grid: Grid, point: [F64]) -> Bool {
  point.size == grid.axes.size
    and @positions.size == point.size
    and @along < point.size
    and every k in 0..point.size {
      k == @along or identical(@positions[k], grid.axes[k].locate(point[k]))
    }
}

pub fn Solver.solve(edit self, grid: Grid, point: [F64], wanted: F64) -> Solution {
  require point.size == grid.axes.size, @positions.size == point.size, @along < point.size
  claim @along == old @along
  claim is_flagged_rightly(result, grid.axes, @along, point, wanted)
  claim is_in_order(result, grid.axes[@along])
  claim agrees_with_lookups(result, grid, @along, point, wanted)
  claim can_be_looked_up(result, grid, @along, point)

  var raised = other_flags(grid.axes, @along, point)
  if wanted.is_nan() { raised |= flags.refused }
  if flags.has(raised, flags.refused) { return refusal(raised) }

  for k, each_axis in grid.axes {
    if k != @along { @positions[k] = each_axis.locate(point[k]) }
  }

  at: ProofOnly<List<F64>> = proof_only(point)
  if not @trace(grid, at) { return refusal(raised) }

  // A lookup refuses to extend to a value that's out of range, so that has no answer.
  along = grid.axes[@along]
  spec values = values_along(grid, @along, point)
  spec traced = @profile
  if along.edge == :extend and is_in_range(wanted) {
    @extend_ends(grid, wanted, at)
    proof extending_follows(@profile, traced, along.points, values)
  }

  found = search(@profile, along, wanted)
  proof profile.knots_hide_nothing(@profile, answers_of(found), along.points, values, wanted)

  proof if not flags.has(found.flags, flags.refused) {
    answer_has_a_value(found.lowest, @profile, grid, @along, point, wanted)
    answer_has_a_value(found.highest, @profile, grid, @along, point, wanted)
  }

  // A lookup rounds in another order, so it may go out of range where the traced curve just didn't.
  if flags.has(raised, flags.extended) {
    for x in [found.lowest, found.highest] {
      if x.is_finite() and @is_refused_at(grid, x, at) { return refusal(raised) }
    }
  }

  proof flags.union_has_both(found.flags, raised)
  prove identical(answers_of(Solution { ..found, flags: found.flags | raised }), answers_of(found))
  Solution { ..found, flags: found.flags | raised }
}

// Says that a solution is flagged as the other axes' policies demand, and that its own axis adds a
// flag only for the reason that the flag stands for.
pub spec fn is_flagged_rightly(
  solution: Solution,
  axes: [Axis],
  along: Size,
  point: [F64],
  wanted: F64,
) -> Bool {
  if point.size != axes.size or along >= axes.size { return false }

  Solution { lowest, highest, flags: raised } = solution
  own = axes[along]
  is_refused = flags.has(raised, flags.refused)
  is_unreachable = flags.has(raised, flags.unreachable)
  is_beyond = not is_refused and (own.is_outside(lowest) or own.is_outside(highest))
  must_refuse = wanted.is_nan() or another_refuses(axes, along, point)

  (every k in 0..axes.size {
    if k != along and axes[k].is_outside(point[k]) { raised != 0 }
  })
    and flags.has(raised, flags.clamped)
      == (another_clamps(axes, along, point) or (is_unreachable and not is_refused))
    and flags.has(raised, flags.extended) == (another_extends(axes, along, point) or is_beyond)
    and (is_refused or not must_refuse)
    and (is_refused or not is_unreachable or own.edge == :clamp)
    and (not is_refused or (lowest.is_nan() and highest.is_nan()))
}

// Says that a solution which isn't refused has numbers for answers, which are in order, are the
// same unless they're several, and are inside the axis unless it extends.
pub spec fn is_in_order(solution: Solution, along: Axis) -> Bool {
  Solution { lowest, highest, flags: raised } = solution
  if flags.has(raised, flags.refused) { return true }

  lowest <= highest
    and (flags.has(raised, flags.several) or identical(lowest, highest))
    and (along.edge == :extend or not (along.is_outside(lowest) or along.is_outside(highest)))
}

// Judges a solution by what lookups give at the grid points of the axis that it's solved along.
// Wherever those meet the wanted value, the answers span it, and if they meet it twice, it's
// flagged as several. If straight lines join them and don't extend, it has no other answers.
pub spec fn agrees_with_lookups(
  solution: Solution,
  grid: Grid,
  along: Size,
  point: [F64],
  wanted: F64,
) -> Bool {
  if point.size != grid.axes.size or along >= point.size { return false }
  if wanted.is_nan() or another_refuses(grid.axes, along, point) { return true }

  // The only other reason to give up is that another axis is extended too far.
  is_refused = flags.has(solution.flags, flags.refused)
  if is_refused and not flags.has(solution.flags, flags.unreachable) {
    return another_extends(grid.axes, along, point)
  }

  own = grid.axes[along]
  values = values_along(grid, along, point)
  found = answers_of(solution)
  misses_none(found, own.points, values, wanted)
    and (not is_refused or own.edge != :clamp)
    and if found is some(answers) and not own.is_curved() and own.edge != :extend {
      invents_none(answers, own.points, values, wanted)
    } else {
      true
    }
}

// The harm: if lookups rise past the wanted value and fall back, as at a stall, C is never handed
// one answer or none. It's told that there are several, and gets one from each side of the peak.
pub proof fn a_stall_is_flagged(
  solution: Solution,
  grid: Grid,
  along: Size,
  point: [F64],
  wanted: F64,
  before: Size,
  peak: Size,
  after: Size,
) {
  spec values = values_along(grid, along, point)

  require agrees_with_lookups(solution, grid, along, point, wanted)
  require not another_extends(grid.axes, along, point), not another_refuses(grid.axes, along, point)
  require before < peak < after < values.size
  require values[before] < wanted < values[peak], values[after] < wanted

  claim flags.has(solution.flags, flags.several)
    and not flags.has(solution.flags, flags.unreachable)
  claim solution.lowest <= grid.axes[along].points[peak] <= solution.highest

  prove every i in 0..values.size { not values[i].is_nan() } by {
    surface.never_overshoots(grid, point.with_item_at(along, grid.axes[along].points[i]))
  }

  profile.meets_on_the_way(values, before, peak, wanted)
  profile.meets_on_the_way(values, peak, after, wanted)
}

// Returns the answers that C reads from a solution, or none if it's flagged as unreachable.
spec fn answers_of(solution: Solution) -> Answers? {
  Solution { lowest, highest, flags: raised } = solution
  if flags.has(raised, flags.unreachable) { return none }

  Answers { lowest, highest, are_several: flags.has(raised, flags.several) }
}

// Says that a lookup at an answer isn't refused. Only several answers can reach to infinity.
pub spec fn can_be_looked_up(solution: Solution, grid: Grid, along: Size, point: [F64]) -> Bool {
  flags.has(solution.flags, flags.refused) or every x in [solution.lowest, solution.highest] {
    if x.is_finite() {
      has_value_at(x, grid, along, point)
    } else {
      flags.has(solution.flags, flags.several)
    }
  }
}

spec fn has_value_at(x: F64, grid: Grid, along: Size, point: [F64]) -> Bool {
  point.size == grid.axes.size
    and along < point.size
    and not grid.axes[along].must_refuse(x)
    and not value_at(grid, point.with_item_at(along, x)).is_nan()
}

pub spec fn another_clamps(axes: [Axis], along: Size, point: [F64]) -> Bool {
  any k in 0..min(axes.size, point.size) { k != along and axes[k].must_clamp(point[k]) }
}

pub spec fn another_extends(axes: [Axis], along: Size, point: [F64]) -> Bool {
  any k in 0..min(axes.size, point.size) { k != along and axes[k].must_extend(point[k]) }
}

pub spec fn another_refuses(axes: [Axis], along: Size, point: [F64]) -> Bool {
  any k in 0..min(axes.size, point.size) { k != along and axes[k].must_refuse(point[k]) }
}

// Applies the edge policies of every axis but the one that's solved along.
fn other_flags(axes: [Axis], along: Size, point: [F64]) -> Flags {
  require point.size == axes.size
  claim flags.has(result, flags.clamped) == another_clamps(axes, along, point)
  claim flags.has(result, flags.extended) == another_extends(axes, along, point)
  claim flags.has(result, flags.refused) == another_refuses(axes, along, point)
  claim not flags.has(result, flags.several) and not flags.has(result, flags.unreachable)

  var raised: Flags = 0
  for k, each_axis in axes {
    invariant flags.has(raised, flags.clamped) == another_clamps(axes[..k], along, point)
    invariant flags.has(raised, flags.extended) == another_extends(axes[..k], along, point)
    invariant flags.has(raised, flags.refused) == another_refuses(axes[..k], along, point)

    if k != along { raised |= each_axis.flags_at(point[k]) }
  }

  raised
}

// Follows the curve along the whole axis, since a second answer could be in any cell. Returns false
// if another axis is extended so far that part of the curve is out of range.
fn Solver.trace(edit self, grid: Grid, point: ProofOnly<List<F64>>) -> Bool {
  proved require @is_at(grid, point)
  claim @is_at(grid, point) and @along == old @along
  claim if result {
    spans(@profile, grid.axes[@along])
      and is_traced(@profile, grid.axes[@along], values_along(grid, @along, point))
  } else {
    another_extends(grid.axes, @along, point) or another_refuses(grid.axes, @along, point)
  }

  xs = grid.axes[@along].points

  // An axis with one point has no cells, but still needs its value.
  for anchor in 0..max(xs.size - 1, 1) {
    invariant @is_at(grid, point) and @along == old @along
    invariant if anchor > 0 {
      last = min(anchor, xs.size - 1)
      @profile.runs_between(xs[0], xs[last])
        and @profile.values[@profile.values.size - 1] == values_along(grid, @along, point)[last]
        and is_traced(@profile, grid.axes[@along], values_along(grid, @along, point)[..=last])
    }

    far = min(anchor + 1, xs.size - 1)
    arc = @arc_between(grid, anchor, far, point)
    if arc.has_nan() { return false }

    if anchor == 0 { @profile.start(xs[0], arc.ends().0) }
    spec before = @profile
    prove is_traced(before, grid.axes[@along], values_along(grid, @along, point)[..=anchor])
    if far != anchor {
      @profile.add_cell(xs[far], arc)
      proof tracing_a_cell(
        before,
        @profile,
        grid.axes[@along],
        values_along(grid, @along, point),
        far,
      )
    }
  }

  true
}

spec fn spans(line: Profile, along: Axis) -> Bool {
  line.runs_between(along.points[0], along.points[along.points.size - 1])
}

// Says that a curve goes through these values at an axis's first grid points. If the axis isn't
// curved, it has no other knots.
spec fn is_traced(line: Profile, along: Axis, values: [F64]) -> Bool {
  values.size <= along.points.size
    and line.follows(along.points[..values.size], values)
    and (along.is_curved()
      or (identical(line.xs, along.points[..values.size]) and identical(line.values, values)))
}

proof fn tracing_a_cell(before: Profile, after: Profile, along: Axis, values: [F64], far: Int) {
  spec last = after.xs.size - 1

  require 0 < far < values.size,
    values.size == along.points.size,
    is_traced(before, along, values[..far])
  require after.starts_with(before), along.is_curved() or last == before.xs.size
  require identical(after.xs[last], along.points[far]), identical(after.values[last], values[far])

  claim is_traced(after, along, values[..=far])

  prove every i in 0..far { after.passes(along.points[i], values[i]) } by {
    prove before.passes(along.points[..far][i], values[..far][i])
  }

  prove after.passes(along.points[far], values[far])
}

// Returns the curve across one cell of the axis that's solved along.
fn Solver.arc_between(
  edit self,
  grid: Grid,
  anchor: Size,
  far: Size,
  point: ProofOnly<List<F64>>,
) -> Arc {
  spec line = values_along(grid, old @along, point)
  proved require @is_at(grid, point), anchor <= far <= anchor + 1, far < line.size
  claim @is_at(grid, point) and @along == old @along and identical(@profile, old @profile)
  claim identical(result.ends(), (line[anchor], line[far]))
  claim if not grid.axes[@along].is_curved() { result is :straight(_, _) }
  claim result.has_nan() != result.is_in_range()
  claim if result.has_nan() {
    another_extends(grid.axes, @along, point) or another_refuses(grid.axes, @along, point)
  }

  @positions[@along] = Position { anchor, far, fraction: 0.0 }
  @cell.gather(grid, @positions)
  query: ProofOnly<Query> = proof_only(Query { grid, positions: @positions })
  proof {
    surface.ends_agree_with_lookups(query, @along, point, 0)
    surface.ends_agree_with_lookups(query, @along, point, far - anchor)
    surface.layers_are_in_range(query, @along, point, 0)
    surface.layers_are_in_range(query, @along, point, far - anchor)
    if query.width(@along) == 4 {
      surface.layers_are_in_range(query, @along, point, 2)
      surface.layers_are_in_range(query, @along, point, 3)
    }
  }

  @cell.arc_along(@along, query)
}

// Extends the curve past each end, unless it would cross the wanted value so far out that a lookup
// is refused. No coordinate there gives that value, so it isn't an answer.
fn Solver.extend_ends(edit self, grid: Grid, wanted: F64, point: ProofOnly<List<F64>>) {
  proved require @is_at(grid, point), spans(@profile, grid.axes[@along])
  proved require grid.axes[@along].edge == :extend, is_in_range(wanted)
  claim @is_at(grid, point) and @along == old @along

  claim has_same_knots_inside(@profile, old @profile)
  claim extends_soundly(@profile, grid, @along, point, wanted)

  @profile.extend_ends()
  if @profile.crossing(0, wanted) is some(x) and @is_refused_at(grid, x, point) {
    @profile.drop_first()
  }

  last = @profile.xs.size - 2
  if @profile.crossing(last, wanted) is some(x) and @is_refused_at(grid, x, point) {
    @profile.drop_last()
  }
}

// Says that each answer beyond the axis's ends can be looked up, or else ends a level stretch.
spec fn extends_soundly(line: Profile, grid: Grid, along: Size, point: [F64], wanted: F64) -> Bool {
  along < grid.axes.size and every i in 0..line.xs.size {
    own = grid.axes[along]
    is_level = not line.xs[i].is_finite() and profile.meets_twice(line.values, wanted)
    (line.values[i] != wanted or own.covers(line.xs[i]) or is_level)
      and if line.crossing(i, wanted) is some(x) {
        own.covers(x) or (x.is_finite() and has_value_at(x, grid, along, point))
      } else {
        true
      }
  }
}

// Says that a curve has all of another's knots, and at most one more before them.
spec fn has_same_knots_inside(extended: Profile, line: Profile) -> Bool {
  from = if extended.xs[0].is_finite() { 0 } else { 1 }
  from + line.xs.size <= extended.xs.size and every i in 0..line.xs.size {
    identical(extended.xs[from + i], line.xs[i])
      and identical(extended.values[from + i], line.values[i])
  }
}

proof fn extending_follows(extended: Profile, line: Profile, xs: [F64], values: [F64]) {
  require has_same_knots_inside(extended, line), line.follows(xs, values)
  claim extended.follows(xs, values)

  prove every i in 0..xs.size { extended.passes(xs[i], values[i]) } by {
    prove line.passes(xs[i], values[i])
  }
}

proof fn answer_has_a_value(
  x: F64,
  line: Profile,
  grid: Grid,
  along: Size,
  point: [F64],
  wanted: F64,
) {
  require point.size == grid.axes.size,
    along < point.size,
    not another_refuses(grid.axes, along, point)
  require grid.axes[along].covers(x)
    or (line.is_answer(x, wanted) and extends_soundly(line, grid, along, point, wanted))
  claim if x.is_finite() {
    another_extends(grid.axes, along, point) or has_value_at(x, grid, along, point)
  } else {
    profile.meets_twice(line.values, wanted) and not grid.axes[along].covers(x)
  }

  if grid.axes[along].covers(x) and not another_extends(grid.axes, along, point) {
    surface.never_overshoots(grid, point.with_item_at(along, x))
  }
}

// Says whether a lookup would be refused at x, with the other coordinates where they are.
fn Solver.is_refused_at(edit self, grid: Grid, x: F64, point: ProofOnly<List<F64>>) -> Bool {
  proved require @is_at(grid, point)
  claim @is_at(grid, point) and @along == old @along and identical(@profile, old @profile)

  claim result != has_value_at(x, grid, @along, point)

  along = grid.axes[@along]
  if along.flags_at(x) == flags.refused { return true }

  @positions[@along] = along.locate(x)
  @cell.gather(grid, @positions)
  spec query = surface.query_at(grid, point.with_item_at(@along, x))
  prove identical(@positions, query.positions)
  @cell.value(proof_only(query)).is_nan()
}

// Finds the wanted value on the curve, or the nearest one if the axis clamps.
fn search(line: Profile, along: Axis, wanted: F64) -> Solution {
  claim if flags.has(result.flags, flags.refused) {
    result.flags == flags.refused | flags.unreachable
      and result.lowest.is_nan()
      and result.highest.is_nan()
  } else {
    flags.has(result.flags, flags.extended)
        == (along.is_outside(result.lowest) or along.is_outside(result.highest))
      and flags.has(result.flags, flags.clamped) == flags.has(result.flags, flags.unreachable)
      and (along.edge == :clamp or not flags.has(result.flags, flags.unreachable))
  }

  claim if along.edge == :extend or spans(line, along) { is_in_order(result, along) }

  claim misses_none(answers_of(result), line.xs, line.values, wanted)
  claim if answers_of(result) is some(answers) {
    invents_none(answers, line.xs, line.values, wanted)
  }

  claim if along.edge == :clamp and not wanted.is_nan() {
    not flags.has(result.flags, flags.refused)
  }

  claim if along.edge == :extend and answers_of(result) is some(answers) {
    line.is_answer(answers.lowest, wanted) and line.is_answer(answers.highest, wanted)
  }

  claim along.edge == :clamp
    or flags.has(result.flags, flags.refused) == (answers_of(result) is none)

  target = if along.edge == :clamp { line.nearest_value(wanted) } else { wanted }
  proof if along.edge == :clamp and not wanted.is_nan() { profile.has_no_gaps(line, target) }
  answers = line.solve(target) else return refusal(flags.unreachable)

  var raised: Flags = 0
  if target != wanted { raised |= flags.clamped | flags.unreachable }
  if answers.are_several { raised |= flags.several }
  if not (along.covers(answers.lowest) and along.covers(answers.highest)) {
    raised |= flags.extended
  }

  Solution { lowest: answers.lowest, highest: answers.highest, flags: raised }
}

fn refusal(raised: Flags) -> Solution {
  proof flags.union_has_both(raised, flags.refused)
  Solution { lowest: F64.nan(), highest: F64.nan(), flags: raised | flags.refused }
}
