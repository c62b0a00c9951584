// Solves backward along one axis of a grid, for one point at a time.

part inverse_rules, proofs/inverse

import ./axis { Axis, Position, is_in_range }
import ./cell { Cell }
import ./extensions
import ./flags { Flags }
import ./grid { Grid }
import ./margins { Line }
import ./profile {
  Arc, Extent, Profile, Ties, Way, has_no_gaps, invents_none, is_at_a_meeting, knots_lose_nothing,
  meets, meets_twice, misses_none, shows_extensions,
}
import ./surface { Query, lookups_along, value_at, values_along }
import ./ties { are_near_knots, has_near_miss, is_near_knot, is_within_limit, tied_knots }

// The lowest and highest coordinates that give a wanted value. They're the same unless the flags
// have `several`, and they're NaN just when the flags have `refused`.
pub data Solution { lowest: F64, highest: F64, flags: Flags }

// Scratch space, which is made once for a batch.
pub type Solver {
  pub readonly along: Size,
  positions: List<Position>,
  cell: Cell,

  // The curve through the last point that was solved, as it is without the floor.
  pub readonly profile: Profile,
}

pub fn Solver.new(grid: Grid, along: Size) -> Solver {
  claim result.along == along

  positions = List.filled(grid.axes.size, Position { anchor: 0, far: 0, fraction: 0.0 })
  Solver { along, positions, cell: Cell.new(grid), profile: Profile.new() }
}

pub fn Solver.solve(edit self, grid: Grid, point: [F64], wanted: F64) -> Solution {
  require point.size == grid.axes.size, @positions.size == point.size, @along < point.size
  claim @along == old @along
  claim is_flagged_rightly(result, grid.axes, @along, point, wanted)
  claim is_in_order(result, grid.axes[@along])
  claim agrees_with_lookups(result, grid, @along, point, wanted)
  claim can_be_looked_up(result, grid, @along, point)

  var raised = other_flags(grid.axes, @along, point)
  if wanted.is_nan() { raised |= flags.refused }
  if flags.has(raised, flags.refused) { return refusal(raised) }

  for k, each_axis in grid.axes {
    if k != @along { @positions[k] = each_axis.locate(point[k]) }
  }

  at: ProofOnly<List<F64>> = proof_only(point)
  if not @trace(grid, at) { return refusal(raised) }

  found = @find_with_floor(grid, wanted, at)

  // A lookup rounds in another order, so it may go out of range where the traced curve just didn't.
  if flags.has(raised, flags.extended) {
    for x in [found.lowest, found.highest] {
      if x.is_finite() and @is_refused_at(grid, x, at) { return refusal(raised) }
    }
  }

  proof flags.union_has_both(found.flags, raised)
  proof flags_add_up(found, raised, grid.axes, @along, point, wanted)
  prove identical(extent_of(Solution { ..found, flags: found.flags | raised }), extent_of(found))
  Solution { ..found, flags: found.flags | raised }
}

// Returns the line through the last point that was solved.
pub inline fn Solver.line(self, grid: Grid) -> Line {
  limit = margins.limit_for(grid, @along, @positions)
  Line { grid, along: @along, positions: @positions, limit }
}

// Applies the edge policies of every axis but the one that's solved along.
pub fn other_flags(axes: [Axis], along: Size, point: [F64]) -> Flags {
  require point.size == axes.size
  claim flags.has(result, flags.clamped) == another_clamps(axes, along, point)
  claim flags.has(result, flags.extended) == another_extends(axes, along, point)
  claim flags.has(result, flags.refused) == another_refuses(axes, along, point)
  claim not flags.has(result, flags.several) and not flags.has(result, flags.unreachable)
  claim not flags.has(result, flags.elsewhere) and not flags.has(result, flags.truncated)

  var raised: Flags = 0
  for k, each_axis in axes {
    invariant flags.has(raised, flags.clamped) == another_clamps(axes[..k], along, point)
    invariant flags.has(raised, flags.extended) == another_extends(axes[..k], along, point)
    invariant flags.has(raised, flags.refused) == another_refuses(axes[..k], along, point)

    if k != along { raised |= each_axis.flags_at(point[k]) }
  }

  raised
}

// Follows the curve along the whole axis, since a second answer could be in any cell. Returns false
// if another axis is extended so far that part of the curve is out of range.
fn Solver.trace(edit self, grid: Grid, point: ProofOnly<List<F64>>) -> Bool {
  proved require @is_at(grid, point)
  claim @is_at(grid, point) and @along == old @along
  claim if result {
    runs_along(@profile, grid.axes[@along])
      and is_traced(@profile, grid.axes[@along], values_along(grid, @along, point))
  } else {
    another_extends(grid.axes, @along, point) or another_refuses(grid.axes, @along, point)
  }

  xs = grid.axes[@along].points

  // An axis with one point has no cells, but still needs its value.
  for anchor in 0..max(xs.size - 1, 1) {
    invariant @is_at(grid, point) and @along == old @along
    invariant if anchor > 0 {
      last = min(anchor, xs.size - 1)
      @profile.runs_between(xs[0], xs[last])
        and @profile.values[@profile.values.size - 1] == values_along(grid, @along, point)[last]
        and is_traced(@profile, grid.axes[@along], values_along(grid, @along, point)[..=last])
    }

    far = min(anchor + 1, xs.size - 1)
    arc = @arc_between(grid, anchor, far, point)
    if arc.has_nan() { return false }

    if anchor == 0 { @profile.start(xs[0], arc.ends().0) }
    spec before = @profile
    prove is_traced(before, grid.axes[@along], values_along(grid, @along, point)[..=anchor])
    if far != anchor {
      @profile.add_cell(xs[far], arc)
      proof tracing_a_cell(
        before,
        @profile,
        grid.axes[@along],
        values_along(grid, @along, point),
        far,
      )
    }
  }

  true
}

// Returns the curve across one cell of the axis that's solved along.
fn Solver.arc_between(
  edit self,
  grid: Grid,
  anchor: Size,
  far: Size,
  point: ProofOnly<List<F64>>,
) -> Arc {
  spec values = values_along(grid, old @along, point)
  proved require @is_at(grid, point), anchor <= far <= anchor + 1, far < values.size
  claim @is_at(grid, point) and @along == old @along and identical(@profile, old @profile)
  claim identical(result.ends(), (values[anchor], values[far]))
  claim if not grid.axes[@along].is_curved() { result is :straight(_, _) }
  claim result.has_nan() != result.is_in_range()
  claim if result.has_nan() {
    another_extends(grid.axes, @along, point) or another_refuses(grid.axes, @along, point)
  }

  @positions[@along] = Position { anchor, far, fraction: 0.0 }
  @cell.gather(grid, @positions)
  query: ProofOnly<Query> = proof_only(surface.query_of(grid, @positions))
  proof {
    surface.ends_agree_with_lookups(query, @along, point, 0)
    surface.ends_agree_with_lookups(query, @along, point, far - anchor)
    surface.layers_are_in_range(query, @along, point, 0)
    surface.layers_are_in_range(query, @along, point, far - anchor)
    if query.width(@along) == 4 {
      surface.layers_are_in_range(query, @along, point, 2)
      surface.layers_are_in_range(query, @along, point, 3)
    }
  }

  @cell.arc_along(@along, query)
}

// Solves the traced curve as lookups have it. The floor makes no difference to a value above it.
fn Solver.find_with_floor(
  edit self,
  grid: Grid,
  wanted: F64,
  point: ProofOnly<List<F64>>,
) -> Solution {
  proved require @is_at(grid, point), runs_along(@profile, grid.axes[@along])
  proved require is_traced(@profile, grid.axes[@along], values_along(grid, @along, point))
  proved require not wanted.is_nan(), not another_refuses(grid.axes, @along, point)
  claim @is_at(grid, point) and @along == old @along
  claim is_well_formed(result, grid, @along, point)
  claim match_lookups(extent_of(result), grid, @along, point, wanted)

  target = @target_for(grid, wanted)
  proof if target != wanted or target < grid.floor {
    the_floor_keeps_lookups_away(self, grid, point, wanted)
  }

  if target < grid.floor { return refusal(flags.unreachable) }

  exact = @find(grid, target, point)
  var found = @allow_for_rounding(grid, exact, target, point)
  if grid.axes[@along].edge == :extend {
    found = @add_level(grid, found, :down, target, point)
    found = @add_level(grid, found, :up, target, point)
  }

  proof if not grid.is_floor(target) {
    the_floor_changes_nothing(extent_of(found), grid, @along, point, target)
  }

  if grid.is_floor(target) { found = @add_floored(grid, found, target, point) }
  if target == wanted { return found }

  Solution { lowest, highest, flags: raised } = found
  nearest = Extent { lowest, highest, are_several: flags.has(raised, flags.several) }
  solution_of(nearest, grid.axes[@along], flags.clamped | flags.unreachable)
}

// Returns the value to solve for. That's the wanted one, unless the floor keeps lookups from it on
// an axis that clamps. Then it's the nearest that they give.
fn Solver.target_for(self, grid: Grid, wanted: F64) -> F64 {
  if not grid.has_floor() or grid.axes[@along].edge != :clamp { return wanted }

  // The curve may have a value that's just above the floor, though its knots round to the floor.
  if wanted > grid.floor and tied_knots(@line(grid), @profile, wanted) is not none { return wanted }

  nearest = @profile.nearest_value(wanted)
  if nearest <= grid.floor { grid.floor } else if wanted < grid.floor { nearest } else { wanted }
}

// Given where the curve meets the floor, adds everywhere that it's below it.
fn Solver.add_floored(
  self,
  grid: Grid,
  found: Solution,
  floor: F64,
  point: ProofOnly<List<F64>>,
) -> Solution {
  proved require @is_at(grid, point), @keeps_grid_points(grid, point)
  proved require grid.is_floor(floor), not another_refuses(grid.axes, @along, point)
  proved require is_sound(found, grid, @along, point, floor)
  claim is_well_formed(result, grid, @along, point)
  claim misses_none(
    extent_of(result),
    grid.axes[@along].points,
    lookups_along(grid, @along, point),
    floor,
  )

  (along, values) = (grid.axes[@along], @profile.values)
  is_met = not flags.has(found.flags, flags.unreachable)
  var lowest = F64.infinity(), highest = -F64.infinity()
  if is_met { (lowest, highest) = (found.lowest, found.highest) }
  spec met = (lowest, highest)
  for knot, x in @profile.xs {
    invariant lowest <= met.0 and met.1 <= highest
    invariant (identical(lowest, met.0) or along.covers(lowest))
      and (identical(highest, met.1) or along.covers(highest))
    invariant is_met
      or identical((lowest, highest), met)
      or (along.covers(lowest) and along.covers(highest))
    invariant every i in 0..knot {
      if values[i] < floor and along.covers(@profile.xs[i]) { lowest <= @profile.xs[i] <= highest }
    }

    if values[knot] < floor and along.covers(x) {
      (lowest, highest) = (min(lowest, x), max(highest, x))
    }
  }

  proof inside_has_a_value(lowest, grid, @along, point)
  proof inside_has_a_value(highest, grid, @along, point)
  prove takes_in_floored(lowest, highest, grid, @along, point)
  if lowest > highest { return found }

  // An extension that was dropped has no knot, but stays on the side that it starts on.
  if along.edge == :extend {
    if values[0] < floor { lowest = -F64.infinity() }
    if values[values.size - 1] < floor { highest = F64.infinity() }
  }

  are_several = lowest < highest or (is_met and flags.has(found.flags, flags.several))
  solution_of(
    Extent { lowest, highest: if are_several { highest } else { lowest }, are_several },
    along,
    0,
  )
}

// Solves the traced curve under its own axis's policy.
fn Solver.find(edit self, grid: Grid, wanted: F64, point: ProofOnly<List<F64>>) -> Solution {
  spec values = values_along(grid, old @along, point)
  proved require @is_at(grid, point), runs_along(@profile, grid.axes[@along])
  proved require is_traced(@profile, grid.axes[@along], values_along(grid, @along, point))
  proved require not wanted.is_nan(), not another_refuses(grid.axes, @along, point)
  claim @is_at(grid, point) and @along == old @along
  claim @keeps_grid_points(grid, point) and is_sound(result, grid, @along, point, wanted)
  claim meet_inside(extent_of(result), grid, @along, point, wanted)

  // A lookup refuses to extend to a value that's out of range, so that has no answer.
  along = grid.axes[@along]
  if along.edge == :extend and is_in_range(wanted) { @extend_ends(grid, wanted, point) }

  found = search(@profile, along, wanted)
  proof profile.knots_hide_nothing(@profile, extent_of(found), along.points, values, wanted)
  proof if extent_of(found) is some(extent) and not along.is_curved() and is_inside(extent, along) {
    profile.extensions_add_none_inside(@profile, extent, along.points, values, wanted)
  }

  proof if extent_of(found) is some(extent) and not along.is_curved() {
    profile.inside_is_at_a_meeting(@profile, extent.lowest, along.points, values, wanted)
    profile.inside_is_at_a_meeting(@profile, extent.highest, along.points, values, wanted)
  }

  proof if not flags.has(found.flags, flags.refused) {
    answer_has_a_value(found.lowest, @profile, grid, @along, point, wanted)
    answer_has_a_value(found.highest, @profile, grid, @along, point, wanted)
  }

  found
}

// Adds the answers that only rounding keeps from giving the wanted value, or the nearest one.
fn Solver.allow_for_rounding(
  self,
  grid: Grid,
  found: Solution,
  wanted: F64,
  point: ProofOnly<List<F64>>,
) -> Solution {
  proved require @is_at(grid, point), @keeps_grid_points(grid, point)
  proved require not wanted.is_nan(), not another_refuses(grid.axes, @along, point)
  proved require is_sound(found, grid, @along, point, wanted)
  proved require meet_inside(extent_of(found), grid, @along, point, wanted)
  claim is_sound(result, grid, @along, point, wanted)

  along = grid.axes[@along]
  Solution { lowest, highest, flags: raised } = found
  extent = Extent { lowest, highest, are_several: flags.has(raised, flags.several) }
  reached: Extent? = if flags.has(raised, flags.unreachable) { none } else { extent }
  if @with_ties(grid, reached, wanted, point) is some(all) { return solution_of(all, along, 0) }
  if not flags.has(raised, flags.clamped) { return found }

  nearest = @with_ties(grid, extent, @profile.nearest_value(wanted), point) else return found
  solution_of(nearest, along, flags.clamped | flags.unreachable)
}

// Returns the answers for a value together with the knots that are tied with it, if there are any.
fn Solver.with_ties(
  self,
  grid: Grid,
  found: Extent?,
  value: F64,
  point: ProofOnly<List<F64>>,
) -> Extent? {
  spec is_right = match_surface(found, grid, @along, point, value)
    and meet_inside(found, grid, @along, point, value)
  proved require @is_at(grid, point), @keeps_grid_points(grid, point)
  proved require not another_refuses(grid.axes, @along, point)
  proved require if found is some(extent) { can_be_given(extent, grid, @along, point) }
  claim if result is some(all) { can_be_given(all, grid, @along, point) }
  claim if result is some(all) and is_right { match_surface(all, grid, @along, point, value) }

  ties = try tied_knots(@line(grid), @profile, value)

  // Each end of the span is a knot inside the axis.
  proof inside_has_a_value(ties.span.lowest, grid, @along, point)
  proof inside_has_a_value(ties.span.highest, grid, @along, point)
  proof if is_right {
    ties_agree_with_lookups(self, grid, point, found, ties, value)
  }

  if found is some(extent) { @profile.with_knots(extent, ties) } else { ties.span }
}

// Adds the part of a level extension that has the wanted value to within rounding.
fn Solver.add_level(
  edit self,
  grid: Grid,
  found: Solution,
  way: Way,
  wanted: F64,
  point: ProofOnly<List<F64>>,
) -> Solution {
  proved require @is_at(grid, point), grid.axes[@along].edge == :extend
  proved require is_sound(found, grid, @along, point, wanted)
  claim @is_at(grid, point) and @along == old @along and identical(@profile, old @profile)
  claim is_sound(result, grid, @along, point, wanted)

  start = extensions.level_from(@line(grid), @profile, way, wanted) else return found
  if @is_refused_at(grid, start, point) { return found }

  var lowest = min(start, way.infinity), highest = max(start, way.infinity)
  if not flags.has(found.flags, flags.unreachable) {
    (lowest, highest) = (min(lowest, found.lowest), max(highest, found.highest))
  }

  solution_of(Extent { lowest, highest, are_several: true }, grid.axes[@along], 0)
}

// Extends the curve past each end, unless that would make up a crossing of the wanted value.
fn Solver.extend_ends(edit self, grid: Grid, wanted: F64, point: ProofOnly<List<F64>>) {
  proved require @is_at(grid, point), runs_along(@profile, grid.axes[@along])
  proved require grid.axes[@along].edge == :extend, is_in_range(wanted)
  claim @is_at(grid, point) and @along == old @along
  claim has_same_knots_inside(@profile, old @profile)
  claim @profile.only_extends((old @profile).xs, (old @profile).values)
  claim extends_soundly(@profile, grid, @along, point, wanted)

  @profile.extend_ends()
  if @profile.crossing(0, wanted) is some(x) and @is_false_crossing(grid, x, :down, wanted, point) {
    @profile.drop_first()
  }

  last = @profile.xs.size - 2
  if @profile.crossing(last, wanted) is some(x)
      and @is_false_crossing(grid, x, :up, wanted, point) {
    @profile.drop_last()
  }
}

// Says whether an extension only crosses the wanted value at x because rounding has tilted it, or x
// is so far out that a lookup there would be refused, or spoiled by rounding.
fn Solver.is_false_crossing(
  edit self,
  grid: Grid,
  x: F64,
  way: Way,
  wanted: F64,
  point: ProofOnly<List<F64>>,
) -> Bool {
  proved require @is_at(grid, point)
  claim @is_at(grid, point) and @along == old @along and identical(@profile, old @profile)
  claim result or has_value_at(x, grid, @along, point)

  extensions.is_level(@line(grid), @profile, way)
    or @is_refused_at(grid, x, point)
    or extensions.is_too_far_to_tell(@line(grid), x, wanted)
}

// Says whether a lookup would be refused at x, with the other coordinates where they are.
fn Solver.is_refused_at(edit self, grid: Grid, x: F64, point: ProofOnly<List<F64>>) -> Bool {
  proved require @is_at(grid, point)
  claim @is_at(grid, point) and @along == old @along and identical(@profile, old @profile)
  claim result != has_value_at(x, grid, @along, point)

  along = grid.axes[@along]
  if along.flags_at(x) == flags.refused { return true }

  @positions[@along] = along.locate(x)
  @cell.gather(grid, @positions)
  spec query = surface.query_at(grid, point.with_item_at(@along, x))
  @cell.value(proof_only(query)).is_nan()
}

// Finds the wanted value on the curve, or the nearest one if the axis clamps.
fn search(profile: Profile, along: Axis, wanted: F64) -> Solution {
  claim is_flagged_by(result, along)
  claim if along.edge == :extend or runs_along(profile, along) { is_in_order(result, along) }

  claim misses_none(extent_of(result), profile.xs, profile.values, wanted)
  claim if extent_of(result) is some(extent) {
    invents_none(extent, profile.xs, profile.values, wanted)
      and shows_extensions(extent, profile.xs, profile.values, wanted)
  }

  claim if along.edge == :clamp and not wanted.is_nan() {
    not flags.has(result.flags, flags.refused)
  }

  claim if extent_of(result) is some(extent) {
    profile.is_answer(extent.lowest, wanted) and profile.is_answer(extent.highest, wanted)
  }

  claim along.edge == :clamp
    or flags.has(result.flags, flags.refused) == (extent_of(result) is none)

  target = if along.edge == :clamp { profile.nearest_value(wanted) } else { wanted }
  proof if along.edge == :clamp and not wanted.is_nan() { has_no_gaps(profile, target) }
  extent = profile.solve(target) else return refusal(flags.unreachable)

  solution_of(extent, along, if target == wanted { 0 } else { flags.clamped | flags.unreachable })
}

fn solution_of(extent: Extent, along: Axis, already: Flags) -> Solution {
  proved require already == 0
    or (already == flags.clamped | flags.unreachable and along.edge == :clamp)
  proved require extent.lowest <= extent.highest
  claim is_flagged_by(result, along) and not flags.has(result.flags, flags.refused)
  claim identical(result.lowest, extent.lowest) and identical(result.highest, extent.highest)
  claim flags.has(result.flags, flags.several) == extent.are_several
  claim flags.has(result.flags, flags.unreachable) == (already != 0)

  var raised = already
  if extent.are_several { raised |= flags.several }
  if not (along.covers(extent.lowest) and along.covers(extent.highest)) { raised |= flags.extended }

  Solution { lowest: extent.lowest, highest: extent.highest, flags: raised }
}

fn refusal(raised: Flags) -> Solution {
  Solution { lowest: F64.nan(), highest: F64.nan(), flags: raised | flags.refused }
}
