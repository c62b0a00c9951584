// Solves backward along one axis of a grid, for one point at a time.
//
// The curve along the axis is traced into a profile. Each step of the search then widens an extent
// of answers, and only `solution_of` turns what they come to into flags.

part inverse_rules, proofs/inverse

import ./axis { Axis, Position, is_in_range }
import ./cell { Cell }
import ./extensions
import ./flags { Flags }
import ./grid { Grid, stride_is_positive }
import ./margins { Line }
import ./profile {
  Arc, Extent, Profile, Way, has_no_gaps, invents_none, is_at_a_meeting, meets, meets_twice,
  misses_none, ties_keep_meetings,
}
import ./surface { Query, lookups_along, value_at, values_along }
import ./ties { adds_near_knots, has_near_miss, is_near_knot, is_within_limit }

// The lowest and highest coordinates that give a wanted value. They're the same unless the flags
// have `several`, and they're NaN just when the flags have `refused`.
pub data Solution { lowest: F64, highest: F64, flags: Flags }

// What the search for one point comes to.
pub type Outcome =
  // These are the wanted value's answers.
  | reached(Extent)
  // It has none and the axis clamps, so these are the answers for the nearest value.
  | nearest(Extent)
  // It has none, and the axis doesn't clamp.
  | unreachable
  // The wanted value is NaN, or another axis refuses the point or is extended too far.
  | refused

// Scratch space, which is made once for a batch.
pub type Solver {
  pub readonly along: Size,
  positions: List<Position>,
  cell: Cell,

  // The curve through the last point that was solved, as it is without the floor.
  pub readonly profile: Profile,
}

pub fn Solver.new(grid: Grid, along: Size) -> Solver {
  claim result.along == along

  positions = List.filled(grid.axes.size, Position { anchor: 0, far: 0, fraction: 0.0 })
  Solver { along, positions, cell: Cell.new(grid), profile: Profile.new() }
}

pub fn Solver.solve(edit self, grid: Grid, point: [F64], wanted: F64) -> Solution {
  require point.size == grid.axes.size, @along < point.size
  claim @along == old @along
  claim is_flagged_rightly(result, grid.axes, @along, point, wanted)
  claim is_in_order(result, grid.axes[@along])
  claim agrees_with_lookups(result, grid, @along, point, wanted)
  claim can_be_looked_up(result, grid, @along, point)

  others = other_flags(grid.axes, @along, point)
  solution_of(@find(grid, point, wanted, others), grid.axes[@along], others)
}

// Puts an outcome as C reads it, together with the flags from the other axes.
fn solution_of(outcome: Outcome, along: Axis, others: Flags) -> Solution {
  claim is_written_from(result, outcome, along, others)

  (extent, own) = match outcome {
    :reached(answers) => (answers, Flags(0))
    :nearest(answers) => (answers, flags.clamped | flags.unreachable)
    :unreachable => return refusal(others | flags.unreachable)
    :refused => return refusal(others)
  }

  var raised = others | own
  if extent.are_several { raised |= flags.several }
  if not (along.covers(extent.lowest) and along.covers(extent.highest)) { raised |= flags.extended }
  Solution { lowest: extent.lowest, highest: extent.highest, flags: raised }
}

fn refusal(raised: Flags) -> Solution {
  Solution { lowest: F64.nan(), highest: F64.nan(), flags: raised | flags.refused }
}

// Traces the curve through a point and searches it. `others` is what `other_flags` gives there.
pub fn Solver.find(edit self, grid: Grid, point: [F64], wanted: F64, others: Flags) -> Outcome {
  require point.size == grid.axes.size, @positions.size == point.size, @along < point.size
  proved require are_other_flags(others, grid.axes, @along, point)
  claim @along == old @along and (result is :refused or @is_at(grid, point))
  claim is_right(result, grid, @along, point, wanted)
  claim if result is :reached(extent) | :nearest(extent) {
    lookups_accept_ends(extent.lowest, extent.highest, grid, @along, point)
  }

  if wanted.is_nan() or flags.has(others, flags.refused) { return :refused }

  for k, each_axis in grid.axes {
    if k != @along { @positions[k] = each_axis.locate(point[k]) }
  }

  at: ProofOnly<List<F64>> = proof_only(point)
  if not @trace(grid, at) { return :refused }

  outcome = @search(grid, wanted, at)

  // A lookup rounds in another order, so it may go out of range where the traced curve just didn't.
  if flags.has(others, flags.extended)
      and outcome is :reached(extent) | :nearest(extent)
      and not @can_look_up_ends(grid, extent.lowest, extent.highest, at) {
    return :refused
  }

  outcome
}

// Returns the line through the last point that was solved.
pub inline fn Solver.line(self, grid: Grid) -> Line {
  limit = margins.limit_for(grid, @along, @positions)
  Line { grid, along: @along, positions: @positions, limit }
}

// Applies the edge policies of every axis but the one that's solved along.
pub fn other_flags(axes: [Axis], along: Size, point: [F64]) -> Flags {
  require point.size == axes.size
  claim are_other_flags(result, axes, along, point)

  var raised: Flags = 0
  for k, each_axis in axes {
    invariant flags.has(raised, flags.clamped) == another_clamps(axes[..k], along, point)
    invariant flags.has(raised, flags.extended) == another_extends(axes[..k], along, point)
    invariant flags.has(raised, flags.refused) == another_refuses(axes[..k], along, point)

    if k != along { raised |= each_axis.flags_at(point[k]) }
  }

  raised
}

// Follows the curve along the whole axis, since a second answer could be in any cell. Returns false
// if another axis is extended so far that part of the curve is out of range.
fn Solver.trace(edit self, grid: Grid, point: ProofOnly<List<F64>>) -> Bool {
  proved require @is_at(grid, point)
  claim @is_at(grid, point) and @along == old @along
  claim if result {
    runs_along(@profile, grid.axes[@along])
      and is_traced(@profile, grid.axes[@along], values_along(grid, @along, point))
  } else {
    another_extends(grid.axes, @along, point) or another_refuses(grid.axes, @along, point)
  }

  xs = grid.axes[@along].points

  // An axis with one point has no cells, but still needs its value.
  for anchor in 0..max(xs.size - 1, 1) {
    invariant @is_at(grid, point) and @along == old @along
    invariant if anchor > 0 {
      last = min(anchor, xs.size - 1)
      @profile.runs_between(xs[0], xs[last])
        and @profile.values[@profile.values.size - 1] == values_along(grid, @along, point)[last]
        and is_traced(@profile, grid.axes[@along], values_along(grid, @along, point)[..=last])
    }

    far = min(anchor + 1, xs.size - 1)
    arc = @arc_between(grid, anchor, far, point)
    if arc.has_nan() { return false }

    if anchor == 0 { @profile.start(xs[0], arc.ends().0) }
    spec before = @profile
    prove is_traced(before, grid.axes[@along], values_along(grid, @along, point)[..=anchor])
    if far != anchor {
      @profile.add_cell(xs[far], arc)
      proof tracing_a_cell(
        before,
        @profile,
        grid.axes[@along],
        values_along(grid, @along, point),
        far,
      )
    }
  }

  true
}

// Returns the curve across one cell of the axis that's solved along.
fn Solver.arc_between(
  edit self,
  grid: Grid,
  anchor: Size,
  far: Size,
  point: ProofOnly<List<F64>>,
) -> Arc {
  spec values = values_along(grid, old @along, point)
  proved require @is_at(grid, point), anchor <= far <= anchor + 1, far < values.size
  claim @is_at(grid, point) and @along == old @along and identical(@profile, old @profile)
  claim identical(result.ends(), (values[anchor], values[far]))
  claim if not grid.axes[@along].is_curved() { result is :straight(_, _) }
  claim result.has_nan() != result.is_in_range()
  claim if result.has_nan() {
    another_extends(grid.axes, @along, point) or another_refuses(grid.axes, @along, point)
  }

  @positions[@along] = Position { anchor, far, fraction: 0.0 }
  @cell.gather(grid, @positions)
  query: ProofOnly<Query> = proof_only(surface.query_of(grid, @positions))
  proof {
    surface.ends_agree_with_lookups(query, @along, point, 0)
    surface.ends_agree_with_lookups(query, @along, point, far - anchor)
    surface.layers_are_in_range(query, @along, point, 0)
    surface.layers_are_in_range(query, @along, point, far - anchor)
    if query.width(@along) == 4 {
      surface.layers_are_in_range(query, @along, point, 2)
      surface.layers_are_in_range(query, @along, point, 3)
    }
  }

  @cell.arc_along(@along, query)
}

// Finds the wanted value on the traced curve, or the nearest one if the axis clamps.
fn Solver.search(edit self, grid: Grid, wanted: F64, point: ProofOnly<List<F64>>) -> Outcome {
  proved require @has_traced(grid, point), not wanted.is_nan()
  claim @is_at(grid, point) and @along == old @along
  claim is_right(result, grid, @along, point, wanted)

  if wanted >= grid.floor and @answers_for(grid, wanted, point) is some(extent) {
    return :reached(extent)
  }

  if grid.axes[@along].edge == :clamp {
    nearest = max(@profile.nearest_value(wanted), grid.floor)
    if @answers_for(grid, nearest, point) is some(extent) { return :nearest(extent) }
  }

  :unreachable
}

// Returns the answers for a value that isn't below the floor, or none if lookups never give it.
fn Solver.answers_for(edit self, grid: Grid, value: F64, point: ProofOnly<List<F64>>) -> Extent? {
  proved require @has_traced(grid, point), value >= grid.floor
  claim @is_at(grid, point) and @along == old @along
  claim grid.axes[@along].edge == :extend or identical(@profile, old @profile)
  claim if result is some(extent) { can_be_given(extent, grid, @along, point) }
  claim solves_with_floor(result, grid, @along, point, value)
  claim if grid.axes[@along].edge == :clamp and reaches_with_floor(@profile, grid, value) {
    result is not none
  }

  exact = @exact_answers(grid, value, point)
  var found = @with_ties(grid, exact, value, point)
  if grid.axes[@along].edge == :extend {
    found = @with_level_extension(grid, found, :down, value, point)
    found = @with_level_extension(grid, found, :up, value, point)
  }

  if grid.is_floor(value) { return @with_floored(grid, found, value, point) }

  proof the_floor_changes_nothing(found, grid, @along, point, value)
  found
}

// Solves the traced curve as it is, and its extensions if the axis has them.
fn Solver.exact_answers(
  edit self,
  grid: Grid,
  wanted: F64,
  point: ProofOnly<List<F64>>,
) -> Extent? {
  spec values = values_along(grid, old @along, point)
  proved require @has_traced(grid, point), not wanted.is_nan()
  claim @is_at(grid, point) and @along == old @along
  claim grid.axes[@along].edge == :extend or identical(@profile, old @profile)
  claim @keeps_grid_points(grid, point) and is_sound(result, grid, @along, point, wanted)
  claim inside_ends_are_meetings(result, grid, @along, point, wanted)
  claim if @profile.reaches(wanted) { result is not none }

  // A lookup refuses to extend to a value that's out of range, so that has no answer.
  along = grid.axes[@along]
  if along.edge == :extend and is_in_range(wanted) { @extend_ends(grid, wanted, point) }

  found = @profile.solve(wanted)
  proof if @profile.reaches(wanted) { has_no_gaps(@profile, wanted) }
  proof profile.extra_knots_keep_meetings(@profile, found, along.points, values, wanted)
  proof if found is some(extent) {
    lookups_accept_an_answer(extent.lowest, @profile, grid, @along, point, wanted)
    lookups_accept_an_answer(extent.highest, @profile, grid, @along, point, wanted)
    if not along.is_curved() {
      profile.inside_is_at_a_meeting(@profile, extent.lowest, along.points, values, wanted)
      profile.inside_is_at_a_meeting(@profile, extent.highest, along.points, values, wanted)
      if is_inside(extent, along) {
        profile.extensions_add_none_inside(@profile, extent, along.points, values, wanted)
      }
    }
  }

  found
}

// Adds the knots that only rounding keeps from having the wanted value.
fn Solver.with_ties(
  self,
  grid: Grid,
  exact: Extent?,
  wanted: F64,
  point: ProofOnly<List<F64>>,
) -> Extent? {
  proved require @is_at(grid, point), @keeps_grid_points(grid, point)
  proved require not another_refuses(grid.axes, @along, point)
  proved require is_sound(exact, grid, @along, point, wanted)
  proved require inside_ends_are_meetings(exact, grid, @along, point, wanted)
  claim is_sound(result, grid, @along, point, wanted) and (exact is none or result is not none)

  found = ties.with_tied_knots(@line(grid), @profile, wanted, exact)
  proof if found is some(all) and not identical(found, exact) {
    // Each end that's new is a knot inside the axis.
    lookups_accept_the_inside(all.lowest, grid, @along, point)
    lookups_accept_the_inside(all.highest, grid, @along, point)
    ties_agree_with_lookups(self, grid, point, exact, all, wanted)
  }

  found
}

// Adds the part of a level extension that has the wanted value to within rounding.
fn Solver.with_level_extension(
  edit self,
  grid: Grid,
  found: Extent?,
  way: Way,
  wanted: F64,
  point: ProofOnly<List<F64>>,
) -> Extent? {
  proved require @is_at(grid, point), grid.axes[@along].edge == :extend
  proved require is_sound(found, grid, @along, point, wanted)
  claim @is_at(grid, point) and @along == old @along and identical(@profile, old @profile)
  claim is_sound(result, grid, @along, point, wanted)

  start = extensions.level_from(@line(grid), @profile, way, wanted) else return found
  if @is_refused_at(grid, start, point) { return found }

  var lowest = min(start, way.infinity), highest = max(start, way.infinity)
  if found is some(extent) {
    (lowest, highest) = (min(lowest, extent.lowest), max(highest, extent.highest))
  }

  Extent { lowest, highest, are_several: true }
}

// Given where the curve meets the floor, adds everywhere that it's below it.
fn Solver.with_floored(
  self,
  grid: Grid,
  found: Extent?,
  floor: F64,
  point: ProofOnly<List<F64>>,
) -> Extent? {
  spec own = grid.axes[@along]
  proved require @is_at(grid, point), @keeps_grid_points(grid, point)
  proved require grid.is_floor(floor), not another_refuses(grid.axes, @along, point)
  proved require is_sound(found, grid, @along, point, floor)
  claim if result is some(extent) { can_be_given(extent, grid, @along, point) }
  claim misses_none(result, own.points, lookups_along(grid, @along, point), floor)
  claim if result is none {
    found is none and every i, x in @profile.xs { @profile.values[i] >= floor or not own.covers(x) }
  }

  (along, values) = (grid.axes[@along], @profile.values)
  var lowest = F64.infinity(), highest = -F64.infinity()
  if found is some(extent) { (lowest, highest) = (extent.lowest, extent.highest) }
  spec met = (lowest, highest)
  for knot, x in @profile.xs {
    invariant lowest <= met.0 and met.1 <= highest
    invariant (identical(lowest, met.0) or along.covers(lowest))
      and (identical(highest, met.1) or along.covers(highest))
    invariant found is not none
      or identical((lowest, highest), met)
      or (along.covers(lowest) and along.covers(highest))
    invariant every i in 0..knot {
      if values[i] < floor and along.covers(@profile.xs[i]) { lowest <= @profile.xs[i] <= highest }
    }

    if values[knot] < floor and along.covers(x) {
      (lowest, highest) = (min(lowest, x), max(highest, x))
    }
  }

  proof lookups_accept_the_inside(lowest, grid, @along, point)
  proof lookups_accept_the_inside(highest, grid, @along, point)
  prove takes_in_floored(lowest, highest, grid, @along, point)
  if lowest > highest { return none }

  // An extension that was dropped has no knot, but stays on the side that it starts on.
  if along.edge == :extend {
    if values[0] < floor { lowest = -F64.infinity() }
    if values[values.size - 1] < floor { highest = F64.infinity() }
  }

  all = Extent.between(lowest, highest, has_several: found is some(extent) and extent.are_several)
  proof floored_points_are_every_meeting(found, all, grid, @along, point, floor)
  all
}

// Extends the curve past each end, unless that would make up a crossing of the wanted value.
fn Solver.extend_ends(edit self, grid: Grid, wanted: F64, point: ProofOnly<List<F64>>) {
  proved require @is_at(grid, point), runs_along(@profile, grid.axes[@along])
  proved require grid.axes[@along].edge == :extend, is_in_range(wanted)
  claim @is_at(grid, point) and @along == old @along
  claim has_same_knots_inside(@profile, old @profile)
  claim @profile.only_extends((old @profile).xs, (old @profile).values)
  claim extends_soundly(@profile, grid, @along, point, wanted)

  @profile.extend_ends()
  if @profile.crossing(0, wanted) is some(x) and @is_false_crossing(grid, x, :down, wanted, point) {
    @profile.drop_first()
  }

  last = @profile.xs.size - 2
  if @profile.crossing(last, wanted) is some(x)
      and @is_false_crossing(grid, x, :up, wanted, point) {
    @profile.drop_last()
  }
}

// Says whether an extension only crosses the wanted value at x because rounding has tilted it, or x
// is so far out that a lookup there would be refused, or spoiled by rounding.
fn Solver.is_false_crossing(
  edit self,
  grid: Grid,
  x: F64,
  way: Way,
  wanted: F64,
  point: ProofOnly<List<F64>>,
) -> Bool {
  proved require @is_at(grid, point)
  claim @is_at(grid, point) and @along == old @along and identical(@profile, old @profile)
  claim result or lookup_accepts(x, grid, @along, point)

  extensions.is_level(@line(grid), @profile, way)
    or @is_refused_at(grid, x, point)
    or extensions.is_too_far_to_tell(@line(grid), x, wanted)
}

// Says whether lookups accept both ends of some answers. An infinite end only says that a level
// stretch goes on forever, and isn't a coordinate to look up.
pub fn Solver.can_look_up_ends(
  edit self,
  grid: Grid,
  first: F64,
  last: F64,
  point: ProofOnly<List<F64>>,
) -> Bool {
  proved require @is_at(grid, point)
  claim @is_at(grid, point) and @along == old @along
  claim result == lookups_accept_ends(first, last, grid, @along, point)

  for x in [first, last] {
    if x.is_finite() and @is_refused_at(grid, x, point) { return false }
  }

  true
}

// Says whether a lookup would be refused at x, with the other coordinates where they are.
fn Solver.is_refused_at(edit self, grid: Grid, x: F64, point: ProofOnly<List<F64>>) -> Bool {
  proved require @is_at(grid, point)
  claim @is_at(grid, point) and @along == old @along and identical(@profile, old @profile)
  claim result != lookup_accepts(x, grid, @along, point)

  along = grid.axes[@along]
  if along.flags_at(x) == flags.refused { return true }

  @positions[@along] = along.locate(x)
  @cell.gather(grid, @positions)
  spec query = surface.query_at(grid, point.with_item_at(@along, x))
  @cell.value(proof_only(query)).is_nan()
}
