// Lists every answer of an inverse lookup, for one point at a time.

import ./axis { Axis }
import ./flags { Flags }
import ./grid { Grid }
import ./inverse { Solver }
import ./places { Place, Places, Side }
import ./profile { Answers }

// What the curve does at an answer. Like the flags, it's a number so that C needn't initialize it.
pub type Shape = u32

// The curve crosses the value on its way up.
export const rises: Shape = 1

// The curve crosses the value on its way down.
export const falls: Shape = 2

// The curve touches the value from below, and turns back.
export const peak: Shape = 3

// The curve touches the value from above, and turns back.
export const trough: Shape = 4

// The curve stays at the value.
export const level: Shape = 5

// One answer. Its coordinates can differ only if it's level. Its flags are `extended` if any of it
// is outside the axis, and otherwise 0. Unused room has NaN coordinates, and 0 for the rest.
pub data Answer { first: F64, last: F64, shape: Shape, flags: Flags }

// How many answers a point has, whether or not there was room for them. The count is 0 just when
// the flags have `refused`.
pub data Tally { count: Int, flags: Flags }

// Scratch space, which is made once for a batch.
pub type Lister { solver: Solver, places: Places, found: List<Answer> }

pub fn Lister.new(grid: Grid, along: Size) -> Lister {
  Lister { solver: Solver.new(grid, along), places: Places.new(), found: [] }
}

// Fills the room with the lowest answers.
pub fn Lister.list(edit self, grid: Grid, point: [F64], wanted: F64, edit room: [Answer]) -> Tally {
  var raised = @search(grid, point, wanted)
  if @found.size > room.size { raised |= flags.truncated }

  unused = Answer { first: F64.nan(), last: F64.nan(), shape: 0, flags: 0 }
  for i in 0..room.size { room[i] = @found.get(i) else unused }
  Tally { count: @found.size, flags: raised }
}

// Finds all the answers, and returns their flags.
fn Lister.search(edit self, grid: Grid, point: [F64], wanted: F64) -> Flags {
  @found.clear()
  solution = @solver.solve(grid, point, wanted)
  if flags.has(solution.flags, flags.refused) { return solution.flags }

  are_several = flags.has(solution.flags, flags.several)
  span = Answers { lowest: solution.lowest, highest: solution.highest, are_several }
  value = if flags.has(solution.flags, flags.unreachable) {
    @solver.profile.nearest_value(wanted)
  } else {
    wanted
  }

  @places.find(@solver.line(grid), @solver.profile, value, span)
  for place in @places.all { @found.push(answer_at(place, grid.axes[@solver.along])) }
  solution.flags
}

fn answer_at(place: Place, along: Axis) -> Answer {
  Place { first, last, before, after } = place
  shape = if place.is_level() { level } else { shape_between(before, after) }
  is_inside = along.covers(first) and along.covers(last)
  Answer { first, last, shape, flags: if is_inside { 0 } else { flags.extended } }
}

// At an end of the axis, the one side decides.
table shape_between(before: Side, after: Side) -> Shape {
  :below   | :below   => peak
  :above   | :above   => trough
  :below   | _        => rises
  :above   | _        => falls
  :neither | :above   => rises
  :neither | :below   => falls
  :neither | :neither => level
}
