// Interpolates batches of points in many-dimensional tables with uneven axes.

import ./src/flags { Flags }
import ./src/grid { AxisSpec, BadTable, Grid }
import ./src/inverse { Solution, Solver }
import ./src/listing { Answer, Lister, Tally }
import ./src/lookup { Reader, Reading }
import ./src/places { Interval }
import ./src/probe { Question }

// Why a whole batch was refused. Nothing has been written.
pub type BadBatch =
  // There isn't one coordinate for each axis, for each result.
  | wrong_points_size
  // The slopes are neither empty nor the same size as the points.
  | wrong_slopes_size
  // There isn't one wanted value for each solution or tally.
  | wrong_wanted_size
  // The axis to solve along isn't one of the table's.
  | no_such_axis
  // There isn't just the room that was stated, for each tally.
  | wrong_answers_size
  // There isn't one range for each tally.
  | wrong_ranges_size

// A table never changes once it's made, so any number of threads can query it at once.
pub type Table { grid: Grid }

// Checks a table and copies it, so the caller's arrays aren't needed afterward. The value at grid
// point (i, j, ...) is values[first + i * axes[0].stride + j * axes[1].stride + ...].
export fn Table.new(axes: [AxisSpec], values: [F64], first: Int) -> Table fails BadTable {
  claim never panics
  claim succeeds == grid.is_good_table(axes, values, first, -F64.infinity())
  claim if succeeds {
    result.grid.is_copy_of(axes, values, first) and result.grid.floor == -F64.infinity()
  }

  Table { grid: Grid.new(axes, values, first) }
}

// Makes a table as `new` does, but one whose lookups never give less than `floor`. None of its
// values may be below that. A floor of minus infinity is the same as none.
export fn Table.new_with_floor(axes: [AxisSpec], values: [F64], first: Int, floor: F64) -> Table
    fails BadTable {
  claim never panics
  claim succeeds == grid.is_good_table(axes, values, first, floor)
  claim if succeeds {
    result.grid.is_copy_of(axes, values, first) and identical(result.grid.floor, floor)
  }

  Table { grid: Grid.new(axes, values, first, floor) }
}

// Writes a reading for each point, and returns the flags of all the readings together. `points` has
// the first point's coordinates, in the order of the axes, then the second's, and so on. `slopes`
// gets the slope along each axis, in the same layout. Leave it empty if you don't need them.
export fn Table.lookup(self, points: [F64], edit readings: [Reading], edit slopes: [F64]) -> Flags
    fails BadBatch {
  spec axis_count = @grid.axes.size
  claim succeeds
    == (points.size == readings.size * axis_count
      and (slopes.is_empty() or slopes.size == points.size))
  claim if fails {
    identical(readings, old readings) and identical(slopes, old slopes)
  }

  claim if succeeds {
    every i, reading in readings {
      keeps_rules(reading, @grid, points[i * axis_count..(i + 1) * axis_count])
    }
  }

  claim if succeeds {
    every flag in flags.all {
      flags.has(result, flag) == any reading in readings { flags.has(reading.flags, flag) }
    }
  }

  rank = @grid.axes.size
  if not has_rows(points, readings.size, rank) { fail :wrong_points_size }
  if not slopes.is_empty() and slopes.size != points.size { fail :wrong_slopes_size }

  slopes_each = if slopes.is_empty() { 0 } else { rank }
  var reader = Reader.new(@grid), raised: Flags = 0
  for i in 0..readings.size {
    invariant every j in 0..i {
      keeps_rules(readings[j], @grid, points[j * rank..(j + 1) * rank])
    }

    invariant every flag in flags.all {
      flags.has(raised, flag) == any j in 0..i { flags.has(readings[j].flags, flag) }
    }

    point = points[i * rank..(i + 1) * rank]
    readings[i] = reader.read(@grid, point, edit slopes[i * slopes_each..(i + 1) * slopes_each])
    raised |= readings[i].flags
  }

  raised
}

spec fn keeps_rules(reading: Reading, stored: Grid, point: [F64]) -> Bool {
  lookup.is_flagged_rightly(reading, stored.axes, point)
    and lookup.is_on_surface(reading, stored, point)
    and lookup.keeps_to_floor(reading, stored, point)
    and lookup.is_exact_on_grid(reading, stored, point)
    and lookup.is_answered_within_corners(reading, stored, point)
}

// What `new_with_floor` and `lookup` claim adds up to the rule in the caller's own terms, whatever
// the floor is.
pub proof fn a_grid_point_gives_the_callers_bits(
  axes: [AxisSpec],
  values: [F64],
  first: Int,
  floor: F64,
  indexes: [Int],
  point: [F64],
  reading: Reading,
) {
  require grid.are_indexes(indexes, axes), point.size == axes.size
  require every k in 0..axes.size { point[k] == axes[k].points[indexes[k]] }
  claim if Table.new_with_floor(axes, values, first, floor) returns made
      and keeps_rules(reading, made.grid, point) {
    identical(reading.value, values[first + grid.strided(axes, indexes, axes.size)])
      and reading.flags == 0
  }
}

// For each point, finds the coordinate on axis number `along` that gives its wanted value. The
// points are laid out as for a lookup, and their own coordinates on that axis are ignored. Returns
// the flags of all the solutions together.
export fn Table.solve(
  self,
  along: Int,
  points: [F64],
  wanted: [F64],
  edit solutions: [Solution],
) -> Flags fails BadBatch {
  spec axis_count = @grid.axes.size
  claim succeeds
    == (0 <= along < axis_count
      and points.size == solutions.size * axis_count
      and wanted.size == solutions.size)
  claim if fails { identical(solutions, old solutions) }
  claim if succeeds {
    every i, solution in solutions {
      solves_rightly(
        solution,
        @grid,
        along,
        points[i * axis_count..(i + 1) * axis_count],
        wanted[i],
      )
    }
  }

  claim if succeeds {
    every flag in flags.all {
      flags.has(result, flag) == any solution in solutions { flags.has(solution.flags, flag) }
    }
  }

  rank = @grid.axes.size
  if not 0 <= along < rank { fail :no_such_axis }
  if not has_rows(points, solutions.size, rank) { fail :wrong_points_size }
  if wanted.size != solutions.size { fail :wrong_wanted_size }

  var solver = Solver.new(@grid, along), raised: Flags = 0
  for i in 0..solutions.size {
    // Later points leave the earlier solutions alone.
    invariant every j in 0..i {
      solves_rightly(solutions[j], @grid, along, points[j * rank..(j + 1) * rank], wanted[j])
    }

    invariant every flag in flags.all {
      flags.has(raised, flag) == any j in 0..i { flags.has(solutions[j].flags, flag) }
    }

    solutions[i] = solver.solve(@grid, points[i * rank..(i + 1) * rank], wanted[i])
    raised |= solutions[i].flags
  }

  raised
}

spec fn solves_rightly(
  solution: Solution,
  stored: Grid,
  along: Size,
  point: [F64],
  wanted: F64,
) -> Bool {
  along < stored.axes.size
    and inverse.is_flagged_rightly(solution, stored.axes, along, point, wanted)
    and inverse.is_in_order(solution, stored.axes[along])
    and inverse.agrees_with_lookups(solution, stored, along, point, wanted)
    and inverse.can_be_looked_up(solution, stored, along, point)
}

// Takes a batch as `solve` does, and lists each point's answers in its own range, from lowest to
// highest. `answers` has `room` places for the first point, then as many for the second, and so on.
// Writes a tally for each point, and returns the flags of all the tallies together.
export fn Table.list_answers(
  self,
  along: Int,
  points: [F64],
  wanted: [F64],
  ranges: [Interval],
  room: Int,
  edit tallies: [Tally],
  edit answers: [Answer],
) -> Flags fails BadBatch {
  spec axis_count = @grid.axes.size
  claim succeeds
    == (0 <= along < axis_count
      and points.size == tallies.size * axis_count
      and wanted.size == tallies.size
      and ranges.size == tallies.size
      and room >= 0
      and answers.size == tallies.size * room)
  claim if fails {
    identical(tallies, old tallies) and identical(answers, old answers)
  }

  claim if succeeds {
    every i, tally in tallies {
      lists_rightly(
        tally,
        answers[i * room..(i + 1) * room],
        @grid,
        along,
        points[i * axis_count..(i + 1) * axis_count],
        wanted[i],
        ranges[i],
      )
    }
  }

  claim if succeeds {
    every flag in flags.all {
      flags.has(result, flag) == any tally in tallies { flags.has(tally.flags, flag) }
    }
  }

  rank = @grid.axes.size
  if not 0 <= along < rank { fail :no_such_axis }
  if not has_rows(points, tallies.size, rank) { fail :wrong_points_size }
  if wanted.size != tallies.size { fail :wrong_wanted_size }
  if ranges.size != tallies.size { fail :wrong_ranges_size }
  if room < 0 or room.checked_mul(tallies.size) != answers.size { fail :wrong_answers_size }

  var lister = Lister.new(@grid, along), raised: Flags = 0
  for i in 0..tallies.size {
    // Later points leave the earlier lists alone.
    invariant lister.solver.along == along
    invariant every j in 0..i {
      lists_rightly(
        tallies[j],
        answers[j * room..(j + 1) * room],
        @grid,
        along,
        points[j * rank..(j + 1) * rank],
        wanted[j],
        ranges[j],
      )
    }

    invariant every flag in flags.all {
      flags.has(raised, flag) == any j in 0..i { flags.has(tallies[j].flags, flag) }
    }

    point = points[i * rank..(i + 1) * rank]
    asked = Question { grid: @grid, along, point, wanted: wanted[i] }
    tallies[i] = lister.list(asked, ranges[i], edit answers[i * room..(i + 1) * room])
    raised |= tallies[i].flags
  }

  raised
}

spec fn lists_rightly(
  tally: Tally,
  room: [Answer],
  stored: Grid,
  along: Size,
  point: [F64],
  wanted: F64,
  range: Interval,
) -> Bool {
  asked = Question { grid: stored, along, point, wanted }
  along < stored.axes.size
    and listing.fills_room(tally, room, stored.axes[along], range)
    and listing.is_flagged_rightly(tally, room, asked, range)
    and listing.flags_agree_with_lookups(tally, asked, range)
    and listing.keeps_to_floor(tally, asked)
    and listing.can_be_looked_up(tally, room, asked)
}

fn has_rows(numbers: [F64], count: Size, rank: Size) -> Bool {
  count.checked_mul(rank) == numbers.size
}
