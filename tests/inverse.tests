import /aerotable { Table }
import /src/axis { Curve, Edge }
import /src/flags
import /src/grid { AxisSpec }
import /src/inverse { Solution }
import ./support/helpers { blank_solutions, far, one_axis, only, solution_at, spanning, value_at }

// Lift that stalls at 16 degrees.
fn lift(edge: Edge, curve: Curve = :linear) -> Table {
  one_axis([0.0, 8.0, 16.0, 20.0], [0.25, 1.0, 1.5, 1.0], edge, curve)
}

fn angle_for(sheet: Table, wanted: F64) -> Solution { solution_at(sheet, 0, [F64.nan()], wanted) }

fn is_refused(solution: Solution, other_flags: u32) -> Bool {
  solution.lowest.is_nan()
    and solution.highest.is_nan()
    and solution.flags == flags.refused | other_flags
}

test "below the stall there's one answer, and around it there are several" {
  sheet = lift(each(Edge.refuse, Edge.clamp))
  expect angle_for(sheet, 0.25) == only(0.0)
  expect angle_for(sheet, 0.625) == only(4.0)
  expect angle_for(sheet, 1.0) == spanning(8.0, 20.0)
  expect angle_for(sheet, 1.25) == spanning(12.0, 18.0)
}

test "the peak is one answer, and the next double down is several" {
  sheet = lift(each(Edge.all), each(Curve.all))
  expect angle_for(sheet, 1.5) == only(16.0)
  expect angle_for(sheet, F64(1.5).nextafter(0.0)).flags == flags.several
}

test "both answers on a smooth curve give the wanted value" {
  sheet = lift(:refuse, :smooth)
  found = angle_for(sheet, 1.3)
  expect found.flags == flags.several and 8.0 < found.lowest < 16.0 < found.highest < 20.0
  expect value_at(sheet, [each(found.lowest, found.highest)]).is_near(1.3, 1e-15)
}

test "a value that's never reached follows the axis's policy" {
  too_much = each(F64(1.5).nextafter(2.0), 2.0, F64.infinity())
  expect angle_for(lift(:clamp), too_much) == only(16.0, flags.clamped | flags.unreachable)
  expect angle_for(lift(:clamp), -too_much) == only(0.0, flags.clamped | flags.unreachable)
  expect is_refused(angle_for(lift(:refuse), too_much), flags.unreachable)
  expect is_refused(angle_for(lift(:extend), too_much), flags.unreachable)
  expect is_refused(angle_for(lift(:extend), -F64.infinity()), flags.unreachable)
}

test "the nearest value may itself be reached in several places" {
  twin_peaks =
    one_axis([0.0, 1.0, 2.0, 3.0, 4.0], [0.0, 2.0, 1.0, 2.0, 0.5], :clamp, each(Curve.all))
  expect angle_for(twin_peaks, 3.0) == spanning(1.0, 3.0, flags.clamped | flags.unreachable)
}

test "answers on an extension count, and are flagged" {
  expect angle_for(lift(:extend), 0.625) == spanning(4.0, 23.0, flags.extended)
  expect angle_for(lift(:extend), -0.5) == spanning(-8.0, 32.0, flags.extended)

  ramp = one_axis([0.0, 2.0], [0.0, 1.0], :extend)
  expect angle_for(ramp, 3.0) == only(6.0, flags.extended)
  expect angle_for(ramp, 1.0) == only(2.0)
}

test "a value just beyond the table's is flagged, though the nearest double is the axis's end" {
  ramp = one_axis([1000.0, 1001.0], [0.0, 1.0], :extend)
  expect angle_for(ramp, -1e-14) == only(F64(1000.0).nextafter(0.0), flags.extended)
  expect angle_for(ramp, 1.0 + 1e-14) == only(F64(1001.0).nextafter(2000.0), flags.extended)
}

test "an extension has no answer where a lookup would be refused" {
  ramp = one_axis([0.0, 1.0], [0.0, 1e-300], :extend)
  expect is_refused(angle_for(ramp, each(1e10, -1e10)), flags.unreachable)
  sign = each(1.0, -1.0)
  expect angle_for(ramp, sign * 1e-10).lowest.is_near(sign * 1e290, 1e276)

  // The answers that can be looked up are still given.
  points = [0.0, 1.0, 2.0]
  expect angle_for(one_axis(points, [0.0, 1e-300, -2e10], :extend), -1e10) == only(1.5)
  expect angle_for(one_axis(points, [-2e10, 1e-300, 0.0], :extend), -1e10) == only(0.5)
  expect angle_for(one_axis([0.0, 1.0, 2.0, 3.0], [0.0, 1e-300, -1e10, -1e10], :extend), -1e10)
    == spanning(2.0, far, flags.extended)
}

test "an answer isn't given where a lookup would extend a row out of range" {
  // Halfway between the rows, the curve is 0.5 at y = 1 and 1 at y = 2. But each row is steep.
  x = AxisSpec { points: [0.0, 1.0], stride: 1 }
  y = AxisSpec { points: [0.0, 1.0], stride: 2, edge: :extend }
  sheet = Table.new([x, y], [1e10, -1e10, 0.0, 1.0], 0)
  expect solution_at(sheet, 1, [0.5, 0.0], 1.0) == only(2.0, flags.extended)
  expect is_refused(solution_at(sheet, 1, [0.5, 0.0], 1e295), flags.unreachable)
}

test "an answer isn't given where rounding takes another axis's extension out of range" {
  x = AxisSpec { points: [0.0, 1.0], stride: 2, edge: :extend }
  y = AxisSpec { points: [0.0, 1.0], stride: 1 }
  sheet = Table.new([x, y], [0.0, 1e300, 1e284, 1e300], 0)
  expect value_at(sheet, [-1e16, 0.55]).is_nan()
  expect is_refused(solution_at(sheet, 1, [-1e16, 0.0], 1e299), flags.extended)
}

test "an axis with one point can be solved along" {
  expect angle_for(one_axis([3.0], [7.0]), 7.0) == only(3.0)
  expect angle_for(one_axis([3.0], [7.0], :clamp), 8.0)
    == only(3.0, flags.clamped | flags.unreachable)

  expect angle_for(one_axis([3.0], [7.0], :extend), 7.0) == spanning(-far, far, flags.extended)
}

// Holds x + 10 y.
fn plane(y_edge: Edge) -> Table {
  x = AxisSpec { points: [0.0, 4.0], stride: 1 }
  Table.new(
    [x, AxisSpec { points: [0.0, 1.0], stride: 2, edge: y_edge }],
    [0.0, 4.0, 10.0, 14.0],
    0,
  )
}

test "the other axes follow their own policies" {
  expect solution_at(plane(:refuse), 1, [2.0, 99.0], 7.0) == only(0.5)
  expect solution_at(plane(:clamp), 0, [99.0, 2.0], 11.0) == only(1.0, flags.clamped)
  expect solution_at(plane(:extend), 0, [99.0, 2.0], 21.0) == only(1.0, flags.extended)
  expect is_refused(solution_at(plane(:refuse), 0, [0.0, 2.0], 11.0), 0)
  expect is_refused(solution_at(plane(:extend), 0, [0.0, 1e308], 11.0), flags.extended)
  expect is_refused(solution_at(plane(:clamp), 1, [0.0, 0.0], F64.nan()), 0)
}

test "two other axes that are extended add no answer, and hide none" {
  // This holds a stall along x, plus y, plus twice z.
  x = AxisSpec { points: [0.0, 8.0, 16.0, 24.0], stride: 1 }
  y = AxisSpec { points: [0.0, 1.0], stride: 4, edge: :extend }
  values = List.filled_by(16, i => [0.0, 1.0, 1.5, 0.5][i % 4] + F64(i / 4))
  sheet = Table.new([x, y, AxisSpec { ..y, stride: 8 }], values, 0)

  (near, distant) = ([0.0, 2.0, 3.0], [0.0, 1000.0, 1000.0])
  expect solution_at(sheet, 0, near, 8.25) == only(2.0, flags.extended)
  expect solution_at(sheet, 0, near, 9.5) == only(16.0, flags.extended)
  expect solution_at(sheet, 0, near, 9.0) == spanning(8.0, 20.0, flags.extended)
  expect solution_at(sheet, 0, distant, 3001.5) == only(16.0, flags.extended)

  missed = flags.unreachable | flags.extended
  expect is_refused(solution_at(sheet, 0, near, 9.500001), missed)
  expect is_refused(solution_at(sheet, 0, distant, 3001.500001), missed)
}

test "each point of a batch has its own wanted value" {
  var solutions = blank_solutions(2)
  expect plane(:clamp).solve(0, [0.0, 0.5, 0.0, 3.0], [6.0, 13.0], edit solutions) == flags.clamped
  expect solutions == [only(1.0), only(3.0, flags.clamped)]
}

test "a bad batch is refused, and nothing is written" {
  var solutions = blank_solutions(1)
  sheet = plane(:clamp)
  expect sheet.solve(each(-1, 2), [0.0, 0.0], [1.0], edit solutions) fails :no_such_axis
  expect sheet.solve(0, [0.0], [1.0], edit solutions) fails :wrong_points_size
  expect sheet.solve(0, [0.0, 0.0], [1.0, 1.0], edit solutions) fails :wrong_wanted_size
  expect solutions == blank_solutions(1)
}

test "an empty batch is fine, if its axis is one of the table's" {
  var solutions = blank_solutions(0)
  expect lift(:refuse).solve(0, [], [], edit solutions) == 0
  expect lift(:refuse).solve(1, [], [], edit solutions) fails :no_such_axis
}

test "two answers inside one cell are found, though no grid point shows them" {
  // Halfway between these rows, the curve from x = 1 to 2 is (1 - t (1 - t)^2) / 2.
  rows = AxisSpec { points: [0.0, 1.0], stride: 4 }
  x = AxisSpec { points: [0.0, 1.0, 2.0, 3.0], stride: 1, curve: :smooth }
  sheet = Table.new([rows, x], [0.0, 0.0, 1.0, 2.0, 2.0, 1.0, 0.0, -1.0], 0)

  found = solution_at(sheet, 1, [0.5, 0.0], 0.4375)
  expect found.flags == flags.several
  expect found.lowest.is_near(1.0 + (3.0 - F64(5.0).sqrt()) / 4.0, 1e-14)
  expect found.highest.is_near(1.5, 1e-14)
}
