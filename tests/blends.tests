// Curves between grid lines, in tables as a person would type them.

import /aerotable { Table }
import /src/axis { Curve }
import /src/flags { elsewhere, extended, refused, several, unreachable }
import /src/grid { AxisSpec }
import /src/inverse { Solution }
import /src/listing { falls, rises }
import ./support/helpers {
  at, far, from_to, list_at, listed, only, reading_at, rows, solution_at, spanning, stretch,
  value_at,
}

// Solves, and expects a list with an unlimited range to agree.
fn solved(sheet: Table, along: Size, point: [F64], wanted: F64) -> Solution {
  (found, whole) = (solution_at(sheet, along, point, wanted), list_at(sheet, along, point, wanted))
  expect whole.flags == found.flags
  if whole.answers.last() is some(last) {
    expect whole.answers[0].first == found.lowest and last.last == found.highest
  }

  found
}

test "rows that cancel at a decimal Mach number are level, but not just beside it" {
  sheet = rows([0.0, 10.0], [0.80, 0.82], [1.0, 2.0, 2.0, 1.0])
  expect solved(sheet, 0, [0.0, 0.81], 1.5) == spanning(0.0, 10.0)
  (low, high) = each((1.0, 3.0), (7.0, 9.0))
  expect list_at(sheet, 0, [0.0, 0.81], 1.5, from_to(low, high))
    == listed([stretch(low, high)], several | elsewhere)
  expect solved(sheet, 0, [0.0, 0.810001], 1.5) == only(5.0)
}

test "rows that cancel at a decimal coordinate are level across several cells" {
  values = [4.0, 4.0, 2.0, 4.0, 4.0, 1.0, 1.0, 3.0, 2.0, 4.0]
  sheet = rows([0.0, 5.0, 20.0, 25.0, 30.0], [2.4, 2.5], values)
  expect solved(sheet, 0, [0.0, 2.45], 2.5) == spanning(0.0, 20.0)
  expect list_at(sheet, 0, [0.0, 2.45], 2.5) == listed([stretch(0.0, 20.0)], several)
}

test "a coordinate's rounding doesn't overflow, however far it's extended" {
  sheet = rows([0.0], [1.0, 3.0], [1e-300, -1e-17], y_edge: :extend)
  expect solved(sheet, 0, [0.0, F64.max_value()], 0.0).flags == refused | unreachable | extended
}

test "huge values in one cell don't make the far extension level" {
  sheet = rows([0.0, 1.0, 2.0], [0.0, 1.0], [0.0, 1.0, 1e16, 0.0, 1.0, -1e16 + 10.0], :extend)
  expect solved(sheet, 0, [0.0, 0.5], 0.0).lowest == 0.0
  expect list_at(sheet, 0, [0.0, 0.5], 0.0, from_to(-far, 0.5))
    == listed([at(0.0, rises)], elsewhere)
}

test "a very wide range has no answer on a level extension, whatever a lookup at its end gives" {
  sheet = rows([0.0, 1.0], [0.0, 20.0, 30.0], [1.0, 2.0, 2.0, 1.0, -1.0, -1.0], y_edge: :extend)
  end = each(1e9, 1e18, 1e30, 3.4028234663852886e38, 1e300)
  expect list_at(sheet, 1, [0.5, 0.0], 0.0, from_to(-end, end)) == listed([at(26.0, falls)])
  expect list_at(sheet, 1, [0.5, 0.0], 0.0, from_to(-end, 0.0))
    == listed([], refused | unreachable | elsewhere)
  expect solved(sheet, 1, [0.5, 0.0], 0.0) == only(26.0)
}

test "a level extension has no answer for its value as a float keeps it" {
  (xs, ys) = ([0.0, 10.0, 20.0], [0.0, 20.0])
  sheet = rows(xs, ys, [0.0, 0.1, 0.2, 0.0, 0.24, 0.14], :extend)
  expect solved(sheet, 0, [0.0, 10.0], 0.17000000178813934).flags == refused | unreachable
  expect solved(sheet, 0, [0.0, 10.0], 0.17) == spanning(10.0, far, extended)

  higher = rows(xs, ys, [0.0, 0.1, 0.2, 0.0, 0.34, 0.24], :extend)
  inside = solved(higher, 0, [0.0, 10.0], 0.2199999988079071)
  expect inside.flags == 0 and inside.lowest.is_near(9.99999995, 1e-8)
}

test "a range has no answer that only rounding far out on another axis gives" {
  sheet = rows([0.0, 1.0], [0.0, 1.0], [0.1, 0.2, 0.2, 0.3], :extend)
  (x, y) = (1e17, 0.7)
  wanted = value_at(sheet, [x, y])
  expect solved(sheet, 1, [x, y], wanted).flags == refused | unreachable | extended
  expect list_at(sheet, 1, [x, y], wanted, from_to(y, y))
    == listed([], refused | unreachable | extended)
}

test "a range doesn't draw an answer across a level cell" {
  sheet = rows([0.0, 2.0], [0.0, 2.0], [1.475, 1.375, 1.175, 1.475], :extend)
  wanted = 1.4000000000000017
  expect solved(sheet, 0, [0.0, 0.5], wanted) == spanning(-far, 0.0, extended)
  expect list_at(sheet, 0, [0.0, 0.5], wanted, from_to(0.5, 4.0))
    == listed([], refused | unreachable | elsewhere)
}

test "a value that a lookup gave on a level extension has a level answer there" {
  drifting = rows([0.0, 1.0], [0.0, 1.0], [1.4, 1.2, 0.2, 0.4], :extend)
  scattered = rows([0.0, 1.0], [0.0, 1.0], [0.1, 0.2, 0.2, 0.1], y_edge: :extend)
  expect value_at(drifting, [15.0, 0.5]) == 0.8000000000000016
  expect value_at(scattered, [0.5, 21.0]) == 0.15000000000000036

  x = each(15.0, 21.0, 1001.0, -1000.0)
  expect_level_at(drifting, 0, [x, 0.5])
  expect_level_at(scattered, 1, [0.5, x])
}

fn expect_level_at(sheet: Table, along: Size, point: [F64]) {
  wanted = value_at(sheet, point)
  expect solved(sheet, along, point, wanted).flags == several | extended
  expect list_at(sheet, along, point, wanted).answers
    .any(answer => answer.first <= point[along] <= answer.last and answer.shape == listing.level)
}

test "an extension of level rows has no value but its own, however near" {
  sheet = rows([0.0, 1.0], [0.0, 1.0], [0.1, 0.2, 0.1, 0.2], y_edge: :extend)
  expect solved(sheet, 1, [0.5, 0.0], 0.15 + each(1e-14, -1e-14)).flags == refused | unreachable
}

test "a floor doesn't hide a value that rounds to just above it" {
  (xs, ys, values, floor, point, wanted) = each(
    ([20.0, 30.0], [0.0, 10.0], [8.0, 18.0, 3.2, 7.2], 0.0, [12.0, 3.0], 8.881784197001252e-16),
    ([2.0, 6.0], [1.0, 4.0], [0.5, 0.5, 0.8, 1.1], 0.5, [-2.0, 3.25], 0.5000000000000001),
  )

  x = AxisSpec { points: xs, stride: 1, edge: :extend }
  sheet =
    Table.new_with_floor([x, AxisSpec { points: ys, stride: 2, edge: :clamp }], values, 0, floor)
  expect value_at(sheet, point) == wanted and reading_at(sheet, point).flags == extended
  expect solved(sheet, 1, point, wanted) == spanning(ys[0], ys[1], extended)
}

fn expect_found_again(sheet: Table, along: Size, point: [F64]) {
  found = solved(sheet, along, point, value_at(sheet, point))
  expect not flags.has(found.flags, refused | unreachable)
}

test "a value that a lookup rounds to just past the axis's last one is found again" {
  sheet = rows([0.0, 1.0], [0.0, 10.0], [0.7, -0.2, 0.0, 0.0])
  expect value_at(sheet, [0.75, 9.999999999999998]) < 0.0
  expect_found_again(sheet, 1, [0.75, 9.999999999999998])
}

test "a value that a smooth curve rounds to just past a peak or a trough is found again" {
  x = AxisSpec { points: [-1.0, -1e-17, 1e-310], stride: 1, curve: :smooth }
  y = AxisSpec { points: [0.0, 1e17], stride: 3 }
  bulging = Table.new([x, y], [-1e-300, 1.0000000000000002, 9e299, 9e299, 0.0, 3.0], 0)
  expect_found_again(bulging, 0, [-1.0000000000000004e-17, 5e16])

  across = AxisSpec { points: [-1e17, 1e17], stride: 1 }
  along = AxisSpec { points: [-1.0, -1e-17, 0.0, 3.0], stride: 2, curve: :smooth }
  values = [-9e299, 1.0000000000000002, -1e-17, -1e-310, 5e-324, -1.0000000000000002, 1e-310, -1.0]
  expect_found_again(Table.new([across, along], values, 0), 1, [-5e16, -9.891865816735294e-12])
}

test "a value that a lookup gave is found again with three other axes far out" {
  specs = [1, 2, 4].map(stride => AxisSpec { points: [0.0, 1.0], stride, edge: :extend })
  values = [0.7, 0.5, 0.4, 0.2, 0.5, 0.7, 0.4, 0.2, 0.8, 0.6, 0.5, 0.3, 0.6, 0.8, 0.5, 0.3]
  sheet = Table.new(specs + [AxisSpec { points: [0.0, 1.0], stride: 8 }], values, 0)
  expect_found_again(sheet, 3, [1000.0, 1000.0, 1000.0, 1e-9])
}

test "a value that a lookup gave is found again though it's too small for full precision" {
  sheet = rows([0.0, 3.0], [-1.0, 1.0], [-1e-310, -5e-324, 0.0, -1e-310])
  expect_found_again(sheet, 1, [1.5, 0.0])
}

test "one of several answers isn't pushed past the axis's end" {
  sheet = rows([0.0, 10.0, 20.0], [0.0, 20.0], [0.4, 0.8, 0.5, 0.2, 0.7, 0.1], :extend)
  expect solved(sheet, 0, [0.0, 10.0], 0.3) == spanning(0.0, 20.0)
  expect list_at(sheet, 0, [0.0, 10.0], 0.3) == listed([at(0.0, rises), at(20.0, falls)], several)
}

test "a flat-topped stall ends just at its grid points" {
  x = AxisSpec { points: [0.0, 14.0, 16.0, 20.0], stride: 1, curve: each(Curve.all) }
  y = AxisSpec { points: [0.0, 20.0], stride: 4 }
  sheet = Table.new([x, y], [0.2, 1.1, 1.1, 0.9, 0.7, 1.8, 1.8, 1.2], 0)
  expect solved(sheet, 0, [0.0, 10.0], 1.45) == spanning(14.0, 16.0)
  expect list_at(sheet, 0, [0.0, 10.0], 1.45, from_to(0.0, 16.0))
    == listed([stretch(14.0, 16.0)], several)
  expect list_at(sheet, 0, [0.0, 10.0], 1.45, from_to(16.001, 20.0))
    == listed([], refused | unreachable | elsewhere)
}
