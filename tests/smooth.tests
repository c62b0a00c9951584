import /aerotable { Table }
import /src/grid { AxisSpec }
import /src/listing { falls }
import ./support/helpers {
  at, list_at, listed, one_axis, reading_at, slopes_at, two_rows, value_at,
}

// Lift that rises unevenly, stalls at 14 degrees, and levels off.
const angles = [-4.0, 0.0, 8.0, 12.0, 14.0, 15.0, 20.0, 30.0]
const lifts = [-0.2, 0.2, 1.0, 1.35, 1.4, 1.1, 0.8, 0.8]

fn lift() -> Table { one_axis(angles, lifts, :extend, :smooth) }

test "a curve has the values and slopes that PCHIP's formulas give by hand" {
  // The cells' slopes are 2 and 1/2, so the middle point's is (5 + 4) / (5 / 2 + 4 / (1/2)).
  sheet = one_axis([0.0, 1.0, 3.0], [0.0, 2.0, 3.0], curve: :smooth)
  middle = 6.0 / 7.0
  expect slopes_at(sheet, [0.0])[0].is_near(2.0, 1e-14)
  expect slopes_at(sheet, [1.0])[0].is_near(middle, 1e-14)
  expect slopes_at(sheet, [3.0])[0].is_near(0.5, 1e-14)

  // Halfway across a cell, a cubic is the mean plus width * (first slope - second slope) / 8.
  expect value_at(sheet, [0.5]).is_near(1.0 + (2.0 - middle) / 8.0, 1e-14)
  expect value_at(sheet, [2.0]).is_near(2.5 + 2.0 * (middle - 0.5) / 8.0, 1e-14)
}

test "a curve passes exactly through its grid points" {
  for i, angle in angles { expect value_at(lift(), [angle]).bits() == lifts[i].bits() }
}

test "a curve rises, falls and stays level just where its table does" {
  sheet = lift()
  cell = each(0..angles.size - 1)
  direction = (lifts[cell + 1] - lifts[cell]).sign()
  var previous = lifts[cell]
  for step in 1..=64 {
    value = value_at(sheet, [angles[cell] + (angles[cell + 1] - angles[cell]) * F64(step) / 64.0])
    expect (value - previous).sign() == direction
    previous = value
  }
}

test "the slope doesn't jump at a grid point, or where the extension begins" {
  angle = angles[each(0..angles.size)]
  (below, above) = (slopes_at(lift(), [angle - 1e-9]), slopes_at(lift(), [angle + 1e-9]))
  expect below[0].is_near(above[0], 1e-8)
  expect slopes_at(lift(), [14.0]) == [0.0]
}

test "a smooth axis is extended along the line through its last two points" {
  expect value_at(lift(), [-12.0]).is_near(-1.0, 1e-14)
  expect value_at(lift(), [90.0]) == 0.8
}

test "extreme gaps and values don't overshoot" {
  points = [-1e300, 0.0, 5e-324, 1e-300, 1.0, 1e300]
  values = [-1e300, -1.0, 0.0, 5e-324, 1e299, 1e300]
  sheet = one_axis(points, values, curve: :smooth)
  cell = each(0..5)
  x = points[cell] + (points[cell + 1] - points[cell]) * each(0.01, 0.5, 0.99)
  expect values[cell] <= value_at(sheet, [x]) <= values[cell + 1]
}

test "two smooth axes reproduce x * y" {
  (xs, ys) = ([0.0, 1.0, 5.0, 6.0], [-2.0, 0.5, 4.0])
  values = List.filled_by(12, i => xs[i / 3] * ys[i % 3])
  x_axis = AxisSpec { points: xs, stride: 3, curve: :smooth }
  sheet = Table.new([x_axis, AxisSpec { points: ys, stride: 1, curve: :smooth }], values, 0)

  (x, y) = (each(0.0, 0.3, 2.0, 5.9, 6.0), each(-1.0, 0.5, 3.0, 4.0))
  slopes = slopes_at(sheet, [x, y])
  expect value_at(sheet, [x, y]).is_near(x * y, 1e-13)
  expect slopes[0].is_near(y, 1e-13) and slopes[1].is_near(x, 1e-13)
}

test "two smooth rows may cross between grid lines, and a list follows the dip" {
  sheet = two_rows([0.0, 10.0, 20.0, 21.0], [10.0, 11.0, 21.0, 50.0], curve: :smooth)
  (lower, upper) = (reading_at(sheet, [1.5, 0.0]), reading_at(sheet, [1.5, 1.0]))
  expect lower.value.is_near(705.0 / 44.0, 1e-13) and lower.flags == 0
  expect upper.value.is_near(6164.0 / 429.0, 1e-13) and upper.flags == 0

  found = list_at(sheet, 1, [1.5, 0.0], 15.0)
  y = found.answers[0].first
  expect y.is_near(0.618175, 1e-6) and found == listed([at(y, falls)])
}
