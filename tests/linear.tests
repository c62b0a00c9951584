import /aerotable { Table }
import /src/axis { Edge }
import /src/flags
import /src/grid { AxisSpec }
import /src/lookup { Reading }
import ./support/helpers { blank_readings, one_axis, reading_at, slopes_at, two_rows, value_at }

// Holds x * y + 10, which linear interpolation gives exactly.
fn saddle(x_edge: Edge, y_edge: Edge) -> Table {
  x = AxisSpec { points: [0.0, 1.0, 5.0], stride: 2, edge: x_edge }
  y = AxisSpec { points: [2.0, 4.0], stride: 1, edge: y_edge }
  Table.new([x, y], [10.0, 10.0, 12.0, 14.0, 20.0, 30.0], 0)
}

test "values inside are interpolated, and not flagged" {
  sheet = saddle(each(Edge.all), :refuse)
  (x, y) = (each(0.0, 0.5, 1.0, 2.0, 5.0), each(2.0, 2.5, 4.0))
  expect reading_at(sheet, [x, y]) == Reading { value: x * y + 10.0, flags: 0 }
}

test "each axis follows its own policy" {
  sheet = saddle(:clamp, :extend)
  expect reading_at(sheet, [9.0, 3.0]) == Reading { value: 25.0, flags: flags.clamped }
  expect reading_at(sheet, [2.0, 8.0]) == Reading { value: 26.0, flags: flags.extended }
  expect reading_at(sheet, [9.0, -2.0])
    == Reading { value: 0.0, flags: flags.clamped | flags.extended }
}

test "a refused point gets NaN, and the rest of its batch is answered" {
  var readings = blank_readings(3), slopes = List.filled(6, -1.0)
  raised =
    saddle(:refuse, :clamp).lookup([1.0, 3.0, 6.0, 3.0, 1.0, 9.0], edit readings, edit slopes)
  expect raised == flags.refused | flags.clamped
  expect readings[0] == Reading { value: 13.0, flags: 0 }
  expect readings[1].value.is_nan() and readings[1].flags == flags.refused
  expect readings[2] == Reading { value: 14.0, flags: flags.clamped }
  expect slopes[..2] == [3.0, 1.0] and slopes[4..] == [4.0, 0.0]
  expect slopes[2..4].all(slope => slope.is_nan())
}

test "a grid point gives the stored bits, however unlike its neighbors they are" {
  points = [-1e300, 0.0, 5e-324, 0.1, 0.3, 1e300]
  values = [1e-300, -1e300, -0.0, 1e300, 0.1, 5e-324]
  sheet = one_axis(points, values)
  for i, x in points { expect value_at(sheet, [x]).bits() == values[i].bits() }
}

test "a level table stays exactly level" {
  sheet = one_axis([0.1, 0.7], [0.3, 0.3], edge: :extend)
  expect value_at(sheet, [each(-1e9, 0.2, 0.3, 0.6999, 1e9)]) == 0.3
}

test "extending out of range is refused" {
  reading = reading_at(saddle(:extend, :clamp), [each(1e300, -F64.max_value()), 3.0])
  expect reading.value.is_nan() and reading.flags == flags.extended | flags.refused
}

test "an extension reaches right up to the largest value allowed" {
  sheet = one_axis([0.0, 1.0], [0.0, 5e299], edge: :extend)
  x = each(2.0, -2.0)
  expect reading_at(sheet, [x]) == Reading { value: x * 5e299, flags: flags.extended }
  expect reading_at(sheet, [x * 1.000001]).flags == flags.extended | flags.refused
}

test "a batch of the wrong size is refused, and nothing is written" {
  var readings = blank_readings(2), slopes = List<F64>()
  points = List.filled(each(0, 2, 3, 5, 6), 2.0)
  expect saddle(:clamp, :clamp).lookup(points, edit readings, edit slopes) fails :wrong_points_size
  expect readings == blank_readings(2)
}

test "an empty batch is fine" {
  var readings = blank_readings(0), slopes = List<F64>()
  expect saddle(:clamp, :clamp).lookup([], edit readings, edit slopes) == 0
}

test "slopes of the wrong size are refused, and nothing is written" {
  var readings = blank_readings(2), slopes = List.filled(each(1, 2, 3, 5), -1.0)
  expect saddle(:clamp, :clamp)
    .lookup([2.0; 4], edit readings, edit slopes) fails :wrong_slopes_size
  expect readings == blank_readings(2) and slopes.all(slope => slope == -1.0)
}

test "slopes are per unit of each axis, inside and where it's extended" {
  (x, y) = (each(-3.0, 0.0, 0.5, 1.0, 2.0, 5.0, 7.0), each(0.0, 2.0, 2.5, 4.0, 8.0))
  expect slopes_at(saddle(:extend, :extend), [x, y]) == [y, x]
}

test "a grid point has the slope of the cell above it, or below it at the last one" {
  sheet = one_axis([0.0, 1.0, 3.0], [0.0, 4.0, 2.0], edge: :clamp)
  expect [0.0, 1.0, 3.0, 3.5].map(x => slopes_at(sheet, [x])[0]) == [4.0, -1.0, -1.0, 0.0]
}

test "a slope too steep for a double is infinite" {
  sheet = one_axis([0.0, 1e-300], [1e300, 0.0])
  expect slopes_at(sheet, [5e-301]) == [-F64.infinity()]
}

test "a slope that's worked out from numbers past 1e300 is NaN, and doesn't refuse its point" {
  sheet = two_rows([0.0, 1e300], [0.0, -1e300], :extend)
  var readings = blank_readings(1), slopes = List.filled(2, -1.0)
  expect sheet.lookup([2.0, 0.5], edit readings, edit slopes) == flags.extended
  expect readings[0] == Reading { value: 0.0, flags: flags.extended }
  expect reading_at(sheet, [2.0, 0.5]) == readings[0]
  expect slopes[0] == 0.0 and slopes[1].is_nan()
}
