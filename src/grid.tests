const two = [0.0, 1.0]
const three = [0.0, 1.0, 5.0]
const counting = [0.0, 1.0, 2.0, 3.0, 4.0, 5.0]

fn two_by_three(row_stride: Int, column_stride: Int, values: [F64], first: Int) -> List<F64> {
  rows = AxisSpec { points: two, stride: row_stride }
  columns = AxisSpec { points: three, stride: column_stride }
  Grid.new([rows, columns], values, first).values
}

test "row-major, column-major, reversed and repeated layouts are all read" {
  expect two_by_three(3, 1, counting, 0) == [0.0, 3.0, 1.0, 4.0, 2.0, 5.0]
  expect two_by_three(1, 2, counting, 0) == [0.0, 1.0, 2.0, 3.0, 4.0, 5.0]
  expect two_by_three(3, -1, counting, 2) == [2.0, 5.0, 1.0, 4.0, 0.0, 3.0]
  expect two_by_three(0, 2, counting, 1) == [1.0, 1.0, 3.0, 3.0, 5.0, 5.0]
}

test "padding isn't read, and a bad value is named by its place in the caller's array" {
  nan = F64.nan()
  padded = [1.0, 2.0, 3.0, nan, 4.0, 5.0, 6.0]
  expect two_by_three(4, 1, padded, 0) == [1.0, 4.0, 2.0, 5.0, 3.0, 6.0]
  expect two_by_three(3, 1, padded, 0) fails :bad_value(3)

  bad = each(F64.infinity(), -F64.max_value())
  expect two_by_three(0, 0, [0.0, bad], 1) fails :bad_value(1)
}

test "a layout is accepted just when every point is inside the array" {
  (row_stride, column_stride, first) = (each(-6..7), each(-3..4), each(-1..7))
  var fits = true
  for row in 0..2 {
    for column in 0..3 {
      if not 0 <= first + row * row_stride + column * column_stride < 6 { fits = false }
    }
  }

  if fits {
    expect two_by_three(row_stride, column_stride, counting, first).size == 6
  } else {
    expect two_by_three(row_stride, column_stride, counting, first) fails :out_of_bounds
  }
}

test "strides that overflow are refused" {
  huge = each(Int.min_value(), Int.max_value(), 1 << 62)
  expect two_by_three(huge, 1, counting, 0) fails :out_of_bounds
  expect two_by_three(1, huge, counting, 0) fails :out_of_bounds
  expect two_by_three(1, 1, counting, huge) fails :out_of_bounds
}

test "bad axes are named" {
  good = AxisSpec { points: two, stride: 1 }
  expect Grid.new([], counting, 0) fails :no_axes
  expect Grid.new([good], [], 0) fails :out_of_bounds
  expect Grid.new([good, AxisSpec { points: [], stride: 1 }], counting, 0) fails :empty_axis(1)
  expect Grid.new(
    [good, AxisSpec { points: [1.0, 3.0, 2.0], stride: 1 }],
    counting,
    0,
  ) fails :bad_point(PointId { axis: 1, point: 2 })
}

test "a grid that can't be addressed is refused" {
  specs = List.filled(each(49, 53, 70), AxisSpec { points: two, stride: 0 })
  expect Grid.new(specs, counting, 0) fails :too_large
}

expect BadTable.bad_point(PointId { axis: 1, point: 2 }).message()
  == "point 2 of axis 1 is out of range or out of order"
