fn uneven(edge: Edge) -> Axis { Axis { points: [-4.0, 0.0, 1.0, 9.0], edge } }

test "a coordinate inside is measured from the grid point at or below it" {
  axis = uneven(each(Edge.all))
  expect axis.locate(-4.0) == Position { anchor: 0, far: 1, fraction: 0.0 }
  expect axis.locate(-1.0) == Position { anchor: 0, far: 1, fraction: 0.75 }
  expect axis.locate(1.0) == Position { anchor: 2, far: 3, fraction: 0.0 }
  expect axis.locate(3.0) == Position { anchor: 2, far: 3, fraction: 0.25 }
  expect axis.locate(9.0) == Position { anchor: 3, far: 2, fraction: 0.0 }
  expect axis.flags_at(each(-4.0, 0.5, 9.0)) == 0
}

test "the first double beyond either end is flagged" {
  x = each(F64(-4.0).nextafter(-5.0), F64(9.0).nextafter(10.0))
  expect uneven(:clamp).flags_at(x) == flags.clamped
  expect uneven(:extend).flags_at(x) == flags.extended
  expect uneven(:refuse).flags_at(x) == flags.refused
}

test "outside, clamping stays at the end and extending goes past it" {
  expect uneven(:clamp).locate(-6.0) == Position { anchor: 0, far: 0, fraction: 0.0 }
  expect uneven(:clamp).locate(25.0) == Position { anchor: 3, far: 3, fraction: 0.0 }
  expect uneven(:extend).locate(-6.0) == Position { anchor: 0, far: 1, fraction: -0.5 }
  expect uneven(:extend).locate(25.0) == Position { anchor: 3, far: 2, fraction: -2.0 }
}

test "NaN is refused, and infinity can only be clamped" {
  expect uneven(each(Edge.all)).flags_at(F64.nan()) == flags.refused
  expect uneven(:extend).flags_at(F64.infinity()) == flags.refused
  expect uneven(:clamp).flags_at(-F64.infinity()) == flags.clamped
}

test "an axis with one point is level" {
  axis = Axis { points: [2.0], edge: :extend }
  expect axis.locate(each(1.0, 2.0, 3.0)) == Position { anchor: 0, far: 0, fraction: 0.0 }
  expect axis.flags_at(2.0) == 0
  expect axis.flags_at(3.0) == flags.extended
}

test "the search finds every cell, whatever the axis's length" {
  size = each(1..20)
  axis = Axis { points: List.filled_by(size, i => F64(i * i)), edge: :refuse }
  for i in 0..size {
    expect axis.last_at_or_below(F64(i * i)) == i
    expect axis.last_at_or_below(F64(i * i) + 0.5) == i
  }
}

expect find_bad_point([1.0, 2.0, 3.0]) is none
expect find_bad_point([1.0, 2.0, 2.0]) == 2
expect find_bad_point([2.0, 1.0]) == 1
expect find_bad_point([-0.0, 0.0]) == 1
expect find_bad_point([F64.nan(), 1.0]) == 0
expect find_bad_point([1.0, F64.infinity()]) == 1
