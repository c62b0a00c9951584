// Tables with a floor.

import /aerotable { Table }
import /src/axis { Curve, Edge }
import /src/flags { clamped, elsewhere, extended, floored, refused, several, unreachable }
import /src/grid { AxisSpec, BadTable }
import /src/inverse { Solution }
import /src/listing { falls, level, peak, rises, trough }
import /src/lookup { Reading }
import /src/places { Interval }
import ./support/helpers {
  Listed, at, blank_readings, far, from_to, list_at, listed, one_axis, only, reading_at, slopes_at,
  solution_at, spanning, stretch, unlimited, value_at,
}

const speeds = [20.0, 30.0, 40.0]

// Without a floor, it's negative below a speed of 10.
fn drag(floor: F64 = 0.0, edge: Edge = :extend) -> Table {
  Table.new_with_floor([AxisSpec { points: speeds, stride: 1, edge }], [1.0, 2.0, 4.0], 0, floor)
}

// Has that drag at flap 0, and 2 more at flap 20.
fn drag_with_flap() -> Table {
  speed = AxisSpec { points: speeds, stride: 1, edge: :extend, curve: :smooth }
  flap = AxisSpec { points: [0.0, 20.0], stride: 3, edge: :clamp }
  Table.new_with_floor([speed, flap], [1.0, 2.0, 4.0, 3.0, 4.0, 6.0], 0, 0.0)
}

fn reading(value: F64, raised: u32 = 0) -> Reading { Reading { value, flags: raised } }

test "a value below the floor is floored, and the rest of its batch is as it was" {
  var readings = blank_readings(4), no_slopes = List<F64>()
  expect drag().lookup([0.0, 15.0, 50.0, 25.0], edit readings, edit no_slopes) == extended | floored
  expect readings == [
    reading(0.0, extended | floored),
    reading(0.5, extended),
    reading(6.0, extended),
    reading(1.5),
  ]
}

test "a value that's just at the floor isn't floored" {
  expect reading_at(drag(), [10.0]) == reading(0.0, extended)
  expect reading_at(drag(0.25), [12.0]) == reading(0.25, extended | floored)
  expect reading_at(drag(0.25), [12.5]) == reading(0.25, extended)
  expect reading_at(drag(1.0), [20.0]) == reading(1.0)
}

test "a floor may be negative" {
  expect reading_at(drag(-0.5), [7.5]) == reading(-0.25, extended)
  expect reading_at(drag(-0.5), [0.0]) == reading(-0.5, extended | floored)
}

test "a floor of minus infinity is the same as none" {
  expect reading_at(one_axis(speeds, [1.0, 2.0, 4.0], :extend), [0.0]) == reading(-1.0, extended)
  expect reading_at(drag(-far), [0.0]) == reading(-1.0, extended)
}

test "the floor applies to the finished value, and not to its rows" {
  sheet = drag_with_flap()
  expect reading_at(sheet, [0.0, 15.0]) == reading(0.5, extended)
  expect reading_at(sheet, [0.0, 5.0]) == reading(0.0, extended | floored)
  expect reading_at(sheet, [0.0, -5.0]) == reading(0.0, clamped | extended | floored)
}

test "a refused point isn't floored" {
  var readings = blank_readings(2), slopes = List.filled(2, -1.0)
  raised = drag().lookup([each(F64.nan(), -far), 25.0], edit readings, edit slopes)
  expect raised == refused and readings[1] == reading(1.5)
  expect readings[0].value.is_nan() and readings[0].flags == refused and slopes[0].is_nan()

  too_far = reading_at(drag(), [-1e305])
  expect too_far.value.is_nan() and too_far.flags == extended | refused
}

test "a floored point is level along every axis" {
  sheet = drag_with_flap()
  expect slopes_at(sheet, [0.0, 5.0]) == [0.0, 0.0]
  expect slopes_at(sheet, [0.0, each(10.0, 15.0)]) == [0.1, 0.1]
}

test "a floor has to be a number that's in range" {
  expect drag(each(F64.nan(), far, -1e301, 1e301)) fails :bad_floor
  expect BadTable.bad_floor.message() == "the floor is NaN or out of range"
  expect reading_at(drag(-1e300), [0.0]) == reading(-1.0, extended)

  highest = Table.new_with_floor([AxisSpec { points: speeds, stride: 0 }], [1e300], 0, 1e300)
  expect reading_at(highest, [25.0]) == reading(1e300)
}

test "a table is refused if it stores a value below its floor, but not for its padding" {
  expect drag(F64(1.0).nextafter(2.0)) fails :below_floor(0)
  expect BadTable.below_floor(4).message() == "value 4 is below the floor"

  axes = [AxisSpec { points: speeds, stride: 2 }]
  expect Table.new_with_floor(axes, [1.0, -9.0, 2.0, -9.0, -1.0], 0, 0.0) fails :below_floor(4)
  sheet = Table.new_with_floor(axes, [1.0, -9.0, 2.0, -9.0, -0.0], 0, 0.0)
  Reading { value, flags: raised } = reading_at(sheet, [40.0])
  expect value.bits() == F64(-0.0).bits() and raised == 0
}

test "a table with several faults is refused for the first that's met" {
  nan = F64.nan()
  expect Table.new_with_floor([], [1.0], 0, nan) fails :no_axes
  expect Table.new_with_floor([AxisSpec { points: [], stride: 1 }], [1.0], 0, nan) fails :bad_floor

  axes = [AxisSpec { points: [0.0, 1.0, 2.0], stride: 1 }]
  expect Table.new_with_floor(axes, [-1.0, nan], 0, 0.0) fails :out_of_bounds
  expect Table.new_with_floor(axes, [1.0, -1.0, nan], 0, 0.0) fails :below_floor(1)
  expect Table.new_with_floor(axes, [1.0, -far, -1.0], 0, 0.0) fails :bad_value(1)
}

// Has these values at x = 0, 1, 2 and so on when y is -1, which is on an extension. So they can be
// below the floor, which is 0.
fn sunken(values: [F64], edge: Edge, curve: Curve = :linear) -> Table {
  x = AxisSpec { points: List.filled_by(values.size, i => F64(i)), stride: 1, edge, curve }
  y = AxisSpec { points: [0.0, 1.0], stride: values.size, edge: :extend }
  Table.new_with_floor([x, y], values.map(_ => 8.0) + values.map(value => 16.0 - value), 0, 0.0)
}

fn speed_for(sheet: Table, wanted: F64) -> Solution { solution_at(sheet, 0, [0.0], wanted) }
fn x_for(sheet: Table, wanted: F64) -> Solution { solution_at(sheet, 0, [0.0, -1.0], wanted) }

test "a value above the floor is solved as it is without one" {
  expect speed_for(drag(), 0.5) == only(15.0, extended)
  expect speed_for(drag(), 3.0) == only(35.0)
  expect x_for(sunken([2.0, -2.0, 2.0], each(Edge.all)), 1.0) == spanning(0.25, 1.75, extended)
}

test "a value below the floor is unreachable" {
  too_little = each(-5e-324, -0.5, -far)
  found = speed_for(drag(), too_little)
  expect found.flags == refused | unreachable and found.lowest.is_nan() and found.highest.is_nan()
  expect x_for(sunken([2.0, -2.0], :refuse), too_little).flags == extended | refused | unreachable
  expect speed_for(drag(0.0, :clamp), too_little) == only(20.0, clamped | unreachable)
}

test "every coordinate that's floored is an answer for the floor" {
  expect speed_for(drag(), 0.0) == spanning(-far, 10.0, extended)
  expect speed_for(drag(1.0), 1.0) == spanning(-far, 20.0, extended)
  expect x_for(sunken([2.0, -2.0], :extend), 0.0) == spanning(0.5, far, extended)
  expect x_for(sunken([-1.0, -2.0], :extend), 0.0) == spanning(-1.0, far, extended)

  edge = each(Edge.refuse, Edge.clamp)
  expect x_for(sunken([2.0, -2.0, -1.0], edge), 0.0) == spanning(0.5, 2.0, extended)
  expect x_for(sunken([-1.0, -2.0], edge), 0.0) == spanning(0.0, 1.0, extended)
  expect x_for(sunken([-1.0], edge), 0.0) == only(0.0, extended)
}

test "a curve that only touches the floor has one answer, and one that's above it has none" {
  expect speed_for(drag(1.0, each(Edge.refuse, Edge.clamp)), 1.0) == only(20.0)
  expect x_for(sunken([2.0, 0.0, 2.0], each(Edge.all)), 0.0) == only(1.0, extended)
  expect speed_for(drag(0.0, :refuse), 0.0).flags == refused | unreachable
  expect speed_for(drag(0.0, :clamp), 0.0) == only(20.0, clamped | unreachable)
}

test "an axis that clamps comes nearest wherever it's floored" {
  nearest = clamped | extended | unreachable
  expect x_for(sunken([2.0, -2.0, -1.0], :clamp), -1.5) == spanning(0.5, 2.0, nearest)
  expect x_for(sunken([-3.0, each(-1.0, 0.0), -2.0], :clamp), 5.0) == spanning(0.0, 2.0, nearest)
  expect x_for(sunken([-3.0, 1.0, -2.0], :clamp), 5.0) == only(1.0, nearest)
}

test "a floored extension has no end if it comes back up too far out to tell" {
  expect x_for(sunken([-1.0, -1.0 + each(0.0, 1e-12, -1e-12)], :extend), 0.0)
    == spanning(-far, far, extended)
}

fn speeds_for(sheet: Table, wanted: F64, range: Interval = unlimited) -> Listed {
  list_at(sheet, 0, [0.0], wanted, range)
}

fn xs_for(sheet: Table, wanted: F64, range: Interval = unlimited) -> Listed {
  list_at(sheet, 0, [0.0, -1.0], wanted, range)
}

test "a floored stretch is one level answer, which is cut to the range" {
  expect speeds_for(drag(), 0.0) == listed([stretch(-far, 10.0, extended)], several | extended)
  expect speeds_for(drag(), 0.0, from_to(0.0, 40.0))
    == listed([stretch(0.0, 10.0, extended)], several | extended | elsewhere)
  expect speeds_for(drag(), 0.0, from_to(10.0, 40.0))
    == listed([at(10.0, level, extended)], extended | elsewhere)
  expect speeds_for(drag(), 0.0, from_to(11.0, 40.0))
    == listed([], refused | unreachable | elsewhere)
  expect speeds_for(drag(), -0.5, each(unlimited, from_to(5.0, 5.0)))
    == listed([], refused | unreachable)
}

test "floored stretches take in the level cells and the peaks that touch them" {
  sheet = sunken([-1.0, 1.0, 0.0, 1.0, -1.0, 0.0, -1.0, 0.0, 0.0, 2.0, -2.0], :refuse)
  expect xs_for(sheet, 0.0) == listed(
    [stretch(0.0, 0.5), at(2.0, trough), stretch(3.5, 8.0), stretch(9.5, 10.0)],
    several | extended,
  )
  expect xs_for(sunken([-1.0, -2.0], :extend), 0.0)
    == listed([stretch(-1.0, far, extended)], several | extended)
  expect xs_for(sunken([-1.0], :refuse), 0.0) == listed([at(0.0, level)], extended)
}

test "a peak that only rounding lifts above the floor doesn't split a floored stretch" {
  x = AxisSpec { points: [0.0, 1.0, 2.0], stride: 1 }
  y = AxisSpec { points: [0.0, 1.0], stride: 3, edge: :extend }
  sheet = Table.new_with_floor([x, y], [0.1, 0.2, 0.1, 0.5, 0.3, 0.5], 0, 0.1)
  expect 0.1 < value_at(sheet, [1.0, -1.0]) < 0.1 + 1e-16
  expect xs_for(sheet, 0.1) == listed([stretch(0.0, 2.0)], several | extended)
}

test "the nearest places in a range go by the floored values" {
  sheet = sunken([-3.0, -1.0, -2.0, 2.0, 0.0], :clamp)
  nearest = clamped | extended | unreachable
  expect xs_for(sheet, 1.0, from_to(0.5, 2.0))
    == listed([stretch(0.5, 2.0)], nearest | several | elsewhere)
  expect xs_for(sheet, -1.0) == listed([stretch(0.0, 2.5), at(4.0, falls)], nearest | several)
  expect xs_for(sheet, 3.0) == listed([at(3.0, peak)], nearest)
}

test "a floored stretch stops short where lookups are refused, and keeps its other end" {
  axis = AxisSpec { points: [1000.0, 1001.0], stride: 1, edge: :extend }
  sheet = Table.new_with_floor([axis], [1.0, each(4.0, 8.0, 12.0, 14.0)], 0, 0.0)
  found = speeds_for(sheet, 0.0, from_to(-F64.max_value(), F64.max_value()))
  expect found.answers.size == 1 and found.flags == several | extended | elsewhere
  expect found.answers[0].first < -1e298 and value_at(sheet, [found.answers[0].first]) == 0.0
  expect found.answers[0].last == speed_for(sheet, 0.0).highest
}

test "a value that's a hair above the floor isn't found where the curve is floored" {
  sheet = drag_with_flap()
  expect list_at(sheet, 0, [0.0, 5.0], 1e-20) == listed([at(5.0, rises, extended)], extended)
  expect list_at(sheet, 0, [0.0, 5.0], 1e-20, from_to(-9.0, 0.0))
    == listed([], refused | unreachable | elsewhere)
}
