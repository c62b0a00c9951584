// Between grid lines, values are blended from several rows, and two that should be equal often
// round apart. Tables of round numbers are full of such ties, and random doubles have none.

import /aerotable { Table }
import /src/axis { Curve, Edge }
import /src/flags
import /src/grid { AxisSpec }
import /src/inverse { Solution }
import ./support/helpers { far, one_axis, only, solution_at, spanning, two_rows, value_at }

// Solves halfway between two rows, which have their values at x = 0, 1, 2 and so on.
fn solve_between(
  one: [F64],
  other: [F64],
  wanted: F64,
  edge: Edge = :refuse,
  curve: Curve = :linear,
) -> Solution {
  solution_at(two_rows(one, other, edge, curve), 0, [0.0, 0.5], wanted)
}

test "rows whose slopes cancel are level, and so have several answers" {
  (falling, rising) = ([1.4, 1.2], [0.2, 0.4])
  wanted = each(0.8, 0.7999999999999999)
  expect solve_between(falling, rising, wanted, each(Edge.refuse, Edge.clamp)) == spanning(0.0, 1.0)
  expect solve_between(falling, rising, wanted, :extend) == spanning(-far, far, flags.extended)
  expect solve_between(falling, rising, 2.0, :clamp)
    == spanning(0.0, 1.0, flags.clamped | flags.unreachable)
}

test "a blended plateau isn't passed off as one answer" {
  found = solve_between([0.0, 1.4, 1.4, 2.0], [0.0, 0.2, 0.2, 2.0], 0.8, curve: each(Curve.all))
  expect found.flags == flags.several
  expect found.lowest.is_near(1.0, 1e-7) and found.highest.is_near(2.0, 1e-7)
}

test "a value that a lookup gave isn't unreachable" {
  x = AxisSpec { points: [-4.0, 1.0], stride: 1 }
  sheet = Table.new([x, AxisSpec { points: [-3.0, 1.0], stride: 2 }], [1.3, 1.2, 0.4, 1.5], 0)
  point = [-0.25, -2.0]
  expect solution_at(sheet, 1, point, value_at(sheet, point)) == spanning(-3.0, 1.0)
}

test "a stretch is level though only one of its ends is blended from large values" {
  x = AxisSpec { points: [0.0, 1.0], stride: 1 }
  sheet = Table.new([x, AxisSpec { points: [0.0, 4.0], stride: 2 }], [0.0, -0.1, 0.0, 0.3], 0)
  expect solution_at(sheet, 0, [0.0, 1.0], each(1e-17, -1e-17)) == spanning(0.0, 1.0)
}

test "rounding doesn't tilt a level extension into an answer" {
  (falling, rising) = ([1.4, 1.2], [0.2, 0.4])
  expect solve_between(falling, rising, each(0.0, 1.0), :extend).flags
    == flags.refused | flags.unreachable
  expect solve_between([0.0, 1.2, 1.4], [0.0, 0.4, 0.2], 0.4, :extend) == only(0.5)
}

test "an answer on an extension isn't made of another coordinate's rounding" {
  // The rows cancel at Mach 0.825, but no double is just halfway between the two speeds.
  mach = AxisSpec { points: [0.82, 0.83], stride: 2 }
  x = AxisSpec { points: [0.0, 1.0], stride: 1, edge: :extend }
  sheet = Table.new([mach, x], [1.4, 0.2, 0.2, 1.4], 0)
  expect solution_at(sheet, 1, [0.825, 0.0], 1.0).flags == flags.refused | flags.unreachable
}

test "a far answer is still given where a lookup can tell that it's right" {
  // These are a steep line, a shallow one that's nearer, and one that isn't blended.
  expect solve_between([0.0, 1.0], [1.0, 2.0], 1e12 + 0.5, :extend).lowest == 1e12
  step = F64(2.0).powi(-26)
  expect solve_between([0.0, step], [2.0, 2.0 + step], 0.0, :extend).lowest == -1.0 / step
  stored = one_axis([0.0, 1.0], [1.0, 1.0 + F64.epsilon()], :extend)
  expect solution_at(stored, 0, [0.0], 2.0).lowest == 1.0 / F64.epsilon()
}

test "a slope that's only a little more than rounding is still a slope" {
  row = [1.0, 1.0 + 4e-15]
  expect solve_between(row, row, 1.0 + 2e-15, each(Edge.all)) == only(0.5)
  expect solve_between(row, row, each(1.0 - 2e-15, 1.0 + 6e-15)).flags
    == flags.refused | flags.unreachable
}

test "large values elsewhere in the table don't make small ones level" {
  found = solve_between([1.0, 2.0, 3.0, 1e30], [2.0, 3.0, 4.0, 1e30], 2.0)
  expect found == only(0.5)

  // Large values cancel at x = 1, but not so nearly that the cell is level.
  expect solve_between([0.0, 1e6], [0.0, -1e6 + 2e-4], -1e-10).flags
    == flags.refused | flags.unreachable
}

test "the margin for rounding grows as another axis is extended" {
  x = AxisSpec { points: [0.0, 1.0], stride: 1 }
  y = AxisSpec { points: [0.0, 1.0], stride: 2, edge: :extend }
  sheet = Table.new([x, y], [0.0, 0.0, 0.0, 0.1], 0)
  wanted = value_at(sheet, [1.0, 1000.0]).nextafter(far)
  expect solution_at(sheet, 0, [0.0, 1000.0], wanted) == only(1.0, flags.extended)
}

test "a peak or an end that rounds short of the wanted value is still its answer" {
  expect solve_between([0.0, 1.4, 0.0], [0.0, 0.2, 0.0], 0.8, each(Edge.all), each(Curve.all))
    == only(1.0)
  expect solve_between([0.0, 1.4], [0.0, 0.2], 0.8, each(Edge.all)) == only(1.0)
}
