// Between grid lines, values are blended from several rows, and two that should be equal often
// round apart. Tables of round numbers are full of such ties, and random doubles have none.

import /aerotable { Table }
import /src/axis { Curve, Edge }
import /src/flags
import /src/grid { AxisSpec }
import /src/inverse { Solution }
import ./helpers { solution_at, value_at }

// Solves halfway between two rows, which have their values at x = 0, 1, 2 and so on.
fn solve_between(
  one: [F64],
  other: [F64],
  wanted: F64,
  edge: Edge = :refuse,
  curve: Curve = :linear,
) -> Solution {
  x = AxisSpec { points: List.filled_by(one.size, i => F64(i)), stride: 1, edge, curve }
  sheet = Table.new([x, AxisSpec { points: [0.0, 1.0], stride: one.size }], one + other, 0)
  solution_at(sheet, 0, [0.0, 0.5], wanted)
}

fn from_to(lowest: F64, highest: F64, raised: u32 = 0) -> Solution {
  Solution { lowest, highest, flags: flags.several | raised }
}

test "rows whose slopes cancel are level, and so have several answers" {
  (falling, rising) = ([1.4, 1.2], [0.2, 0.4])
  wanted = each(0.8, 0.7999999999999999)
  expect solve_between(falling, rising, wanted, each(Edge.refuse, Edge.clamp)) == from_to(0.0, 1.0)
  expect solve_between(falling, rising, wanted, :extend)
    == from_to(-F64.infinity(), F64.infinity(), flags.extended)
  expect solve_between(falling, rising, 2.0, :clamp)
    == from_to(0.0, 1.0, flags.clamped | flags.unreachable)
}

test "a blended plateau isn't passed off as one answer" {
  found = solve_between([0.0, 1.4, 1.4, 2.0], [0.0, 0.2, 0.2, 2.0], 0.8, curve: each(Curve.all))
  expect found.flags == flags.several
  expect found.lowest.is_near(1.0, 1e-7) and found.highest.is_near(2.0, 1e-7)
}

test "a value that a lookup gave isn't unreachable" {
  x = AxisSpec { points: [-4.0, 1.0], stride: 1 }
  sheet = Table.new([x, AxisSpec { points: [-3.0, 1.0], stride: 2 }], [1.3, 1.2, 0.4, 1.5], 0)
  point = [-0.25, -2.0]
  expect solution_at(sheet, 1, point, value_at(sheet, point)) == from_to(-3.0, 1.0)
}
