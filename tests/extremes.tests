// Whatever numbers a caller passes, nothing panics, no NaN goes unflagged, and answers are real.

import random { Rng }
import /src/axis { Curve, Edge }
import /src/flags
import /src/lookup { Reading }
import ./helpers { reading_at, slopes_at, solution_at, step_at, value_along, value_at }
import ./model { Model, ModelAxis, combinations }

const sizes = [0.0, 5e-324, 1e-310, 1e-300, 1e-17, 1.0, 1.0000000000000002, 3.0, 1e17, 9e299, 1e300]

fn odd_number(edit rng: Rng) -> F64 { sizes[rng.below(sizes.size)] * F64(2 * rng.below(2) - 1) }

fn odd_points(edit rng: Rng) -> List<F64> {
  var points = List<F64>()
  for _ in 0..=rng.below(5) { points.push_unique(odd_number(edit rng)) }
  points.sorted_by(point => point)
}

pub fn odd_query(edit rng: Rng) -> F64 {
  match rng.below(12) {
    0 => F64.nan()
    1 => F64.infinity().copysign(odd_number(edit rng))
    2 => F64.max_value().copysign(odd_number(edit rng))
    3..=7 => odd_number(edit rng) * rng.float()
    else => odd_number(edit rng)
  }
}

pub fn odd_model(edit rng: Rng, edges: [Edge; 2], curves: [Curve; 2]) -> Model {
  xs = odd_points(edit rng)
  ys = odd_points(edit rng)
  var values = List<F64>()
  for _ in 0..xs.size * ys.size { values.push(odd_number(edit rng)) }

  x = ModelAxis { points: xs, stride: ys.size, edge: edges[0], curve: curves[0] }
  y = ModelAxis { points: ys, stride: 1, edge: edges[1], curve: curves[1] }
  Model { axes: [x, y], values, first: 0 }
}

test "extreme tables give honest results" (seed: u64, edges: [Edge; 2], curves: [Curve; 2]) {
  var rng = random.new(seed)
  plain = odd_model(edit rng, edges, curves)
  (sheet, values) = (plain.build(), plain.values)

  for _ in 0..200 {
    point = [odd_query(edit rng), odd_query(edit rng)]
    Reading { value, flags: raised } = reading_at(sheet, point)
    expect if flags.has(raised, flags.refused) { value.is_nan() } else { value.is_finite() }
    if value.is_nan() { expect slopes_at(sheet, point).all(slope => slope.is_nan()) }
    if raised == 0 or raised == flags.clamped {
      expect values.any(stored => stored <= value) and values.any(stored => stored >= value)
      expect not slopes_at(sheet, point).any(slope => slope.is_nan())
    }

    found = solution_at(sheet, rng.below(2), point, odd_query(edit rng))
    if flags.has(found.flags, flags.refused) {
      expect found.lowest.is_nan() and found.highest.is_nan()
    } else {
      expect found.lowest <= found.highest
      expect found.lowest == found.highest or flags.has(found.flags, flags.several)
    }
  }
}

test "a lookup at an extreme table's answer gives the wanted value" (
  seed: u64,
  edges: [Edge; 2],
  curves: [Curve; 2],
) {
  var rng = random.new(seed)
  plain = odd_model(edit rng, edges, curves)
  sheet = plain.build()

  for _ in 0..200 {
    point = [odd_query(edit rng), odd_query(edit rng)]
    (along, wanted) = (rng.below(2), odd_query(edit rng))
    found = solution_at(sheet, along, point, wanted)
    if flags.has(found.flags, flags.refused | flags.unreachable) { continue }

    axis = plain.axes[along]
    for x in [found.lowest, found.highest] {
      if not x.is_finite() {
        // Only a level stretch that's extended has no end.
        expect flags.has(found.flags, flags.several) and flags.has(found.flags, flags.extended)
        (end, inner) = if x < 0.0 { (0, 1) } else { (axis.points.size - 1, axis.points.size - 2) }
        for i in [end, inner.clamp(0, axis.points.size - 1)] {
          there = point[..along] + [axis.points[i]] + point[along + 1..]
          is_blended = not plain.axes[1 - along].points.has(point[1 - along])
          allowed = if is_blended { rounding_at(plain, along, there) } else { 0.0 }
          expect (value_at(sheet, there) - wanted).abs() <= allowed
        }

        continue
      }

      value = value_along(sheet, along, point, x)
      expect not value.is_nan()

      // The exact answer is seldom a double, so it may miss by the step to a neighboring one.
      step = step_at(sheet, along, point, x)
      rounding = rounding_at(plain, along, point[..along] + [x] + point[along + 1..])
      expect (value - wanted).abs() <= step + rounding
    }
  }
}

// Returns a bound on the rounding in a lookup. It's a few units in the last place of the largest
// corner of the cells at the point, and each extension magnifies it by its length in cells. So does
// the other axis's cell, if it's blended, by how many widths it is from 0, up to a million.
pub fn rounding_at(plain: Model, along: Size, point: [F64]) -> F64 {
  var largest = 0.0
  for corner in combinations(List.filled_by(2, k => nearest_indexes(plain.axes[k], point[k]))) {
    largest = max(largest, plain.stored(corner).abs())
  }

  var rounding = 16.0 * max(F64.epsilon() * largest, 5e-324)
  (other, y) = (plain.axes[1 - along], point[1 - along])
  is_blended = not other.points.has(y) and (other.edge == :extend or other.low() < y < other.high())
  if is_blended and nearest_indexes(other, y).map(i => other.points[i]) is [start, end] {
    rounding *= 1.0 + min(min(start.abs(), end.abs()) / (end - start), 1e6)
  }

  for k, axis in plain.axes {
    if axis.edge != :extend or axis.points.size == 1 { continue }
    below = (axis.low() - point[k]) / (axis.points[1] - axis.low())
    above = (point[k] - axis.high()) / (axis.high() - axis.points[axis.points.size - 2])
    rounding *= 1.0 + max(max(below, above), 0.0)
  }

  rounding
}

// Returns the ends of the cell that x is in or beyond, or of both cells if x is where they meet.
fn nearest_indexes(axis: ModelAxis, x: F64) -> List<Int> {
  last = axis.points.size - 1
  from = max(min(axis.points.count(point => point < x), last) - 1, 0)
  to = min(max(axis.points.count(point => point <= x), 1), last)
  List.filled_by(to - from + 1, i => from + i)
}
