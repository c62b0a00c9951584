// Whatever numbers a caller passes, nothing panics and no NaN goes unflagged.

import random { Rng }
import /aerotable { Table }
import /src/axis { Curve, Edge }
import /src/flags
import /src/grid { AxisSpec }
import /src/lookup { Reading }
import ./helpers { reading_at, slopes_at, solution_at }

const sizes = [0.0, 5e-324, 1e-310, 1e-300, 1e-17, 1.0, 1.0000000000000002, 3.0, 1e17, 9e299, 1e300]

fn odd_number(edit rng: Rng) -> F64 { sizes[rng.below(sizes.size)] * F64(2 * rng.below(2) - 1) }

fn odd_points(edit rng: Rng) -> List<F64> {
  var points = List<F64>()
  for _ in 0..=rng.below(5) { points.push_unique(odd_number(edit rng)) }
  points.sorted_by(point => point)
}

fn odd_query(edit rng: Rng) -> F64 {
  match rng.below(12) {
    0 => F64.nan()
    1 => F64.infinity().copysign(odd_number(edit rng))
    2 => F64.max_value().copysign(odd_number(edit rng))
    3..=7 => odd_number(edit rng) * rng.float()
    else => odd_number(edit rng)
  }
}

test "extreme tables give honest results" (seed: u64, edges: [Edge; 2], curves: [Curve; 2]) {
  var rng = random.new(seed)
  xs = odd_points(edit rng)
  ys = odd_points(edit rng)
  var values = List<F64>()
  for _ in 0..xs.size * ys.size { values.push(odd_number(edit rng)) }

  x = AxisSpec { points: xs, stride: ys.size, edge: edges[0], curve: curves[0] }
  y = AxisSpec { points: ys, stride: 1, edge: edges[1], curve: curves[1] }
  sheet = Table.new([x, y], values, 0)

  for _ in 0..200 {
    point = [odd_query(edit rng), odd_query(edit rng)]
    Reading { value, flags: raised } = reading_at(sheet, point)
    expect if flags.has(raised, flags.refused) { value.is_nan() } else { value.is_finite() }
    if raised == 0 or raised == flags.clamped {
      expect values.any(stored => stored <= value) and values.any(stored => stored >= value)
      expect not slopes_at(sheet, point).any(slope => slope.is_nan())
    }

    found = solution_at(sheet, rng.below(2), point, odd_query(edit rng))
    if flags.has(found.flags, flags.refused) {
      expect found.lowest.is_nan() and found.highest.is_nan()
    } else {
      expect found.lowest <= found.highest
      expect found.lowest == found.highest or flags.has(found.flags, flags.several)
    }
  }
}
