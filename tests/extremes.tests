// Whatever numbers a caller passes, nothing panics, no NaN goes unflagged, and answers are real.

import random
import /src/axis { Curve, Edge }
import /src/flags
import /src/lookup { Reading }
import ./support/generators { odd_model, odd_query }
import ./support/helpers { reading_at, slopes_at, solution_at, step_at, value_along, value_at }
import ./support/model { rounding_at }

test "extreme tables give honest results" (seed: u64, edges: [Edge; 2], curves: [Curve; 2]) {
  var rng = random.new(seed)
  plain = odd_model(edit rng, edges, curves)
  (sheet, values) = (plain.build(), plain.values)

  for _ in 0..200 {
    point = [odd_query(edit rng), odd_query(edit rng)]
    Reading { value, flags: raised } = reading_at(sheet, point)
    expect if flags.has(raised, flags.refused) { value.is_nan() } else { value.is_finite() }
    if value.is_nan() { expect slopes_at(sheet, point).all(slope => slope.is_nan()) }
    if raised == 0 or raised == flags.clamped {
      expect values.any(stored => stored <= value) and values.any(stored => stored >= value)
      expect not slopes_at(sheet, point).any(slope => slope.is_nan())
    }

    found = solution_at(sheet, rng.below(2), point, odd_query(edit rng))
    if flags.has(found.flags, flags.refused) {
      expect found.lowest.is_nan() and found.highest.is_nan()
    } else {
      expect found.lowest <= found.highest
      expect found.lowest == found.highest or flags.has(found.flags, flags.several)
    }
  }
}

test "a lookup at an extreme table's answer gives the wanted value" (
  seed: u64,
  edges: [Edge; 2],
  curves: [Curve; 2],
) {
  var rng = random.new(seed)
  plain = odd_model(edit rng, edges, curves)
  sheet = plain.build()

  for _ in 0..200 {
    point = [odd_query(edit rng), odd_query(edit rng)]
    (along, wanted) = (rng.below(2), odd_query(edit rng))
    found = solution_at(sheet, along, point, wanted)
    if flags.has(found.flags, flags.refused | flags.unreachable) { continue }

    axis = plain.axes[along]
    for x in [found.lowest, found.highest] {
      if not x.is_finite() {
        // Only a level stretch that's extended has no end.
        expect flags.has(found.flags, flags.several) and flags.has(found.flags, flags.extended)
        (end, inner) = if x < 0.0 { (0, 1) } else { (axis.points.size - 1, axis.points.size - 2) }
        for i in [end, inner.clamp(0, axis.points.size - 1)] {
          there = point[..along] + [axis.points[i]] + point[along + 1..]
          is_blended = not plain.axes[1 - along].points.has(point[1 - along])
          allowed = if is_blended { rounding_at(plain, along, there) } else { 0.0 }
          expect (value_at(sheet, there) - wanted).abs() <= allowed
        }

        continue
      }

      value = value_along(sheet, along, point, x)
      expect not value.is_nan()

      // The exact answer is seldom a double, so it may miss by the step to a neighboring one.
      step = step_at(sheet, along, point, x)
      rounding = rounding_at(plain, along, point[..along] + [x] + point[along + 1..])
      expect (value - wanted).abs() <= step + rounding
    }
  }
}
