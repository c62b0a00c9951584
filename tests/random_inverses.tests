// The rules for inverse lookups, on random tables. Each is judged by ordinary lookups.

import random
import /aerotable { Table }
import /src/flags
import /src/grid { AxisSpec }
import ./support/generators { quarters, random_model, round_model, round_point }
import ./support/helpers { blank_solutions, solution_at, value_along, value_at }

test "an answer gives the wanted value, and no crossing is missed" (seed: u64) {
  expect_right_answers(seed)
}

test "a crossing within rounding of a sample may fall on either side of it" {
  expect_right_answers(7542021351783764581)
}

fn expect_right_answers(seed: u64) {
  var rng = random.new(seed)
  plain = random_model(edit rng)
  (sheet, along) = (plain.build(), rng.below(plain.axes.size))
  axis = plain.axes[along]
  point = plain.random_point(edit rng, 0.3)
  if value_along(sheet, along, point, axis.low()).is_nan() { return }

  margin = if axis.edge == :extend { 5.0 } else { 0.0 }
  (from, to) = (axis.low() - margin, axis.high() + margin)
  xs = List.filled_by(201, i => min(from + (to - from) * F64(i) / 200.0, to))
  samples = xs.map(x => value_along(sheet, along, point, x))

  for _ in 0..10 {
    wanted = samples[rng.below(samples.size)] + rng.float().powi(4) * (rng.float() - 0.5)
    found = solution_at(sheet, along, point, wanted)
    if flags.has(found.flags, flags.unreachable) {
      expect samples.all(value => value < wanted + 1e-12)
        or samples.all(value => value > wanted - 1e-12)
      expect flags.has(found.flags, flags.refused) == (axis.edge != :clamp)
      if axis.edge == :clamp {
        miss = (value_along(sheet, along, point, found.lowest) - wanted).abs()
        expect samples.all(value => (value - wanted).abs() >= miss - 1e-12)
      }

      continue
    }

    for x in [found.lowest, found.highest] {
      if x.is_finite() {
        expect value_along(sheet, along, point, x).is_near(wanted, 1e-11 * (1.0 + x.abs()))
      }

      if not axis.low() <= x <= axis.high() { expect flags.has(found.flags, flags.extended) }
    }

    expect flags.has(found.flags, flags.several) == (found.lowest < found.highest)
    for i in 1..xs.size {
      if (samples[i - 1] - wanted) * (samples[i] - wanted) < -1e-20 {
        // A sample that's within rounding of the wanted value doesn't say which side that's on.
        before = if samples[i - 1].is_near(wanted, 1e-13) { 1e-4 } else { 0.0 }
        after = if samples[i].is_near(wanted, 1e-13) { 1e-4 } else { 0.0 }
        expect found.lowest <= xs[i] + after and xs[i - 1] - before <= found.highest
      }
    }
  }
}

test "the value at a grid point solves back to that point" (seed: u64) {
  var rng = random.new(seed)
  plain = random_model(edit rng)
  (sheet, along) = (plain.build(), rng.below(plain.axes.size))
  point = plain.random_point(edit rng, 0.0)
  for x in plain.axes[along].points {
    found = solution_at(sheet, along, point, value_along(sheet, along, point, x))
    expect found.lowest <= x <= found.highest
    expect not flags.has(found.flags, flags.unreachable)
  }
}

test "rows that all rise along the only smooth axis have one answer" (seed: u64) {
  var rng = random.new(seed)
  var values = List<F64>()
  for i in 0..15 {
    values.push(if i % 5 == 0 { rng.float() } else { values[i - 1] + 1e-6 + rng.float().powi(6) })
  }

  rows = AxisSpec { points: [0.0, 1.0, 4.0], stride: 5 }
  columns = AxisSpec { points: [0.0, 0.1, 3.0, 3.5, 9.0], stride: 1, curve: :smooth }
  sheet = Table.new([rows, columns], values, 0)
  for _ in 0..30 {
    point = [4.0 * rng.float(), 9.0 * rng.float()]
    found = solution_at(sheet, 1, point, value_at(sheet, point))
    expect found.flags == 0 and found.lowest.is_near(point[1], 1e-5)
  }
}

test "a batch gives each point the solution that it gets alone" (seed: u64) {
  var rng = random.new(seed)
  plain = random_model(edit rng)
  (sheet, rank) = (plain.build(), plain.axes.size)
  along = rng.below(rank)
  var points = List<F64>(), wanted = List<F64>(), solutions = blank_solutions(12)
  for _ in 0..12 {
    points.append(plain.random_point(edit rng, 0.5))
    wanted.push(F64(rng.below(9) - 3) * 0.7)
  }

  _ = sheet.solve(along, points, wanted, edit solutions)
  for i, found in solutions {
    alone = solution_at(sheet, along, points[i * rank..(i + 1) * rank], wanted[i])
    expect found.lowest.bits() == alone.lowest.bits()
      and found.highest.bits() == alone.highest.bits()
    expect found.flags == alone.flags
  }
}

test "in a table of round numbers, the answers span every coordinate that gives the value" (
  seed: u64,
) {
  var rng = random.new(seed)
  plain = round_model(edit rng)
  sheet = plain.build()
  for _ in 0..20 {
    point = round_point(plain, edit rng)
    along = rng.below(point.size)
    xs = quarters(plain.axes[along])
    values = xs.map(x => value_along(sheet, along, point, x))
    for wanted in values {
      found = solution_at(sheet, along, point, wanted)
      expect not flags.has(found.flags, flags.unreachable)
      expect found.lowest == found.highest or flags.has(found.flags, flags.several)

      // Where a smooth curve flattens out, rounding moves a crossing by up to its cube root.
      for i, x in xs {
        if values[i] == wanted { expect found.lowest - 1e-3 <= x <= found.highest + 1e-3 }
      }
    }
  }
}

// The allowance is fixed, since one that grew with an answer's distance would excuse any miss.
test "in a table of round numbers, a lookup at an answer gives the wanted value" (seed: u64) {
  var rng = random.new(seed)
  plain = round_model(edit rng)
  sheet = plain.build()
  for _ in 0..200 {
    point = round_point(plain, edit rng)
    (along, wanted) = (rng.below(point.size), F64(rng.below(80) - 20) / 20.0)
    found = solution_at(sheet, along, point, wanted)
    if flags.has(found.flags, flags.unreachable) { continue }

    for x in [found.lowest, found.highest] {
      if x.is_finite() {
        expect value_along(sheet, along, point, x).is_near(wanted, 1e-6)
      }
    }
  }
}
