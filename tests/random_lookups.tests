// The rules for lookups, on random tables.

import random
import /src/flags
import ./support/generators { random_model }
import ./support/helpers { blank_readings, reading_at, slopes_at, value_at }
import ./support/model { combinations }

fn is_close(a: F64, b: F64, tolerance: F64) -> Bool { a.is_near(b, tolerance * (1.0 + b.abs())) }

test "every grid point gives its stored bits" (seed: u64) {
  var rng = random.new(seed)
  plain = random_model(edit rng)
  sheet = plain.build()
  for indexes in plain.grid_points() {
    point = List.filled_by(indexes.size, k => plain.axes[k].points[indexes[k]])
    reading = reading_at(sheet, point)
    expect reading.value.bits() == plain.stored(indexes).bits() and reading.flags == 0
  }
}

test "values and flags agree with the plain model" (seed: u64) {
  var rng = random.new(seed)
  plain = random_model(edit rng)
  sheet = plain.build()
  for _ in 0..8 {
    point = plain.random_point(edit rng, 1.0)
    var expected: u32 = 0
    for k, axis in plain.axes {
      if axis.low() <= point[k] <= axis.high() { continue }
      expected |= match axis.edge {
        :clamp => flags.clamped
        :extend => flags.extended
        :refuse => flags.refused
      }
    }

    reading = reading_at(sheet, point)
    expect reading.flags == expected
    if (expected & flags.refused) != 0 {
      expect reading.value.is_nan()
    } else {
      expect is_close(reading.value, plain.value(point), 1e-11)
    }
  }
}

test "a value stays within the corners of its cell, face or edge" (seed: u64) {
  var rng = random.new(seed)
  plain = random_model(edit rng)
  sheet = plain.build()
  for _ in 0..30 {
    point = plain.random_point(edit rng, 0.0)
    sides = List.filled_by(point.size, k => surrounding(plain.axes[k].points, point[k]))
    corners = combinations(sides).map(indexes => plain.stored(indexes))
    value = value_at(sheet, point)
    expect corners.any(corner => corner <= value) and corners.any(corner => corner >= value)
  }
}

fn surrounding(points: [F64], x: F64) -> List<Int> {
  [points.count(point => point <= x) - 1, points.count(point => point < x)]
}

test "a slope is how the value changes over a small step" (seed: u64) {
  var rng = random.new(seed)
  plain = random_model(edit rng)
  sheet = plain.build()
  for _ in 0..8 {
    point = plain.random_point(edit rng, 1.0)
    value = value_at(sheet, point)
    if value.is_nan() { continue }

    for k, slope in slopes_at(sheet, point) {
      // The step stays in the cell that the slope is from.
      axis = plain.axes[k]
      is_below_a_point = axis.points.any(x => point[k] < x <= point[k] + 1e-8)
      var moved = copy point
      moved[k] += if point[k] == axis.high() or is_below_a_point { -1e-8 } else { 1e-8 }
      if axis.points.size == 1 {
        expect slope == 0.0
      } else {
        change = (value_at(sheet, moved) - value) / (moved[k] - point[k])
        expect slope.is_near(change, 1e-4 * (1.0 + value.abs() + slope.abs()))
      }
    }
  }
}

test "the value doesn't jump at a grid line" (seed: u64) {
  var rng = random.new(seed)
  plain = random_model(edit rng)
  sheet = plain.build()
  k = rng.below(plain.axes.size)
  var point = plain.random_point(edit rng, 0.0)
  for x in plain.axes[k].points {
    point[k] = x
    on_line = value_at(sheet, point)
    for nearby in [x - 1e-12, x + 1e-12] {
      point[k] = nearby
      reading = reading_at(sheet, point)
      expect reading.flags == flags.refused or reading.value.is_near(on_line, 1e-9)
    }
  }
}

test "a batch gives each point what it gets alone, with slopes or without" (seed: u64) {
  var rng = random.new(seed)
  plain = random_model(edit rng)
  (sheet, rank) = (plain.build(), plain.axes.size)
  var points = List<F64>()
  for _ in 0..12 { points.append(plain.random_point(edit rng, 1.0)) }

  var readings = blank_readings(12), slopes = List.filled(points.size, -1.0), all_flags: u32 = 0
  raised = sheet.lookup(points, edit readings, edit slopes)
  for i, reading in readings {
    point = points[i * rank..(i + 1) * rank]
    alone = reading_at(sheet, point)
    expect reading.value.bits() == alone.value.bits() and reading.flags == alone.flags
    expect slopes[i * rank..(i + 1) * rank].map(x => x.bits())
      == slopes_at(sheet, point).map(x => x.bits())
    all_flags |= reading.flags
  }

  expect raised == all_flags
}
