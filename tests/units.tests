// Results don't depend on a table's units. Multiplying by a power of two doesn't round, so the
// tests of ordinary tables also speak for tables of very large and very small numbers.

import random
import ./support/generators { random_model }
import ./support/helpers { reading_at, slopes_at, solution_at }
import ./support/model { Model }

// The factors for a table's coordinates and for its values.
data Units { x: F64, value: F64 }

fn some_units(edit rng: random.Rng) -> Units {
  (x, value) = [(0, -700), (0, 700), (-800, 0), (800, 0), (-700, -700), (700, 700)][rng.below(6)]
  Units { x: F64(2.0).powi(x), value: F64(2.0).powi(value) }
}

fn in_units(take plain: Model, units: Units) -> Model {
  for edit axis in plain.axes { axis.points = axis.points.map(x => x * units.x) }
  plain.values = plain.values.map(value => value * units.value)
  plain
}

fn is_same(a: F64, b: F64) -> Bool { a == b or (a.is_nan() and b.is_nan()) }

test "a change of units changes values and slopes in proportion" (seed: u64) {
  var rng = random.new(seed)
  plain = random_model(edit rng)
  units = some_units(edit rng)
  (sheet, scaled) = (plain.build(), in_units(plain, units).build())
  for _ in 0..8 {
    point = plain.random_point(edit rng, 0.5)
    moved = point.map(x => x * units.x)
    (before, after) = (reading_at(sheet, point), reading_at(scaled, moved))
    expect after.flags == before.flags and is_same(after.value, before.value * units.value)

    slopes = slopes_at(scaled, moved)
    for k, slope in slopes_at(sheet, point) {
      expect is_same(slopes[k], slope * (units.value / units.x))
    }
  }
}

test "a change of units changes an inverse's answers in proportion" (seed: u64) {
  var rng = random.new(seed)
  plain = random_model(edit rng)
  units = some_units(edit rng)
  (sheet, scaled) = (plain.build(), in_units(plain, units).build())
  for _ in 0..8 {
    point = plain.random_point(edit rng, 0.5)
    along = rng.below(point.size)
    wanted = 24.0 * rng.float() - 12.0
    before = solution_at(sheet, along, point, wanted)
    after = solution_at(scaled, along, point.map(x => x * units.x), wanted * units.value)
    expect after.flags == before.flags
    expect is_same(after.lowest, before.lowest * units.x)
    expect is_same(after.highest, before.highest * units.x)
  }
}
