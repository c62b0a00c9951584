// A slow, plain list, written from the rules' own words. It walks along one linear axis in steps of
// a sixteenth, in tables whose numbers are so round that every answer is exactly on a step.

import random
import /src/axis { Edge }
import /src/flags { clamped, elsewhere, extended, refused, several, unreachable }
import /src/listing { Answer, Shape, falls, level, peak, rises, trough }
import /src/places { Interval }
import ./support/helpers { Listed, from_to, list_at, listed }
import ./support/model { Model, ModelAxis }

const step = 0.0625

// No crossing is this far out, so a stretch that gets here has no end.
const horizon = 16.0

fn steps(axis: ModelAxis) -> List<F64> {
  all = List.filled_by(513, i => F64(i) * step - horizon)
  all.filter(x => axis.edge == :extend or axis.low() <= x <= axis.high())
}

fn shape_at(values: [F64], i: Int) -> Shape {
  here = values[i]
  (before, after) = (values.get(i - 1) else here, values.get(i + 1) else here)
  if before < here and after < here { return peak }
  if before > here and after > here { return trough }
  if before < after { rises } else if before > after { falls } else { level }
}

fn whole_list(xs: [F64], values: [F64], wanted: F64) -> List<Answer> {
  var all = List<Answer>()
  for i, x in xs {
    if values[i] != wanted { continue }

    end = if x.abs() == horizon { F64.infinity().copysign(x) } else { x }
    if values.get(i - 1) == wanted {
      all[all.size - 1] = Answer { ..all[all.size - 1], last: end, shape: level }
    } else {
      all.push(Answer { first: end, last: end, shape: shape_at(values, i), flags: 0 })
    }
  }

  all
}

fn cut(all: [Answer], axis: ModelAxis, low: F64, high: F64) -> List<Answer> {
  all.filter(answer => answer.last >= low and answer.first <= high).map(answer => {
    (first, last) = (max(answer.first, low), min(answer.last, high))
    is_outside = first < axis.low() or last > axis.high()
    Answer { first, last, shape: answer.shape, flags: if is_outside { extended } else { 0 } }
  })
}

// `others` has the coordinates on the axes after the first, whose flags are left out.
fn plain_list(plain: Model, wanted: F64, range: Interval, others: [F64] = []) -> Listed {
  axis = plain.axes[0]
  var low = range.low, high = range.high, raised: u32 = 0
  if low > high { return listed([], refused) }
  if (high < axis.low() or low > axis.high()) and axis.edge != :extend {
    if axis.edge == :refuse { return listed([], refused) }
    low = if high < axis.low() { axis.low() } else { axis.high() }
    high = low
    raised = clamped
  }

  xs = steps(axis)
  values = xs.map(x => plain.value([x] + others))
  all = whole_list(xs, values, wanted)
  if all.any(answer => answer.first < low or answer.last > high) { raised |= elsewhere }

  var found = cut(all, axis, low, high)
  if found.is_empty() {
    if axis.edge != :clamp { return listed([], raised | refused | unreachable) }
    in_range = xs.filter(x => low <= x <= high).map(x => plain.value([x] + others))
    nearest = in_range.min_by(value => (value - wanted).abs()) else panic("the range has a step")
    found = cut(whole_list(xs, values, nearest), axis, low, high)
    raised |= clamped | unreachable
  }

  if found.size > 1 or found[0].first != found[0].last { raised |= several }
  if found.any(answer => answer.flags == extended) { raised |= extended }
  listed(found, raised)
}

test "a list is just what the plain model gives" (seed: u64, edge: Edge) {
  var rng = random.new(seed)
  var values = List<F64>()
  for _ in 0..=rng.below(7) { values.push(F64(rng.below(3))) }

  points = List.filled_by(values.size, i => F64(i))
  axis = ModelAxis { points, edge, curve: :linear, stride: 1 }
  plain = Model { axes: [axis], values, first: 0 }
  sheet = plain.build()
  for _ in 0..6 {
    (range, wanted) = (some_range(edit rng), F64(rng.below(7) - 1) / 2.0)
    expect list_at(sheet, 0, [0.0], wanted, range) == plain_list(plain, wanted, range)
  }
}

test "a list with a floor is just what the plain model gives" (seed: u64, edge: Edge) {
  var rng = random.new(seed)
  var values = List<F64>()
  for _ in 0..=rng.below(7) { values.push(F64(rng.below(3))) }

  // The curve has those values at y = -1, where it's extended from rows that are above the floor.
  points = List.filled_by(values.size, i => F64(i))
  x = ModelAxis { points, edge, curve: :linear, stride: 1 }
  y = ModelAxis { points: [0.0, 1.0], edge: :extend, curve: :linear, stride: points.size }
  rows = values.map(_ => 4.0) + values.map(value => 8.0 - value)
  floor = F64(rng.below(7) - 1) / 2.0
  plain = Model { axes: [x, y], values: rows, first: 0, floor }
  sheet = plain.build()
  for wanted in [floor, floor, floor - 0.5, F64(rng.below(7) - 1) / 2.0] {
    range = some_range(edit rng)
    Listed { answers, flags: raised } = plain_list(plain, wanted, range, [-1.0])
    expect list_at(sheet, 0, [0.0, -1.0], wanted, range) == listed(answers, raised | extended)
  }
}

fn some_range(edit rng: random.Rng) -> Interval {
  low = if rng.below(4) == 0 { -F64.infinity() } else { F64(rng.below(36) - 12) / 4.0 }
  high = if rng.below(4) == 0 { F64.infinity() } else { F64(rng.below(44) - 4) / 4.0 }
  from_to(low, high)
}
