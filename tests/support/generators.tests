// Random tables of three kinds: ordinary numbers, round ones that are full of ties, and extreme
// ones.

import random { Rng }
import /src/axis { Curve, Edge }
import ./model { Model, ModelAxis }

// Makes a table of up to four axes, in a shuffled layout with reversed axes and NaN for padding.
// Half of the tables have only a few different values, so that there are ties and plateaus.
pub fn random_model(edit rng: Rng) -> Model {
  var axes = List<ModelAxis>()
  for _ in 0..=rng.below(4) { axes.push(random_axis(edit rng)) }

  var order = List.filled_by(axes.size, k => k), size = 1 + rng.below(2), first = 0
  rng.shuffle(edit order)
  for k in order {
    is_reversed = rng.below(3) == 0
    axes[k].stride = if is_reversed { -size } else { size }
    if is_reversed { first += size * (axes[k].points.size - 1) }
    size = size * axes[k].points.size + rng.below(2)
  }

  var model = Model { axes, values: List.filled(size, F64.nan()), first }
  has_ties = rng.below(2) == 0
  for indexes in model.grid_points() {
    at = model.offset(indexes)
    model.values[at] = if has_ties { F64(rng.below(4)) * 0.7 } else { 20.0 * rng.float() - 10.0 }
  }

  model
}

fn random_axis(edit rng: Rng) -> ModelAxis {
  var points: List<F64> = [10.0 * rng.float() - 5.0]
  for i in 0..rng.below(6) { points.push(points[i] + 0.25 + 3.0 * rng.float()) }
  ModelAxis { points, edge: Edge.all[rng.below(3)], curve: Curve.all[rng.below(2)] }
}

// Makes a table such as a person might type, with whole numbers for points and tenths for values.
// Its blends are full of ties, where random doubles have none.
pub fn round_model(edit rng: Rng) -> Model {
  var axes = List<ModelAxis>(), size = 1
  for _ in 0..2 + rng.below(2) {
    var points: List<F64> = [F64(rng.below(10) - 5)]
    for i in 0..=rng.below(4) { points.push(points[i] + [1.0, 2.0, 5.0, 10.0][rng.below(4)]) }
    (edge, curve) = (Edge.all[rng.below(3)], Curve.all[rng.below(2)])
    axes.push(ModelAxis { points, edge, curve, stride: size })
    size *= points.size
  }

  var values = List<F64>()
  for _ in 0..size { values.push(F64(rng.below(16)) / 10.0) }
  Model { axes, values, first: 0 }
}

// Returns each quarter of each cell, and a quarter beyond each end if the axis extends.
pub fn quarters(axis: ModelAxis) -> List<F64> {
  (xs, last) = (axis.points, axis.points.size - 1)
  var all: List<F64> = [xs[last]]
  for i in 0..last {
    for quarter in 0..4 { all.push(xs[i] + (xs[i + 1] - xs[i]) * F64(quarter) / 4.0) }
  }

  if axis.edge == :extend {
    all.extend([xs[0] - (xs[1] - xs[0]) / 4.0, xs[last] + (xs[last] - xs[last - 1]) / 4.0])
  }

  all
}

pub fn round_point(plain: Model, edit rng: Rng) -> List<F64> {
  var point = List<F64>()
  for axis in plain.axes {
    choices = quarters(axis)
    point.push(choices[rng.below(choices.size)])
  }

  point
}

const sizes = [0.0, 5e-324, 1e-310, 1e-300, 1e-17, 1.0, 1.0000000000000002, 3.0, 1e17, 9e299, 1e300]

fn odd_number(edit rng: Rng) -> F64 { sizes[rng.below(sizes.size)] * F64(2 * rng.below(2) - 1) }

fn odd_points(edit rng: Rng) -> List<F64> {
  var points = List<F64>()
  for _ in 0..=rng.below(5) { points.push_unique(odd_number(edit rng)) }
  points.sorted_by(point => point)
}

pub fn odd_query(edit rng: Rng) -> F64 {
  match rng.below(12) {
    0 => F64.nan()
    1 => F64.infinity().copysign(odd_number(edit rng))
    2 => F64.max_value().copysign(odd_number(edit rng))
    3..=7 => odd_number(edit rng) * rng.float()
    else => odd_number(edit rng)
  }
}

pub fn odd_model(edit rng: Rng, edges: [Edge; 2], curves: [Curve; 2]) -> Model {
  xs = odd_points(edit rng)
  ys = odd_points(edit rng)
  var values = List<F64>()
  for _ in 0..xs.size * ys.size { values.push(odd_number(edit rng)) }

  x = ModelAxis { points: xs, stride: ys.size, edge: edges[0], curve: curves[0] }
  y = ModelAxis { points: ys, stride: 1, edge: edges[1], curve: curves[1] }
  Model { axes: [x, y], values, first: 0 }
}
