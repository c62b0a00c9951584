// A slow, plain interpolator, written from the textbook formulas. It shares no code with the
// library, and uses it only to make the table that it's compared with.

import random { Rng }
import /aerotable { Table }
import /src/axis { Curve, Edge }
import /src/grid { AxisSpec }

pub data ModelAxis { points: List<F64>, edge: Edge, curve: Curve, stride: Int = 0 }
pub data Model { axes: List<ModelAxis>, values: List<F64>, first: Int, floor: F64? = none }

// Each coordinate is a grid point, or else anywhere up to `margin` beyond the axis's ends.
pub fn Model.random_point(self, edit rng: Rng, margin: F64) -> List<F64> {
  var point = List<F64>()
  for axis in @axes {
    (low, high) = (axis.low() - margin, axis.high() + margin)
    anywhere = low + (high - low) * rng.float()
    point.push(if rng.below(3) == 0 { axis.points[rng.below(axis.points.size)] } else { anywhere })
  }

  point
}

pub fn Model.build(self) -> Table {
  var specs = List<AxisSpec>()
  for axis in @axes {
    specs.push(AxisSpec {
      points: axis.points,
      stride: axis.stride,
      edge: axis.edge,
      curve: axis.curve,
    })
  }

  some(floor) = @floor else return Table.new(specs, @values, @first)
  Table.new_with_floor(specs, @values, @first, floor)
}

// Adds a floor at the lowest stored value or a little below it. Only an extension can reach that,
// so more of the axes extend.
pub fn Model.with_floor(self, edit rng: Rng) -> Model {
  lowest = @grid_points().map(indexes => @stored(indexes)).min() else panic("there's a grid point")
  var axes = copy @axes
  for edit axis in axes {
    if rng.below(2) == 0 { axis.edge = :extend }
  }

  Model { ..self, axes, floor: lowest - [0.0, 0.0, 0.1, 0.5][rng.below(4)] }
}

pub fn ModelAxis.low(self) -> F64 { @points[0] }
pub fn ModelAxis.high(self) -> F64 { @points[@points.size - 1] }

// Returns every way of taking one item from each list.
pub fn combinations(choices: [List<Int>]) -> List<List<Int>> {
  [first, ..] = choices else return [[]]
  combinations(choices[1..]).flat_map(rest => first.map(item => [item] + rest))
}

pub fn Model.grid_points(self) -> List<List<Int>> {
  combinations(@axes.map(axis => List.filled_by(axis.points.size, i => i)))
}

pub fn Model.offset(self, indexes: [Int]) -> Int {
  var at = @first
  for k, index in indexes { at += index * @axes[k].stride }
  at
}

pub fn Model.stored(self, indexes: [Int]) -> F64 { @values[@offset(indexes)] }

// The value is a weighted sum of control values, whose indexes count in thirds of a cell.
pub fn Model.value(self, point: [F64]) -> F64 {
  terms = List.filled_by(@axes.size, k => @axes[k].terms(point[k]))
  var total = 0.0
  for picks in combinations(terms.map(list => List.filled_by(list.size, i => i))) {
    var weight = 1.0
    for k, pick in picks { weight *= terms[k][pick].weight }
    thirds = List.filled_by(picks.size, k => terms[k][picks[k]].third)
    total += weight * @control(thirds)
  }

  if @floor is some(floor) and total < floor { floor } else { total }
}

data Term { third: Int, weight: F64 }

fn ModelAxis.terms(self, query: F64) -> List<Term> {
  if @points.size == 1 { return [Term { third: 0, weight: 1.0 }] }

  x = if @edge == :clamp { query.clamp(@low(), @high()) } else { query }
  var cell = 0
  while cell + 2 < @points.size and x > @points[cell + 1] { cell += 1 }
  t = (x - @points[cell]) / (@points[cell + 1] - @points[cell])
  s = 1.0 - t
  if @curve == :linear or @points.size == 2 or x < @low() or x > @high() {
    return [Term { third: 3 * cell, weight: s }, Term { third: 3 * cell + 3, weight: t }]
  }

  bernstein = [s * s * s, 3.0 * s * s * t, 3.0 * s * t * t, t * t * t]
  List.filled_by(4, j => Term { third: 3 * cell + j, weight: bernstein[j] })
}

// A control value is a third of a cell along the tangent at the nearest grid point, on the last
// axis where it isn't at one.
fn Model.control(self, thirds: [Int]) -> F64 {
  k = thirds.find_last_where(third => third % 3 != 0) else return @stored(thirds.map(n => n / 3))
  xs = @axes[k].points
  (cell, nearest) = (thirds[k] / 3, (thirds[k] + 1) / 3)
  (from, to) = (max(nearest - 1, 0), min(nearest + 2, xs.size))
  ys = List.filled_by(to - from, i => @control(thirds[..k] + [3 * (from + i)] + thirds[k + 1..]))
  step = (xs[cell + 1] - xs[cell]) / 3.0 * F64(thirds[k] - 3 * nearest)
  ys[nearest - from] + step * tangent(xs[from..to], ys)
}

// Returns the slope through two points, or PCHIP's slope at the middle one of three.
fn tangent(xs: [F64], ys: [F64]) -> F64 {
  left = (ys[1] - ys[0]) / (xs[1] - xs[0])
  if xs.size == 2 { return left }

  right = (ys[2] - ys[1]) / (xs[2] - xs[1])
  if left * right <= 0.0 { return 0.0 }

  (h0, h1) = (xs[1] - xs[0], xs[2] - xs[1])
  (w0, w1) = (2.0 * h1 + h0, h1 + 2.0 * h0)
  (w0 + w1) / (w0 / left + w1 / right)
}

// Returns a bound on the rounding in a lookup. It's a few units in the last place of the largest
// corner of the cells at the point, and each extension magnifies it by its length in cells. So does
// the other axis's cell, if it's blended, by how many widths it is from 0, up to a million.
pub fn rounding_at(plain: Model, along: Size, point: [F64]) -> F64 {
  var largest = 0.0
  for corner in combinations(List.filled_by(2, k => nearest_indexes(plain.axes[k], point[k]))) {
    largest = max(largest, plain.stored(corner).abs())
  }

  var rounding = 16.0 * max(F64.epsilon() * largest, 5e-324)
  (other, y) = (plain.axes[1 - along], point[1 - along])
  is_blended = not other.points.has(y) and (other.edge == :extend or other.low() < y < other.high())
  if is_blended and nearest_indexes(other, y).map(i => other.points[i]) is [start, end] {
    rounding *= 1.0 + min(min(start.abs(), end.abs()) / (end - start), 1e6)
  }

  for k, axis in plain.axes {
    if axis.edge != :extend or axis.points.size == 1 { continue }
    below = (axis.low() - point[k]) / (axis.points[1] - axis.low())
    above = (point[k] - axis.high()) / (axis.high() - axis.points[axis.points.size - 2])
    rounding *= 1.0 + max(max(below, above), 0.0)
  }

  rounding
}

// Returns the ends of the cell that x is in or beyond, or of both cells if x is where they meet.
fn nearest_indexes(axis: ModelAxis, x: F64) -> List<Int> {
  last = axis.points.size - 1
  from = max(min(axis.points.count(point => point < x), last) - 1, 0)
  to = min(max(axis.points.count(point => point <= x), 1), last)
  List.filled_by(to - from + 1, i => from + i)
}
