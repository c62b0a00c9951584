// Random questions about a line through a random table, whose numbers are ordinary, round or
// extreme.

import random { Rng }
import /aerotable { BadBatch, Table }
import /src/axis { Curve, Edge }
import /src/flags { refused, unreachable }
import /src/grid { BadTable }
import /src/places { Interval }
import ./generators { odd_model, odd_query, random_model, round_model, round_point }
import ./helpers { Listed, from_to, list_at, solution_at, step_at, unlimited, value_along }
import ./model { Model, rounding_at }

pub type Numbers = ordinary | round | extreme

// A line through a table.
pub data Trial { numbers: Numbers, plain: Model, sheet: Table, along: Size, point: List<F64> }

pub fn new_trial(edit rng: Rng, numbers: Numbers) -> Trial {
  edges = [Edge.all[rng.below(3)], Edge.all[rng.below(3)]]
  curves = [Curve.all[rng.below(2)], Curve.all[rng.below(2)]]
  plain = match numbers {
    :ordinary => random_model(edit rng)
    :round => round_model(edit rng)
    :extreme => odd_model(edit rng, edges, curves)
  }

  Trial { numbers, plain, sheet: plain.build(), along: 0, point: [] }
}

pub fn Trial.add_floor(edit self, edit rng: Rng) {
  @plain = @plain.with_floor(edit rng)
  @sheet = @plain.build()
}

pub fn Trial.move_on(edit self, edit rng: Rng) {
  @point = @some_point(edit rng)
  @along = rng.below(@point.size)

  // Going out along another axis can take any part of the curve below the floor.
  if @plain.floor is not none and @numbers != :extreme {
    k = rng.below(@point.size)
    if @plain.axes[k].edge == :extend { @point[k] += F64(rng.below(21) - 10) }
  }
}

pub fn Trial.some_point(self, edit rng: Rng) -> List<F64> {
  match @numbers {
    :ordinary => @plain.random_point(edit rng, 0.3)
    :round => round_point(@plain, edit rng)
    :extreme => [odd_query(edit rng), odd_query(edit rng)]
  }
}

// Ends are often a double or two from a round coordinate, where rounding matters most.
pub fn Trial.some_x(self, edit rng: Rng) -> F64 {
  var x = @some_point(edit rng)[@along]
  way = F64.infinity().copysign(rng.float() - 0.5)
  if rng.below(3) == 0 {
    for _ in 0..=rng.below(2) { x = x.nextafter(way) }
  }

  if x.is_nan() { way } else { x }
}

pub fn Trial.some_wanted(self, edit rng: Rng) -> F64 {
  if @plain.floor is some(floor) and rng.below(2) == 0 {
    return [
      floor,
      floor,
      floor.nextafter(-F64.infinity()),
      floor.nextafter(F64.infinity()),
    ][rng.below(4)]
  }

  if rng.below(2) == 0 { return @value(@some_x(edit rng)) }

  match @numbers {
    :ordinary => F64(rng.below(9) - 3) * 0.7
    :round => F64(rng.below(40) - 4) / 20.0
    :extreme => odd_query(edit rng)
  }
}

pub fn Trial.some_range(self, edit rng: Rng) -> Interval {
  (a, b) = (@some_x(edit rng), @some_x(edit rng))
  [
    from_to(a, a),
    from_to(a, unlimited.high),
    from_to(unlimited.low, a),
    from_to(min(a, b), max(a, b)),
  ][min(rng.below(6), 3)]
}

pub fn Trial.value(self, x: F64) -> F64 { value_along(@sheet, @along, @point, x) }

pub fn Trial.list(self, wanted: F64, range: Interval) -> Listed {
  list_at(@sheet, @along, @point, wanted, range)
}

// Says that the point is refused whatever the range, as an inverse would be.
pub fn Trial.is_hopeless(self, wanted: F64) -> Bool {
  (solution_at(@sheet, @along, @point, wanted).flags & (refused | unreachable)) == refused
}

// Says that a coordinate is one that a lookup takes as it is.
pub fn Trial.takes(self, x: F64) -> Bool {
  axis = @plain.axes[@along]
  (axis.edge == :extend or axis.low() <= x <= axis.high()) and not @value(x).is_nan()
}

// Says that a value which a lookup gives at x has to be found again. That's so up to 1,000 cell
// widths outside each axis, and along a grid line until the answer could overflow.
pub fn Trial.is_sure_at(self, x: F64) -> Bool {
  var is_blended = false, is_far = false
  for k, axis in @plain.axes {
    (xs, at) = (axis.points[..], if k == @along { x } else { @point[k] })
    if k != @along and not xs.has(at) { is_blended = true }
    if axis.edge == :extend and xs.size > 1 {
      below = (axis.low() - at) / (xs[1] - axis.low())
      above = (at - axis.high()) / (axis.high() - xs[xs.size - 2])
      if max(below, above) > 1000.0 { is_far = true }
    }
  }

  not (is_far and (is_blended or x.abs() > 1e308))
}

pub fn Trial.gives(self, x: F64, wanted: F64) -> Bool {
  value = @value(x)
  if @numbers != :extreme { return value.is_near(wanted, 1e-6) }

  there = @point[..@along] + [x] + @point[@along + 1..]
  (value - wanted).abs() <= step_at(@sheet, @along, @point, x) + rounding_at(@plain, @along, there)
}

// Checks many wanted values and ranges in one table, first without a floor and then with one.
pub fn try_many<E>(seed: u64, numbers: Numbers, check: fn(Trial, F64, Interval) fails E)
    fails E | BadTable | BadBatch {
  var rng = random.new(seed)
  var trial = new_trial(edit rng, numbers)
  for turn in 0..120 {
    if turn == 60 { trial.add_floor(edit rng) }
    trial.move_on(edit rng)
    check(trial, trial.some_wanted(edit rng), trial.some_range(edit rng))
  }
}
