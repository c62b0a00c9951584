// Short ways to make a table and to query one point of it.

import /aerotable { Table }
import /src/axis { Curve, Edge }
import /src/flags { several }
import /src/grid { AxisSpec }
import /src/inverse { Solution }
import /src/listing { Answer, Shape, Tally }
import /src/lookup { Reading }
import /src/places { Interval }

pub const far = F64.infinity()

pub fn one_axis(
  points: [F64],
  values: [F64],
  edge: Edge = :refuse,
  curve: Curve = :linear,
) -> Table {
  Table.new([AxisSpec { points, stride: 1, edge, curve }], values, 0)
}

pub fn blank_readings(count: Size) -> List<Reading> {
  List.filled(count, Reading { value: -1.0, flags: 99 })
}

pub fn reading_at(sheet: Table, point: [F64]) -> Reading {
  var readings = blank_readings(1), no_slopes = List<F64>()
  _ = sheet.lookup(point, edit readings, edit no_slopes)
  readings[0]
}

pub fn slopes_at(sheet: Table, point: [F64]) -> List<F64> {
  var readings = blank_readings(1), slopes = List.filled(point.size, -1.0)
  _ = sheet.lookup(point, edit readings, edit slopes)
  slopes
}

pub fn value_at(sheet: Table, point: [F64]) -> F64 { reading_at(sheet, point).value }

pub fn value_along(sheet: Table, along: Size, point: [F64], x: F64) -> F64 {
  value_at(sheet, point[..along] + [x] + point[along + 1..])
}

// Returns how much the value changes from x to the next double, either way.
pub fn step_at(sheet: Table, along: Size, point: [F64], x: F64) -> F64 {
  value = value_along(sheet, along, point, x)
  var step = 0.0
  for neighbor in [x.nextafter(-far), x.nextafter(far)] {
    step = step.max_ignoring_nan((value_along(sheet, along, point, neighbor) - value).abs())
  }

  step
}

pub fn blank_solutions(count: Size) -> List<Solution> {
  List.filled(count, Solution { lowest: -1.0, highest: -1.0, flags: 99 })
}

pub fn solution_at(sheet: Table, along: Int, point: [F64], wanted: F64) -> Solution {
  var solutions = blank_solutions(1)
  _ = sheet.solve(along, point, [wanted], edit solutions)
  solutions[0]
}

pub fn only(x: F64, raised: u32 = 0) -> Solution {
  Solution { lowest: x, highest: x, flags: raised }
}

pub fn spanning(lowest: F64, highest: F64, raised: u32 = 0) -> Solution {
  Solution { lowest, highest, flags: several | raised }
}

pub fn blank_tallies(count: Size) -> List<Tally> {
  List.filled(count, Tally { count: -1, flags: 999 })
}

pub fn blank_answers(count: Size) -> List<Answer> {
  List.filled(count, Answer { first: -1.0, last: -1.0, shape: 99, flags: 99 })
}

pub fn is_unused(answer: Answer) -> Bool {
  answer.first.is_nan() and answer.last.is_nan() and answer.shape == 0 and answer.flags == 0
}

// All of one point's answers, and its flags.
pub data Listed { answers: List<Answer>, flags: u32 }

pub fn from_to(low: F64, high: F64) -> Interval { Interval { low, high } }
pub const unlimited = from_to(-far, far)

pub fn list_at(
  sheet: Table,
  along: Int,
  point: [F64],
  wanted: F64,
  range: Interval = unlimited,
) -> Listed {
  var tallies = blank_tallies(1), answers = blank_answers(24)
  raised = sheet.list_answers(along, point, [wanted], [range], 24, edit tallies, edit answers)
  count = tallies[0].count
  expect raised == tallies[0].flags and answers[count..].all(is_unused)
  Listed { answers: answers[..count], flags: raised }
}

// Lists a range of a table that has one axis.
pub fn list_in(sheet: Table, wanted: F64, low: F64, high: F64) -> Listed {
  list_at(sheet, 0, [F64.nan()], wanted, from_to(low, high))
}

pub fn listed(answers: [Answer], raised: u32 = 0) -> Listed { Listed { answers, flags: raised } }

pub fn at(x: F64, shape: Shape, raised: u32 = 0) -> Answer {
  Answer { first: x, last: x, shape, flags: raised }
}

pub fn stretch(first: F64, last: F64, raised: u32 = 0) -> Answer {
  Answer { first, last, shape: listing.level, flags: raised }
}

// Lift that stalls at 16 degrees, and again at 32.
pub fn two_stalls(edge: Edge = :clamp, curve: Curve = :linear) -> Table {
  one_axis([0.0, 8.0, 16.0, 24.0, 32.0, 40.0], [0.0, 1.0, 1.5, 0.5, 1.5, 0.5], edge, curve)
}

// Has these values at x = 0, 1, 2 and so on.
pub fn zigzag(values: [F64], edge: Edge = :clamp, curve: Curve = :linear) -> Table {
  one_axis(List.filled_by(values.size, i => F64(i)), values, edge, curve)
}

// Has a row of values along x for each of `ys`, one after another.
pub fn rows(
  xs: [F64],
  ys: [F64],
  values: [F64],
  x_edge: Edge = :refuse,
  y_edge: Edge = :refuse,
  x_curve: Curve = :linear,
) -> Table {
  x = AxisSpec { points: xs, stride: 1, edge: x_edge, curve: x_curve }
  Table.new([x, AxisSpec { points: ys, stride: xs.size, edge: y_edge }], values, 0)
}

// Has these rows at y = 0 and 1, with their values at x = 0, 1, 2 and so on.
pub fn two_rows(one: [F64], other: [F64], edge: Edge = :refuse, curve: Curve = :linear) -> Table {
  rows(List.filled_by(one.size, i => F64(i)), [0.0, 1.0], one + other, edge, x_curve: curve)
}
