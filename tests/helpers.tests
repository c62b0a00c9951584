// Short ways to make a table and to query one point of it.

import /aerotable { Table }
import /src/axis { Curve, Edge }
import /src/grid { AxisSpec }
import /src/inverse { Solution }
import /src/listing { Answer, Shape, Tally }
import /src/lookup { Reading }
import /src/places { Interval }

pub fn one_axis(
  points: [F64],
  values: [F64],
  edge: Edge = :refuse,
  curve: Curve = :linear,
) -> Table {
  Table.new([AxisSpec { points, stride: 1, edge, curve }], values, 0)
}

pub fn blank_readings(count: Size) -> List<Reading> {
  List.filled(count, Reading { value: -1.0, flags: 99 })
}

pub fn reading_at(sheet: Table, point: [F64]) -> Reading {
  var readings = blank_readings(1), no_slopes = List<F64>()
  _ = sheet.lookup(point, edit readings, edit no_slopes)
  readings[0]
}

pub fn slopes_at(sheet: Table, point: [F64]) -> List<F64> {
  var readings = blank_readings(1), slopes = List.filled(point.size, -1.0)
  _ = sheet.lookup(point, edit readings, edit slopes)
  slopes
}

pub fn value_at(sheet: Table, point: [F64]) -> F64 { reading_at(sheet, point).value }

pub fn value_along(sheet: Table, along: Size, point: [F64], x: F64) -> F64 {
  value_at(sheet, point[..along] + [x] + point[along + 1..])
}

pub fn blank_solutions(count: Size) -> List<Solution> {
  List.filled(count, Solution { lowest: -1.0, highest: -1.0, flags: 99 })
}

pub fn solution_at(sheet: Table, along: Int, point: [F64], wanted: F64) -> Solution {
  var solutions = blank_solutions(1)
  _ = sheet.solve(along, point, [wanted], edit solutions)
  solutions[0]
}

pub fn blank_tallies(count: Size) -> List<Tally> {
  List.filled(count, Tally { count: -1, flags: 999 })
}

pub fn blank_answers(count: Size) -> List<Answer> {
  List.filled(count, Answer { first: -1.0, last: -1.0, shape: 99, flags: 99 })
}

pub fn is_unused(answer: Answer) -> Bool {
  answer.first.is_nan() and answer.last.is_nan() and answer.shape == 0 and answer.flags == 0
}

// All of one point's answers, and its flags.
pub data Listed { answers: List<Answer>, flags: u32 }

pub fn from_to(low: F64, high: F64) -> Interval { Interval { low, high } }
pub const unlimited = from_to(-F64.infinity(), F64.infinity())

pub fn list_at(
  sheet: Table,
  along: Int,
  point: [F64],
  wanted: F64,
  range: Interval = unlimited,
) -> Listed {
  var tallies = blank_tallies(1), answers = blank_answers(24)
  raised = sheet.list_answers(along, point, [wanted], [range], 24, edit tallies, edit answers)
  count = tallies[0].count
  expect raised == tallies[0].flags and answers[count..].all(is_unused)
  Listed { answers: answers[..count], flags: raised }
}

pub fn listed(answers: [Answer], raised: u32 = 0) -> Listed { Listed { answers, flags: raised } }

pub fn at(x: F64, shape: Shape, raised: u32 = 0) -> Answer {
  Answer { first: x, last: x, shape, flags: raised }
}

pub fn stretch(first: F64, last: F64, raised: u32 = 0) -> Answer {
  Answer { first, last, shape: listing.level, flags: raised }
}

// Lift that stalls at 16 degrees, and again at 32.
pub fn two_stalls(edge: Edge = :clamp, curve: Curve = :linear) -> Table {
  one_axis([0.0, 8.0, 16.0, 24.0, 32.0, 40.0], [0.0, 1.0, 1.5, 0.5, 1.5, 0.5], edge, curve)
}

// Has these values at x = 0, 1, 2 and so on.
pub fn zigzag(values: [F64], edge: Edge = :clamp, curve: Curve = :linear) -> Table {
  one_axis(List.filled_by(values.size, i => F64(i)), values, edge, curve)
}

// Has two such rows, at y = 0 and 1.
pub fn two_rows(one: [F64], other: [F64], edge: Edge = :refuse, curve: Curve = :linear) -> Table {
  x = AxisSpec { points: List.filled_by(one.size, i => F64(i)), stride: 1, edge, curve }
  Table.new([x, AxisSpec { points: [0.0, 1.0], stride: one.size }], one + other, 0)
}
