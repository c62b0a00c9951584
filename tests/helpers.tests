// Short ways to make a table and to query one point of it.

import /aerotable { Table }
import /src/axis { Curve, Edge }
import /src/grid { AxisSpec }
import /src/inverse { Solution }
import /src/lookup { Reading }

pub fn one_axis(
  points: [F64],
  values: [F64],
  edge: Edge = :refuse,
  curve: Curve = :linear,
) -> Table {
  Table.new([AxisSpec { points, stride: 1, edge, curve }], values, 0)
}

pub fn blank_readings(count: Size) -> List<Reading> {
  List.filled(count, Reading { value: -1.0, flags: 99 })
}

pub fn reading_at(sheet: Table, point: [F64]) -> Reading {
  var readings = blank_readings(1), no_slopes = List<F64>()
  _ = sheet.lookup(point, edit readings, edit no_slopes)
  readings[0]
}

pub fn slopes_at(sheet: Table, point: [F64]) -> List<F64> {
  var readings = blank_readings(1), slopes = List.filled(point.size, -1.0)
  _ = sheet.lookup(point, edit readings, edit slopes)
  slopes
}

pub fn value_at(sheet: Table, point: [F64]) -> F64 { reading_at(sheet, point).value }

pub fn value_along(sheet: Table, along: Size, point: [F64], x: F64) -> F64 {
  value_at(sheet, point[..along] + [x] + point[along + 1..])
}

pub fn blank_solutions(count: Size) -> List<Solution> {
  List.filled(count, Solution { lowest: -1.0, highest: -1.0, flags: 99 })
}

pub fn solution_at(sheet: Table, along: Int, point: [F64], wanted: F64) -> Solution {
  var solutions = blank_solutions(1)
  _ = sheet.solve(along, point, [wanted], edit solutions)
  solutions[0]
}
