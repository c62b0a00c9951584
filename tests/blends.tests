// Curves between grid lines, in tables as a person would type them.

import /aerotable { Table }
import /src/axis { Edge }
import /src/flags { elsewhere, extended, refused, several, unreachable }
import /src/grid { AxisSpec }
import /src/inverse { Solution }
import /src/listing { rises }
import ./helpers { at, from_to, list_at, listed, solution_at, stretch }

const far = F64.infinity()

// Makes a table whose rows run along x.
fn rows(
  xs: [F64],
  ys: [F64],
  values: [F64],
  x_edge: Edge = :refuse,
  y_edge: Edge = :refuse,
) -> Table {
  x = AxisSpec { points: xs, stride: 1, edge: x_edge }
  Table.new([x, AxisSpec { points: ys, stride: xs.size, edge: y_edge }], values, 0)
}

// Solves, and expects a list with an unlimited range to agree.
fn solved(sheet: Table, along: Size, point: [F64], wanted: F64) -> Solution {
  (found, whole) = (solution_at(sheet, along, point, wanted), list_at(sheet, along, point, wanted))
  expect whole.flags == found.flags
  if whole.answers.last() is some(last) {
    expect whole.answers[0].first == found.lowest and last.last == found.highest
  }

  found
}

fn only(x: F64, raised: u32 = 0) -> Solution { Solution { lowest: x, highest: x, flags: raised } }

fn spanning(lowest: F64, highest: F64, raised: u32 = 0) -> Solution {
  Solution { lowest, highest, flags: several | raised }
}

test "rows that cancel at a decimal Mach number are level, but not just beside it" {
  sheet = rows([0.0, 10.0], [0.80, 0.82], [1.0, 2.0, 2.0, 1.0])
  expect solved(sheet, 0, [0.0, 0.81], 1.5) == spanning(0.0, 10.0)
  (low, high) = each((1.0, 3.0), (7.0, 9.0))
  expect list_at(sheet, 0, [0.0, 0.81], 1.5, from_to(low, high))
    == listed([stretch(low, high)], several | elsewhere)
  expect solved(sheet, 0, [0.0, 0.810001], 1.5) == only(5.0)
}

test "rows that cancel at a decimal coordinate are level across several cells" {
  values = [4.0, 4.0, 2.0, 4.0, 4.0, 1.0, 1.0, 3.0, 2.0, 4.0]
  sheet = rows([0.0, 5.0, 20.0, 25.0, 30.0], [2.4, 2.5], values)
  expect solved(sheet, 0, [0.0, 2.45], 2.5) == spanning(0.0, 20.0)
  expect list_at(sheet, 0, [0.0, 2.45], 2.5) == listed([stretch(0.0, 20.0)], several)
}

test "a coordinate's rounding doesn't overflow, however far it's extended" {
  sheet = rows([0.0], [1.0, 3.0], [1e-300, -1e-17], y_edge: :extend)
  expect solved(sheet, 0, [0.0, F64.max_value()], 0.0).flags == refused | unreachable | extended
}

test "huge values in one cell don't make the far extension level" {
  sheet = rows([0.0, 1.0, 2.0], [0.0, 1.0], [0.0, 1.0, 1e16, 0.0, 1.0, -1e16 + 10.0], :extend)
  expect solved(sheet, 0, [0.0, 0.5], 0.0).lowest == 0.0
  expect list_at(sheet, 0, [0.0, 0.5], 0.0, from_to(-far, 0.5))
    == listed([at(0.0, rises)], elsewhere)
}
