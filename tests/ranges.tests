// Lists of the answers in a range.

import /aerotable { Table }
import /src/axis { Curve, Edge }
import /src/flags { clamped, elsewhere, extended, refused, several, truncated, unreachable }
import /src/grid { AxisSpec }
import /src/listing { Tally, falls, peak, rises }
import ./support/helpers {
  at, blank_answers, blank_tallies, far, from_to, is_unused, list_at, list_in, listed, one_axis,
  solution_at, stretch, two_rows, two_stalls, unlimited, value_at, zigzag,
}

test "each point of a batch has its own range, which includes its ends" {
  var tallies = blank_tallies(3), answers = blank_answers(18)
  ranges = [from_to(0.0, 16.0), from_to(20.0, 28.0), from_to(20.0, 20.0)]
  expect two_stalls().list_answers(0, [0.0; 3], [1.0; 3], ranges, 6, edit tallies, edit answers)
    == several | elsewhere
  expect tallies.map(tally => (tally.count, tally.flags))
    == [(1, elsewhere), (2, several | elsewhere), (1, elsewhere)]
  expect [answers[0], answers[6], answers[7], answers[12]]
    == [at(8.0, rises), at(20.0, falls), at(28.0, rises), at(20.0, falls)]
  expect answers.count(is_unused) == 14
}

test "only the answers in the range need room" {
  var tallies = blank_tallies(2), answers = blank_answers(2)
  ranges = [from_to(0.0, 16.0), from_to(10.0, 40.0)]
  _ = two_stalls().list_answers(0, [0.0; 2], [1.0; 2], ranges, 1, edit tallies, edit answers)
  expect tallies.map(tally => (tally.count, tally.flags))
    == [(1, elsewhere), (3, several | elsewhere | truncated)]
  expect answers == [at(8.0, rises), at(20.0, falls)]
}

test "a shape goes by the curve on both sides, whatever the range" {
  expect list_in(two_stalls(), 1.5, 0.0, 16.0) == listed([at(16.0, peak)], elsewhere)
}

test "with no answer in its range, a point follows the axis's policy" {
  nearest = clamped | unreachable
  expect list_in(two_stalls(), 2.0, 0.0, 24.0) == listed([at(16.0, peak)], nearest)
  expect list_in(two_stalls(), 1.5, 0.0, 12.0) == listed([at(12.0, rises)], nearest | elsewhere)
  expect list_in(two_stalls(), each(2.0, 1e300, far), 20.0, 28.0)
    == listed([at(20.0, falls), at(28.0, rises)], nearest | several)
  expect list_in(two_stalls(each(Edge.refuse, Edge.extend)), 1.5, 0.0, 12.0)
    == listed([], refused | unreachable | elsewhere)
}

test "a range takes in an extension, and isn't flagged just for that" {
  sheet = two_stalls(:extend)
  expect list_in(sheet, 0.25, each(0.0, -far), 40.0) == listed([at(2.0, rises)], elsewhere)
  expect list_in(sheet, 0.25, 41.0, 50.0)
    == listed([at(42.0, falls, extended)], extended | elsewhere)
  expect list_in(sheet, 0.25, 43.0, 50.0) == listed([], refused | unreachable | elsewhere)
  expect list_in(zigzag([0.0, 2.0], each(Edge.all)), 1.0, -9.0, 9.0) == listed([at(0.5, rises)])
}

test "a level stretch is cut to the range" {
  sheet = zigzag([0.0, 1.0, 1.0, 1.0, 2.0], curve: each(Curve.all))
  expect list_in(sheet, 1.0, 1.5, 10.0) == listed([stretch(1.5, 3.0)], several | elsewhere)
  expect list_in(sheet, 1.0, 3.0, 4.0) == listed([stretch(3.0, 3.0)], elsewhere)
  expect list_in(sheet, 1.0, 1.0, 3.0) == listed([stretch(1.0, 3.0)], several)

  endless = zigzag([0.0, 1.0, 1.0], :extend)
  expect list_in(endless, 1.0, 0.0, 2.0) == listed([stretch(1.0, 2.0)], several | elsewhere)
  expect list_in(endless, 1.0, 0.0, 9.0)
    == listed([stretch(1.0, 9.0, extended)], several | extended | elsewhere)
}

test "a bad range refuses its point, and the rest of its batch is answered" {
  bad = each(
    from_to(10.0, 5.0),
    from_to(F64.nan(), 5.0),
    from_to(5.0, F64.nan()),
    from_to(far, -far),
  )
  var tallies = blank_tallies(2), answers = blank_answers(2)
  ranges = [bad, from_to(0.0, 16.0)]
  sheet = two_stalls(each(Edge.all))
  expect sheet.list_answers(0, [0.0; 2], [1.0; 2], ranges, 1, edit tallies, edit answers)
    == refused | elsewhere
  expect tallies == [Tally { count: 0, flags: refused }, Tally { count: 1, flags: elsewhere }]
  expect is_unused(answers[0]) and answers[1] == at(8.0, rises)
}

test "a range that's wholly outside follows the axis's policy" {
  (low, high) = each((50.0, 60.0), (far, far))
  expect list_in(two_stalls(), 0.5, low, high) == listed([at(40.0, falls)], clamped | elsewhere)
  expect list_in(two_stalls(), 0.0, -high, -low) == listed([at(0.0, rises)], clamped)
  expect list_in(two_stalls(), 1.0, low, high)
    == listed([at(40.0, falls)], clamped | unreachable | elsewhere)
  expect list_in(two_stalls(:refuse), 0.5, low, high) == listed([], refused)
  expect list_in(two_stalls(:refuse), 0.5, 40.0, high) == listed([at(40.0, falls)], elsewhere)
}

test "a refused point keeps the flags of its other axes and its range" {
  sheet = two_rows([0.0, 1.0], [1.0, 2.0], :clamp)
  expect list_at(sheet, 0, [0.0, 2.0], 1.0, from_to(5.0, 6.0)) == listed([], clamped | refused)
  expect list_at(sheet, 1, [5.0, 0.0], 1.0, from_to(1.0, 0.0)) == listed([], clamped | refused)
}

test "a batch with too few ranges is turned away, and nothing is written" {
  var tallies = blank_tallies(3), answers = blank_answers(18)
  expect two_stalls().list_answers(
    0,
    [0.0; 3],
    [1.0; 3],
    [unlimited; 2],
    6,
    edit tallies,
    edit answers,
  ) fails :wrong_ranges_size
  expect tallies == blank_tallies(3) and answers == blank_answers(18)
}

test "if a lookup at an end gives the wanted value, the answer is there and not elsewhere" {
  sheet = one_axis([0.1, 0.7, 2.3], [0.3, 0.9, 1.0], each(Edge.all), each(Curve.all))
  x = 0.1 + F64(each(0..=40)) * 0.05
  range = each(from_to(x, x), from_to(x, far), from_to(-far, x))
  expect list_at(sheet, 0, [0.0], value_at(sheet, [x]), range) == listed([at(x, rises)])
}

test "the nearest place is at the range's end, wherever its value solves back to" {
  sheet = one_axis([0.1, 0.7, 2.3], [0.3, 0.9, 1.0], :clamp, each(Curve.all))
  x = 0.1 + F64(each(0..=40)) * 0.05
  expect list_in(sheet, 5.0, -far, x) == listed([at(x, rises)], clamped | unreachable)
}

test "one answer is counted once, though lookups at both ends give its value" {
  sheet = zigzag([1.0, 1.0 + 2.0 * F64.epsilon()])
  expect list_in(sheet, 1.0 + F64.epsilon(), 0.4, 0.6) == listed([at(0.6, rises)])
}

test "an end where a smooth curve has flattened out is at the peak, or on the stretch" {
  x = 1.0 + 1e-10
  expect list_in(zigzag([0.0, 1.0, 0.0], :refuse, :smooth), 1.0, x, 2.0) == listed([at(x, peak)])
  expect list_in(zigzag([1.0, 1.0, 0.0], :refuse, :smooth), 1.0, x, 2.0)
    == listed([stretch(x, x)], elsewhere)
}

test "a level extension is cut to a far-off end, if a lookup there gives its value" {
  sheet = zigzag([0.0, 1.0, 1.0], :extend)
  raised = several | extended | elsewhere
  expect list_in(sheet, 1.0, 0.0, 1e308) == listed([stretch(1.0, 1e308, extended)], raised)
  expect list_in(sheet, 1.0, far, far) == listed([], refused | unreachable | elsewhere)

  blended = two_rows([0.3, 0.3], [0.4, 0.4], :extend)
  expect list_at(blended, 0, [0.0, 0.5], 0.35, from_to(-1e300, 1e300))
    == listed([stretch(-1e300, 1e300, extended)], raised)
}

test "a level extension stops short of an end where a lookup would be refused" {
  sheet = one_axis([0.0, 0.5], [1.0, 1.0], :extend)
  (most, raised) = (F64.max_value(), several | extended | elsewhere)
  expect list_in(sheet, 1.0, -most, most)
    == listed([stretch(-most / 2.0, most / 2.0, extended)], raised)
  expect list_in(sheet, 1.0, 0.75 * most, each(most, far))
    == listed([], refused | unreachable | elsewhere)
}

test "a point is refused if another axis is extended so far that one of its answers would be" {
  x = AxisSpec { points: [0.0, 1.0], stride: 4, edge: :extend }
  y = AxisSpec { points: [0.0, 1.0, 2.0, 3.0], stride: 1 }
  sheet = Table.new([x, y], [1e299, 0.0, 1e300, 1e299, 1e299, 1e284, 1e300, 1e299], 0)
  expect value_at(sheet, [-1e16, 1.55]).is_nan()

  // An inverse only looks up the lowest and the highest.
  expect solution_at(sheet, 1, [-1e16, 0.0], 1e299).flags == several | extended
  expect list_at(sheet, 1, [-1e16, 0.0], 1e299) == listed([], refused | extended)
  expect list_at(sheet, 1, [-1e16, 0.0], 1e299, from_to(2.0, 3.0))
    == listed([at(3.0, falls)], extended | elsewhere)
}
