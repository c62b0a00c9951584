// Lists of every answer along a whole axis.

import /aerotable { Table }
import /src/axis { Curve, Edge }
import /src/flags { clamped, extended, refused, several, truncated, unreachable }
import /src/grid { AxisSpec }
import /src/listing { Tally, falls, level, peak, rises, trough }
import /src/places { Interval }
import ./support/helpers {
  Listed, at, blank_answers, blank_tallies, far, is_unused, list_at, listed, one_axis, stretch,
  two_stalls, unlimited, zigzag,
}

fn list_for(sheet: Table, wanted: F64) -> Listed { list_at(sheet, 0, [F64.nan()], wanted) }

test "the lowest answers fill the room, and the tally describes them all" {
  all = [at(8.0, rises), at(20.0, falls), at(28.0, rises), at(36.0, falls)]
  room = each(0..=6)
  var tallies = blank_tallies(1), answers = blank_answers(room)
  raised = two_stalls().list_answers(0, [0.0], [1.0], [unlimited], room, edit tallies, edit answers)
  expect raised == if room < 4 { several | truncated } else { several }
  expect tallies == [Tally { count: 4, flags: raised }]

  written = min(room, 4)
  expect answers[..written] == all[..written] and answers[written..].all(is_unused)
}

test "a peak or a trough is one answer, and at an end the one side decides" {
  expect list_for(two_stalls(), 0.5)
    == listed([at(4.0, rises), at(24.0, trough), at(40.0, falls)], several)
  sheet = two_stalls(each(Edge.all), each(Curve.all))
  expect list_for(sheet, 1.5) == listed([at(16.0, peak), at(32.0, peak)], several)

  edge = each(Edge.all)
  expect list_for(zigzag([0.0, 1.0], edge), 0.0) == listed([at(0.0, rises)])
  expect list_for(zigzag([0.0, 1.0], edge), 1.0) == listed([at(1.0, rises)])
  expect list_for(zigzag([1.0, 0.0], edge), 1.0) == listed([at(0.0, falls)])
}

test "just short of a peak there are two answers, though they round to one number" {
  sheet = one_axis([1000.0, 1001.0, 1002.0], [0.0, 1.0, 0.0])
  expect list_for(sheet, F64(1.0).nextafter(0.0))
    == listed([at(1001.0, rises), at(1001.0, falls)], several)
}

test "a level stretch is one answer, however many cells it spans" {
  sheet = zigzag([0.0, 1.0, 1.0, 1.0, 2.0], each(Edge.all), each(Curve.all))
  expect list_for(sheet, 1.0) == listed([stretch(1.0, 3.0)], several)
  expect list_for(zigzag([1.0, 1.0, 0.0, 1.0, 1.0], :extend), 1.0)
    == listed([stretch(-far, 1.0, extended), stretch(3.0, far, extended)], several | extended)
}

test "an axis with one point is level" {
  expect list_for(zigzag([7.0], each(Edge.refuse, Edge.clamp)), 7.0) == listed([at(0.0, level)])
  expect list_for(zigzag([7.0]), 8.0) == listed([at(0.0, level)], clamped | unreachable)
  expect list_for(zigzag([7.0], :extend), 7.0)
    == listed([stretch(-far, far, extended)], several | extended)
}

test "an answer says whether it's outside the axis" {
  expect list_for(two_stalls(:extend), 0.25)
    == listed([at(2.0, rises), at(42.0, falls, extended)], several | extended)
}

test "a value that's never reached follows the axis's policy" {
  expect list_for(two_stalls(), each(2.0, far))
    == listed([at(16.0, peak), at(32.0, peak)], several | clamped | unreachable)
  expect list_for(two_stalls(each(Edge.refuse, Edge.extend)), 2.0)
    == listed([], refused | unreachable)
  expect list_for(two_stalls(each(Edge.all)), F64.nan()) == listed([], refused)
}

test "a smooth curve is listed between two flap settings, and beyond them" {
  angle = AxisSpec {
    points: [0.0, 8.0, 16.0, 24.0, 32.0, 40.0],
    stride: 1,
    edge: :clamp,
    curve: :smooth,
  }

  flap = AxisSpec { points: [0.0, 20.0], stride: 6, edge: :clamp }
  clean: List<F64> = [0.0, 1.0, 1.5, 0.5, 1.5, 0.5]
  sheet = Table.new([angle, flap], clean + clean.map(lift => lift + 0.5), 0)

  (setting, wanted, raised) = each((10.0, 1.25, several), (30.0, 1.5, several | clamped))
  found = list_at(sheet, 0, [0.0, setting], wanted)
  expect found.flags == raised
  expect found.answers.map(answer => (answer.first.to_fixed(6), answer.shape))
    == [("8.000000", rises), ("20.000000", falls), ("28.000000", rises), ("36.775746", falls)]
}

test "a bad batch is turned away, and nothing is written" {
  var tallies = blank_tallies(1), answers = blank_answers(2)
  sheet = two_stalls()
  expect sheet.list_answers(
    each(-1, 1),
    [0.0],
    [1.0],
    [unlimited],
    2,
    edit tallies,
    edit answers,
  ) fails :no_such_axis
  expect sheet.list_answers(
    0,
    [0.0, 0.0],
    [1.0],
    [unlimited],
    2,
    edit tallies,
    edit answers,
  ) fails :wrong_points_size
  expect sheet.list_answers(
    0,
    [0.0],
    [],
    [unlimited],
    2,
    edit tallies,
    edit answers,
  ) fails :wrong_wanted_size
  room = each(-2, 0, 1, 3, Int.max_value())
  expect sheet.list_answers(
    0,
    [0.0],
    [1.0],
    [unlimited],
    room,
    edit tallies,
    edit answers,
  ) fails :wrong_answers_size
  expect tallies == blank_tallies(1) and answers == blank_answers(2)
}

// Lists for one tally with a room of 2, but with no places for answers.
fn list_without_answers(along: Int, points: [F64], wanted: [F64], ranges: [Interval]) -> u32 {
  var tallies = blank_tallies(1), answers = blank_answers(0)
  two_stalls().list_answers(along, points, wanted, ranges, 2, edit tallies, edit answers)
}

test "a batch with several faults is turned away for the first that's met" {
  expect list_without_answers(1, [], [], []) fails :no_such_axis
  expect list_without_answers(0, [], [], []) fails :wrong_points_size
  expect list_without_answers(0, [0.0], [], []) fails :wrong_wanted_size
  expect list_without_answers(0, [0.0], [1.0], []) fails :wrong_ranges_size
  expect list_without_answers(0, [0.0], [1.0], [unlimited]) fails :wrong_answers_size
}
