// Examples of rounding in inverses and lists. Between grid lines, values are blended from several
// rows, and two that should be equal often round apart.

import /aerotable { Table }
import /src/axis { Curve, Edge }
import /src/flags { clamped, elsewhere, extended, refused, several, truncated, unreachable }
import /src/grid { AxisSpec }
import /src/inverse { Solution }
import /src/listing { Tally, falls, peak, rises }
import ./support/helpers {
  Listed, at, blank_answers, blank_tallies, far, from_to, list_at, list_in, listed, one_axis, only,
  reading_at, rows, solution_at, spanning, stretch, two_rows, unlimited, value_at,
}

// Solves, and expects a list with an unlimited range to agree.
fn solved(sheet: Table, along: Size, point: [F64], wanted: F64) -> Solution {
  (found, whole) = (solution_at(sheet, along, point, wanted), list_at(sheet, along, point, wanted))
  expect whole.flags == found.flags
  if whole.answers.last() is some(last) {
    expect whole.answers[0].first == found.lowest and last.last == found.highest
  }

  found
}

// Solves halfway between two rows, which have their values at x = 0, 1, 2 and so on.
fn solve_between(
  one: [F64],
  other: [F64],
  wanted: F64,
  edge: Edge = :refuse,
  curve: Curve = :linear,
) -> Solution {
  solution_at(two_rows(one, other, edge, curve), 0, [0.0, 0.5], wanted)
}

fn list_between(sheet: Table, wanted: F64) -> Listed { list_at(sheet, 0, [0.0, 0.5], wanted) }

// Level curves, and slopes that are real.

test "rows whose slopes cancel are level, and so have several answers" {
  (falling, rising) = ([1.4, 1.2], [0.2, 0.4])
  wanted = each(0.8, 0.7999999999999999)
  expect solve_between(falling, rising, wanted, each(Edge.refuse, Edge.clamp)) == spanning(0.0, 1.0)
  expect solve_between(falling, rising, wanted, :extend) == spanning(-far, far, extended)
  expect solve_between(falling, rising, 2.0, :clamp) == spanning(0.0, 1.0, clamped | unreachable)
}

test "a blended plateau isn't passed off as one answer" {
  found = solve_between([0.0, 1.4, 1.4, 2.0], [0.0, 0.2, 0.2, 2.0], 0.8, curve: each(Curve.all))
  expect found.flags == several
  expect found.lowest.is_near(1.0, 1e-7) and found.highest.is_near(2.0, 1e-7)
}

test "blended values that round apart are still one stretch, or one peak" {
  (falling, rising) = ([1.4, 1.2, 1.4], [0.2, 0.4, 0.2])
  wanted = each(0.8, 0.7999999999999999)
  expect list_between(two_rows(falling, rising), wanted) == listed([stretch(0.0, 2.0)], several)
  expect list_between(two_rows(falling, rising, :extend), wanted)
    == listed([stretch(-far, far, extended)], several | extended)

  peaks = two_rows([0.0, 1.4, 0.0, 1.4, 0.0], [0.0, 0.2, 0.0, 0.2, 0.0], curve: each(Curve.all))
  expect list_between(peaks, 0.8) == listed([at(1.0, peak), at(3.0, peak)], several)
}

test "rows that cancel at a decimal Mach number are level, but not just beside it" {
  sheet = rows([0.0, 10.0], [0.80, 0.82], [1.0, 2.0, 2.0, 1.0])
  expect solved(sheet, 0, [0.0, 0.81], 1.5) == spanning(0.0, 10.0)
  (low, high) = each((1.0, 3.0), (7.0, 9.0))
  expect list_at(sheet, 0, [0.0, 0.81], 1.5, from_to(low, high))
    == listed([stretch(low, high)], several | elsewhere)
  expect solved(sheet, 0, [0.0, 0.810001], 1.5) == only(5.0)
}

test "rows that cancel at a decimal coordinate are level across several cells" {
  values = [4.0, 4.0, 2.0, 4.0, 4.0, 1.0, 1.0, 3.0, 2.0, 4.0]
  sheet = rows([0.0, 5.0, 20.0, 25.0, 30.0], [2.4, 2.5], values)
  expect solved(sheet, 0, [0.0, 2.45], 2.5) == spanning(0.0, 20.0)
  expect list_at(sheet, 0, [0.0, 2.45], 2.5) == listed([stretch(0.0, 20.0)], several)
}

test "a coordinate's rounding counts for at most a billionth of its cell" {
  sheet = rows([0.0, 10.0], [1e12, 1e12 + 1.0], [1.0, 2.0, 2.0, 1.0])
  y = 1e12 + 0.5
  expect solved(sheet, 0, [0.0, y], 1.5) == spanning(0.0, 10.0)
  expect solved(sheet, 0, [0.0, y.nextafter(far)], 1.5) == only(5.0)
}

test "a stretch is level though only one of its ends is blended from large values" {
  x = AxisSpec { points: [0.0, 1.0], stride: 1 }
  sheet = Table.new([x, AxisSpec { points: [0.0, 4.0], stride: 2 }], [0.0, -0.1, 0.0, 0.3], 0)
  expect solution_at(sheet, 0, [0.0, 1.0], each(1e-17, -1e-17)) == spanning(0.0, 1.0)
}

test "a slope that's only a little more than rounding is still a slope" {
  row = [1.0, 1.0 + 4e-15]
  expect solve_between(row, row, 1.0 + 2e-15, each(Edge.all)) == only(0.5)
  expect solve_between(row, row, each(1.0 - 2e-15, 1.0 + 6e-15)).flags == refused | unreachable
}

test "large values elsewhere in the table don't make small ones level" {
  found = solve_between([1.0, 2.0, 3.0, 1e30], [2.0, 3.0, 4.0, 1e30], 2.0)
  expect found == only(0.5)

  // Large values cancel at x = 1, but not so nearly that the cell is level.
  expect solve_between([0.0, 1e6], [0.0, -1e6 + 2e-4], -1e-10).flags == refused | unreachable
}

test "a sloping cell isn't level, though the next cell's rounding is more than its rise" {
  (one, other) = ([0.0, 1.0, 1e17], [0.0, 1.0, -1e17])
  expect list_at(two_rows(one, other), 0, [0.0, 0.5], 0.0)
    == listed([at(0.0, rises), stretch(1.0, 2.0)], several)

  expect list_at(two_rows([-1.0, 1.0, 1e17], [-1.0, 1.0, -1e17]), 0, [0.0, 0.5], 0.0)
    == listed([at(0.5, rises), stretch(1.0, 2.0)], several)

  expect list_at(
    two_rows([0.0, 1.0, 1e17], [0.0, 1.0, -1e17]),
    0,
    [0.0, 0.5],
    0.25,
    from_to(0.1, 0.25),
  ) == listed([at(0.25, rises)], elsewhere)

  // Nor is that cell's extension.
  sheet = two_rows(one, other, :extend)
  expect solution_at(sheet, 0, [0.0, 0.5], 0.0).lowest == 0.0
  expect list_at(sheet, 0, [0.0, 0.5], 0.0, from_to(-5.0, -4.0)).flags
    == refused | unreachable | elsewhere
}

// Grid points that are tied with the wanted value.

test "a peak or an end that rounds short of the wanted value is still its answer" {
  expect solve_between([0.0, 1.4, 0.0], [0.0, 0.2, 0.0], 0.8, each(Edge.all), each(Curve.all))
    == only(1.0)
  expect solve_between([0.0, 1.4], [0.0, 0.2], 0.8, each(Edge.all)) == only(1.0)
}

test "a blended peak that rounds just past the value has two answers, as in an inverse" {
  peaks = two_rows([0.0, 1.2, 0.0, 1.2, 0.0], [0.0, 0.4, 0.0, 0.4, 0.0], curve: each(Curve.all))
  expect list_between(peaks, 0.7999999999999999).answers.map(answer => answer.shape)
    == [rises, falls, rises, falls]
}

test "one of several answers isn't pushed past the axis's end" {
  sheet = rows([0.0, 10.0, 20.0], [0.0, 20.0], [0.4, 0.8, 0.5, 0.2, 0.7, 0.1], :extend)
  expect solved(sheet, 0, [0.0, 10.0], 0.3) == spanning(0.0, 20.0)
  expect list_at(sheet, 0, [0.0, 10.0], 0.3) == listed([at(0.0, rises), at(20.0, falls)], several)
}

test "a flat-topped stall ends just at its grid points" {
  x = AxisSpec { points: [0.0, 14.0, 16.0, 20.0], stride: 1, curve: each(Curve.all) }
  y = AxisSpec { points: [0.0, 20.0], stride: 4 }
  sheet = Table.new([x, y], [0.2, 1.1, 1.1, 0.9, 0.7, 1.8, 1.8, 1.2], 0)
  expect solved(sheet, 0, [0.0, 10.0], 1.45) == spanning(14.0, 16.0)
  expect list_at(sheet, 0, [0.0, 10.0], 1.45, from_to(0.0, 16.0))
    == listed([stretch(14.0, 16.0)], several)
  expect list_at(sheet, 0, [0.0, 10.0], 1.45, from_to(16.001, 20.0))
    == listed([], refused | unreachable | elsewhere)
}

test "a list has one answer where a tied knot and a crossing round to one coordinate" {
  (x, step) = (1e12, F64(2.0).powi(-13))
  along = AxisSpec { points: [x, x + step, x + 3.0 * step], stride: 1, curve: :smooth }
  across = AxisSpec { points: [1e12, 1e12 + 2.0, 1e12 + 4.0], stride: 3, curve: :smooth }
  sheet = Table.new([along, across], [3.0, 0.3, 3.0, 0.1, 0.0, -1e-300, 0.0, 0.3, 0.0], 0)
  (point, wanted) = ([0.0, 1000000000002.4413], 0.06542746954551146)
  expect solved(sheet, 0, point, wanted) == only(x)
  expect list_at(sheet, 0, point, wanted) == listed([at(x, falls)])
}

test "a list has two answers where an inverse has several at one tied knot" {
  y = F64(1e12).nextafter(far)
  across = AxisSpec { points: [1e12, y], stride: 1, edge: :extend }
  along = AxisSpec { points: [1e12, y, y + 1.0, y + 2.0], stride: 2, curve: :smooth }
  sheet = Table.new([across, along], [1.0, -1e16, 0.0, 1.0, 1e15, 2.0, 1e14, 0.0], 0)
  point = [1000000000000.1221, 0.0]
  expect solved(sheet, 1, point, 1000.0) == spanning(y, y, extended)
  expect list_at(sheet, 1, point, 1000.0).answers == [at(y, rises), at(y, falls)]
}

test "a stretch ends where an inverse does, though its last crossing rounds to the next knot" {
  xs = [1000.0, 1001.0, 1003.0, 1005.0, 1005.0000000000001, 1005.0000000000002]
  values = [
    0.9, 0.9000000000000027, 0.9000000000000016, 0.9000000000000054, 0.9000000000000014,
    0.9000000000000018, 0.9000000000000007, 0.9000000000000061, 0.9000000000000011,
    0.9000000000000036, 0.9, 0.9000000000000027,
  ]
  sheet = rows(xs, [0.0, 1.0], values, :extend, :extend, :smooth)
  expect solved(sheet, 0, [0.0, 2.0], 0.9000000000000007) == spanning(xs[0], xs[5], extended)
}

test "the margin for rounding grows as another axis is extended" {
  x = AxisSpec { points: [0.0, 1.0], stride: 1 }
  y = AxisSpec { points: [0.0, 1.0], stride: 2, edge: :extend }
  sheet = Table.new([x, y], [0.0, 0.0, 0.0, 0.1], 0)
  wanted = value_at(sheet, [1.0, 1000.0]).nextafter(far)
  expect solution_at(sheet, 0, [0.0, 1000.0], wanted) == only(1.0, extended)
}

test "a coordinate's rounding doesn't overflow, however far it's extended" {
  sheet = rows([0.0], [1.0, 3.0], [1e-300, -1e-17], y_edge: :extend)
  expect solved(sheet, 0, [0.0, F64.max_value()], 0.0).flags == refused | unreachable | extended
}

// Extensions.

test "rounding doesn't tilt a level extension into an answer" {
  (falling, rising) = ([1.4, 1.2], [0.2, 0.4])
  expect solve_between(falling, rising, each(0.0, 1.0), :extend).flags == refused | unreachable
  expect solve_between([0.0, 1.2, 1.4], [0.0, 0.4, 0.2], 0.4, :extend) == only(0.5)
}

test "an answer on an extension isn't made of another coordinate's rounding" {
  // The rows cancel at Mach 0.825, but no double is just halfway between the two speeds.
  mach = AxisSpec { points: [0.82, 0.83], stride: 2 }
  x = AxisSpec { points: [0.0, 1.0], stride: 1, edge: :extend }
  sheet = Table.new([mach, x], [1.4, 0.2, 0.2, 1.4], 0)
  expect solution_at(sheet, 1, [0.825, 0.0], 1.0).flags == refused | unreachable
}

test "a far answer is still given where a lookup can tell that it's right" {
  // These are a steep line, a shallow one that's nearer, and one that isn't blended.
  expect solve_between([0.0, 1.0], [1.0, 2.0], 1e12 + 0.5, :extend).lowest == 1e12
  step = F64(2.0).powi(-26)
  expect solve_between([0.0, step], [2.0, 2.0 + step], 0.0, :extend).lowest == -1.0 / step
  stored = one_axis([0.0, 1.0], [1.0, 1.0 + F64.epsilon()], :extend)
  expect solution_at(stored, 0, [0.0], 2.0).lowest == 1.0 / F64.epsilon()
}

test "huge values in one cell don't make the far extension level" {
  sheet = rows([0.0, 1.0, 2.0], [0.0, 1.0], [0.0, 1.0, 1e16, 0.0, 1.0, -1e16 + 10.0], :extend)
  expect solved(sheet, 0, [0.0, 0.5], 0.0).lowest == 0.0
  expect list_at(sheet, 0, [0.0, 0.5], 0.0, from_to(-far, 0.5))
    == listed([at(0.0, rises)], elsewhere)
}

test "a level extension has no answer for its value as a float keeps it" {
  (xs, ys) = ([0.0, 10.0, 20.0], [0.0, 20.0])
  sheet = rows(xs, ys, [0.0, 0.1, 0.2, 0.0, 0.24, 0.14], :extend)
  expect solved(sheet, 0, [0.0, 10.0], 0.17000000178813934).flags == refused | unreachable
  expect solved(sheet, 0, [0.0, 10.0], 0.17) == spanning(10.0, far, extended)

  higher = rows(xs, ys, [0.0, 0.1, 0.2, 0.0, 0.34, 0.24], :extend)
  inside = solved(higher, 0, [0.0, 10.0], 0.2199999988079071)
  expect inside.flags == 0 and inside.lowest.is_near(9.99999995, 1e-8)
}

test "an extension of level rows has no value but its own, however near" {
  sheet = rows([0.0, 1.0], [0.0, 1.0], [0.1, 0.2, 0.1, 0.2], y_edge: :extend)
  expect solved(sheet, 1, [0.5, 0.0], 0.15 + each(1e-14, -1e-14)).flags == refused | unreachable
}

test "a level extension starts at the axis's end, though a turning point rounds to that too" {
  x = AxisSpec {
    points: [-1e17, -1e-300, 1.0, 1.0000000000000002],
    stride: 1,
    edge: :extend,
    curve: :smooth,
  }

  y = AxisSpec { points: [-1e300, -1.0000000000000002, 5e-324, 1e-310], stride: 4, curve: :smooth }
  sheet = Table.new(
    [x, y],
    [
      -1.0000000000000002, -9e299, 1.0, -1e-17, -1.0000000000000002, -1e-17, -9e299, 1e-17, -1e300,
      -1e-17, -5e-324, -1e-310, 0.0, 3.0, 5e-324, -1e17,
    ],
    0,
  )
  expect list_at(sheet, 0, [0.0, 0.0], -1e-17)
    == listed([stretch(-1e-300, far, extended)], several | extended)
}

test "a value that a lookup gave on a level extension has a level answer there" {
  drifting = rows([0.0, 1.0], [0.0, 1.0], [1.4, 1.2, 0.2, 0.4], :extend)
  scattered = rows([0.0, 1.0], [0.0, 1.0], [0.1, 0.2, 0.2, 0.1], y_edge: :extend)
  expect value_at(drifting, [15.0, 0.5]) == 0.8000000000000016
  expect value_at(scattered, [0.5, 21.0]) == 0.15000000000000036

  x = each(15.0, 21.0, 1001.0, -1000.0)
  expect_level_at(drifting, 0, [x, 0.5])
  expect_level_at(scattered, 1, [0.5, x])
}

test "a value that only a level extension's lookups give has a stretch beyond each end" {
  sheet = rows([0.0, 1.0], [0.0, 1.0], [0.1, 0.2, 0.2, 0.1], y_edge: :extend)
  (point, wanted) = ([0.5, 0.0], 0.15000000000000036)
  found = list_at(sheet, 1, point, wanted)
  (below, above) = (found.answers[0].last, found.answers[1].first)
  expect below.is_near(-0.277778, 1e-6) and above.is_near(1.166667, 1e-6)
  expect found
    == listed([stretch(-far, below, extended), stretch(above, far, extended)], several | extended)

  var tallies = blank_tallies(1), answers = blank_answers(1)
  _ = sheet.list_answers(1, point, [wanted], [unlimited], 1, edit tallies, edit answers)
  expect tallies == [Tally { count: 2, flags: several | extended | truncated }]
  expect answers == found.answers[..1]

  expect list_at(sheet, 1, point, wanted, from_to(0.0, 1.0))
    == listed([], refused | unreachable | elsewhere)
}

fn expect_level_at(sheet: Table, along: Size, point: [F64]) {
  wanted = value_at(sheet, point)
  expect solved(sheet, along, point, wanted).flags == several | extended
  expect list_at(sheet, along, point, wanted).answers
    .any(answer => answer.first <= point[along] <= answer.last and answer.shape == listing.level)
}

// Solving for a value that a lookup gave.

test "a value that a lookup gave isn't unreachable" {
  x = AxisSpec { points: [-4.0, 1.0], stride: 1 }
  sheet = Table.new([x, AxisSpec { points: [-3.0, 1.0], stride: 2 }], [1.3, 1.2, 0.4, 1.5], 0)
  point = [-0.25, -2.0]
  expect solution_at(sheet, 1, point, value_at(sheet, point)) == spanning(-3.0, 1.0)
}

test "a floor doesn't hide a value that rounds to just above it" {
  (xs, ys, values, floor, point, wanted) = each(
    ([20.0, 30.0], [0.0, 10.0], [8.0, 18.0, 3.2, 7.2], 0.0, [12.0, 3.0], 8.881784197001252e-16),
    ([2.0, 6.0], [1.0, 4.0], [0.5, 0.5, 0.8, 1.1], 0.5, [-2.0, 3.25], 0.5000000000000001),
  )

  x = AxisSpec { points: xs, stride: 1, edge: :extend }
  sheet =
    Table.new_with_floor([x, AxisSpec { points: ys, stride: 2, edge: :clamp }], values, 0, floor)
  expect value_at(sheet, point) == wanted and reading_at(sheet, point).flags == extended
  expect solved(sheet, 1, point, wanted) == spanning(ys[0], ys[1], extended)
}

fn expect_found_again(sheet: Table, along: Size, point: [F64]) {
  found = solved(sheet, along, point, value_at(sheet, point))
  expect not flags.has(found.flags, refused | unreachable)
}

test "a value that a lookup rounds to just past the axis's last one is found again" {
  sheet = rows([0.0, 1.0], [0.0, 10.0], [0.7, -0.2, 0.0, 0.0])
  expect value_at(sheet, [0.75, 9.999999999999998]) < 0.0
  expect_found_again(sheet, 1, [0.75, 9.999999999999998])
}

test "a value that a smooth curve rounds to just past a peak or a trough is found again" {
  x = AxisSpec { points: [-1.0, -1e-17, 1e-310], stride: 1, curve: :smooth }
  y = AxisSpec { points: [0.0, 1e17], stride: 3 }
  bulging = Table.new([x, y], [-1e-300, 1.0000000000000002, 9e299, 9e299, 0.0, 3.0], 0)
  expect_found_again(bulging, 0, [-1.0000000000000004e-17, 5e16])

  across = AxisSpec { points: [-1e17, 1e17], stride: 1 }
  along = AxisSpec { points: [-1.0, -1e-17, 0.0, 3.0], stride: 2, curve: :smooth }
  values = [-9e299, 1.0000000000000002, -1e-17, -1e-310, 5e-324, -1.0000000000000002, 1e-310, -1.0]
  expect_found_again(Table.new([across, along], values, 0), 1, [-5e16, -9.891865816735294e-12])
}

test "a value that a lookup gave is found again with three other axes far out" {
  specs = [1, 2, 4].map(stride => AxisSpec { points: [0.0, 1.0], stride, edge: :extend })
  values = [0.7, 0.5, 0.4, 0.2, 0.5, 0.7, 0.4, 0.2, 0.8, 0.6, 0.5, 0.3, 0.6, 0.8, 0.5, 0.3]
  sheet = Table.new(specs + [AxisSpec { points: [0.0, 1.0], stride: 8 }], values, 0)
  expect_found_again(sheet, 3, [1000.0, 1000.0, 1000.0, 1e-9])
}

test "a value that a lookup gave is found again though it's too small for full precision" {
  sheet = rows([0.0, 3.0], [-1.0, 1.0], [-1e-310, -5e-324, 0.0, -1e-310])
  expect_found_again(sheet, 1, [1.5, 0.0])
}

// The ends of a range.

test "an answer that rounds to outside the range is in it, if lookups at its ends say so" {
  sheet = one_axis([-1.0, 1.0], [-1.0, 1.0])
  expect solution_at(sheet, 0, [0.0], -1e-18).lowest == 0.0 and value_at(sheet, [-1e-17]) == 0.0
  expect list_in(sheet, -1e-18, -1.0, -1e-17) == listed([at(-1e-17, rises)])
  expect list_in(sheet, 1e-18, 1e-17, 1.0) == listed([at(1e-17, rises)])
}

test "an end that gives the value has its answer, though that's worked out to be at the other end" {
  sheet = one_axis([-1e17, 0.0, 1.0], [-1.0, 5e-324, -9.0])
  expect value_at(sheet, [-0.25]) == 0.0
  expect list_in(sheet, 0.0, -0.25, 0.0) == listed([at(-0.25, rises), at(0.0, falls)], several)
}

test "at an end, a blended value counts if it misses only by rounding, and no other does" {
  blended = two_rows([0.0, 2.8], [0.0, 0.4])
  expect value_at(blended, [0.5, 0.5]) < 0.8
  expect list_at(blended, 0, [0.0, 0.5], 0.8, from_to(each(0.0, 0.5), 0.5))
    == listed([at(0.5, rises)])

  missed = listed([], refused | unreachable | elsewhere)
  expect list_at(blended, 0, [0.0, 0.5], 0.8 + 1e-14, from_to(0.0, 0.5)) == missed
  expect list_at(blended, 0, [0.0, 0.0], F64(1.4).nextafter(2.0), from_to(0.0, 0.5)) == missed
}

test "a range of just a blended peak has one answer, though the peak rounds past the value" {
  sheet = two_rows([0.0, 1.2, 0.0], [0.0, 0.4, 0.0], curve: :smooth)
  expect list_at(sheet, 0, [0.0, 0.5], 0.7999999999999999, from_to(1.0, 1.0))
    == listed([at(1.0, rises)], elsewhere)
}

test "a range doesn't draw an answer across a level cell" {
  sheet = rows([0.0, 2.0], [0.0, 2.0], [1.475, 1.375, 1.175, 1.475], :extend)
  wanted = 1.4000000000000017
  expect solved(sheet, 0, [0.0, 0.5], wanted) == spanning(-far, 0.0, extended)
  expect list_at(sheet, 0, [0.0, 0.5], wanted, from_to(0.5, 4.0))
    == listed([], refused | unreachable | elsewhere)
}

test "a very wide range has no answer on a level extension, whatever a lookup at its end gives" {
  sheet = rows([0.0, 1.0], [0.0, 20.0, 30.0], [1.0, 2.0, 2.0, 1.0, -1.0, -1.0], y_edge: :extend)
  end = each(1e9, 1e18, 1e30, 3.4028234663852886e38, 1e300)
  expect list_at(sheet, 1, [0.5, 0.0], 0.0, from_to(-end, end)) == listed([at(26.0, falls)])
  expect list_at(sheet, 1, [0.5, 0.0], 0.0, from_to(-end, 0.0))
    == listed([], refused | unreachable | elsewhere)
  expect solved(sheet, 1, [0.5, 0.0], 0.0) == only(26.0)
}

test "a far end has no answer where only a lookup's rounding gives the value" {
  // Halfway between the rows, an inverse takes the tilt of this extension for rounding.
  sheet = two_rows([1.4, 1.2], [0.2, 0.4], :extend)
  end = each(1e12, -1e12)
  wanted = value_at(sheet, [end, 0.5])
  expect solution_at(sheet, 0, [0.0, 0.5], wanted).flags == refused | unreachable
  expect list_at(sheet, 0, [0.0, 0.5], wanted, from_to(end, end))
    == listed([], refused | unreachable)
}

test "a range has no answer that only rounding far out on another axis gives" {
  sheet = rows([0.0, 1.0], [0.0, 1.0], [0.1, 0.2, 0.2, 0.3], :extend)
  (x, y) = (1e17, 0.7)
  wanted = value_at(sheet, [x, y])
  expect solved(sheet, 1, [x, y], wanted).flags == refused | unreachable | extended
  expect list_at(sheet, 1, [x, y], wanted, from_to(y, y))
    == listed([], refused | unreachable | extended)
}

test "a level extension stops short of an end where rounding has tilted it off the value" {
  sheet = two_rows([1.4, 1.2], [0.2, 0.4], :extend)
  expect not value_at(sheet, [1e15, 0.5]).is_near(0.8, 0.01)

  found = list_at(sheet, 0, [0.0, 0.5], 0.8, from_to(0.0, 1e15))
  expect found.flags == several | extended | elsewhere and found.answers.size == 1
  expect found.answers[0].first == 0.0 and found.answers[0].last >= 1e8
  expect value_at(sheet, [found.answers[0].last, 0.5]).is_near(0.8, 2e-7)
}
