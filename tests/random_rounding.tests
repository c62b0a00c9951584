// Two rows of decimals are drawn so that on paper, they blend to a curve that's known exactly.
// Whatever doubles make of them, answers have to be that curve's.

import random { Rng }
import /aerotable { Table }
import /src/axis { Edge }
import /src/flags { extended, refused, several, unreachable }
import /src/grid { AxisSpec }
import /src/inverse { Solution }
import /src/listing { peak, trough }
import /src/places { Interval }
import ./support/helpers { Listed, from_to, list_at, one_axis, solution_at, unlimited, value_along }

// At `y`, the rows blend to `hundredths` at each of `xs`. Either axis may come first.
data Blend {
  xs: List<F64>,
  edge: Edge,
  ys: List<F64>,
  y: F64,
  rows: List<F64>,
  hundredths: List<Int>,
  along: Size,
}

fn random_blend(edit rng: Rng, edge: Edge) -> Blend {
  var xs: List<F64> = [F64(rng.below(10) - 5)], hundredths: List<Int> = [rng.below(200) - 50]
  for i in 0..=rng.below(4) {
    xs.push(xs[i] + [1.0, 2.0, 5.0, 10.0][rng.below(4)])
    hundredths.push(hundredths[i] + 10 * [0, 0, 1, -1][rng.below(4)])
  }

  // The line is this many quarters of the way from the first row to the second.
  quarters = [1, 2, 2, 3, -4, 12][rng.below(6)]
  (start, width) = ([0, 0, -3, 24, 80, 240][rng.below(6)], [1, 2, 10, 20][rng.below(4)])
  scale = [1.0, 10.0, 100.0][rng.below(3)]

  var rows = List.filled(2 * xs.size, 0.0)
  for i, value in hundredths {
    step = 5 * (rng.below(17) - 8)
    rows[i] = F64(value - quarters * step) / 100.0
    rows[xs.size + i] = F64(value + (4 - quarters) * step) / 100.0
  }

  ys: List<F64> = [F64(start) / scale, F64(start + width) / scale]
  y = F64(4 * start + quarters * width) / (4.0 * scale)
  Blend { xs, edge, ys, y, rows, hundredths, along: rng.below(2) }
}

fn Blend.sheet(self) -> Table {
  x = AxisSpec { points: @xs, stride: 1, edge: @edge }
  y = AxisSpec { points: @ys, stride: @xs.size, edge: :extend }
  Table.new(if @along == 0 { [x, y] } else { [y, x] }, @rows, 0)
}

fn Blend.level(self, i: Size) -> F64 { F64(@hundredths[i]) / 100.0 }

fn Blend.value(self, x: F64) -> F64 { value_along(@sheet(), @along, [@y, @y], x) }

// Returns a coordinate that's in one of the cells, or up to this many cell widths outside.
fn Blend.some_x(self, edit rng: Rng, cells: F64) -> F64 {
  (xs, last) = (@xs[..], @xs.size - 1)
  out = cells.pow(min(1.1 * rng.float(), 1.0))
  match rng.below(3) {
    0 => xs[0] - out * (xs[1] - xs[0])
    1 => xs[last] + out * (xs[last] - xs[last - 1])
    else => xs[0] + F64(rng.below(17)) / 16.0 * (xs[last] - xs[0])
  }
}

fn Blend.solve(self, wanted: F64) -> Solution { solution_at(@sheet(), @along, [@y, @y], wanted) }

fn Blend.list(self, wanted: F64, range: Interval = unlimited) -> Listed {
  list_at(@sheet(), @along, [@y, @y], wanted, range)
}

test "a cell that's level on paper is part of a level answer" (seed: u64, edge: Edge) {
  var rng = random.new(seed)
  for _ in 0..10 {
    blend = random_blend(edit rng, edge)
    for i in 1..blend.xs.size {
      if blend.hundredths[i - 1] != blend.hundredths[i] { continue }

      (start, end, wanted) = (blend.xs[i - 1], blend.xs[i], blend.level(i))
      found = blend.solve(wanted)
      expect flags.has(found.flags, several) and found.lowest <= start and end <= found.highest
      expect blend.list(wanted).answers.any(answer => answer.first <= start and end <= answer.last)
    }
  }
}

test "huge values that cancel at one end change no answer beyond the other" (seed: u64) {
  var rng = random.new(seed)
  for _ in 0..10 {
    blend = random_blend(edit rng, :extend)
    (xs, last) = (blend.xs, blend.xs.size - 1)
    if last < 2 { continue }

    (at, beyond) = if rng.below(2) == 0 {
      (last, from_to(-F64.infinity(), xs[0] - 0.25))
    } else {
      (0, from_to(xs[last] + 0.25, F64.infinity()))
    }

    var spoiled = copy blend
    (huge, share) =
      (F64(10.0).powi(14 + rng.below(9)), (blend.y - blend.ys[0]) / (blend.ys[1] - blend.ys[0]))
    (spoiled.rows[at], spoiled.rows[xs.size + at]) = (-share * huge, (1.0 - share) * huge)
    wanted = blend.level(rng.below(xs.size))
    expect spoiled.list(wanted, beyond).answers == blend.list(wanted, beyond).answers

    (found, plain) = (spoiled.solve(wanted), blend.solve(wanted))
    (outer, right) = if at == 0 {
      (found.highest, plain.highest)
    } else {
      (found.lowest, plain.lowest)
    }

    if beyond.has(outer) or beyond.has(right) { expect outer == right }
  }
}

test "an extension that's level on paper has no answer for any other value" (seed: u64) {
  var rng = random.new(seed)
  for _ in 0..20 {
    blend = random_blend(edit rng, :extend)
    (xs, last) = (blend.xs, blend.xs.size - 1)
    end = [1e9, 1e18, 1e30, 1e300, F64.infinity()][rng.below(5)]
    (outer, inner, range) = if rng.below(2) == 0 {
      (0, 1, from_to(-end, xs[0]))
    } else {
      (last, last - 1, from_to(xs[last], end))
    }

    if blend.hundredths[outer] != blend.hundredths[inner] { continue }

    offset = F64(10.0).powi(-rng.below(9)).copysign(rng.float() - 0.5)
    for wanted in [blend.level(outer) + offset, blend.value(range.low), blend.value(range.high)] {
      if (wanted - blend.level(outer)).abs() >= 5e-9 {
        expect blend.list(wanted, range).answers.is_empty()
      }
    }
  }
}

test "each of a range's answers is one that an unlimited range has" (seed: u64) {
  var rng = random.new(seed)
  for _ in 0..40 {
    blend = random_blend(edit rng, :extend)
    cells = [30.0, 1e30][rng.below(2)]
    (a, b) = (blend.some_x(edit rng, cells), blend.some_x(edit rng, cells))
    wanted = blend.value([a, blend.some_x(edit rng, cells)][rng.below(2)])
    whole = blend.list(wanted).answers
    found = blend.list(wanted, from_to(min(a, b), max(a, b))).answers
    expect found.size <= whole.size
    for answer in found {
      // An answer may be moved to the range's end, by a lookup's rounding.
      slack = 1e-9 * (1.0 + answer.first.abs())
      expect whole.any(one => one.first - slack <= answer.first and answer.last <= one.last + slack)
    }
  }
}

test "a value that a lookup gives on a level extension has a level answer there" (seed: u64) {
  var rng = random.new(seed)
  for _ in 0..40 {
    blend = random_blend(edit rng, :extend)
    x = blend.some_x(edit rng, 1000.0)
    wanted = blend.value(x)
    expect not flags.has(blend.solve(wanted).flags, refused | unreachable)
    expect blend.list(wanted, from_to(x, x)).answers.size > 0

    // Lookups at the ends of each answer give the value too.
    whole = blend.list(wanted).answers
    for end in whole.flat_map(answer => [answer.first, answer.last]) {
      if end.is_finite() { expect blend.value(end).is_near(wanted, 1e-9) }
    }

    cell = blend.xs.count(point => point <= x).clamp(1, blend.xs.size - 1)
    if blend.hundredths[cell - 1] == blend.hundredths[cell] {
      expect whole.any(answer => answer.first <= x <= answer.last and answer.first < answer.last)
    }
  }
}

// Whole numbers along a grid line don't round, so the same curve in hundredths says what's right.
test "a blended list has the answers and the flags that it has on paper" (seed: u64, edge: Edge) {
  var rng = random.new(seed)
  for _ in 0..20 {
    blend = random_blend(edit rng, edge)
    exact = one_axis(blend.xs, blend.hundredths.map(value => F64(value)), edge)
    (i, a, b) = (rng.below(blend.xs.size), rng.below(blend.xs.size), rng.below(blend.xs.size))

    // A peak that rounds past the value has two answers (NOTES.md).
    whole = list_at(exact, 0, [0.0], F64(blend.hundredths[i]))
    if whole.answers.any(answer => answer.shape == peak or answer.shape == trough) { continue }

    for range in [unlimited, from_to(blend.xs[min(a, b)], blend.xs[max(a, b)])] {
      on_paper = list_at(exact, 0, [0.0], F64(blend.hundredths[i]), range)
      if flags.has(on_paper.flags, unreachable) and edge == :clamp { continue }

      found = blend.list(blend.level(i), range)
      from_y = if blend.ys[0] <= blend.y <= blend.ys[1] { 0 } else { extended }
      expect found.flags == on_paper.flags | from_y and found.answers.size == on_paper.answers.size
      for n, right in on_paper.answers {
        answer = found.answers[n]
        expect answer == right
          or (not blend.xs.has(right.first)
            and answer.first.is_near(right.first, 1e-9)
            and answer.shape == right.shape)
      }
    }
  }
}
