// Looks up coordinates along the axis that's solved, so that a list agrees with lookups.

import ./axis { Axis }
import ./extensions
import ./grid { Grid }
import ./inverse
import ./lookup { Reader }
import ./margins { Line, reach_cells }
import ./places { End, Interval, Place }
import ./surface

// One point of a batch.
pub data Question { grid: read Grid, along: Size, point: [F64], wanted: F64 }

pub inline fn Question.own_axis(self) -> read Axis { @grid.axes[@along] }

pub spec fn Question.is_sound(self) -> Bool {
  @along < @point.size and @point.size == @grid.axes.size
}

// Says that no other axis refuses the point.
pub spec fn Question.is_open(self) -> Bool {
  @is_sound() and not inverse.another_refuses(@grid.axes, @along, @point)
}

// Says that no other axis is extended by more than 1,000 cell widths.
pub spec fn Question.is_within_reach(self) -> Bool {
  @is_sound() and every k in 0..@point.size {
    k == @along or not @grid.axes[k].locate(@point[k]).fraction < -1000.0
  }
}

// Returns what a lookup gives at x, unless an axis refuses it.
pub spec fn Question.value_at(self, x: F64) -> F64 {
  require @is_sound()

  surface.lookup_at(@grid, @point.with_item_at(@along, x))
}

// Scratch space, which is made once for a batch.
pub type Probe { reader: Reader, point: List<F64> }

pub fn Probe.new(grid: Grid) -> Probe { Probe { reader: Reader.new(grid), point: [] } }

// Returns what a lookup gives at x, with the other coordinates where they are.
fn Probe.value_at(edit self, asked: Question, x: F64) -> F64 {
  proved require asked.is_open()
  claim result.is_nan() == (asked.own_axis().must_refuse(x) or asked.value_at(x).is_nan())
  claim result.is_nan() or result == asked.value_at(x)

  @point.clear()
  @point.extend(asked.point)
  @point[asked.along] = x

  var no_slopes = List<F64>()
  @reader.read(asked.grid, @point, edit no_slopes).value
}

// Looks up one end of a range.
pub fn Probe.end_at(edit self, asked: Question, x: F64, is_low: Bool) -> End {
  proved require asked.is_open()
  claim identical(result.x, x)
  claim result.value.is_nan() == (asked.own_axis().must_refuse(x) or asked.value_at(x).is_nan())
  claim result.value.is_nan() or result.value == asked.value_at(x)

  End { x, value: @value_at(asked, x), is_low }
}

// Says whether a lookup inside the solved axis shows that the curve has its value. Far out on
// another axis it doesn't, since rounding can take it to a value that the curve doesn't have.
pub fn can_trust_lookups(asked: Question) -> Bool {
  proved require asked.is_sound()
  claim result == asked.is_within_reach()

  for k, other in asked.grid.axes {
    if k != asked.along and other.locate(asked.point[k]).fraction < -reach_cells { return false }
  }

  true
}

// Returns the part of a level stretch, as a range has cut it, that has the wanted value at its
// ends. That's all of it, unless a lookup on an extension is refused there or has drifted off the
// value.
pub fn Probe.sure_part(
  edit self,
  asked: Question,
  line: Line,
  place: Place,
  cut: Interval,
) -> Interval? {
  proved require asked.is_open(), cut.low <= cut.high
  claim if result is some(part) { cut.low <= part.low <= part.high <= cut.high }
  claim if asked.own_axis().covers(cut.low) or asked.own_axis().covers(cut.high) {
    result is not none
  }

  Interval { low, high } = cut
  for start in [asked.own_axis().points[0].clamp(low, high), low, high] {
    if start.is_finite() and @is_sure_at(asked, line, place, start) {
      first = @last_sure(asked, line, place, start, low)
      return Interval { low: first, high: @last_sure(asked, line, place, start, high) }
    }
  }

  none
}

// Goes from `start` toward `end` for as long as lookups work.
fn Probe.last_sure(
  edit self,
  asked: Question,
  line: Line,
  place: Place,
  start: F64,
  end: F64,
) -> F64 {
  proved require asked.is_open(), start.is_finite(), not end.is_nan()
  claim start <= result <= end or end <= result <= start

  if end == start or not end.is_finite() or @is_sure_at(asked, line, place, end) { return end }

  var sure = start, spoiled = end
  loop {
    invariant start <= sure <= spoiled <= end or end <= spoiled <= sure <= start

    middle = 0.5 * sure + 0.5 * spoiled
    if not min(sure, spoiled) < middle < max(sure, spoiled) { return sure }
    if @is_sure_at(asked, line, place, middle) { sure = middle } else { spoiled = middle }
  }
}

fn Probe.is_sure_at(edit self, asked: Question, line: Line, place: Place, x: F64) -> Bool {
  proved require asked.is_open()

  // A floored stretch ends at a crossing, which may miss by the step from one double to the next.
  if asked.grid.is_floor(asked.wanted) and (x == place.first or x == place.last) { return true }

  asked.own_axis().covers(x)
    or extensions.stays_level_at(line, x, @value_at(asked, x), asked.wanted)
}
