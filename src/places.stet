// Every place where a traced curve has one value, from lowest to highest.

import ./profile { Answers, Profile }
import ./rounding { Line }

// A range of coordinates. It includes its ends, which may be infinite.
pub data Interval { low: F64, high: F64 }

pub fn Interval.has(self, x: F64) -> Bool { @low <= x <= @high }

// Where the curve is, compared with the value. Past its ends, it's on neither side.
pub type Side = below | neither | above

// A place is one coordinate, or a level stretch. The curve is on one side of the value before it,
// and on one after it.
pub data Place { first: F64, last: F64, before: Side, after: Side }

// Scratch space, which is made once for a batch.
pub type Places { pub readonly all: List<Place> = [], sides: List<Side> = [] }

pub fn Places.new() -> Places { Places {} }

// Finds the places, given the lowest and the highest as an inverse lookup has them.
pub fn Places.find(edit self, line: Line, curve: Profile, wanted: F64, span: Answers?) {
  @all.clear()
  some(answers) = span else return

  take_sides(edit @sides, line, curve, wanted, answers)
  for knot, x in curve.xs {
    (before, after) = (side_at(@sides, knot - 1), side_at(@sides, knot + 1))
    if @sides[knot] != :neither {
      if after != :neither and curve.crossing(knot, wanted) is some(at) {
        @all.push(Place { first: at, last: at, before: @sides[knot], after })
      }
    } else if knot > 0 and before == :neither {
      @all[@all.size - 1] = Place { ..@all[@all.size - 1], last: x, after }
    } else {
      @all.push(Place { first: x, last: x, before, after })
    }
  }

  @agree_with(answers)
}

// Works out which side each knot is on. One that's tied with the value is on neither, and so stands
// for any crossing beside it.
fn take_sides(edit sides: List<Side>, line: Line, curve: Profile, wanted: F64, span: Answers) {
  sides.clear()
  for knot, value in curve.values {
    is_met = value == wanted or line.counts_as(curve, knot, wanted)
    sides.push(if is_met { :neither } else { side_of(value, wanted) })
  }

  // An extension may be level to within rounding, though its knot's value is infinite.
  if span.lowest == -F64.infinity() { sides[0] = :neither }
  if span.highest == F64.infinity() { sides[sides.size - 1] = :neither }

  // Just short of a peak there are two crossings, however little the peak passes the value.
  for knot in 1..sides.size - 1 {
    own = side_of(curve.values[knot], wanted)
    if sides[knot - 1] == opposite(own) and sides[knot + 1] == opposite(own) { sides[knot] = own }
  }
}

// Makes the list start and end where an inverse lookup's answers do, and be several when they are.
// The two differ only by rounding, in whether a tied knot or the crossing beside it is the answer.
fn Places.agree_with(edit self, span: Answers) {
  Answers { lowest, highest, are_several } = span
  (before, after) = (@all[0].before, @all[@all.size - 1].after)
  if not are_several {
    @all.clear()
    @all.push(Place { first: lowest, last: lowest, before, after })
    return
  }

  // Knots that round to one coordinate can have several answers among them.
  is_finite = lowest.is_finite() and highest.is_finite()
  if @all.size == 1 and @all[0].first == @all[0].last and is_finite {
    between = opposite(if before == :neither { after } else { before })
    @all.push(Place { ..@all[0], before: between })
    @all[0].after = between
  }

  if lowest < @all[0].first { @all[0].move_to(lowest) }
  if highest > @all[@all.size - 1].last { @all[@all.size - 1].move_to(highest) }
}

pub fn Place.is_level(self) -> Bool {
  @first < @last or (@before == :neither and @after == :neither)
}

// Returns the part of a place that's in a range, if there is any.
pub fn Place.cut_to(self, range: Interval) -> Interval? {
  (low, high) = (max(@first, range.low), min(@last, range.high))
  if low <= high { Interval { low, high } } else { none }
}

// Moves a place to x, or stretches a level one to take x in. Only those reach to infinity.
fn Place.move_to(edit self, x: F64) {
  if @is_level() or not x.is_finite() {
    (@first, @last) = (min(@first, x), max(@last, x))
  } else {
    (@first, @last) = (x, x)
  }
}

fn side_of(value: F64, wanted: F64) -> Side {
  if value < wanted { :below } else if value > wanted { :above } else { :neither }
}

fn side_at(sides: [Side], knot: Int) -> Side { sides.get(knot) else :neither }

table opposite(side: Side) -> Side {
  :below   => :above
  :neither => :neither
  :above   => :below
}
