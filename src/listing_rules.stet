// What's claimed of every list that's written for C.

part of listing

// Says that a point's room starts with answers that are in order and in its range, and is unused
// after those.
pub spec fn fills_room(tally: Tally, room: [Answer], along: Axis, range: Interval) -> Bool {
  tally.count >= 0
    and flags.has(tally.flags, flags.refused) == (tally.count == 0)
    and flags.has(tally.flags, flags.truncated) == (tally.count > room.size)
    and are_in_order(written(tally, room))
    and (every answer in written(tally, room) {
      is_well_formed(answer, along) and is_asked_for(answer, along, range)
    })
    and every i in tally.count..room.size { room[i].first.is_nan() and room[i].last.is_nan() }
}

spec fn written(tally: Tally, room: [Answer]) -> [Answer] {
  room[..max(min(tally.count, room.size), 0)]
}

spec fn are_in_order(answers: [Answer]) -> Bool {
  every j in 0..answers.size {
    every i in 0..j { answers[i].last <= answers[j].first }
  }
}

// Says that only a level answer has two coordinates, and that it's marked just if it's outside.
spec fn is_well_formed(answer: Answer, along: Axis) -> Bool {
  Answer { first, last, shape, flags: own } = answer
  is_outside = along.is_outside(first) or along.is_outside(last)
  first <= last
    and (shape == level or (first == last and rises <= shape <= trough))
    and own == (if is_outside { flags.extended } else { 0 })
    and (along.edge == :extend or not is_outside)
}

// Says that an answer is in the range, or at the end of the axis that the range was clamped to.
spec fn is_asked_for(answer: Answer, along: Axis, range: Interval) -> Bool {
  (start, end) = (along.points[0], along.points[along.points.size - 1])
  (range.low <= answer.first and answer.last <= range.high)
    or (along.edge == :clamp and range.high < start and answer.last == start)
    or (along.edge == :clamp and range.low > end and answer.first == end)
}

// Says that a tally has each flag for the reasons that it stands for. Answers that there wasn't
// room for may add `several` or `extended`.
pub spec fn is_flagged_rightly(
  tally: Tally,
  room: [Answer],
  asked: Question,
  range: Interval,
) -> Bool {
  Question { grid, along, point, .. } = asked
  if along >= grid.axes.size { return false }

  (own, raised, answers) = (grid.axes[along], tally.flags, written(tally, room))
  is_refused = flags.has(raised, flags.refused)
  is_nearest = flags.has(raised, flags.unreachable) and not is_refused
  is_moved = misses_axis(range, own) and own.edge == :clamp
  is_several = tally.count > 1 or any answer in answers { answer.first != answer.last }
  is_extended = inverse.another_extends(grid.axes, along, point)
    or any answer in answers { answer.flags == flags.extended }
  is_cut_short = tally.count > room.size

  (is_refused or not must_refuse(asked, range))
    and (own.edge == :clamp or not is_nearest)
    and flags.has(raised, flags.clamped)
      == (inverse.another_clamps(grid.axes, along, point) or is_moved or is_nearest)
    and (if is_several {
      flags.has(raised, flags.several)
    } else {
      is_cut_short or not flags.has(raised, flags.several)
    })
    and (if is_extended {
      flags.has(raised, flags.extended)
    } else {
      is_cut_short or not flags.has(raised, flags.extended)
    })
}

// The harms: C is never told that there's one answer or none where lookups at the grid points show
// more, and never told that a range has none where a lookup at its end, inside the axis and within
// reach on the others, shows one.
pub spec fn flags_agree_with_lookups(tally: Tally, asked: Question, range: Interval) -> Bool {
  if must_refuse(asked, range) or not asked.is_sound() { return true }

  // The only other reason to give up is that an extension goes too far.
  raised = tally.flags
  if flags.has(raised, flags.refused) and not flags.has(raised, flags.unreachable) {
    return is_extensible(asked)
  }

  is_elsewhere = flags.has(raised, flags.elsewhere)
  is_unreachable = flags.has(raised, flags.unreachable)
  (is_elsewhere or not is_unreachable or not is_met(asked))
    and (is_elsewhere or flags.has(raised, flags.several) or not is_met_twice(asked))
    and not (is_unreachable
      and (is_answered_at(asked, range.low) or is_answered_at(asked, range.high)))
}

// Says that a value below the floor is never said to have an answer.
pub spec fn keeps_to_floor(tally: Tally, asked: Question) -> Bool {
  if asked.wanted < asked.grid.floor {
    tally.count == 0 or flags.has(tally.flags, flags.unreachable)
  } else {
    true
  }
}

// Says that a lookup at an answer isn't refused.
pub spec fn can_be_looked_up(tally: Tally, room: [Answer], asked: Question) -> Bool {
  lookups_accept_answers(written(tally, room), asked)
}

spec fn lookups_accept_answers(answers: [Answer], asked: Question) -> Bool {
  every answer in answers {
    asked.is_open()
      and inverse.lookups_accept_ends(
        answer.first, answer.last, asked.grid, asked.along, asked.point,
      )
  }
}

spec fn is_extensible(asked: Question) -> Bool {
  require asked.is_sound()

  asked.own_axis().edge == :extend
    or inverse.another_extends(asked.grid.axes, asked.along, asked.point)
}

spec fn is_met(asked: Question) -> Bool {
  require asked.is_sound()

  values = surface.lookups_along(asked.grid, asked.along, asked.point)
  any i in 0..values.size { profile.meets(values, i, asked.wanted) }
}

spec fn is_met_twice(asked: Question) -> Bool {
  require asked.is_sound()

  profile.meets_twice(surface.lookups_along(asked.grid, asked.along, asked.point), asked.wanted)
}

spec fn is_answered_at(asked: Question, x: F64) -> Bool {
  require asked.is_sound()

  asked.own_axis().covers(x) and asked.value_at(x) == asked.wanted and asked.is_within_reach()
}

spec fn misses_axis(range: Interval, along: Axis) -> Bool {
  range.low <= range.high
    and (range.high < along.points[0] or range.low > along.points[along.points.size - 1])
}

spec fn must_refuse(asked: Question, range: Interval) -> Bool {
  Question { grid, along, point, wanted } = asked
  along >= grid.axes.size
    or wanted.is_nan()
    or inverse.another_refuses(grid.axes, along, point)
    or range.low.is_nan()
    or range.high.is_nan()
    or range.low > range.high
    or (misses_axis(range, grid.axes[along]) and grid.axes[along].edge == :refuse)
}
