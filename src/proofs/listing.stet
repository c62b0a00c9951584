// What a lister knows between its steps.

part of listing

pub spec fn Lister.is_for(self, asked: Question) -> Bool {
  @solver.along == asked.along and asked.is_sound()
}

// Says that nothing refuses the point, and that its range only goes outside an axis that extends.
spec fn Lister.is_ready(self, asked: Question, range: Interval) -> Bool {
  if not (@is_for(asked) and asked.is_open()) { return false }

  own = asked.own_axis()
  @found.is_empty()
    and range.low <= range.high
    and (own.edge == :extend or (own.covers(range.low) and own.covers(range.high)))
}

spec fn are_ends(ends: [End; 2], range: Interval) -> Bool {
  identical(ends[0].x, range.low) and identical(ends[1].x, range.high)
}

spec fn are_in_range(found: [Answer], along: Axis, range: Interval) -> Bool {
  are_in_order(found) and every answer in found {
    is_well_formed(answer, along) and range.low <= answer.first and answer.last <= range.high
  }
}

spec fn are_listed(found: [Answer], asked: Question, range: Interval) -> Bool {
  asked.is_sound()
    and are_in_range(found, asked.own_axis(), range)
    and lookups_accept_answers(found, asked)
}

spec fn are_whole(found: [Answer], all: [Place]) -> Bool {
  found.size == all.size and every i in 0..found.size {
    found[i].first == all[i].first and found[i].last == all[i].last
  }
}

// Says that unless there's more elsewhere, the answers account for what the grid points show.
spec fn shows_all(found: [Answer], is_elsewhere: Bool, asked: Question) -> Bool {
  require asked.is_sound()

  is_several = found.size > 1 or any answer in found { answer.first < answer.last }
  is_elsewhere
    or ((found.size > 0 or not is_met(asked)) and (is_several or not is_met_twice(asked)))
}

// Says that none of the flags that the answers call for has been raised yet.
spec fn leaves_the_rest(raised: Flags) -> Bool {
  not flags.has(raised, flags.several) and not flags.has(raised, flags.truncated)
}

// Says that a search raises its own four flags for the right reasons, and no others.
spec fn is_searched(found: [Answer], raised: Flags, asked: Question, range: Interval) -> Bool {
  is_nearest = flags.has(raised, flags.unreachable) and not found.is_empty()
  asked.is_sound()
    and leaves_the_rest(raised)
    and flags.has(raised, flags.refused) == found.is_empty()
    and not flags.has(raised, flags.extended)
    and flags.has(raised, flags.clamped) == is_nearest
    and (asked.own_axis().edge == :clamp or not is_nearest)
    and accounts_for_lookups(found, raised, asked, range)
}

// Says what `flags_agree_with_lookups` does, before the answers' own flags have been added.
spec fn accounts_for_lookups(
  found: [Answer],
  raised: Flags,
  asked: Question,
  range: Interval,
) -> Bool {
  require asked.is_sound()

  is_elsewhere = flags.has(raised, flags.elsewhere)
  if flags.has(raised, flags.unreachable) {
    (is_elsewhere or not is_met(asked))
      and not is_answered_at(asked, range.low)
      and not is_answered_at(asked, range.high)
  } else if found.is_empty() {
    is_extensible(asked)
  } else {
    shows_all(found, is_elsewhere, asked)
  }
}

// Says that the answers and the flags keep the rules, apart from the flags that the answers add.
spec fn is_gathered(found: [Answer], raised: Flags, asked: Question, range: Interval) -> Bool {
  if not asked.is_sound() { return false }

  (axes, own) = (asked.grid.axes, asked.own_axis())
  is_nearest = flags.has(raised, flags.unreachable) and not found.is_empty()
  is_moved = misses_axis(range, own) and own.edge == :clamp
  are_in_order(found)
    and (every answer in found {
      is_well_formed(answer, own) and is_asked_for(answer, own, range)
    })
    and lookups_accept_answers(found, asked)
    and leaves_the_rest(raised)
    and flags.has(raised, flags.refused) == found.is_empty()
    and (found.is_empty() or not must_refuse(asked, range))
    and (own.edge == :clamp or not is_nearest)
    and flags.has(raised, flags.clamped)
      == (inverse.another_clamps(axes, asked.along, asked.point) or is_moved or is_nearest)
    and flags.has(raised, flags.extended) == inverse.another_extends(axes, asked.along, asked.point)
}

proof fn inside_can_be_looked_up(found: [Answer], asked: Question) {
  require asked.is_open(), not inverse.another_extends(asked.grid.axes, asked.along, asked.point)
  require every answer in found {
    asked.own_axis().covers(answer.first) and asked.own_axis().covers(answer.last)
  }

  claim lookups_accept_answers(found, asked)

  prove every answer in found {
    inverse.lookups_accept_ends(answer.first, answer.last, asked.grid, asked.along, asked.point)
  } by {
    surface.never_overshoots(asked.grid, asked.point.with_item_at(asked.along, answer.first))
    surface.never_overshoots(asked.grid, asked.point.with_item_at(asked.along, answer.last))
  }
}
