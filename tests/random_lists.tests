// The rules for lists, on random tables. Each is judged by lookups and inverses.

import random
import /src/flags { elsewhere, extended, refused, unreachable }
import /src/listing { Answer, falls, level, rises, trough }
import /src/places { Interval }
import ./support/generators { quarters }
import ./support/helpers {
  Listed, blank_answers, blank_tallies, from_to, solution_at, step_at, unlimited,
}
import ./support/trials { Numbers, new_trial, try_many }

test "an unlimited list starts and ends where an inverse does, and has its flags" (
  seed: u64,
  numbers: Numbers,
) {
  try_many(seed, numbers, (trial, wanted, _) => {
    Listed { answers, flags: raised } = trial.list(wanted, unlimited)
    solution = solution_at(trial.sheet, trial.along, trial.point, wanted)
    expect raised == solution.flags
    if not answers.is_empty() {
      expect answers[0].first == solution.lowest
      expect answers[answers.size - 1].last == solution.highest
    }
  })
}

test "answers are in order and in the range, and lookups there give the wanted value" (
  seed: u64,
  numbers: Numbers,
) {
  try_many(seed, numbers, (trial, wanted, range) => {
    Listed { answers, flags: raised } = trial.list(wanted, range)
    axis = trial.plain.axes[trial.along]
    var low = range.low, high = range.high
    if axis.edge == :clamp { (low, high) = (min(low, axis.high()), max(high, axis.low())) }
    for Answer { first, last, shape, flags: own } in answers {
      expect low <= first <= last <= high and (first == last or shape == level)
      expect (own == extended) == (first < axis.low() or last > axis.high())
      for x in [first, last] {
        expect if x.is_finite() { trial.takes(x) } else { first < last }
        if x.is_finite() and not flags.has(raised, unreachable) { expect trial.gives(x, wanted) }
      }

      low = last
    }
  })
}

test "lookups at a range's ends that give the value, or are on either side of it, show an answer" (
  seed: u64,
  numbers: Numbers,
) {
  try_many(seed, numbers, (trial, other, range) => {
    if not (trial.takes(range.low) and trial.takes(range.high)) { return }

    (at_low, at_high) = (trial.value(range.low), trial.value(range.high))
    for wanted in [at_low, at_high, other] {
      if trial.is_hopeless(wanted) { continue }
      if wanted == at_low and not trial.is_sure_at(range.low) { continue }
      if wanted == at_high and not trial.is_sure_at(range.high) { continue }

      Listed { answers, flags: raised } = trial.list(wanted, range)
      if wanted == at_low or wanted == at_high {
        expect not flags.has(raised, refused | unreachable)
        is_at_low = answers[0].first == range.low
        is_at_high = answers[answers.size - 1].last == range.high
        is_shared = answers.size == 1 and (is_at_low or is_at_high)
        expect is_at_low or wanted != at_low or is_shared
        expect is_at_high or wanted != at_high or is_shared
      } else if numbers != :extreme and min(at_low, at_high) < wanted < max(at_low, at_high) {
        expect not flags.has(raised, refused | unreachable)
      }
    }
  })
}

test "a value that a lookup gives, up to 1,000 cell widths out, is never unreachable there" (
  seed: u64,
  is_round: Bool,
) {
  var rng = random.new(seed)
  var trial = new_trial(edit rng, if is_round { :round } else { :ordinary })
  for turn in 0..120 {
    if turn == 60 { trial.add_floor(edit rng) }
    trial.move_on(edit rng)
    trial.point[trial.along] = trial.some_x(edit rng)
    for k, axis in trial.plain.axes {
      if axis.edge != :extend or axis.points.size == 1 or rng.below(2) == 0 { continue }

      (xs, last) = (axis.points[..], axis.points.size - 1)
      (end, inner) = [(xs[0], xs[1]), (xs[last], xs[last - 1])][rng.below(2)]
      trial.point[k] = end + [1.0, 3.0, 1000.0, F64(rng.below(1000))][rng.below(4)] * (end - inner)
    }

    x = trial.point[trial.along]
    if not trial.takes(x) { continue }

    wanted = trial.value(x)
    found = solution_at(trial.sheet, trial.along, trial.point, wanted)
    expect not flags.has(found.flags, refused | unreachable)
    expect not flags.has(trial.list(wanted, from_to(x, x)).flags, refused | unreachable)
  }
}

test "a range has no more answers than an unlimited one" (seed: u64, numbers: Numbers) {
  try_many(seed, numbers, (trial, other, range) => {
    for wanted in [trial.value(range.low), trial.value(range.high), other] {
      (found, whole) = (trial.list(wanted, range), trial.list(wanted, unlimited))

      // A list that's refused for going out of range doesn't say what answers there are.
      if flags.has(found.flags, unreachable) or (whole.flags & (refused | unreachable)) == refused {
        continue
      }

      expect found.answers.size
        <= if flags.has(whole.flags, unreachable) { 0 } else { whole.answers.size }
    }
  })
}

// An answer that's missed or counted twice would break the alternation, or the samples' sides.
test "between its answers, the curve is on the side that their shapes say" (
  seed: u64,
  is_round: Bool,
) {
  try_many(seed, if is_round { :round } else { :ordinary }, (trial, wanted, _) => {
    Listed { answers, flags: raised } = trial.list(wanted, unlimited)
    axis = trial.plain.axes[trial.along]
    if flags.has(raised, refused | unreachable) or axis.points.size == 1 { return }

    for i in 1..answers.size {
      (one, next) = (answers[i - 1].shape, answers[i].shape)
      if one != level and next != level { expect ends_above(one) == starts_above(next) }
    }

    for x in quarters(axis) {
      miss = trial.value(x) - wanted
      is_on_stretch = answers.any(answer => answer.first < x < answer.last)
      if miss == 0.0 {
        expect answers.any(answer => answer.first - 1e-2 <= x <= answer.last + 1e-2)
      }

      // A sample that's within rounding of the wanted value doesn't say which side the curve is on.
      if miss.abs() <= 1e-12 { continue }

      expect not is_on_stretch
      if answers.last_where(answer => answer.last < x) is some(before) and before.shape != level {
        expect ends_above(before.shape) == (miss > 0.0)
      }

      if answers.first_where(answer => answer.first > x) is some(after) and after.shape != level {
        expect starts_above(after.shape) == (miss > 0.0)
      }
    }
  })
}

fn starts_above(shape: u32) -> Bool { shape == falls or shape == trough }
fn ends_above(shape: u32) -> Bool { shape == rises or shape == trough }

test "a range that ends clear of every answer only picks from the whole list" (
  seed: u64,
  is_round: Bool,
) {
  try_many(seed, if is_round { :round } else { :ordinary }, (trial, wanted, range) => {
    whole = trial.list(wanted, unlimited)
    if flags.has(whole.flags, refused | unreachable) { return }
    for x in [range.low, range.high] {
      if x.is_finite() and not (trial.takes(x) and (trial.value(x) - wanted).abs() > 1e-9) {
        return
      }
    }

    picked = whole.answers.filter(answer => range.has(answer.first))
    found = trial.list(wanted, range)
    expect flags.has(found.flags, unreachable) == picked.is_empty()
    expect flags.has(found.flags, elsewhere) == (picked.size < whole.answers.size)
    if not picked.is_empty() { expect found.answers == picked }
  })
}

test "a range from one answer to another counts each between them once" (
  seed: u64,
  is_round: Bool,
) {
  try_many(seed, if is_round { :round } else { :ordinary }, (trial, wanted, _) => {
    whole = trial.list(wanted, unlimited)
    if flags.has(whole.flags, unreachable) { return }

    for i, from in whole.answers {
      to = whole.answers[min(i + i % 2, whole.answers.size - 1)]
      picked = whole.answers.filter(answer => answer.last >= from.first and answer.first <= to.last)
      found = trial.list(wanted, from_to(from.first, to.last))
      expect found.answers == picked
      expect flags.has(found.flags, elsewhere) == (picked.size < whole.answers.size)
    }
  })
}

test "nowhere in the range is nearer than the places that a clamping axis lists" (
  seed: u64,
  is_round: Bool,
) {
  try_many(seed, if is_round { :round } else { :ordinary }, (trial, wanted, range) => {
    found = trial.list(wanted, range)
    axis = trial.plain.axes[trial.along]
    if axis.edge != :clamp or axis.points.size == 1 or trial.is_hopeless(wanted) { return }

    expect not found.answers.is_empty()
    for x in quarters(axis).filter(x => range.has(x)) + [range.low, range.high] {
      miss = (trial.value(x) - wanted).abs()
      for Answer { first, .. } in found.answers {
        // Trials with a floor go far out on other axes, where a curve can be very steep.
        step = if trial.plain.floor is none {
          0.0
        } else {
          step_at(trial.sheet, trial.along, trial.point, first)
        }

        expect (trial.value(first) - wanted).abs() <= miss + step + 1e-12
      }
    }
  })
}

test "a batch gives each point the list that it gets alone" (seed: u64, numbers: Numbers) {
  var rng = random.new(seed)
  var trial = new_trial(edit rng, numbers)
  if each(false, true) { trial.add_floor(edit rng) }
  trial.move_on(edit rng)
  var points = List<F64>(), wanted = List<F64>(), ranges = List<Interval>(), alone = List<Listed>()
  for i in 0..12 {
    trial.point = trial.some_point(edit rng)
    points.extend(trial.point)
    wanted.push(trial.some_wanted(edit rng))
    ranges.push(trial.some_range(edit rng))
    alone.push(trial.list(wanted[i], ranges[i]))
  }

  room = rng.below(4)
  var tallies = blank_tallies(12), answers = blank_answers(12 * room)
  _ = trial.sheet.list_answers(
    trial.along,
    points,
    wanted,
    ranges,
    room,
    edit tallies,
    edit answers,
  )
  for i, Listed { answers: all, flags: raised } in alone {
    expect tallies[i].count == all.size
    expect tallies[i].flags == if all.size > room { raised | flags.truncated } else { raised }
    written = min(all.size, room)
    expect answers[i * room..i * room + written] == all[..written]
  }
}
