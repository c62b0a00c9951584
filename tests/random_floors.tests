// The rules for floors, on random tables. Each is judged by the same table without its floor.

import /src/flags { refused, unreachable }
import /src/lookup { Reading }
import ./support/helpers { list_at, reading_at, slopes_at, unlimited }
import ./support/model { Model }
import ./support/trials { Numbers, try_many }

test "a floor raises and flags the lookups that are below it, and changes no others" (
  seed: u64,
  numbers: Numbers,
) {
  try_many(seed, numbers, (trial, _, _) => {
    some(floor) = trial.plain.floor else return
    bare = Model { ..trial.plain, floor: none }.build()
    var expected = reading_at(bare, trial.point), slopes = slopes_at(bare, trial.point)
    if expected.value < floor {
      expected = Reading { value: floor, flags: expected.flags | flags.floored }
      slopes.fill(0.0)
    }

    reading = reading_at(trial.sheet, trial.point)
    expect reading.value.bits() == expected.value.bits() and reading.flags == expected.flags
    expect slopes_at(trial.sheet, trial.point).map(x => x.bits()) == slopes.map(x => x.bits())
  })
}

test "a floor changes no answer for a value above it, and leaves none for a value below it" (
  seed: u64,
  numbers: Numbers,
) {
  try_many(seed, numbers, (trial, wanted, _) => {
    some(floor) = trial.plain.floor else return
    bare = Model { ..trial.plain, floor: none }.build()
    found = trial.list(wanted, unlimited)
    if wanted < floor { expect flags.has(found.flags, refused | unreachable) }
    if wanted > floor and not flags.has(found.flags, unreachable) {
      expect found == list_at(bare, trial.along, trial.point, wanted)
    }
  })
}
