// What a caller is told beside each result. No flags means an ordinary answer from inside the
// table.

// These are bits and not a variant, since the tags in an array that C passes are tested, and C's
// arrays for results are often uninitialized.
pub type Flags = u32

// A coordinate, a range or a wanted value was beyond an axis that clamps, and the nearest was used.
export const clamped: Flags = 1

// A coordinate or an answer is outside an axis that extends, on a straight line from its end.
export const extended: Flags = 2

// There's no result, and NaN stands in its place.
export const refused: Flags = 4

// More than one coordinate gives the wanted value. A list only counts those in its range.
export const several: Flags = 8

// No coordinate gives the wanted value, or none in a list's range. This comes with `clamped` or
// `refused`.
export const unreachable: Flags = 16

// The wanted value has an answer, or part of one, outside a list's range.
export const elsewhere: Flags = 32

// A list has more answers than its room, so only the lowest were written.
export const truncated: Flags = 64

// A lookup's value would have been below the table's floor, so it's the floor, and its slopes
// are 0.
export const floored: Flags = 128

pub const all = [clamped, extended, refused, several, unreachable, elsewhere, truncated, floored]

pub fn has(flags: Flags, flag: Flags) -> Bool { (flags & flag) != 0 }

pub proof fn union_has_both(a: Flags, b: Flags) {
  claim has(a | b, clamped) == (has(a, clamped) or has(b, clamped))
  claim has(a | b, extended) == (has(a, extended) or has(b, extended))
  claim has(a | b, refused) == (has(a, refused) or has(b, refused))
  claim has(a | b, several) == (has(a, several) or has(b, several))
  claim has(a | b, unreachable) == (has(a, unreachable) or has(b, unreachable))
  claim has(a | b, elsewhere) == (has(a, elsewhere) or has(b, elsewhere))
  claim has(a | b, truncated) == (has(a, truncated) or has(b, truncated))
  claim has(a | b, floored) == (has(a, floored) or has(b, floored))
  claim ((a | b) == 0) == (a == 0 and b == 0)
}
