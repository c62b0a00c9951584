// What a caller is told beside each result. No flags means an ordinary answer from inside the
// table.

// These are bits and not a variant, since the tags in an array that C passes are tested, and C's
// arrays for results are often uninitialized.
pub type Flags = u32

// A coordinate was outside an axis that clamps, and was moved to that axis's nearest end.
export const clamped: Flags = 1

// A coordinate was outside an axis that extends, and the table was continued in a straight line.
export const extended: Flags = 2

// There's no result, and NaN stands in its place.
export const refused: Flags = 4

pub fn has(flags: Flags, flag: Flags) -> Bool { (flags & flag) != 0 }
