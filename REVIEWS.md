# Reviews

## 2027-01-09, at 904032b

### What was tried

All of it went through the C library, with callers that aren't committed.

- About 1.9 million queries on random tables of one to three axes, with and without floors. They were judged by a model in exact fractions (linear axes), by solving for a value that a lookup had just given, and by comparing one range's list with another's. That found the bugs below.
- Lookups held up: floors against the same table without one, slopes against small steps, and no jumps at grid points. So did rule 9.
- 5.9 million queries on tables of extreme numbers, with NaNs and infinities in the queries. None panicked.
- Axes of 2 million points, full of ties, crossings or floored stretches. Each inverse or list took under 0.6 s.
- Negative and zero strides, NaN padding, empty and wrongly sized batches, and README.md's caller.

### Bugs

All four come from rounding between grid lines. Axes are linear, and refuse unless it says otherwise. Each row runs along x.

**1. A level curve inside the table gets one answer and no flags, when the other axis's points are decimals.**

- Input: x is [0, 10] and Mach is [0.80, 0.82], with the rows [1, 2] and [2, 1]. Solve along x for 1.5, at Mach 0.81.
- Right: 0 to 10, flagged `several`. The rows cancel, which NOTES.md calls level, and lookups at 4.8, 5 and 5.2 all give exactly 1.5 (rule 5). Mach [0.82, 0.84] at 0.83 does give that.
- Seen: `Table_solve` gives 5, with no flags. `Table_list_answers` gives just 3 for the range [1, 3], just 7 for [7, 9], and just 5 for an unlimited one. None has `several` or `elsewhere`, so each of three answers is handed over as the only one (rules 5 and 8).
- Also: x is [0, 5, 20, 25, 30] and y is [2.4, 2.5], with the rows [4, 4, 2, 4, 4] and [1, 1, 3, 2, 4]. At y = 2.45 the curve is level at 2.5 from 0 to 20, but solving for 2.5 gives 20, with no flags.

**2. A very wide range gains a false answer at its end, which is listed first.**

- Input: x is [0, 1], and y is [0, 20, 30] and extends, with the rows [1, 2], [2, 1] and [-1, -1]. List along y for 0, at x = 0.5, in the range [-1e30, 1e30]. So do ±1e18, ±`FLT_MAX` and ±1e300, which C code often uses for "no limit".
- Right: just 26, with no flags, as the inverse, an unlimited range and ±1e9 all give. The curve is level at 1.5 below y = 20. A range can't have more answers than an unlimited one (rule 8).
- Seen: a `level` answer at -1e30, and then 26, flagged `several` and `extended`. A lookup at -1e30 does give 0, where 1.5 is right. NOTES.md lets a lookup at a range's end decide, but it also rules out an answer that's so far out that rounding spoils it.

**3. A value that a lookup gave on a level extension has one answer, or none.**

- Input: x is [0, 1] and extends, and y is [0, 1], with the rows [1.4, 1.2] and [0.2, 0.4]. A lookup at (15, 0.5) gives 0.8000000000000016. Solve along x for that, at y = 0.5.
- Right: minus infinity to infinity, flagged `several` and `extended`, as the value from (12, 0.5) gets. NOTES.md allows more rounding on an extension, and lookups from 14.5 to 15.5 give the very same bits (rule 5).
- Seen: just 15, flagged only `extended`. A list says that the curve `rises` there.
- Also: x is [0, 1], and y is [0, 1] and extends, with the rows [0.1, 0.2] and [0.2, 0.1]. A lookup at (0.5, 21) gives 0.15000000000000036. Solving along y for that is `refused` and `unreachable`, though the lookup gave it.

**4. A floor makes a value that's just above it unreachable.**

- Input: x is [2, 6] and extends, and y is [1, 4] and clamps, with the rows [0.5, 0.5] and [0.8, 1.1], and a floor of 0.5. A lookup at (-2, 3.25) gives 0.5000000000000001, and isn't floored. Solve along y for that, at x = -2.
- Right: 1 to 4, flagged `several` and `extended`, as it is without the floor. README.md says that a floor changes no answer for a value above it.
- Seen: 1 to 4, but also flagged `clamped` and `unreachable`. An unlimited list says so too, while the range [3.25, 3.25] finds the value.

### For the owner to decide

README.md or NOTES.md gives each of these, and each was tried. They aren't counted as bugs, but could hurt.

- One stored value below the floor refuses the whole table, even a drag of -1e-9 with a floor of 0. Measured data would have to be cleaned first. This is an open question in NOTES.md.
- Solving a floored table for its floor can give a `lowest` of minus infinity, as the ticket's table does for 0. A caller that uses `lowest` without testing `several` gets an infinite speed.
- A blended trough that just touches the wanted value can be listed twice. Take x [4, 5] and y [2, 5, 6], with the rows [0, 0.3], [0.2, 0] and [0.3, 0.3]. Listing along y for 0.05 at x = 4.75 gives 5 `falls` and 5 `rises`, with `several`, and not one `trough`. That's the rule for "just short of a peak", though here only rounding makes it short.
- Smooth rows can cross between grid lines, with no flag. NOTES.md's example gives 16.0 for the lower row and 14.4 for the higher, so more flap can give less lift where the table never does.
- An `edge` that isn't one of its constants aborts the simulator, with only "aerotable: Where at the boundary" to say why.
