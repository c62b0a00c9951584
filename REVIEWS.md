# Reviews

## 2027-01-09, at 904032b

### What was tried

All of it went through the C library, with callers that aren't committed.

- About 1.9 million queries on random tables of one to three axes, with and without floors. They were judged by a model in exact fractions (linear axes), by solving for a value that a lookup had just given, and by comparing one range's list with another's. That found the bugs below.
- Lookups held up: floors against the same table without one, slopes against small steps, and no jumps at grid points. So did rule 9.
- 5.9 million queries on tables of extreme numbers, with NaNs and infinities in the queries. None panicked.
- Axes of 2 million points, full of ties, crossings or floored stretches. Each inverse or list took under 0.6 s.
- Negative and zero strides, NaN padding, empty and wrongly sized batches, and README.md's caller.

### Bugs

All four come from rounding between grid lines. Axes are linear, and refuse unless it says otherwise. Each row runs along x.

**1. A level curve inside the table gets one answer and no flags, when the other axis's points are decimals.**

- Input: x is [0, 10] and Mach is [0.80, 0.82], with the rows [1, 2] and [2, 1]. Solve along x for 1.5, at Mach 0.81.
- Right: 0 to 10, flagged `several`. The rows cancel, which NOTES.md calls level, and lookups at 4.8, 5 and 5.2 all give exactly 1.5 (rule 5). Mach [0.82, 0.84] at 0.83 does give that.
- Seen: `Table_solve` gives 5, with no flags. `Table_list_answers` gives just 3 for the range [1, 3], just 7 for [7, 9], and just 5 for an unlimited one. None has `several` or `elsewhere`, so each of three answers is handed over as the only one (rules 5 and 8).
- Also: x is [0, 5, 20, 25, 30] and y is [2.4, 2.5], with the rows [4, 4, 2, 4, 4] and [1, 1, 3, 2, 4]. At y = 2.45 the curve is level at 2.5 from 0 to 20, but solving for 2.5 gives 20, with no flags.

**2. A very wide range gains a false answer at its end, which is listed first.**

- Input: x is [0, 1], and y is [0, 20, 30] and extends, with the rows [1, 2], [2, 1] and [-1, -1]. List along y for 0, at x = 0.5, in the range [-1e30, 1e30]. So do ±1e18, ±`FLT_MAX` and ±1e300, which C code often uses for "no limit".
- Right: just 26, with no flags, as the inverse, an unlimited range and ±1e9 all give. The curve is level at 1.5 below y = 20. A range can't have more answers than an unlimited one (rule 8).
- Seen: a `level` answer at -1e30, and then 26, flagged `several` and `extended`. A lookup at -1e30 does give 0, where 1.5 is right. NOTES.md lets a lookup at a range's end decide, but it also rules out an answer that's so far out that rounding spoils it.

**3. A value that a lookup gave on a level extension has one answer, or none.**

- Input: x is [0, 1] and extends, and y is [0, 1], with the rows [1.4, 1.2] and [0.2, 0.4]. A lookup at (15, 0.5) gives 0.8000000000000016. Solve along x for that, at y = 0.5.
- Right: minus infinity to infinity, flagged `several` and `extended`, as the value from (12, 0.5) gets. NOTES.md allows more rounding on an extension, and lookups from 14.5 to 15.5 give the very same bits (rule 5).
- Seen: just 15, flagged only `extended`. A list says that the curve `rises` there.
- Also: x is [0, 1], and y is [0, 1] and extends, with the rows [0.1, 0.2] and [0.2, 0.1]. A lookup at (0.5, 21) gives 0.15000000000000036. Solving along y for that is `refused` and `unreachable`, though the lookup gave it.

**4. A floor makes a value that's just above it unreachable.**

- Input: x is [2, 6] and extends, and y is [1, 4] and clamps, with the rows [0.5, 0.5] and [0.8, 1.1], and a floor of 0.5. A lookup at (-2, 3.25) gives 0.5000000000000001, and isn't floored. Solve along y for that, at x = -2.
- Right: 1 to 4, flagged `several` and `extended`, as it is without the floor. README.md says that a floor changes no answer for a value above it.
- Seen: 1 to 4, but also flagged `clamped` and `unreachable`. An unlimited list says so too, while the range [3.25, 3.25] finds the value.

### For the owner to decide

README.md or NOTES.md gives each of these, and each was tried. They aren't counted as bugs, but could hurt.

- One stored value below the floor refuses the whole table, even a drag of -1e-9 with a floor of 0. Measured data would have to be cleaned first. This is an open question in NOTES.md.
- Solving a floored table for its floor can give a `lowest` of minus infinity, as the ticket's table does for 0. A caller that uses `lowest` without testing `several` gets an infinite speed.
- A blended trough that just touches the wanted value can be listed twice. Take x [4, 5] and y [2, 5, 6], with the rows [0, 0.3], [0.2, 0] and [0.3, 0.3]. Listing along y for 0.05 at x = 4.75 gives 5 `falls` and 5 `rises`, with `several`, and not one `trough`. That's the rule for "just short of a peak", though here only rounding makes it short.
- Smooth rows can cross between grid lines, with no flag. NOTES.md's example gives 16.0 for the lower row and 14.4 for the higher, so more flap can give less lift where the table never does.
- An `edge` that isn't one of its constants aborts the simulator, with only "aerotable: Where at the boundary" to say why.

## 2027-01-09, at 9610771

The code is as it was for the review above, whose four bugs are still open.

### What was tried

This looked where that review didn't, through the released C library, with callers that aren't committed.

- Smooth axes against a model in exact fractions, with up to four axes, single points and floors. About 4 million lists were compared for their counts, coordinates, shapes, nearest places and `elsewhere`. Values and slopes agreed. Lists differed only by rounding, at ties and near ties.
- A million of those had very uneven tables: axes from 0.01 to 1e7, cells 1e-9 wide, values from 1e-4 to 1e4, and ranges of ±`DBL_MAX`.
- 3 million values that a lookup gave at or beside a grid point or a turning point were solved and listed, with ranges that end there. None was lost.
- 300,000 such round trips on the small caller's own tables. Seven met bug 4 above, so it doesn't take a special table: solve for height with the drag at (12, 5, 8, 500).
- The C side. Results kept their bits with flush-to-zero, upward rounding, floating-point traps and 16 threads. The small caller prints the same with `-ffast-math`. `aerotable_TRY` caught an overlap and a memory limit, and the table still worked. Valgrind found no leak or bad read, even for refused tables.
- Up to 13 smooth axes, where a call with one point took 2 s.

### Bugs

Both come from rounding between grid lines, and both are smaller than those above. In each input, x is [0, 10, 20] and extends, y is [0, 20], both are linear, and each row runs along x, unless it says otherwise. Solve along x, at y = 10.

**5. A level extension makes up a far-off answer, for a value that's near its own, as one that was kept in a `float` is.**

- Input: the rows are [0, 0.1, 0.2] and [0, 0.24, 0.14]. Solve for `0.17f`, which is 0.17000000178813934.
- Right: `refused` and `unreachable`. The rows cancel, which NOTES.md calls level, so the curve stays at 0.17 from x = 10 on, and never gets higher. Solving for the double 0.17 says so too, with 10 to infinity.
- Seen: 644245110, flagged only `extended`. A list says that the curve `rises` there. NOTES.md's limit of 100 million cell widths doesn't catch it, as it's 64 million out.
- Also: with [0, 0.34, 0.24] as the second row, `0.22f` has one answer, just below 10, which needs no flags. It gains a second at 429496750, with `several` and `extended`. Of 9,105 such tables of two-digit decimals, 335 gave a false answer for the `float` of their level value.

**6. When there are several answers, one at a grid point is pushed past it, and gets a false `extended` or `elsewhere`.**

- Input: the rows are [0.4, 0.8, 0.5] and [0.2, 0.7, 0.1]. Solve for 0.3.
- Right: 0 and 20, flagged only `several`. NOTES.md counts a blended value at a grid point that misses only by rounding. Without the last column the answer is 0, with no flags, and a list in the range [0, 20] gives 0 and 20, with only `several`.
- Seen: -1.2e-15 and 20, flagged `several` and `extended`, from the inverse and from an unlimited list. So a caller that throws out extended answers loses one that's in the table.
- Also: x is [0, 14, 16, 20] and refuses, with the flat-topped rows [0.2, 1.1, 1.1, 0.9] and [0.7, 1.8, 1.8, 1.2]. List 1.45 in the range [0, 16]. The one answer is the level stretch from 14 to 16, but the point has `elsewhere`, as if there were another past the stall. If x is smooth, the range [16.00000000001, 20] lists a `level` answer, where the curve only falls.

### For the owner to decide

Each of these is as documented, and was tried.

- The small caller's lift has the trouble that the ticket mended for drag. At rest with 10 degrees of flap it's -2.7 kN, or -8.9 kN at an angle of 12, and below 12 m/s more angle gives less lift. It's flagged `extended`. A floor of 0 is no cure, since that table stores negative lift.
- A range can lose an answer that's just at its end, on a grid line too. With the points [0, 30] and the values [0.1, 0.5], listing 0.3 in [15, 30] is `refused`, `unreachable` and `elsewhere`. A lookup at the end decides, and it gives 0.30000000000000004. Only a blended value is allowed its rounding there.
