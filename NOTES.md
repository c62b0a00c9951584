# Notes

## Open questions about the spec

- **May a range have answers when the unlimited list is refused for going out of range?** Rule 12 could be read to forbid it. It takes another axis that's extended until a lookup at one of the answers passes 1e300. Decided: a range that leaves that answer out still lists the rest, since the refusal doesn't say that they're missing.

## Rules that must always hold

1. A query on a grid point gives back exactly the number that I stored there.
2. A query outside my table is always flagged, and is clamped, extended or refused as that axis says. A query inside it is never flagged.
3. Inside the table, a value is never above or below all the corners of its cell.
4. The slopes are the slopes of the values that I'm given.
5. When several inputs give the value that I want, I'm told so, and never handed one of them as if it were the only one.
6. Looking up an inverse's answer gives the value that I wanted, unless it's flagged as unreachable.
7. A bad table or a wrongly sized batch is refused before anything is written, and never makes the library read outside my arrays.
8. Every answer in my range is counted exactly once. Those listed are in order, inside my range, and never written beyond my room.
9. With an unlimited range and enough room, a list starts and ends at the inverse's lowest and highest answers, and has its flags.
10. No lookup ever gives a value below its table's floor.
11. Whenever the floor changes a value, the point is flagged as floored.
12. A range never has an answer that an unlimited range lacks.
13. A value that a lookup gives, up to 1,000 cell widths out, is never unreachable there. README.md gives the limits of these two in extreme tables.

## Other rules

- An `edge` or a `curve` that isn't one of its constants is taken for a mistake in the C code, and aborts the process. It isn't a refused table (rule 7), so a loader that reads those from a file has to check them.
- A slope at a grid point is that of the cell above it, or of the cell below at an axis's last point.
- A slope that's too steep for a double is infinite, and isn't flagged.
- Asking for slopes never changes a value, or refuses a point. On an extension, a slope that's worked out from numbers past 1e300 may be NaN, and the point is flagged only as extended.
- An infinite coordinate is clamped on an axis that clamps, and refused on any other.
- An axis may have a single point. The table is level along it, and any other coordinate is outside it.
- A smooth axis's slopes at its inner grid points are PCHIP's. At each end it's the slope of the last cell's straight line, so a smooth axis is extended just as a linear one is.
- With several smooth axes, values are continuous everywhere, and slopes are continuous along grid lines. Elsewhere a slope may step a little from one cell to the next, and values depend a little on the order of the axes.
- Along a grid line, a curve rises, falls and stays level just where the stored values do, and everywhere it stays within its cell's corners. Between grid lines, the smooth curves of two rows that nearly touch may cross, so the surface can dip along another axis where the stored values only rise, and an inverse reports the extra answers. Halfway along the smooth rows [0, 10, 20, 21] and [10, 11, 21, 50], the first gives 16.0 and the second only 14.4. A table that must keep its order needs linear axes.

### Inverses and lists

- If the solved axis clamps, a value that the curve never reaches is clamped to the nearest one that it does reach. So asking for more lift than there is gives the stall angle, flagged as clamped and unreachable, and not the last angle in the table.
- An answer on an extension counts, even when the table itself has one too. The result is flagged as several and extended.
- An answer gives the wanted value as nearly as doubles allow (rule 6). It may miss by the change from one double to the next along the axis, and by a lookup's own rounding, which goes by the size of the cell's corners and of the other axes' coordinates, and grows along an extension. That isn't flagged. An infinite coordinate isn't one to look up. It only says that an extended level stretch has no end.
- At a grid point, a value is the wanted one only if they're equal. A value that's blended from several rows also counts if it misses by no more than its rounding, which is about 1e-15 of the values that it's blended from, and more on an extension. It includes the rounding of the other axes' coordinates, which is what moving each by about 1e-15 of its size would change, up to a billionth of its cell. So where rows that slope opposite ways cancel, the curve is level and has several answers.
- Where a grid point's blended value counts as the wanted one, the answer is exactly that grid point, and not a crossing beside it. That's so however many answers there are, unless it's just short of a peak.
- A level stretch at the wanted value is flagged as several, and `lowest` and `highest` include its ends. If it's extended, that end is infinite. The level values beyond an axis that clamps aren't answers.
- A blended extension is level if its cell's two ends differ by no more than their own rounding. The next cell's doesn't count, however large its values are.
- A level extension also has any value that its lookups could round to within 1,000 cell widths. If the axis's end misses that value, the answer is a level stretch that starts outside the axis, at the first place where they could, and has no end. It has no other values, whatever a lookup gives further out.
- Just short of a peak there are several answers, even if `lowest` and `highest` round to the same double.
- An answer on an extension is always outside the axis, if only by one double.
- An inverse lookup is refused if another axis is extended so far that any part of the curve is out of range, or that a lookup at an answer would be refused.
- An extension is refused if any row that it's worked out from goes past 1e300, or if the coordinate is more cell widths out than a double can count. An inverse has no answer there, so if it has none elsewhere, the wanted value is unreachable.
- Between grid lines, an inverse also has no answer that's over 100 million cell widths out, if rounding there could spoil the wanted value's seventh digit.

### Lists

- A level stretch is one answer however many cells it spans, and is cut to the range. It's `several` only if its coordinates still differ.
- A blended cell is part of a level stretch only if its own rounding covers the miss at both of its ends. The next cell's doesn't count, however large its values are.
- An answer's shape goes by the curve on both sides, whatever the range. At the end of an axis that doesn't extend, the one side decides between rises, falls and level. An axis with one point is level.
- A range includes its ends. If a lookup at an end gives the wanted value, an answer is at that end, and it isn't also `elsewhere`, unless it's a level stretch that goes on. Outside the table, that takes a curve which has such an answer (rule 12).
- An answer that rounds to just outside the range is also moved to its end if a lookup there hasn't yet passed the wanted value, or is blended, on a cell that isn't level, and misses it only by rounding.
- A range with a NaN, or with its ends out of order, refuses its point. One that reaches past the axis takes in any extension, and isn't flagged for that.
- A range that's wholly outside is refused if the axis refuses. If it clamps, the range is moved to that end and flagged as clamped, and `elsewhere` goes by the moved range. If it extends, a range with both ends at the same infinity has no answer.
- With no answer in its range, a point is unreachable. An axis that clamps lists the places in the range where the curve comes nearest, and any other refuses the point. Either way, `elsewhere` is about the wanted value, and not the nearest one.
- A refused point has a count of 0, and keeps the flags that its other axes and its range gave it.
- Rule 6 outranks a list's own rules. If the range would cut a level extension where a lookup is refused, or has drifted off the wanted value by more than the rules above allow, the stretch stops short, where a lookup still works. And if another axis is extended so far that a lookup at any answer in the range is refused, so is the point, though an inverse only looks at the lowest and the highest.
- If lookups at both ends of a range give the wanted value, and there's only one answer between them, it's counted once, at the high end. That takes a range so narrow that rounding hides the curve's slope.

### Floors

- A table that stores a value below its floor is refused, since a lookup there couldn't keep rules 1 and 10. So the floor only ever acts on an extension.
- Slopes, inverses and lists follow the floored values. Only a lookup is flagged `floored`, since the others give coordinates and not values.
- The floor applies to the finished value, and not to the rows that it's worked out from. A value that's just at the floor isn't floored, and keeps its slopes. A refused point is never floored.
- A floored point's slopes are all 0.
- A wanted value below the floor is unreachable, however near it is. A floored value is exact, so it doesn't count as a wanted one that's just above it.
- Wherever the curve is floored, it's a level stretch at the floor, which ends where the curve comes back up by more than rounding. On an extension that doesn't come back up, or only so far out that an inverse has no answer there, that end is infinite.
- An axis that clamps goes by the floored values too, for where the curve comes nearest.
