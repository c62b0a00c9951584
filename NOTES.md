# Notes

## Rules that must always hold

1. A query on a grid point gives back exactly the number that I stored there.
2. A query outside my table is always flagged, and is clamped, extended or refused as that axis says. A query inside it is never flagged.
3. Inside the table, a value is never above or below all the corners of its cell.
4. The slopes are the slopes of the values that I'm given.
5. When several inputs give the value that I want, I'm told so, and never handed one of them as if it were the only one.
6. Looking up an inverse's answer gives the value that I wanted, unless it's flagged as unreachable.
7. A bad table or a wrongly sized batch is refused before anything is written, and never makes the library read outside my arrays.
8. Every answer in my range is counted exactly once. Those listed are in order, inside my range, and never written beyond my room.
9. With an unlimited range and enough room, a list starts and ends at the inverse's lowest and highest answers, and has its flags.
10. No lookup ever gives a value below its table's floor.
11. Whenever the floor changes a value, the point is flagged as floored.
12. A range never has an answer that an unlimited range lacks. It may still list answers when the unlimited list is refused for going out of range, since that refusal doesn't say that they're missing.
13. A value that a lookup gives, up to 1,000 cell widths out, is never unreachable there.

README.md gives the limits of rules 12 and 13 in extreme tables.

## Other rules

### Tables and lookups

- A table or a batch with several faults is refused for the first that's met. A table is checked for having an axis, and then for its floor, each axis's points, its strides, its size, and each value in turn. A batch is checked for its axis, and then for the size of each array, in the order of the arguments.
- An axis may have a single point. The table is level along it, and any other coordinate is outside it.
- An infinite coordinate is clamped on an axis that clamps, and refused on any other.
- An extension is refused if any row that it's worked out from goes past 1e300, or if the coordinate is more cell widths out than a double can count.
- A slope at a grid point is that of the cell above it, or of the cell below at an axis's last point.
- No flag is raised for a slope. One that's too steep for a double is infinite, and on an extension, one that's worked out from numbers past 1e300 may be NaN.
- A smooth axis's slopes at its inner grid points are PCHIP's. At each end it's the slope of the last cell's straight line, so a smooth axis is extended just as a linear one is.
- With several smooth axes, values are continuous everywhere, and slopes are continuous along grid lines. Elsewhere a slope may step a little from one cell to the next, and values depend a little on the order of the axes.

### Inverses and lists

- An answer gives the wanted value as nearly as doubles allow (rule 6). It may miss by the change from one double to the next along the axis, and by a lookup's own rounding, which goes by the size of the cell's corners and of the other axes' coordinates, and grows along an extension. That isn't flagged.
- A level stretch is one answer however many cells it spans, and `lowest` and `highest` include its ends. It's `several` as long as those differ, once a list has cut it to its range. An end that's infinite only says that an extended stretch goes on forever, and isn't a coordinate to look up. The level values beyond an axis that clamps aren't answers.
- Just short of a peak there are several answers, even if they round to the same double.
- An answer on an extension counts, even when the table itself has one too. It's always outside the axis, if only by one double.
- An extension has no answer where a lookup would be refused. Nor does a blended one that's over 100 million cell widths out, if rounding there could spoil the wanted value's seventh digit. With no answer elsewhere, the wanted value is then unreachable.
- A point is refused if another axis is extended so far that any part of the curve is out of range, or that a lookup at an answer would be refused. An inverse looks up the lowest and the highest, and a list also looks up every answer in its range.
- A stored value is the wanted one only if they're equal. Where a grid point's blended value counts as the wanted one (README.md), the answer is exactly that grid point, and not a crossing beside it. That's so however many answers there are, unless it's just short of a peak.
- A blended cell is level only if its own rounding covers the miss at both of its ends, and its extension is level by that cell's rounding too. The next cell's doesn't count, however large its values are.
- If a level extension has a value (README.md) that the axis's end misses, the stretch starts outside the axis, at the first place where lookups could round to that value. If a range would cut it where a lookup is refused, or has drifted off the value by more than these rules allow, it stops short, where a lookup still works (rule 6).

### Lists

- An answer's shape goes by the curve on both sides, whatever the range. At the end of an axis that doesn't extend, the one side decides between rises, falls and level. An axis with one point is level.
- If a lookup at a range's end gives the wanted value, an answer is at that end, and it isn't also `elsewhere`, unless it's a level stretch that goes on. Outside the table, that takes a curve which has such an answer (rule 12). If lookups at both ends give it, and there's only one answer between them, that's counted once, at the high end.
- An answer that rounds to just outside the range is also moved to its end if a lookup there hasn't yet passed the wanted value, or is blended, on a cell that isn't level, and misses it only by rounding.
- A range that reaches past the axis takes in any extension, and isn't flagged for that. One that's wholly outside is refused if the axis refuses. If it clamps, `elsewhere` goes by the range once it's moved to that end. If it extends, a range with both ends at the same infinity has no answer.
- When a clamping axis lists the nearest places, they're those in the range, and `elsewhere` is still about the wanted value.
- A refused point keeps the flags that its other axes and its range gave it.

### Floors

- The floor applies to the finished value, and not to the rows that it's worked out from. A value that's just at the floor isn't floored, and keeps its slopes.
- A floored value is exact, so it doesn't count as a wanted one that's just above it or just below it.
- A floored stretch ends where the curve comes back up by more than rounding. On an extension that doesn't come back up, or only so far out that an inverse has no answer there, that end is infinite.
- An axis that clamps goes by the floored values, for where the curve comes nearest.
