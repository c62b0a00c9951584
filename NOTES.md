# Notes

## Open questions about the spec

- **What does "clamp" mean for the axis that an inverse lookup solves along?** Decided: a value that the curve never reaches is clamped to the nearest one that it does reach. So asking for more lift than there is gives the stall angle, flagged as clamped and unreachable, and not the last angle in the table.
- **Does an answer on an extended axis count, when the table itself has one too?** Decided: yes, since a lookup there gives the wanted value. The result is flagged as several and extended.
- **How much shape does a curve keep in several dimensions?** Decided: along a grid line it rises, falls and stays level just where the stored values do, and everywhere it stays within its cell's corners. Between grid lines, the smooth curves of two rows that nearly touch may cross, so the surface can dip along another axis where the stored values only rise. An inverse lookup reports the extra answers that this makes. For example, halfway along the smooth rows [0, 10, 20, 21] and [10, 11, 21, 50], the first gives 16.0 and the second only 14.4. Ruling that out would take flatter curves than PCHIP's, with each row's depending on its neighbors. Until then, a table that must keep its order needs linear axes.
- **How exactly does an inverse's answer give the wanted value (rule 6)?** Decided: as nearly as doubles allow. It may miss by the change from one double to the next along the axis, and by a lookup's own rounding, which goes by the size of the cell's corners and grows along an extension. That isn't flagged. An infinite `lowest` or `highest` isn't a coordinate to look up. It only says that an extended level stretch has no end.
- **When are two values the same, for an inverse lookup?** Decided: at a grid point, only if they're equal. A value that's blended from several rows also counts as the wanted one if it misses by no more than its rounding, which is about 1e-15 of the values that it's blended from, and more on an extension. So where rows that slope opposite ways cancel, the curve is level and has several answers.
- **Should an `edge` or a `curve` that isn't one of its constants be a refused table (rule 7)?** Decided: no. It's taken for a mistake in the C code, and aborts the process. If a loader reads those from a file, it has to check them. The alternative is to pass them as plain numbers, with a new `BadTable` reason.
- **Should a slope that can't be worked out refuse its point?** Decided: no, so that asking for slopes never changes a value. On an extension, a slope that's worked out from numbers past 1e300 may be NaN, and the point is flagged only as extended.

## Rules that must always hold

1. A query on a grid point gives back exactly the number that I stored there.
2. A query outside my table is always flagged, and is clamped, extended or refused as that axis says. A query inside it is never flagged.
3. Inside the table, a value is never above or below all the corners of its cell.
4. The slopes are the slopes of the values that I'm given.
5. When several inputs give the value that I want, I'm told so, and never handed one of them as if it were the only one.
6. Looking up an inverse's answer gives the value that I wanted, unless it's flagged as unreachable.
7. A bad table or a wrongly sized batch is refused before anything is written, and never makes the library read outside my arrays.

## Other rules

- A slope at a grid point is that of the cell above it, or of the cell below at an axis's last point.
- A slope that's too steep for a double is infinite, and isn't flagged.
- An infinite coordinate is clamped on an axis that clamps, and refused on any other.
- An axis may have a single point. The table is level along it, and any other coordinate is outside it.
- A smooth axis's slopes at its inner grid points are PCHIP's. At each end it's the slope of the last cell's straight line, so a smooth axis is extended just as a linear one is.
- With several smooth axes, values are continuous everywhere, and slopes are continuous along grid lines. Elsewhere a slope may step a little from one cell to the next, and values depend a little on the order of the axes.
- A level stretch at the wanted value is several answers, and `lowest` and `highest` include its ends. If it's extended, that end is infinite. The level values beyond an axis that clamps aren't answers.
- Just short of a peak there are several answers, even if `lowest` and `highest` round to the same double.
- An answer on an extension is always outside the axis, if only by one double.
- An inverse lookup is refused if another axis is extended so far that any part of the curve is out of range, or that a lookup at an answer would be refused.
- An extension is refused if any row that it's worked out from goes past 1e300, or if the coordinate is more cell widths out than a double can count. An inverse has no answer there, so if it has none elsewhere, the wanted value is unreachable.
- Between grid lines, an inverse also has no answer that's over 100 million cell widths out, if rounding there could spoil the wanted value's seventh digit.
