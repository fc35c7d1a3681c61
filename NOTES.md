# Notes

## Open questions
- **May rounding decide the class of a cell that's just on the edge of two?** It's taken to. Forces are 32-bit floats, so where they balance to about a part in ten million, a steeper slope can get the safer class (rule 4). With unit weight 18, cohesion 9, friction 0 and depth 1, the factor of safety at 45° is exactly 1. There 44.998° is always unstable, and 45° always stable. Working it out another way would change the last digits of other studies' rainfalls, which have to stay as they are.

The owner has settled these:
- **The model** is the infinite slope with steady seepage and cohesion (SHALSTAB, after Montgomery and Dietrich). It finds where a slide starts, and not where its debris goes.
- **Paths are optional.** The list ranks paths if a grid of them is given, and square blocks of hillside otherwise.
- **A depth of 0 is unknown,** whether it's bare rock or a gap.
- **"The plain version"** is the same calculation, done one cell at a time without SIMD.
- **A gap that a default soil calls stable** is shown as unknown in the grids, the map, the list and the report's counts, but counts as stable in the fit.
- **A cliff** is judged at the worse of two angles (README.md).
- **Steeper ground** may take up to 15% more rain than gentler ground of the same soil, depth and area, for unit weights of 16 to 24 with friction of 15° to 45°. Other soils may exceed that. For every soil, its class is never safer.
- **The better fit is mapped if it beats chance,** with no margin, however few slides it rests on. Otherwise weak soil is mapped, unless the user chooses.
- **The 5 mm to spare doesn't apply to the limit of 100 cell widths.** With 5 m cells, a reach of 500 is accepted, and 500.001 is refused.
- **A long reach may be slow,** as it is on a street network (README.md).
- **A failed write may lose the earlier results.**
- **A changed grid is told by its size and time of change,** so a change that keeps both is missed.
- **Rank markers may cover each other.**
- **A file that's cut inside its last number is accepted,** and so is a gap that's filled with a believable value, since neither can be told from good data.

## Rules that must always hold
1. Every cell is exactly one of always stable, rain dependent, always unstable or unknown, and the SIMD loop says the same as the plain version.
2. More rain never makes a cell safer.
3. Missing soil data is never shown as stable ground: not in a grid, the picture or the list, and not with a default soil.
4. The rainfall given for a cell is the one at which its weight just matches its friction and cohesion, at the slope that it's judged at. No slope is in a safer class than a gentler one.
5. No path is left off the list, or listed below one that takes more rain to fail.
6. Damaged or misaligned input is refused, and no input is ever overwritten.
7. A study with a depth over 50 m, an area above 0 and at most 1 on cells of 2 m or more, slopes in radians or a grid of paths that has no path is refused, from a file or a pipe, and leaves the output folder as it was. So is a reach of over 100 cell widths, and a run in which two grid options name one file, by any path or link.
8. With `--reach`, a path is just as urgent as the worst cell within its reach, whatever other paths are near. So a wider reach never makes a path safer.
9. A path with unknown ground within reach is never shown as always stable. Ground beyond the grid's edge is unknown.
10. A reach changes neither grid, nor the fit, nor the choice of assumption. A run without one pays nothing for it, in time or memory.
11. With `--default-soil`, a cell whose soil is missing or isn't in the table fails in just the rains that it would with that soil. Only soil is supplied: a cell with no slope, depth or area, or a depth of 0, is still unknown, and so is ground beyond the edge.
12. Under each assumption, a cell whose own soil is in the table gets the same answer with or without a default. A run without one pays nothing for it, in time or memory.
13. A default soil that isn't in the table is refused, and leaves the output folder as it was.
14. A default soil gives the same fits, shares of slides caught and false alarms, and choice of assumption as filling the gaps with its code by hand.
15. No result mixes two versions of a grid. A run that may have read two is refused, and leaves the output folder as it was.

## Other rules that a user would notice
- An accepted drainage area below one cell's area, including 0, counts as one cell's, since a ridge catches its own rain.
- The test for a count of cells goes by the slope grid's cell size, and by an area before it's rounded to 32 bits. So 1e-50 is refused, and 1.00000001 isn't.
- A value that no hillside has stops the run, with its row and column: a slope outside 0 to 90, a depth over 50 m, or a negative number that isn't the grid's NODATA_value. So does a cell size under 1 cm, which means degrees, or over 1000 km.
- Slopes are kept as 32-bit floats, and the test for radians goes by those. So 1.9999999 is under 2 but 1.99999999 is 2, and 1e-50 is 0.
- One pipe that's given as two grids counts as one file.
- A grid has changed if its size or time of change differs from when the run began, even if its cells don't, or it hadn't been read yet. That's checked once every cell has been read.
- If `--out` needs new folders above it, a run that's refused for a changed grid may leave those, empty.
- Line ends mean nothing in a grid, and the last is optional.
- `nan` is missing data in any grid, and so is -9999 if the header has no NODATA_value.
- A cell matches the NODATA_value if they're the same as 32-bit floats, as 999.9000244 and 999.9 are. But a valid soil or path code, or a 0, has to match it exactly.
- The soil table has 1 to 65,535 rows with no blank values. Cohesion is 0 to 1000, friction 0 to 89, unit weight 10 to 100 and conductivity 1e-12 to 1e6, and no weak value is above its strong one.
- `--default-soil` takes a whole number from 0 to 4294967294, written without a point or an exponent. Anything else is a wrong command line.
- A soil with neither cohesion nor friction is always unstable, even on flat ground.
- Unknown cells, other than the gaps that a default calls stable, and cells where nobody looked for slides, are left out of the fit. It counts cells, so a large slide weighs more than a small one.
- Blocks are numbered from 1, row by row from the north-west. One that's always stable under both assumptions is left off the list. Such a path is listed last, and gets no marker on the map.
- The list rounds rainfall down to 0.01 mm/day. If a site is stable under the chosen assumption, its coordinates are those of its worst cell under the other. With a reach, its distance and where to stand go by that cell too.
- With a reach, cells are equally bad only if their rainfalls are the same before rounding. A path gets no marker only if all of its ground is always stable under both assumptions.
- A reach that's just on a limit, as it's written in decimals, is within it: 9.995 takes in a cell 10 m away, and 29 is accepted for cells of 0.29 m.
- The warning about a reach of less than a cell is given only by a run that succeeds.
- A grid of over 1200 cells a side is shrunk for the picture, and each tile, of 2 by 2 pixels, shows its most urgent cell. A path or a slide never covers a whole tile. A rank's marker does.
- Once its inputs are accepted, a run removes the folder's earlier results, and saves report.txt last. A folder without it is incomplete.
- Until then it writes hidden drafts there, and keeps other runs waiting. A run that's killed may leave those, which the next one removes, or a new, empty folder.
