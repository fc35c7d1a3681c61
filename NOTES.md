# Notes

## Open questions
There are none.

## Rules that must always hold
1. Every cell is exactly one of always stable, rain dependent, always unstable or unknown, and the SIMD loop says the same as the plain version. That's the same calculation, done one cell at a time without SIMD.
2. More rain never makes a cell safer.
3. Missing data is never shown as stable ground: not in a grid, the picture or the list, not with a default soil, and not within a path's reach. Ground beyond the grid's edge is missing data.
4. The rainfall given for a cell is the one at which its weight just matches its friction and cohesion, at the slope that it's judged at. No slope is in a safer class than a gentler one, except by rounding, where the forces balance to about a part in ten million.
5. No path is left off the list, or listed below one that takes more rain to fail.
6. A path is just as urgent as the worst cell within its reach, whatever other paths are near. So a wider reach never makes a path safer.
7. With a default soil, each cell fails in just the rains that it would if the gaps were filled with that code by hand. The fits, their shares of slides caught and false alarms, and the choice of assumption are the same too. Only soil is supplied, and never a slope, depth or area.
8. No input is ever overwritten, and no result mixes two versions of a grid.
9. A run is refused, and leaves the output folder as it was, whether its grids come from files or pipes, if it has:
   - an input that's damaged or misaligned, or a grid that changed while it was being read
   - a depth over 50 m, an area above 0 and at most 1 on cells of 2 m or more, slopes in radians, or a grid of paths that has no path
   - two grid options that name one file, by any path or link, or one pipe
   - a reach of over 100 cell widths, or a default soil that isn't in the table.

## Other rules that a user would notice
### Reading the inputs
- A value that no hillside has stops the run, with its row and column. That includes a slope outside 0 to 90, and a negative number that isn't the grid's NODATA_value.
- A cell size under 1 cm, which means degrees, or over 1000 km is refused.
- The test for a count of cells goes by the slope grid's cell size, and by an area before it's rounded to 32 bits. So 1e-50 is refused, and 1.00000001 isn't.
- Slopes are kept as 32-bit floats, and the test for radians goes by those. So 1.9999999 is under 2 but 1.99999999 is 2, and 1e-50 is 0.
- A grid has changed if its size or time of change differs from when the run began, even if its cells don't, or it hadn't been read yet. That's checked once every cell has been read.
- Line ends mean nothing in a grid, and the last is optional.
- -9999 is missing data if the header has no NODATA_value.
- A cell matches the NODATA_value if they're the same as 32-bit floats, as 999.9000244 and 999.9 are. But a valid soil or path code, or a 0, has to match it exactly.
- The soil table has 1 to 65,535 rows with no blank values. Cohesion is 0 to 1000, friction 0 to 89, unit weight 10 to 100 and conductivity 1e-12 to 1e6, and no weak value is above its strong one.
- `--default-soil` takes a whole number from 0 to 4294967294, written without a point or an exponent. Anything else is a wrong command line.
- A reach that's just on a limit, as it's written in decimals, is within it: 9.995 takes in a cell 10 m away, and 29 is accepted for cells of 0.29 m. The 5 mm to spare doesn't apply to the limit of 100 cell widths, so with 5 m cells, 500.001 is refused.

### The results
- A soil with neither cohesion nor friction is always unstable, even on flat ground.
- Unknown cells, other than the gaps that a default calls stable, and cells where nobody looked for slides, are left out of the fit. It counts cells, so a large slide weighs more than a small one.
- The better fit is mapped with no margin, however few slides it rests on.
- Blocks are numbered from 1, row by row from the north-west.
- A path whose ground is all always stable under both assumptions is listed last, and gets no marker on the map.
- The list rounds rainfall down to 0.01 mm/day. With a reach, cells are equally bad only if their rainfalls are the same before rounding.
- If a site is stable under the mapped assumption, its coordinates are those of its worst cell under the other. With a reach, its distance and where to stand go by that cell too.
- A grid of over 1200 cells a side is shrunk for the picture, and each tile, of 2 by 2 pixels, shows its most urgent cell. A path or a slide never covers a whole tile. A rank's marker does, and may cover another marker.
- The warning about soils that aren't in the table is given once the inputs are accepted, even if a write then fails. It names any default soil. The one about a reach of less than a cell is given only by a run that succeeds.

### The output folder
- Once its inputs are accepted, a run removes the folder's earlier results, and saves report.txt last. A folder without it is incomplete.
- Until then it writes hidden drafts there, and keeps other runs waiting. A run that's killed may leave those, which the next one removes, or a new, empty folder.
- If `--out` needs new folders above it, a run that's refused for a changed grid may leave those, empty.
