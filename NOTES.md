# Notes

## Open questions
- **How should very steep ground be judged?** The spec doesn't say, and the formula makes it safer as it gets steeper, since its soil is thinner and drains faster. A cliff is judged at the worse of two angles (README.md), so no slope is in a safer class than a gentler one of the same soil and depth. Steep ground may still take more rain than gentler ground, by up to 15% for friction of 15° to 45°, and so be one band safer. The alternative is to search each cell for its worst angle, which is slower, or to call cliffs unknown.
- **Which model?** The spec names none. This is the infinite slope with steady seepage and cohesion (SHALSTAB, after Montgomery and Dietrich), which takes exactly the four grids that the spec lists. It finds where a slide starts, and not where its debris goes.
- **Where are the paths?** The spec's inputs don't include them. The list ranks paths if a grid of them is given, and square blocks of hillside otherwise.
- **Which assumption is mapped?** The one that fits past slides better, or the weak one if the slides can't decide, as when neither does better than chance. Any lead counts, however few slides it rests on, and even if the strong soil calls more of them stable. The alternative is to ask for a margin. The user can choose instead, and the list always gives the rainfall under both.
- **Is a depth of 0 bare rock, or a gap?** A GIS often fills gaps with 0, and the model says nothing about rock, so the cell is unknown either way.
- **Should likely mistakes in the grids get a warning?** These are accepted without one: slopes in radians, which come out stable; a gap that's filled with a depth such as 255 and isn't declared, which is stable on gentle ground; and a grid of paths that's all 0, which gives an empty list. The alternative is to warn of each, or refuse it, by limits that the owner would have to choose.
- **What is "the plain version"?** It's taken to be the same calculation, done one cell at a time without SIMD.

## Rules that must always hold
1. Every cell is exactly one of always stable, rain dependent, always unstable or unknown, and the SIMD loop says the same as the plain version.
2. More rain never makes a cell safer.
3. Missing soil data is never shown as stable ground: not in a grid, the picture or the list.
4. The rainfall given for a cell is the one at which its weight just matches its friction and cohesion, at the slope that it's judged at. No slope is in a safer class than a gentler one.
5. No path is left off the list, or listed below one that takes more rain to fail.
6. Damaged or misaligned input is refused, and no input is ever overwritten.

## Other rules that a user would notice
- A drainage area below one cell's area counts as one cell's, since a ridge catches its own rain.
- A value that no hillside has stops the run, with its row and column: a slope outside 0 to 90, a depth over 1000 m, or a negative number that isn't the grid's NODATA_value. So does a cell size under 1 cm, which means degrees, or over 1000 km.
- Line ends mean nothing in a grid, and the last is optional. So a file that's cut short inside its last number is accepted.
- `nan` is missing data in any grid, and so is -9999 if the header has no NODATA_value.
- A cell matches the NODATA_value if they're the same as 32-bit floats, as 999.9000244 and 999.9 are. But a valid soil or path code, or a 0, has to match it exactly.
- The soil table has 1 to 65,535 rows with no blank values. Cohesion is 0 to 1000, friction 0 to 89, unit weight 10 to 100 and conductivity 1e-12 to 1e6, and no weak value is above its strong one.
- A soil with neither cohesion nor friction is always unstable, even on flat ground.
- Unknown cells, and cells where nobody looked for slides, are left out of the fit. It counts cells, so a large slide weighs more than a small one.
- Blocks are numbered from 1, row by row from the north-west. One that's always stable under both assumptions is left off the list. Such a path is listed last, and gets no marker on the map.
- The list rounds rainfall down to 0.01 mm/day. If a site is stable under the chosen assumption, its coordinates are those of its worst cell under the other.
- A grid of over 1200 cells a side is shrunk for the picture, and each tile, of 2 by 2 pixels, shows its most urgent cell. A path or a slide never covers a whole tile. A rank's marker does, and may cover a lower rank's.
- Once its inputs are accepted, a run removes the folder's earlier results, and saves report.txt last. A folder without it is incomplete.
- Until then it writes hidden drafts there, and keeps other runs waiting. A run that's killed may leave those, which the next one removes, or a new, empty folder.
