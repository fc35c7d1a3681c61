# Notes

## Open questions
- **Which model?** The spec names none. This is the infinite slope with steady seepage and cohesion (SHALSTAB, after Montgomery and Dietrich), which takes exactly the four grids that the spec lists. It finds where a slide starts, and not where its debris goes.
- **Where are the paths?** The spec's inputs don't include them. The list ranks paths if a grid of them is given, and square blocks of hillside otherwise.
- **Which assumption is mapped?** The one that fits past slides better, or the weak one if the slides can't decide. The user can choose instead, and the list always gives the rainfall under both.
- **What is "the plain version"?** It's taken to be the same calculation, done one cell at a time without SIMD.

## Rules that must always hold
1. Every cell is exactly one of always stable, rain dependent, always unstable or unknown, and the SIMD loop says the same as the plain version.
2. More rain never makes a cell safer.
3. Missing soil data is never shown as stable ground: not in a grid, the picture or the list.
4. The rainfall given for a cell is the one at which its weight just matches its friction and cohesion.
5. No path is left off the list, or listed below one that takes more rain to fail.
6. Damaged or misaligned input is refused, and no input is ever overwritten.
