# Reviews

## 2027-01-09, at 84ac0f9

One bug was found.

### Bug: with `--default-soil`, slides that strong soil misses don't count against it, and it gets mapped

**Input.** One row of six 5 m cells, with NODATA_value -9999, run with `--paths` and `--default-soil 1`. The table has the example's soil 1: unit weight 18, cohesion 0 and 1.5, friction 29 and 34, conductivity 4 and 10.

    slope     30     19     19     19    19    10
    depth    1.5    1.5    1.5    1.5   1.5   1.5
    area    1000   1000   1000   1000  1000  1000
    soil       1  -9999  -9999  -9999     1     1
    slides     1      1      1      1     0     0
    paths      0      0      0      0     7     0

**The right answer.** Weak soil is mapped, and path 7 is rain dependent, at 6.41 mm/day. The ticket says that a gap is judged with the default "under both assumptions", and that its answer goes into the fit. So judged, weak soil catches all four slides and strong soil one. With the gaps filled with 1 by hand, the program scores them 0.813 and 0.625, and maps weak soil. It also maps weak soil without the default.

**What it did.** It exited with 0 and no warning. It scored weak soil 0.813 and strong soil 1.000, said that strong soil caught 100.0% of slides, and mapped it, as the one "which fits past slides better". Path 7, whose own soil is known, is listed as `always_stable`.

**On the example hillside,** mark as slides the 255 gap cells that fail as soil 1 under weak soil and not under strong, and run with `--default-soil 1`:

| | Weak fit | Strong fit | Strong soil catches | Mapped | Stairways 4 and 6 |
|-|-|-|-|-|-|
| Gap filled with 1 by hand | 0.742 | 0.676 | 62.4% | weak | fail at 5.02 and 14.92 mm/day |
| `--default-soil 1` | 0.736 | 0.893 | 99.5% | strong | always stable |

So 255 slides that only weak soil predicts leave strong soil's score as it was, and lower weak soil's from 0.836.

NOTES.md and README.md do say that the two fits may rest on different cells. It's still a bug: SPEC.md only forbids *showing* a gap as stable, and no owner would want an assumption to win by leaving out its own misses.

### For the owner to decide

1. **May a default show a gap as always stable?** This is NOTES.md's open question. The ticket puts each answer on the map, and SPEC.md forbids this one. In the example, with soil 1, 1,142 of the 1,289 gap cells stay unknown on the map, and so does stairway 11, while the report says only that such cells "are judged as soil 1". Should the report say how many stayed unknown, and why? The bug above needs mending either way.
2. **Should a grid that's overwritten during a run be refused?** Overwriting the city's depth grid in place, with one of the same size, gave exit 0 and a rain.asc that matched neither version. A grid that's cut short during a run is refused, and one that's replaced by renaming does no harm.
3. **Should drainage areas that are counted in cells be refused, like slopes in radians?** README.md says to multiply them. With the example's areas divided by 25, the run succeeds with no warning, and stairway 5 takes 21.44 mm/day instead of 0.85.
4. **Should a failed write keep the earlier results?** With a limit on file size, the run exits with 1 and leaves the folder empty. NOTES.md allows that.

### What was tried

- About 5,900 random studies, against a separate model in Python: both grids, the choice of assumption and every column of the list. They had blocks, paths, reaches, defaults, cliffs, ties, many spellings of numbers and marks, and grids from 1 cell to 270,000 columns or 280,000 rows. Each was also run from a pipe. All agreed with README.md's rules.
- Soil tables as spreadsheets save them, odd words in grids, and the edges of `--reach` and `--default-soil`.
- Grids that were cut short, doubled, swapped or replaced during a run, results given as inputs, and links and folders in place of results.
- On the 50-million-cell city: three runs into one folder at once, and runs killed at six moments. No results were mixed. The slowest run, with the longest reach, took 15 s. `--block 1` took 8 s and 1.5 GB.
- The picture was looked at only for the example. Everything ran on a processor with AVX-512.

## 2027-01-09, second review, at 3467ff8

One small bug was found. The code hasn't changed since the first review, so its bug, which is the worse, and its questions are still open.

### Bug: steeper ground can take far more than 15% more rain

**Input.** One row of two 5 m cells, run with `--paths`. Soil 1 is light, as peat or volcanic ash is: unit weight 12, and under both assumptions cohesion 0, friction 30 and conductivity 4.

    slope    6.5     15
    depth    1.5    1.5
    area     160    160
    soil       1      1
    slides     0      0
    paths      1      2

**The right answer.** Path 2 takes at most 15% more rain than path 1, which is 23.81 mm/day if path 1 takes 20.70. NOTES.md gives that limit as settled by the owner, for any "gentler ground of the same soil and depth".

**What it did.** It exited with 0 and no warning. Path 1 takes 20.70 mm/day, and the steeper path 2 takes 30.72, which is 48% more. Path 2 is listed second, and mapped a band safer.

A cliff can break the limit too. With unit weight 18, cohesion 4.2, friction 55, conductivity 4, depth 1 and area 250, a slope of 68.5° takes 21.96 mm/day, and one of 80° takes 26.33, which is 20% more.

These are the worst excesses among 3,000 random soils of each kind, at every quarter of a degree. No slope's class was ever safer than a gentler one's.

| Unit weight | Friction | Most extra rain |
|-|-|-|
| 14.5 to 24 | 15° to 45° | 11% |
| 16 to 24 | 45° to 60° | 27% |
| 11 to 14 | 15° to 45° | 144% |
| 10 to 100 | 0° to 89° | 1,010% |

So ordinary soils keep to the limit. The rainfalls are what README.md's formula gives, so the owner may prefer to restate the limit. It was put to the owner as holding for friction of 15° to 45°, with no word of unit weight (b1b4f76).

### For the owner to decide

1. **Should one grid given as two inputs be refused?** With the example's depth.asc as both `--slope` and `--depth`, the run exits with 0, every known cell is always stable, and so are 10 of the 12 stairways. The only sign is a fit that's "no better than chance". The test for radians misses it, as the deepest soil is over 2 m.
2. **Is a long reach on a street network fast enough?** Over the 50-million-cell city, put a street along every 12th row and column, and number each 60 m piece, which makes 693,600 paths. A reach of 25 m takes 3 s, 100 m takes 21 s, and 500 m takes over 6 minutes, on one core. README.md warns that the time grows, but its figure for 500 m is 15 to 30 s.
3. **Should README.md say that a drainage area includes the cell itself?** It says only to multiply a flow accumulation by a cell's area, and some programs leave the cell itself out of that count. With 25 m² taken off the example's areas, stairway 8 takes 43.29 mm/day instead of 36.75. A cell with one other above it would take twice the rain.

### What was tried

- The AVX2 code, built with `--no-avx512`: about 8,000 random studies, each run with AVX-512, with AVX2 on one to four cores, and with AVX2 and one grid from a pipe. In about 2,500, a byte or two of a grid was changed. Every result and message was the same all three ways. The city's results were the same with AVX2 too.
- About 3,800 of those pictures were decoded, and each tile's band and marks and the first rank's marker were checked, as were the report's counts for the mapped assumption. They had up to 270,001 cells a side. The only flaw is that the scale bar's label is cut off when cells are 1000 km wide.
- `--out` as a dangling link, a loop of links, a file, a deleted folder, an odd name, and a way back to an input through `..`. No input was overwritten, and nothing hung.
- Closed and full standard streams, the report redirected onto report.txt, few open files, interrupted runs, and all seven inputs from pipes.
- Soil tables with decimal commas, stray quotes, a repeated column, UTF-16 or doubled contents, and grids given under the wrong option.
