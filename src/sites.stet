// The places to inspect, which are paths or blocks of hillside.
part blocks

import ./columns { Columns, Stripe, cell_at }
import ./frame { Frame, Side }
import ./ground { Ground }
import ./layer { Code }
import ./question { Question }
import ./ranking { Entry, Pile, Piles }
import ./runs { Run }
import ./soils { Assumption }
import ./strips { Strip, each_square }
import ./terrain { Solved }
import ./threshold { BandNumber, Threshold }

const recent_paths = 4096

// The first of some cells that's as urgent as any of them.
data Place { threshold: Threshold, cell: Int }

// The worst of some cells, under the assumption that's mapped.
type Worst {
  place: Place,
  band: BandNumber,
  cells_in_band: Int,  // how many are in the same band as that one
  unknown_cells: Int,
}
  // Stable ground never hides a gap in the data.
  claim if @unknown_cells > 0 { @place.threshold.class() is not :always_stable }

inline fn Worst.new(
  place: Place,
  band: BandNumber,
  cells_in_band: Int,
  unknown_cells: Int,
) -> Worst {
  require unknown_cells == 0 or place.threshold.class() is not :always_stable

  Worst { place, band, cells_in_band, unknown_cells }
}

// Adds cells that come later in the grid.
inline fn Worst.merge(edit self, later: Worst) {
  claim @unknown_cells == old @unknown_cells + later.unknown_cells

  // The whole fails in just the rains that tip one of its cells.
  claim every rain: threshold.Rain {
    @place.threshold.fails_in(rain)
      == ((old @place).threshold.fails_in(rain) or later.place.threshold.fails_in(rain))
  }

  if later.place.threshold.urgency() < @place.threshold.urgency() {
    if later.band != @band { @cells_in_band = 0 }
    (@place, @band) = (later.place, later.band)
  }

  @cells_in_band += if later.band == @band { later.cells_in_band } else { 0 }
  @unknown_cells += later.unknown_cells
}

type Site { id: Int, worst: Worst, other: Place, cells: Int, slide_cells: Int = 0 }

// Whether it's the site with this number, and has the cell that's asked for.
spec fn Site.has(self, id: Int, asked: Question) -> Bool {
  @id == id and asked.fits(@worst.place.threshold, @other.threshold)
}

inline fn Site.merge(edit self, later: Site) {
  claim @id == old @id
  claim every id: Int, asked: Question {
    if later.id == @id {
      @has(id, asked) == ((old self).has(id, asked) or later.has(id, asked))
    }
  }

  @worst.merge(later.worst)
  if later.other.threshold.urgency() < @other.threshold.urgency() { @other = later.other }
  @cells += later.cells
  @slide_cells += later.slide_cells
}

// If the site is stable under this assumption, the other one may still say where to look.
inline fn Site.entry(self) -> Entry {
  worst = @worst.place
  place = if worst.threshold.class() is :always_stable { @other } else { worst }
  Entry {
    id: @id,
    worst: worst.threshold,
    other: @other.threshold,
    location: :on_site(place.cell),
    cells: @cells,
    cells_in_band: @worst.cells_in_band,
    unknown_cells: @worst.unknown_cells,
    slide_cells: @slide_cells,
  }
}

// Gathers the sites from the strips, which have to come in order. A block goes on a pile as soon as
// it has all of its cells, but a path may turn up again in any strip.
pub type Sites {
  assumption: Assumption,
  piles: Piles,
  open_blocks: Map<Int, Site> = Map(),
  paths: List<Site> = [],
  path_positions: Map<Int, Size> = Map(),
  recent_positions: List<Size> = List.filled(recent_paths, 0),  // by the end of a path's number
}
  claim every id, position in @path_positions {
    position < @paths.size and @paths[position].id == id
  }
  claim every position, path in @paths { @path_positions.get(path.id) == some(position) }
  claim every id, block in @open_blocks { block.id == id }

spec fn Sites.has_path(self, id: Int, asked: Question) -> Bool {
  @path_positions.get(id) is some(position) and @paths[position].has(id, asked)
}

spec fn Sites.has_block(self, id: Int, asked: Question) -> Bool {
  (@open_blocks.get(id) is some(site) and site.has(id, asked)) or @piles.has(id, asked)
}

pub fn Sites.new(assumption: Assumption) -> Sites {
  claim every id: Int, asked: Question {
    not result.has_path(id, asked) and not result.has_block(id, asked)
  }

  Sites { assumption, piles: Piles() }
}

// Whether the run is a part of this path, and has the cell that's asked for before `end`.
spec fn run_has(
  run: Run<Code>,
  end: Int,
  id: Int,
  asked: Question,
  mapped: Solved,
  other: Solved,
) -> Bool {
  0 < run.value < layer.no_code and run.value == id and any at in run.start..end {
    asked.fits(cell_at(mapped.cells, at), cell_at(other.cells, at))
  }
}

pub fn Sites.add_paths(edit self, strip: Strip, here: Ground) {
  // A path is just as urgent as the worst of its cells so far.
  claim every id: Int, asked: Question {
    (mapped, other) =
      (here.solved.under(old @assumption), here.solved.under((old @assumption).other()))
    @has_path(id, asked)
      == ((old self).has_path(id, asked)
        or any run in here.paths { run_has(run, run.end, id, asked, mapped, other) })
  }

  (mapped, other) = (here.solved.under(@assumption), here.solved.under(@assumption.other()))
  var survey: Size = 0
  for run in here.paths {
    if not layer.is_path(run.value) { continue }
    spec before = self
    for at in run.start..run.end {
      invariant every id: Int, asked: Question {
        @has_path(id, asked)
          == (before.has_path(id, asked) or run_has(run, at, id, asked, mapped, other))
      }

      while here.slides[survey].end <= at { survey += 1 }
      place = Place { threshold: mapped.cells[at], cell: strip.first_cell + at }
      @add_to_path(Site {
        id: run.value,
        worst: Worst(place, mapped.bands[at], 1, Int(place.threshold.class() is :unknown)),
        other: Place { threshold: other.cells[at], cell: place.cell },
        cells: 1,
        slide_cells: Int(here.slides[survey].value is :slide),
      })
    }
  }
}

inline fn Sites.add_to_path(edit self, part: Site) {
  claim every id: Int, asked: Question {
    @has_path(id, asked) == ((old self).has_path(id, asked) or part.has(id, asked))
  }

  edit position = @recent_positions[part.id % recent_paths]
  if position >= @paths.size or @paths[position].id != part.id {
    position = @path_positions.get_or_insert(part.id, @paths.size)
  }

  if position < @paths.size { @paths[position].merge(part) } else { @paths.push(part) }
}

// A block that's stable under both assumptions is left off the list.
pub fn Sites.add_blocks(edit self, pieces: [Piece]) {
  // Any other is kept, and is just as urgent as the worst of its pieces so far.
  claim every id: Int, asked: Question {
    if asked.cell.class() is not :always_stable {
      @has_block(id, asked)
        == ((old self).has_block(id, asked) or any piece in pieces { piece.site.has(id, asked) })
    }
  }

  for piece in pieces { @add_block(piece) }
}

inline fn Sites.add_block(edit self, piece: Piece) {
  claim every id: Int, asked: Question {
    if asked.cell.class() is not :always_stable {
      @has_block(id, asked) == ((old self).has_block(id, asked) or piece.site.has(id, asked))
    }
  }

  var site = piece.site
  if not @open_blocks.is_empty() and @open_blocks.swap_remove(site.id) is some(earlier) {
    site = earlier.merged(site)
  }

  if not piece.is_last {
    @open_blocks[site.id] = site
  } else if site.entry().needs_inspection() {
    pile_up(site, edit @piles)
  }
}

fn Site.merged(take self, later: Site) -> Site {
  @merge(later)
  self
}

// Returns the whole list, once every strip has been added.
pub fn Sites.finish(edit self) -> List<Pile> {
  require @open_blocks.is_empty()

  claim ranking.are_in_order(result)
  claim every id: Int, asked: Question {
    ((old self).has_path(id, asked) or (old self).has_block(id, asked)) == any entry: Entry {
      ranking.copies_in(result, entry) > 0 and entry.has(id, asked)
    }
  }

  // Each path is listed once.
  claim every entry: Entry {
    ranking.copies_in(result, entry)
      == (old @piles).count_of(entry) + (old @paths).count(path => identical(path.entry(), entry))
  }

  var piles = replace(edit @piles, Piles())
  for done, path in @paths {
    invariant every entry: Entry {
      piles.count_of(entry)
        == (old @piles).count_of(entry)
          + @paths[..done].count(each => identical(each.entry(), entry))
    }

    invariant every id: Int, asked: Question {
      piles.has(id, asked)
        == ((old @piles).has(id, asked) or any i in 0..done { @paths[i].has(id, asked) })
    }

    pile_up(path, edit piles)
  }

  (@paths, @path_positions) = ([], Map())
  piles.in_order()
}

inline fn pile_up(site: Site, edit piles: Piles) {
  claim every entry: Entry {
    piles.count_of(entry) == (old piles).count_of(entry) + Int(identical(site.entry(), entry))
  }

  claim every id: Int, asked: Question {
    piles.has(id, asked) == ((old piles).has(id, asked) or site.has(id, asked))
  }

  piles.add(site.entry())
}
