// The places to inspect, which are paths or blocks of hillside.
import ./columns { Columns, Stripe, cell_at }
import ./frame { Frame, Side }
import ./ground { Ground }
import ./layer { Code }
import ./ranking { Entry, Pile, Piles }
import ./runs { Run }
import ./soils { Assumption }
import ./strips { Strip, each_square }
import ./terrain { Solved }
import ./threshold { BandNumber, Threshold }

const recent_paths = 4096

// The first of some cells that's as urgent as any of them.
data Place { threshold: Threshold, cell: Int }

// The worst of some cells, under the assumption that's mapped.
type Worst {
  place: Place,
  band: BandNumber,
  cells_in_band: Int,  // how many are in the same band as that one
  unknown_cells: Int,
}
  // Stable ground never hides a gap in the data.
  claim if @unknown_cells > 0 { @place.threshold.class() is not :always_stable }

inline fn Worst.new(
  place: Place,
  band: BandNumber,
  cells_in_band: Int,
  unknown_cells: Int,
) -> Worst {
  require unknown_cells == 0 or place.threshold.class() is not :always_stable

  Worst { place, band, cells_in_band, unknown_cells }
}

// Adds cells that come later in the grid.
inline fn Worst.merge(edit self, later: Worst) {
  claim @unknown_cells == old @unknown_cells + later.unknown_cells

  // The whole fails in just the rains that tip one of its cells.
  claim every rain: threshold.Rain {
    @place.threshold.fails_in(rain)
      == ((old @place).threshold.fails_in(rain) or later.place.threshold.fails_in(rain))
  }

  if later.place.threshold.urgency() < @place.threshold.urgency() {
    if later.band != @band { @cells_in_band = 0 }
    (@place, @band) = (later.place, later.band)
  }

  @cells_in_band += if later.band == @band { later.cells_in_band } else { 0 }
  @unknown_cells += later.unknown_cells
}

type Site { id: Int, worst: Worst, other: Place, cells: Int, slide_cells: Int = 0 }

inline fn Site.merge(edit self, later: Site) {
  claim @id == old @id
  claim every asked: Question {
    if later.id == @id {
      asked.fits_site(self) == (asked.fits_site(old self) or asked.fits_site(later))
    }
  }

  @worst.merge(later.worst)
  if later.other.threshold.urgency() < @other.threshold.urgency() { @other = later.other }
  @cells += later.cells
  @slide_cells += later.slide_cells
}

// If the site is stable under this assumption, the other one may still say where to look.
inline fn Site.entry(self) -> Entry {
  worst = @worst.place
  Entry {
    id: @id,
    worst: worst.threshold,
    other: @other.threshold,
    cell: if worst.threshold.class() is :always_stable { @other.cell } else { worst.cell },
    cells: @cells,
    cells_in_band: @worst.cells_in_band,
    unknown_cells: @worst.unknown_cells,
    slide_cells: @slide_cells,
  }
}

// The part of a block that's in one strip.
pub type Piece { site: Site, is_last: Bool, patch: ProofOnly<Patch> }

// Some columns of a stripe. They and its `top` row are counted from the strip's corner.
spec data Patch { stripe: Stripe, top: Int, left: Int, right: Int }

inline fn patch_of(stripe: Stripe, top: Int, left: Int, right: Int) -> ProofOnly<Patch> {
  proof_only(Patch { stripe, top, left, right })
}

spec fn Patch.has(self, row: Int, column: Int) -> Bool {
  @top <= row < @top + @stripe.rows and @left <= column < @right
}

spec fn differ_in_slides(pieces: [Piece], others: [Piece]) -> Bool {
  pieces.size == others.size and every i, piece in pieces {
    identical(piece, Piece {
      ..others[i],
      site: Site { ..others[i].site, slide_cells: piece.site.slide_cells },
    })
  }
}

// Cuts strips into blocks, which are squares of `side` cells, numbered row by row from 1 in the
// north-west. It sums up the columns of a row of blocks, and then each block from its columns.
pub type Cutter {
  whole: Frame,
  side: Side,
  assumption: Assumption,
  columns: Columns = Columns(),
  pub readonly pieces: List<Piece> = [],
}

pub fn Cutter.new(whole: Frame, side: Side, assumption: Assumption) -> Cutter {
  Cutter { whole, side, assumption }
}

// The number of the block that has this row and column of the grid.
spec fn block_at(whole: Frame, side: Side, row: Int, column: Int) -> Int {
  row / side * whole.columns.ceil_div(side) + column / side + 1
}

// Whether a piece has the worst of its patch's cells under each assumption, and their number of
// unknown ones.
spec fn Piece.sums_up(self, strip: Strip, chosen: Solved, other: Solved) -> Bool {
  Patch { stripe, left, right, .. } = @patch
  (at, other_at) = (@site.worst.place.cell - strip.first_cell, @site.other.cell - strip.first_cell)
  stripe.has_worst(chosen.cells, left, right, at)
    and stripe.has_worst(other.cells, left, right, other_at)
    and identical(@site.worst.place.threshold, cell_at(chosen.cells, at))
    and identical(@site.other.threshold, cell_at(other.cells, other_at))
    and @site.worst.unknown_cells == stripe.unknown_between(chosen.bands, left, right)
    and stripe.first == @patch.top * strip.columns
    and stripe.columns == strip.columns
}

spec fn Piece.is_in_block(self, strip: Strip, whole: Frame, side: Side) -> Bool {
  every row: Int, column: Int {
    if @patch.has(row, column) {
      @site.id == block_at(whole, side, strip.top + row, strip.left + column)
    }
  }
}

spec fn are_cut(pieces: [Piece], top: Int, bottom: Int, right: Int) -> Bool {
  every row in top..bottom {
    every column in 0..right {
      any piece in pieces { piece.patch.has(row, column) }
    }
  }
}

// Replaces the pieces with this strip's.
pub fn Cutter.cut(edit self, strip: Strip, here: Ground) {
  spec chosen = here.solved.under(old @assumption)
  spec other = here.solved.under((old @assumption).other())
  claim every piece in @pieces {
    piece.sums_up(strip, chosen, other) and piece.is_in_block(strip, @whole, @side)
  }

  claim are_cut(@pieces, 0, strip.rows, strip.columns)

  @sum_up_blocks(strip, here.solved.under(@assumption), here.solved.under(@assumption.other()))
  @count_slides(strip, here)
}

inline fn Cutter.sum_up_blocks(edit self, strip: Strip, chosen: Solved, other: Solved) {
  claim every piece in @pieces {
    piece.sums_up(strip, chosen, other) and piece.is_in_block(strip, @whole, @side)
  }

  claim are_cut(@pieces, 0, strip.rows, strip.columns)

  side = @side
  @pieces.clear()
  each_square(strip.top, strip.top + strip.rows, side, (y, top, bottom) => {
    invariant every piece in @pieces {
      piece.sums_up(strip, chosen, other) and piece.is_in_block(strip, @whole, @side)
    }

    invariant are_cut(@pieces, 0, top - strip.top, strip.columns)

    stripe = Stripe {
      first: (top - strip.top) * strip.columns,
      rows: bottom - top,
      columns: strip.columns,
    }

    @columns.sum_up(stripe, chosen, other)
    ends_below = bottom == min((y + 1) * side, @whole.rows)
    across = @whole.columns.ceil_div(side)
    each_square(strip.left, strip.left + strip.columns, side, (x, left, right) => {
      invariant every piece in @pieces {
        piece.sums_up(strip, chosen, other) and piece.is_in_block(strip, @whole, @side)
      }

      invariant are_cut(@pieces, 0, top - strip.top, strip.columns)
      invariant are_cut(@pieces, top - strip.top, bottom - strip.top, left - strip.left)

      (at, other_at, in_band, unknown) = @columns.join(left - strip.left, right - strip.left)
      place = Place { threshold: chosen.cells[at], cell: strip.first_cell + at }
      site = Site {
        id: y * across + x + 1,
        worst: Worst(place, chosen.bands[at], in_band, unknown),
        other: Place { threshold: other.cells[other_at], cell: strip.first_cell + other_at },
        cells: (bottom - top) * (right - left),
      }

      is_last = ends_below and right == min((x + 1) * side, @whole.columns)
      patch = patch_of(stripe, top - strip.top, left - strip.left, right - strip.left)
      piece = Piece { site, is_last, patch }
      prove @columns.are_of(stripe, chosen, other)
      prove piece.sums_up(strip, chosen, other)
      prove y * side <= top and bottom <= (y + 1) * side
      prove x * side <= left and right <= (x + 1) * side
      prove every row in top..bottom { row / side == y }
      prove every column in left..right { column / side == x }
      prove piece.is_in_block(strip, @whole, @side)
      @pieces.push(piece)
    })
  })
}

inline fn Cutter.count_slides(edit self, strip: Strip, here: Ground) {
  claim differ_in_slides(@pieces, old @pieces)

  (side, across) = (@side, @whole.columns.ceil_div(@side))

  // A strip is whole rows or a part of one, so its blocks have consecutive numbers.
  first_id = @pieces[0].site.id
  strip.each_stretch(
    here.slides,
    survey => survey is :slide,
    (row, left, right) => {
      each_square(left, right, side, (x, start, end) => {
        @pieces[row / side * across + x + 1 - first_id].site.slide_cells += end - start
      })
    },
  )
}

// Gathers the sites from the strips, which have to come in order. A block goes on a pile as soon as
// it has all of its cells, but a path may turn up again in any strip.
pub type Sites {
  assumption: Assumption,
  piles: Piles,
  open_blocks: Map<Int, Site> = Map(),
  paths: List<Site> = [],
  path_positions: Map<Int, Size> = Map(),
  recent_positions: List<Size> = List.filled(recent_paths, 0),  // by the end of a path's number
}
  claim every id, position in @path_positions {
    position < @paths.size and @paths[position].id == id
  }
  claim every position, path in @paths { @path_positions.get(path.id) == some(position) }
  claim every id, block in @open_blocks { block.id == id }

// Asks whether the site with this number has a cell that's at least this urgent, under the mapped
// assumption or under the other.
spec data Question { id: Int, cell: Threshold, is_mapped: Bool }

spec fn Question.fits(self, id: Int, mapped: Threshold, other: Threshold) -> Bool {
  id == @id and (if @is_mapped { mapped } else { other }).urgency() <= @cell.urgency()
}

spec fn Question.fits_site(self, site: Site) -> Bool {
  @fits(site.id, site.worst.place.threshold, site.other.threshold)
}

spec fn Sites.has_path(self, asked: Question) -> Bool {
  @path_positions.get(asked.id) is some(position) and asked.fits_site(@paths[position])
}

spec fn Question.fits_piles(self, piles: Piles) -> Bool {
  any entry: Entry {
    piles.count_of(entry) > 0 and @fits(entry.id, entry.worst, entry.other)
  }
}

spec fn Sites.has_block(self, asked: Question) -> Bool {
  (@open_blocks.get(asked.id) is some(site) and asked.fits_site(site)) or asked.fits_piles(@piles)
}

pub fn Sites.new(assumption: Assumption) -> Sites {
  claim every asked: Question { not result.has_path(asked) and not result.has_block(asked) }

  Sites { assumption, piles: Piles() }
}

spec fn Question.fits_cells(self, run: Run<Code>, end: Int, chosen: Solved, other: Solved) -> Bool {
  layer.is_path(run.value) and any at in run.start..end {
    @fits(run.value, cell_at(chosen.cells, at), cell_at(other.cells, at))
  }
}

pub fn Sites.add_paths(edit self, strip: Strip, here: Ground) {
  spec mapped = here.solved.under(old @assumption)
  spec unmapped = here.solved.under((old @assumption).other())

  // A path is just as urgent as the worst of its cells so far.
  claim every asked: Question {
    @has_path(asked)
      == ((old self).has_path(asked)
        or any run in here.paths { asked.fits_cells(run, run.end, mapped, unmapped) })
  }

  (chosen, other) = (here.solved.under(@assumption), here.solved.under(@assumption.other()))
  var survey: Size = 0
  for run in here.paths {
    if not layer.is_path(run.value) { continue }
    spec before = self
    for at in run.start..run.end {
      invariant every asked: Question {
        @has_path(asked) == (before.has_path(asked) or asked.fits_cells(run, at, chosen, other))
      }

      while here.slides[survey].end <= at { survey += 1 }
      place = Place { threshold: chosen.cells[at], cell: strip.first_cell + at }
      @add_to_path(Site {
        id: run.value,
        worst: Worst(place, chosen.bands[at], 1, Int(place.threshold.class() is :unknown)),
        other: Place { threshold: other.cells[at], cell: place.cell },
        cells: 1,
        slide_cells: Int(here.slides[survey].value is :slide),
      })
    }
  }
}

inline fn Sites.add_to_path(edit self, part: Site) {
  claim every asked: Question {
    @has_path(asked) == ((old self).has_path(asked) or asked.fits_site(part))
  }

  edit position = @recent_positions[part.id % recent_paths]
  if position >= @paths.size or @paths[position].id != part.id {
    position = @path_positions.get_or_insert(part.id, @paths.size)
  }

  if position < @paths.size { @paths[position].merge(part) } else { @paths.push(part) }
}

// A block that's stable under both assumptions is left off the list.
pub fn Sites.add_blocks(edit self, pieces: [Piece]) {
  // Any other is kept, and is just as urgent as the worst of its pieces so far.
  claim every asked: Question {
    if asked.cell.class() is not :always_stable {
      @has_block(asked)
        == ((old self).has_block(asked) or any piece in pieces { asked.fits_site(piece.site) })
    }
  }

  for piece in pieces { @add_block(piece) }
}

inline fn Sites.add_block(edit self, piece: Piece) {
  claim every asked: Question {
    if asked.cell.class() is not :always_stable {
      @has_block(asked) == ((old self).has_block(asked) or asked.fits_site(piece.site))
    }
  }

  var site = piece.site
  if not @open_blocks.is_empty() and @open_blocks.swap_remove(site.id) is some(earlier) {
    site = earlier.merged(site)
  }

  if not piece.is_last {
    @open_blocks[site.id] = site
  } else if site.entry().needs_inspection() {
    pile_up(site, edit @piles)
  }
}

fn Site.merged(take self, later: Site) -> Site {
  @merge(later)
  self
}

// Returns the whole list, once every strip has been added.
pub fn Sites.finish(edit self) -> List<Pile> {
  require @open_blocks.is_empty()

  claim ranking.are_in_order(result)
  claim every asked: Question {
    ((old self).has_path(asked) or (old self).has_block(asked)) == any entry: Entry {
      ranking.copies_in(result, entry) > 0 and asked.fits(entry.id, entry.worst, entry.other)
    }
  }

  // Each path is listed once.
  claim every entry: Entry {
    ranking.copies_in(result, entry)
      == (old @piles).count_of(entry) + (old @paths).count(path => identical(path.entry(), entry))
  }

  var piles = replace(edit @piles, Piles())
  for done, path in @paths {
    invariant every entry: Entry {
      piles.count_of(entry)
        == (old @piles).count_of(entry)
          + @paths[..done].count(each => identical(each.entry(), entry))
    }

    invariant every asked: Question {
      asked.fits_piles(piles)
        == (asked.fits_piles(old @piles) or any i in 0..done { asked.fits_site(@paths[i]) })
    }

    pile_up(path, edit piles)
  }

  prove every asked: Question {
    (old self).has_path(asked) == any i in 0..@paths.size { asked.fits_site(@paths[i]) }
  }

  prove every asked: Question { (old self).has_block(asked) == asked.fits_piles(old @piles) }
  piles.in_order()
}

inline fn pile_up(site: Site, edit piles: Piles) {
  claim every entry: Entry {
    piles.count_of(entry) == (old piles).count_of(entry) + Int(identical(site.entry(), entry))
  }

  claim every asked: Question {
    asked.fits_piles(piles) == (asked.fits_piles(old piles) or asked.fits_site(site))
  }

  piles.add(site.entry())
}
