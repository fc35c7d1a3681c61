// The places to inspect, which are paths or blocks of hillside.
import masks
import cpu/simd512
import ./frame { Frame, Side }
import ./ground { Ground, Solved }
import ./layer
import ./ranking { Entry, Pile, Piles }
import ./soils { Assumption, Both }
import ./strips { Strip, each_square }
import ./threshold { BandNumber, Threshold }

const lanes = 16

// The worst of some cells, under one assumption.
pub type Worst {
  pub readonly threshold: Threshold,
  band: BandNumber,
  pub readonly cell: Int,           // the first cell that has this threshold
  pub readonly cells_in_band: Int,  // how many are in the same band as that one
  pub readonly unknown_cells: Int,
}
  // Stable ground never hides a gap in the data.
  claim if @unknown_cells > 0 { @threshold.class() is not :always_stable }

inline fn Worst.of_cell(at: Int, solved: Solved, first_cell: Int) -> Worst {
  (worst, band) = (solved.cells[at], solved.bands[at])
  unknown_cells = Int(worst.class() is :unknown)
  Worst { threshold: worst, band, cell: first_cell + at, cells_in_band: 1, unknown_cells }
}

// Adds cells that come later in the grid.
inline fn Worst.merge(edit self, later: Worst) {
  tested claim @unknown_cells == old @unknown_cells + later.unknown_cells

  // The whole fails in just the rains that tip one of its cells.
  tested claim every rain: threshold.Rain {
    @threshold.fails_in(rain) == ((old @threshold).fails_in(rain) or later.threshold.fails_in(rain))
  }

  if later.threshold.urgency() < @threshold.urgency() {
    if later.band != @band { @cells_in_band = 0 }
    (@threshold, @band, @cell) = (later.threshold, later.band, later.cell)
  }

  @cells_in_band += if later.band == @band { later.cells_in_band } else { 0 }
  @unknown_cells += later.unknown_cells
}

// Some of a strip's cells. `first` and `stride` count cells from the start of the strip.
data Rectangle { first: Size, stride: Size, rows: Size, columns: Size }

// Passes the cells 16 at a time, in order, with stable ground in any lanes that are left over.
inline fn Rectangle.each_group(self, cells: [Threshold], visit: fn(Size, [F32; lanes])) {
  for row in 0..@rows {
    for left in 0..@columns by lanes {
      at = @first + row * @stride + left
      (group, inside) = (cells[at..at + lanes], u32(min(@columns - left, lanes)))
      var rains = [F32(0); lanes]
      for k in 0..lanes { rains[k] = group[k].rain }
      for k in 0..lanes {
        rains[k] = if u32(k) < inside { rains[k] } else { F32.infinity() }
      }

      visit(at, rains)
    }
  }
}

// Gives what merging the cells one at a time would. Each lane finds the first cell with its least
// rain, and then the lanes are compared.
inline fn Worst.of_rectangle(area: Rectangle, solved: Solved, first_cell: Int) -> Worst {
  var least = [F32.infinity(); lanes], places = [u32(area.first); lanes], unknown_cells = 0
  area.each_group(solved.cells, (at, rains) => {
    for k in 0..lanes {
      places[k] = if rains[k] < least[k] { u32.wrap(at) +% u32(k) } else { places[k] }
      least[k] = if rains[k] < least[k] { rains[k] } else { least[k] }
    }

    unknown_cells += masks.bitmask_x16(k => rains[k].is_nan()).count_ones()
  })

  var keys = [u32(0); lanes], least_key = u32.max_value(), place = u32.max_value()
  for k in 0..lanes { keys[k] = least[k].abs().bits() }
  for k in 0..lanes { least_key = min(least_key, keys[k]) }
  for k in 0..lanes {
    place = min(place, if keys[k] == least_key { places[k] } else { u32.max_value() })
  }

  var at = Int(place), cells_in_band = 0
  if least_key < F32.infinity().bits() {
    most_rain = threshold.most_rain[solved.bands[at]]
    area.each_group(solved.cells, (_, rains) => {
      cells_in_band += masks.bitmask_x16(k => rains[k] <= most_rain).count_ones()
    })
  } else if unknown_cells > 0 {
    (at, cells_in_band) = (area.first_unknown(solved.cells), unknown_cells)
  } else {
    cells_in_band = area.rows * area.columns
  }

  (worst, band) = (solved.cells[at], solved.bands[at])
  Worst { threshold: worst, band, cell: first_cell + at, cells_in_band, unknown_cells }
}

fn Rectangle.first_unknown(self, cells: [Threshold]) -> Int {
  for row in 0..@rows {
    start = @first + row * @stride
    for at in start..start + @columns {
      if cells[at].class() is :unknown { return at }
    }
  }

  panic("an unknown cell was counted")
}

pub data Site { id: Int, worst: Both<Worst>, cells: Int, slide_cells: Int = 0 }

inline fn Site.merge(edit self, later: Site) {
  @worst.weak.merge(later.worst.weak)
  @worst.strong.merge(later.worst.strong)
  @cells += later.cells
  @slide_cells += later.slide_cells
}

fn Worst.is_stable(self) -> Bool { @threshold.class() is :always_stable }

// Where to look. If the site is stable under this assumption, the other one may still say.
pub fn Site.worst_cell(self, assumption: Assumption) -> Int {
  worst = @worst.under(assumption)
  if worst.is_stable() { @worst.under(assumption.other()).cell } else { worst.cell }
}

// The part of a block that's in one strip.
pub type Piece { site: Site, is_last: Bool }

// Replaces `pieces` with the strip's. Blocks are squares of `side` cells, numbered row by row from
// 1 in the north-west.
pub simd fn cut_blocks(
  whole: Frame,
  side: Side,
  strip: Strip,
  here: Ground,
  edit pieces: List<Piece>,
) {
  simd512.enable()
  pieces.clear()
  across = whole.columns.ceil_div(side)
  each_square(strip.top, strip.top + strip.rows, side, (y, top, bottom) => {
    ends_below = bottom == min((y + 1) * side, whole.rows)
    each_square(strip.left, strip.left + strip.columns, side, (x, left, right) => {
      area = Rectangle {
        first: (top - strip.top) * strip.columns + left - strip.left,
        stride: strip.columns,
        rows: bottom - top,
        columns: right - left,
      }

      weak = Worst.of_rectangle(area, here.solved.weak, strip.first_cell)
      strong = Worst.of_rectangle(area, here.solved.strong, strip.first_cell)
      site = Site {
        id: y * across + x + 1,
        worst: Both { weak, strong },
        cells: area.rows * area.columns,
      }

      pieces.push(Piece {
        site,
        is_last: ends_below and right == min((x + 1) * side, whole.columns),
      })
    })
  })

  // A strip is whole rows or a part of one, so its blocks have consecutive numbers.
  first_id = pieces[0].site.id
  strip.each_stretch(
    here.slides,
    survey => survey is :slide,
    (row, left, right) => {
      each_square(left, right, side, (x, start, end) => {
        pieces[row / side * across + x + 1 - first_id].site.slide_cells += end - start
      })
    },
  )
}

// Gathers the sites from the strips, which have to come in order. A site is open until it's known
// to have all of its cells, and then goes on a pile.
pub type Sites { assumption: Assumption, open: Map<Int, Site>, piles: Piles }

pub fn Sites.new(assumption: Assumption) -> Sites {
  Sites { assumption, open: Map(), piles: Piles() }
}

pub fn Sites.add_paths(edit self, strip: Strip, here: Ground) {
  var survey: Size = 0
  for run in here.paths {
    if not layer.is_path(run.value) { continue }
    var part = cell_site(run.value, run.start, strip, here, edit survey)
    for at in run.start + 1..run.end {
      part.merge(cell_site(run.value, at, strip, here, edit survey))
    }

    @add_part(part)
  }
}

// `survey` is the run of slides that has the last cell that was asked for.
inline fn cell_site(id: Int, at: Size, strip: Strip, here: Ground, edit survey: Size) -> Site {
  while here.slides[survey].end <= at { survey += 1 }
  weak = Worst.of_cell(at, here.solved.weak, strip.first_cell)
  strong = Worst.of_cell(at, here.solved.strong, strip.first_cell)
  slide_cells = Int(here.slides[survey].value is :slide)
  Site { id, worst: Both { weak, strong }, cells: 1, slide_cells }
}

inline fn Sites.add_part(edit self, part: Site) {
  if edit @open.get(part.id) is some(site) { site.merge(part) } else { @open[part.id] = part }
}

// A block that's stable under both assumptions is left off the list.
pub fn Sites.add_blocks(edit self, pieces: [Piece]) {
  for piece in pieces {
    if not piece.is_last or @open.has(piece.site.id) { @add_part(piece.site) }
    if not piece.is_last { continue }
    entry = Entry(@open.swap_remove(piece.site.id) else piece.site, @assumption)
    if entry.needs_inspection() { @piles.add(entry) }
  }
}

// Returns the whole list, once every strip has been added. The sites still open are the paths.
pub fn Sites.finish(edit self) -> List<Pile> {
  for _, path in replace(edit @open, Map()) { @piles.add(Entry(path, @assumption)) }
  replace(edit @piles, Piles()).in_order()
}
