// The places to inspect, which are paths or blocks of hillside.
import parallel
import ./frame { Side }
import ./layer { Code }
import ./soils { Assumption, Both }
import ./study { Study }
import ./threshold { Threshold }

// The worst of some cells, under one assumption.
pub type Worst {
  pub readonly threshold: Threshold,
  pub readonly cell: Int,           // the first cell that has this threshold
  pub readonly cells_in_band: Int,  // how many are in the same band as that one
  pub readonly unknown_cells: Int,
}
  // Stable ground never hides a gap in the data.
  claim if @unknown_cells > 0 { @threshold.class() is not :always_stable }

fn Worst.new(first_cell: Int) -> Worst {
  Worst { threshold: threshold.always_stable, cell: first_cell, cells_in_band: 0, unknown_cells: 0 }
}

fn Worst.add(edit self, cell: Int, solved: Threshold) {
  claim @unknown_cells == old @unknown_cells + Int(solved.class() is :unknown)

  // The whole fails in just the rains that tip one of its cells.
  claim every rain: threshold.Rain {
    @threshold.fails_in(rain) == ((old @threshold).fails_in(rain) or solved.fails_in(rain))
  }

  band = solved.band()
  if solved.urgency() < @threshold.urgency() {
    if band != @threshold.band() { @cells_in_band = 0 }
    @threshold = solved
    @cell = cell
  }

  @cells_in_band += Int(band == @threshold.band())
  @unknown_cells += Int(band is :unknown)
}

pub data Site { id: Int, worst: Both<Worst>, cells: Int = 0, slide_cells: Int = 0 }

fn Site.new(id: Int, first_cell: Int) -> Site {
  Site { id, worst: Both { weak: Worst(first_cell), strong: Worst(first_cell) } }
}

fn Site.add(edit self, cell: Int, loaded: Study) {
  @worst.weak.add(cell, loaded.solved.weak[cell])
  @worst.strong.add(cell, loaded.solved.strong[cell])
  @cells += 1
  @slide_cells += Int(loaded.slides[cell] is :slide)
}

fn Worst.is_stable(self) -> Bool { @threshold.class() is :always_stable }

// Where to look. If the site is stable under this assumption, the other one may still say.
pub fn Site.worst_cell(self, assumption: Assumption) -> Int {
  worst = @worst.under(assumption)
  if worst.is_stable() { @worst.under(assumption.other()).cell } else { worst.cell }
}

// A site for each path.
pub fn paths(loaded: Study, codes: [Code]) -> List<Site> {
  var by_code = Map<Code, Site>()
  for cell, code in codes {
    if not layer.is_path(code) { continue }
    by_code.get_or_insert(code, Site(code, cell)).add(cell, loaded)
  }

  by_code.values()
}

// A site for each square of `side` cells, numbered row by row from 1 in the north-west.
pub fn blocks(loaded: Study, side: Side) -> List<Site> {
  (columns, rows) = (loaded.frame.columns, loaded.frame.rows)
  across = columns.ceil_div(side)
  parallel.filled_by(across * rows.ceil_div(side), block => {
    (left, top) = (block % across * side, block / across * side)
    var site = Site(block + 1, top * columns + left)
    for row in top..min(top + side, rows) {
      for column in left..min(left + side, columns) { site.add(row * columns + column, loaded) }
    }

    site
  })
}
