// Sums up the ground that's within reach of one path, a row at a time from north to south.
import ./frame { Frame }
import ./ranking { Beside, Entry, Whole }
import ./reach { Reach, Span, Stretch }
import ./threshold { Band, Threshold, band_count }

// A row's cells, under the mapped assumption and the other. A row beyond the grid has none.
pub data Row { number: Int, chosen: [Threshold], other: [Threshold], slid: [Bool] }

// Nobody measured what lies beyond the grid's edge.
inline fn cell_in(cells: [Threshold], column: Int) -> Threshold {
  cells.get(column) else threshold.unknown
}

// A cell of the path's ground, and the path's own cell that's nearest to it.
data Sight { threshold: Threshold, row: Int, column: Int, own_row: Int, own_column: Int }

inline fn Sight.distance_squared(self) -> Int {
  (south, east) = (@row - @own_row, @column - @own_column)
  south * south + east * east
}

// The least is the worst.
inline fn Sight.key(self) -> (F64, Int, Int, Int, Int, Int) {
  (@threshold.urgency(), @distance_squared(), @row, @column, @own_row, @own_column)
}

// Room to work in, which all paths can share.
pub data Scratch { spans: List<Span> = [], ties: List<Int> = [] }

// Moves to a cell in the scratch's spans, if one is worse.
fn Sight.look_along(
  edit self,
  row: Int,
  cells: [Threshold],
  stretches: [Stretch],
  edit scratch: Scratch,
) {
  worst = worst_in(cells, scratch.spans)
  if worst.urgency() > @threshold.urgency() { return }

  // The path's own cells are met in order, so a tie with one of them never wins.
  if worst.urgency() == @threshold.urgency() and @distance_squared() == 0 { return }

  edit ties = scratch.ties
  ties.clear()
  for span in scratch.spans {
    for column in span.left..span.right {
      if cell_in(cells, column).urgency() == worst.urgency() { ties.push(column) }
    }
  }

  // The nearest to a stretch is the last before its west end, or else the next.
  for stretch in stretches {
    next = ties.partition_point(column => column < stretch.left)
    for column in ties[max(next - 1, 0)..min(next + 1, ties.size)] {
      own_column = column.clamp(stretch.left, stretch.right - 1)
      found = Sight { threshold: worst, row, column, own_row: stretch.row, own_column }
      if found.key() < @key() { self = found }
    }
  }
}

inline fn worst_in(cells: [Threshold], spans: [Span]) -> Threshold {
  var worst = threshold.always_stable
  for span in spans {
    for column in span.left..span.right {
      cell = cell_in(cells, column)
      if cell.urgency() < worst.urgency() { worst = cell }
    }
  }

  worst
}

pub type PathGround {
  worst: Sight,
  other: Sight,
  under: Threshold,
  cells_by_band: [Whole; band_count] = [0; band_count],
  slide_cells: Whole = 0,
}

// Starts from the path's first cell in the grid. That isn't counted until its row is added.
pub fn PathGround.new(row: Row, column: Int) -> PathGround {
  under = cell_in(row.chosen, column)
  worst = Sight {
    threshold: under,
    row: row.number,
    column,
    own_row: row.number,
    own_column: column,
  }

  PathGround { worst, other: Sight { ..worst, threshold: cell_in(row.other, column) }, under }
}

// Adds the cells of a row that are within reach of the stretches. Those have to include all of the
// path's that reach it.
pub fn PathGround.add_row(
  edit self,
  row: Row,
  stretches: [Stretch],
  within: Reach,
  edit scratch: Scratch,
) {
  within.find_spans(stretches, row.number, edit scratch.spans)
  @worst.look_along(row.number, row.chosen, stretches, edit scratch)
  @other.look_along(row.number, row.other, stretches, edit scratch)
  @count(row, scratch.spans)
  for stretch in stretches {
    if stretch.row != row.number { continue }
    own = worst_in(row.chosen, [Span { left: stretch.left, right: stretch.right }])
    if own.urgency() < @under.urgency() { @under = own }
  }
}

inline fn PathGround.count(edit self, row: Row, spans: [Span]) {
  for span in spans {
    for column in span.left..span.right {
      @cells_by_band[cell_in(row.chosen, column).band_number()] += 1
      @slide_cells += Int(row.slid.get(column) == true)
    }
  }
}

// If the ground is stable under this assumption, the other one may still say where to look.
pub fn PathGround.entry(self, id: Whole, whole: Frame) -> Entry {
  worst = @worst.threshold
  sight = if worst.class() is :always_stable { @other } else { @worst }
  Entry {
    id,
    worst,
    other: @other.threshold,
    cell: sight.own_row * whole.columns + sight.own_column,
    cells: @cells_by_band.sum(),
    cells_in_band: @cells_by_band[worst.band().number()],
    unknown_cells: @cells_by_band[Band.unknown.number()],
    slide_cells: @slide_cells,
    beside: Beside {
      south: i8(sight.row - sight.own_row),
      east: i8(sight.column - sight.own_column),
      under: @under,
    },
  }
}
