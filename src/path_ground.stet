// Sums up the ground that's within reach of one path, a row at a time from north to south.
import ./question { Question }
import ./ranking { Beside, Entry, Whole }
import ./reach { Reach, Span, Stretch }
import ./threshold { Band, Threshold, band_count }

// A row's cells, under the mapped assumption and the other. A row beyond the grid has none.
pub data Row { number: Int, mapped: [Threshold], other: [Threshold], slid: [Bool] }

// Nobody measured what lies beyond the grid's edge.
inline fn cell_in(cells: [Threshold], column: Int) -> Threshold {
  claim if 0 <= column < cells.size {
    identical(result, cells[column])
  } else {
    result.class() is :unknown
  }

  cells.get(column) else threshold.unknown
}

// Whether the row has the cell that's asked for, within reach of the stretches.
pub spec fn Row.has(self, asked: Question, stretches: [Stretch], within: Reach) -> Bool {
  any column: Int {
    (any stretch in stretches { within.takes_in(stretch, @number, column) })
      and asked.fits(cell_in(@mapped, column), cell_in(@other, column))
  }
}

spec fn is_worst_of(
  worst: Threshold,
  earlier: Threshold,
  cells: [Threshold],
  spans: [Span],
) -> Bool {
  worst.urgency() <= earlier.urgency()
    and (every column: Int {
      if reach.have(spans, column) { worst.urgency() <= cell_in(cells, column).urgency() }
    })
    and (worst.urgency() == earlier.urgency() or any column: Int {
      reach.have(spans, column) and worst.urgency() == cell_in(cells, column).urgency()
    })
}

// A cell of the path's ground, and the path's own cell that's nearest to it.
data Sight { threshold: Threshold, row: Int, column: Int, own_row: Int, own_column: Int }

inline fn Sight.distance_squared(self) -> Int {
  (south, east) = (@row - @own_row, @column - @own_column)
  south * south + east * east
}

// The least is the worst.
inline fn Sight.key(self) -> (F64, Int, Int, Int, Int, Int) {
  (@threshold.urgency(), @distance_squared(), @row, @column, @own_row, @own_column)
}

// Room to work in, which all paths can share.
pub data Scratch { spans: List<Span> = [], ties: List<Int> = [] }

// Moves to a cell in the scratch's spans, if one is worse.
fn Sight.look_along(
  edit self,
  row: Int,
  cells: [Threshold],
  stretches: [Stretch],
  edit scratch: Scratch,
) {
  claim identical(scratch.spans, old scratch.spans)
  claim if scratch.spans.is_empty() or not stretches.is_empty() {
    is_worst_of(@threshold, old @threshold, cells, scratch.spans)
  }

  worst = worst_in(cells, scratch.spans)
  if worst.urgency() > @threshold.urgency() { return }

  // The path's own cells are met in order, so a tie with one of them never wins.
  if worst.urgency() == @threshold.urgency() and @distance_squared() == 0 { return }

  edit ties = scratch.ties
  ties.clear()
  for done, span in scratch.spans {
    invariant if ties.is_empty() {
      every i in 0..done {
        every column in scratch.spans[i].left..scratch.spans[i].right {
          cell_in(cells, column).urgency() != worst.urgency()
        }
      }
    }

    for column in span.left..span.right {
      if cell_in(cells, column).urgency() == worst.urgency() { ties.push(column) }
    }
  }

  // The nearest to a stretch is the last before its west end, or else the next.
  spec earlier = @threshold
  prove worst.urgency() == earlier.urgency() or not ties.is_empty()
  for done, stretch in stretches {
    invariant @threshold.urgency() == (if done == 0 { earlier } else { worst }).urgency()

    next = ties.partition_point(column => column < stretch.left)
    first = max(next - 1, 0)
    for at in first..min(next + 1, ties.size) {
      invariant @threshold.urgency()
        == (if done == 0 and at == first { earlier } else { worst }).urgency()

      column = ties[at]
      own_column = column.clamp(stretch.left, stretch.right - 1)
      found = Sight { threshold: worst, row, column, own_row: stretch.row, own_column }
      if found.key() < @key() { self = found }
    }
  }
}

inline fn worst_in(cells: [Threshold], spans: [Span]) -> Threshold {
  claim is_worst_of(result, threshold.always_stable, cells, spans)

  var worst = threshold.always_stable
  for span in spans {
    for column in span.left..span.right {
      cell = cell_in(cells, column)
      if cell.urgency() < worst.urgency() { worst = cell }
    }
  }

  worst
}

pub type PathGround {
  worst: Sight,
  other: Sight,
  under: Threshold,
  cells_by_band: [Whole; band_count] = [0; band_count],
  slide_cells: Whole = 0,
}

pub spec fn PathGround.has(self, asked: Question) -> Bool {
  asked.fits(@worst.threshold, @other.threshold)
}

// Starts from the path's first cell in the grid. That isn't counted until its row is added.
pub fn PathGround.new(row: Row, column: Int) -> PathGround {
  claim every asked: Question {
    result.has(asked) == asked.fits(cell_in(row.mapped, column), cell_in(row.other, column))
  }

  under = cell_in(row.mapped, column)
  worst = Sight {
    threshold: under,
    row: row.number,
    column,
    own_row: row.number,
    own_column: column,
  }

  PathGround { worst, other: Sight { ..worst, threshold: cell_in(row.other, column) }, under }
}

// Adds the cells of a row that are within reach of the stretches. Those have to include all of the
// path's that reach it.
pub fn PathGround.add_row(
  edit self,
  row: Row,
  stretches: [Stretch],
  within: Reach,
  edit scratch: Scratch,
) {
  // The path is just as urgent as the worst cell within its reach so far.
  claim every asked: Question {
    @has(asked) == ((old self).has(asked) or row.has(asked, stretches, within))
  }

  // Neither a gap nor the grid's edge is ever taken for stable ground.
  claim every column: Int {
    is_known = row.mapped.get(column) is some(cell) and not cell.rain.is_nan()
    if not is_known and any stretch in stretches { within.takes_in(stretch, row.number, column) } {
      @worst.threshold.class() is not :always_stable
    }
  }

  within.find_spans(stretches, row.number, edit scratch.spans)
  @worst.look_along(row.number, row.mapped, stretches, edit scratch)
  @other.look_along(row.number, row.other, stretches, edit scratch)
  @count(row, scratch.spans)
  for stretch in stretches {
    if stretch.row != row.number { continue }
    own = worst_in(row.mapped, [Span { left: stretch.left, right: stretch.right }])
    if own.urgency() < @under.urgency() { @under = own }
  }
}

inline fn PathGround.count(edit self, row: Row, spans: [Span]) {
  for span in spans {
    for column in span.left..span.right {
      @cells_by_band[cell_in(row.mapped, column).band_number()] += 1
      @slide_cells += Int(row.slid.get(column) == true)
    }
  }
}

// If the ground is stable under this assumption, the other one may still say where to look.
pub fn PathGround.entry(self, id: Whole) -> Entry {
  claim result.id == id
  claim every asked: Question { @has(asked) == asked.fits(result.worst, result.other) }

  worst = @worst.threshold
  sight = if worst.class() is :always_stable { @other } else { @worst }
  beside = Beside {
    row: sight.row,
    column: sight.column,
    south: i8(sight.row - sight.own_row),
    east: i8(sight.column - sight.own_column),
    under: @under,
  }

  Entry {
    id,
    worst,
    other: @other.threshold,
    location: :within_reach(beside),
    cells: @cells_by_band.sum(),
    cells_in_band: @cells_by_band[worst.band().number()],
    unknown_cells: @cells_by_band[Band.unknown.number()],
    slide_cells: @slide_cells,
  }
}
