// Cuts the grid into strips that are small enough to stay in a core's cache.
import ./frame { Frame, Side }
import ./runs { Run }

pub const usual_cells = 1 << 17

// Some whole rows, or a part of one row, so its cells are next to each other in a file.
pub data Strip { number: Size, first_cell: Int, top: Size, left: Size, rows: Size, columns: Size }

pub type Plan { pub readonly frame: Frame, rows: Side, columns: Side }

// A strip has up to twice `cells`. Where it can, it ends at a multiple of `row_step` rows.
pub fn Plan.new(whole: Frame, cells: Side, row_step: Side = 1) -> Plan {
  if whole.columns > 2 * cells { return Plan { frame: whole, rows: 1, columns: cells } }
  step = if row_step * whole.columns <= 2 * cells { row_step } else { 1 }
  rows = max(cells / whole.columns / step, 1) * step
  Plan { frame: whole, rows: min(rows, whole.rows), columns: whole.columns }
}

pub fn Plan.most_cells(self) -> Size { @rows * @columns }

pub fn Plan.count(self) -> Size { @across() * @frame.rows.ceil_div(@rows) }

fn Plan.across(self) -> Int { @frame.columns.ceil_div(@columns) }

pub fn Plan.strip(self, number: Size) -> Strip {
  (top, left) = (number / @across() * @rows, number % @across() * @columns)
  Strip {
    number,
    first_cell: top * @frame.columns + left,
    top,
    left,
    rows: min(@rows, @frame.rows - top),
    columns: min(@columns, @frame.columns - left),
  }
}

pub fn Strip.cell_count(self) -> Size { @rows * @columns }

// Cuts the runs that are wanted at the ends of rows, and passes each piece's value, and its row,
// first column and end column in the whole grid.
pub inline fn Strip.each_stretch<T: Plain>(
  self,
  runs: [Run<T>],
  is_wanted: fn(T) -> Bool,
  visit: fn(T, Int, Int, Int),
) {
  var row = @top, row_start = 0
  for run in runs {
    if not is_wanted(run.value) { continue }
    var at: Int = run.start
    while at < run.end {
      while at >= row_start + @columns { (row, row_start) = (row + 1, row_start + @columns) }
      end = min(run.end, row_start + @columns)
      visit(run.value, row, @left + at - row_start, @left + end - row_start)
      at = end
    }
  }
}

// Cuts `start..end` at the multiples of `side`, and passes each piece's square, start and end.
pub inline fn each_square(start: Int, end: Int, side: Side, visit: fn(Int, Int, Int)) {
  var square = start / side, at = start
  while at < end {
    stop = min((square + 1) * side, end)
    visit(square, at, stop)
    (square, at) = (square + 1, stop)
  }
}

type Small = Int where 1 <= it <= 40

test "the strips cover every cell once, in order" (
  columns: Small,
  rows: Small,
  cells: Small,
  row_step: Small,
) {
  plan = Plan(Frame { columns, rows, west: 0.0, south: 0.0, cell_width: 1.0 }, cells, row_step)
  var next_cell = 0
  for number in 0..plan.count() {
    strip = plan.strip(number)
    expect strip.first_cell == next_cell and (strip.rows == 1 or strip.columns == columns)
    expect 0 < strip.cell_count() <= plan.most_cells() <= 2 * cells
    next_cell += strip.cell_count()
  }

  expect next_cell == columns * rows
}
