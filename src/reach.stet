// Which cells are within reach of a path. Rows and columns go on beyond the grid's edges.
import ./invalid { Invalid }

pub type Metres = F64 where 0.0 <= it <= F64.max_value(), "has to be a number of metres, 0 or more"

const most_cells = 100
const spare_metres = 0.005

// Floats round decimals, so that 100 times 0.29 is under 29. This makes up for just that.
const rounding = 1.0 + 1e-14

// Some cells of one row, from the column `left` up to `right`.
pub data Span { left: Int, right: Int } where left < right

// Some of a path's own cells.
pub data Stretch { row: Int, left: Int, right: Int } where left < right

pub type Reach {
  pub readonly metres: F64,
  most_squared: Size,       // the square of the longest distance, in cells
  half_widths: List<Size>,  // how many columns it reaches to each side, by the rows between
}
  claim @half_widths.size > 0 and @most_squared < @half_widths.size * @half_widths.size
  claim every y, x in @half_widths { x * x + y * y <= @most_squared < (x + 1) * (x + 1) + y * y }

// Whether a cell is within reach of one of the stretch's, in a straight line.
pub spec fn Reach.takes_in(self, stretch: Stretch, row: Int, column: Int) -> Bool {
  any own in stretch.left..stretch.right {
    (row - stretch.row) * (row - stretch.row) + (column - own) * (column - own) <= @most_squared
  }
}

pub spec fn have(spans: [Span], column: Int) -> Bool {
  any span in spans { span.left <= column < span.right }
}

spec fn are_apart(spans: [Span]) -> Bool {
  every later in 0..spans.size {
    every earlier in 0..later { spans[earlier].right < spans[later].left }
  }
}

pub fn Reach.new(metres: Metres, cell_width: F64) -> Reach {
  claim if succeeds {
    F64(result.most_squared) == squared_cells(metres, cell_width)
  }

  if is_too_long(metres, cell_width) {
    fail Invalid { message: "--reach can be at most {most_cells} cells, each of {cell_width} m" }
  }

  most_squared = squared_cells(metres, cell_width).to_int() else panic("a cell has a width")
  Reach {
    metres: metres.abs(),  // It may be -0.
    most_squared,
    half_widths: List.filled_by(most_squared.isqrt() + 1, y => (most_squared - y * y).isqrt()),
  }
}

fn is_too_long(metres: F64, cell_width: F64) -> Bool {
  metres > F64(most_cells) * cell_width * rounding
}

fn squared_cells(metres: F64, cell_width: F64) -> F64 {
  cells = (metres + spare_metres) / cell_width * rounding
  (cells * cells).floor()
}

// How many rows it reaches to the north, and to the south.
pub fn Reach.rows(self) -> Int {
  claim every stretch: Stretch, row: Int, column: Int {
    if @takes_in(stretch, row, column) { row - result <= stretch.row <= row + result }
  }

  @half_widths.size - 1
}

// Whether it asks for more than a path's own cells, and gets none.
pub fn Reach.is_too_short(self) -> Bool { @metres > 0.0 and @most_squared == 0 }

// Replaces the spans with the cells of a row that are within reach of any of the stretches. They go
// from west to east, and no cell is in two of them.
pub fn Reach.find_spans(self, stretches: [Stretch], row: Int, edit spans: List<Span>) {
  claim every column: Int {
    have(spans, column) == any stretch in stretches { @takes_in(stretch, row, column) }
  }

  claim are_apart(spans)

  spans.clear()
  for done, stretch in stretches {
    // The spans have just what the earlier stretches reach. Without this, the proof is slow.
    invariant every column: Int {
      have(spans, column) == any i in 0..done { @takes_in(stretches[i], row, column) }
    }

    proof widths_make_a_circle(self, stretch, row)
    half_width = @half_widths.get((stretch.row - row).abs()) else continue
    add(edit spans, Span { left: stretch.left - half_width, right: stretch.right + half_width })
  }

  // Most paths cross a row once, and have one span by now.
  if spans.size > 1 {
    unjoined = spans.sorted_by(span => span.left)
    spans.clear()
    for done, span in unjoined {
      invariant every column: Int { have(spans, column) == have(unjoined[..done], column) }
      invariant are_apart(spans)
      invariant spans.is_empty()
        or (done > 0 and spans[spans.size - 1].left <= unjoined[done - 1].left)

      add(edit spans, span)
    }
  }
}

// Joins the span to the last one, if they touch.
inline fn add(edit spans: List<Span>, span: Span) {
  claim every column: Int {
    have(spans, column) == (have(old spans, column) or span.left <= column < span.right)
  }

  if edit spans.last() is some(last) and span.left <= last.right and last.left <= span.right {
    last = Span { left: min(last.left, span.left), right: max(last.right, span.right) }
  } else {
    spans.push(span)
  }
}

proof fn widths_make_a_circle(within: Reach, stretch: Stretch, row: Int) {
  claim every column: Int {
    within.takes_in(stretch, row, column)
      == (within.half_widths.get(max(stretch.row - row, row - stretch.row)) is some(half_width)
        and stretch.left - half_width <= column < stretch.right + half_width)
  }
}

pub proof fn a_wider_reach_loses_no_ground(less: Metres, more: Metres, cell_width: F64) {
  require less <= more, not is_too_long(more, cell_width), 0.01 <= cell_width <= 1e6

  claim if Reach(less, cell_width) returns narrow and Reach(more, cell_width) returns wide {
    every stretch: Stretch, row: Int, column: Int {
      if narrow.takes_in(stretch, row, column) { wide.takes_in(stretch, row, column) }
    }
  }

  prove squared_cells(less, cell_width) <= squared_cells(more, cell_width)
}
