// Judges every path by the ground within reach of it.
//
// A row can be judged once the paths are known as far south as reach it. So its cells wait for that
// many more rows, and each stretch of a path is kept until the last row that it reaches.
import ./frame { Frame }
import ./ground { Ground }
import ./layer { Code }
import ./path_ground { PathGround, Row, Scratch }
import ./question { Question }
import ./ranking { Entry, Pile, Piles }
import ./reach { Reach, Stretch }
import ./soils { Assumption }
import ./strips { Strip }
import ./threshold { Threshold }

// The cells that have been solved and not yet judged, from the start of the row `top`.
type Backlog {
  columns: Size,
  top: Int = 0,
  mapped: List<Threshold> = [],
  other: List<Threshold> = [],
  slid: List<Bool> = [],
}

fn Backlog.add(edit self, strip: Strip, here: Ground, assumption: Assumption) {
  @mapped.extend(here.solved.under(assumption).cells[..strip.cell_count()])
  @other.extend(here.solved.under(assumption.other()).cells[..strip.cell_count()])
  for run in here.slides { @slid.grow_by(run.end - run.start, run.value is :slide) }
}

// The first row that isn't complete.
fn Backlog.bottom(self) -> Int { @top + @mapped.size / @columns }

fn Backlog.row(self, number: Int) -> Row {
  if not (@top <= number < @bottom()) { return Row { number, mapped: [], other: [], slid: [] } }
  at = number - @top
  Row {
    number,
    mapped: @mapped.chunk(at, @columns),
    other: @other.chunk(at, @columns),
    slid: @slid.chunk(at, @columns),
  }
}

fn Backlog.drop_before(edit self, row: Int) {
  if row <= @top { return }
  count = (row - @top) * @columns
  @mapped.remove_range(0, count)
  @other.remove_range(0, count)
  @slid.remove_range(0, count)
  @top = row
}

// The strips have to come in order.
pub type Surroundings {
  whole: Frame,
  assumption: Assumption,
  within: Reach,
  backlog: Backlog,
  next_row: Int,                             // to be judged
  ahead: Deque<(Code, Stretch)> = Deque(),   // too far south to reach that row
  nearby: Map<Code, List<Stretch>> = Map(),  // near enough to reach it
  paths: Map<Code, PathGround> = Map(),
  scratch: Scratch = Scratch {},
}

spec fn Surroundings.has(self, id: Code, asked: Question) -> Bool {
  @paths.get(id) is some(path) and path.has(asked)
}

spec fn Surroundings.reaches(self, id: Code, row: Int, column: Int) -> Bool {
  @nearby.get(id) is some(stretches)
    and any stretch in stretches { @within.takes_in(stretch, row, column) }
}

pub fn Surroundings.new(whole: Frame, assumption: Assumption, within: Reach) -> Surroundings {
  backlog = Backlog { columns: whole.columns }
  Surroundings { whole, assumption, within, backlog, next_row: -within.rows() }
}

pub fn Surroundings.add(edit self, strip: Strip, here: Ground) {
  @backlog.add(strip, here, @assumption)
  strip.each_stretch(
    here.paths,
    layer.is_path,
    (id, row, left, right) => @ahead.push_back((id, Stretch { row, left, right })),
  )

  @judge_rows_before(@backlog.bottom() - @within.rows())
  @backlog.drop_before(@next_row)
}

fn Surroundings.judge_rows_before(edit self, end: Int) {
  while @next_row < end {
    @admit_stretches()
    @judge_row()
    @next_row += 1
    @forget_stretches()
  }
}

fn Surroundings.admit_stretches(edit self) {
  while @ahead.first() is some((id, stretch)) and stretch.row <= @next_row + @within.rows() {
    @nearby.get_or_insert(id, []).push(stretch)
    if not @paths.has(id) {
      @paths[id] = PathGround(@backlog.row(stretch.row), stretch.left)
    }

    @ahead.pop_front()
  }
}

fn Surroundings.judge_row(edit self) {
  // Each path gains just the cells within its own reach, whatever other paths are near.
  claim every id: Code, asked: Question {
    @has(id, asked)
      == ((old self).has(id, asked)
        or (@nearby.get(id) is some(stretches)
          and @backlog.row(@next_row).has(asked, stretches, @within)))
  }

  row = @backlog.row(@next_row)
  for id, stretches in @nearby {
    invariant every each: Code, asked: Question {
      @has(each, asked)
        == ((old self).has(each, asked)
          or (not _rest.has(each)
            and @nearby.get(each) is some(near)
            and row.has(asked, near, @within)))
    }

    @paths[id].add_row(row, stretches, @within, edit @scratch)
  }
}

fn Surroundings.forget_stretches(edit self) {
  // No path loses any ground that's still to be judged.
  claim every id: Code, row: Int, column: Int {
    if row >= @next_row {
      @reaches(id, row, column) == (old self).reaches(id, row, column)
    }
  }

  northernmost = @next_row - @within.rows()
  for _, edit stretches in @nearby { stretches.retain(stretch => stretch.row >= northernmost) }
  @nearby.retain((_, stretches) => not stretches.is_empty())
}

// Returns the whole list, once every strip has been added.
pub fn Surroundings.finish(edit self) -> List<Pile> {
  claim ranking.are_in_order(result)

  @judge_rows_before(@whole.rows + @within.rows())
  @pile_up().in_order()
}

fn Surroundings.pile_up(self) -> Piles {
  // Each path is listed, and is just as urgent as its ground.
  claim every id: Code, asked: Question { result.has(id, asked) == @has(id, asked) }

  var piles = Piles()
  for id, path in @paths {
    invariant every each: Code, asked: Question {
      piles.has(each, asked) == (not _rest.has(each) and @has(each, asked))
    }

    piles.add(path.entry(id))
  }

  piles
}
