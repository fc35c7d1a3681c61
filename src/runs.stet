// Soils, slides and paths change seldom from one cell to the next, so they're kept as runs.

// The cells from `start` up to `end` all have this value.
pub data Run<T> { value: T, start: Size, end: Size }

pub spec fn Run.has(self, at: Int) -> Bool { @start <= at < @end }

pub spec fn end<T: Plain>(runs: [Run<T>]) -> Int {
  if runs.is_empty() { 0 } else { runs[runs.size - 1].end }
}

// The runs have the cells from 0 up to `count`, in order, with no gap and no overlap.
pub spec fn cover<T: Plain>(runs: [Run<T>], count: Int) -> Bool {
  end(runs) == count and every i, run in runs {
    run.start == (if i == 0 { 0 } else { runs[i - 1].end }) and run.start <= run.end <= count
  }
}

pub proof fn every_cell_is_in_a_run<T: Plain>(runs: [Run<T>], count: Int) {
  require cover(runs, count)

  claim every at in 0..count {
    any run in runs { run.has(at) }
  }

  prove every n in 0..=runs.size {
    every at in 0..end(runs[..n]) {
      any i in 0..n { runs[i].has(at) }
    }
  }
}

// Adds `count` cells after the last run.
pub inline fn add<T: Plain + Equal>(edit runs: List<Run<T>>, value: T, count: Size) {
  claim end(runs) == end(old runs) + count
  claim if cover(old runs, end(old runs)) { cover(runs, end(runs)) }

  if edit runs.last() is some(last) and last.value == value {
    last.end += count
  } else {
    start = runs.last()?.end else 0
    runs.push(Run { value, start, end: start + count })
  }
}

pub fn of<T: Plain + Equal>(cells: [T]) -> List<Run<T>> {
  claim cover(result, cells.size)
  claim every run in result {
    every at in run.start..run.end { run.value == cells[at] }
  }

  var runs = List<Run<T>>()
  for cell in cells { add(edit runs, cell, 1) }

  runs
}

expect of([7, 7, 2]) == [Run { value: 7, start: 0, end: 2 }, Run { value: 2, start: 2, end: 3 }]
