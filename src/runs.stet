// Soils, slides and paths change seldom from one cell to the next, so they're kept as runs.

// The cells from `start` up to `end` all have this value.
pub data Run<T> { value: T, start: Size, end: Size }

// Adds `count` cells after the last run.
pub inline fn add<T: Plain + Equal>(edit runs: List<Run<T>>, value: T, count: Size) {
  if edit runs.last() is some(last) and last.value == value {
    last.end += count
  } else {
    start = runs.last()?.end else 0
    runs.push(Run { value, start, end: start + count })
  }
}

pub fn of<T: Plain + Equal>(cells: [T]) -> List<Run<T>> {
  var runs = List<Run<T>>()
  for cell in cells { add(edit runs, cell, 1) }
  runs
}

expect of([7, 7, 2]) == [Run { value: 7, start: 0, end: 2 }, Run { value: 2, start: 2, end: 3 }]
