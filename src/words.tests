import sim
import ./spellings { any_text, padded, plain_cells }

// Reads `step` cells at a time, each time from where the last read stopped.
fn read_all<T: Plain + Equal>(text: Str, step: Size, kind: Layer<T>) -> List<Run<T>>? {
  var found = List<Run<T>>(), at: Size = 0
  whole = padded(text).into_bytes()
  while at < text.size {
    progress = read_runs(whole[at..], step, -9999.0, kind, edit found) catch _ { return none }
    at += progress.bytes
    expect progress.cells == step or at == text.size
  }

  found
}

test "a word that only begins like the last one isn't a repeat" {
  expect read_all("1 1 1 12 12 1\n1 1  1 10 1", each(1, 3, 99), layer.codes())
    == runs.of([1, 1, 1, 12, 12, 1, 1, 1, 1, 10, 1])
}

test "a long run ends where it should" {
  (word, count) = (each("7 ", "7.0\r\n"), each(31, 32, 33, 34, 200))
  expect read_all(word.repeat(count) + "8", each(32, 999), layer.codes())
    == [Run { value: 7, start: 0, end: count }, Run { value: 8, start: count, end: count + 1 }]
}

test "any text has the runs that the plain parser finds, or both refuse it" (count: u8) {
  (text, step) = (any_text(count), sim.one_of([1, 7, 9999]))
  expect read_all(text, step, layer.slides())
    == plain_cells(text, -9999.0, layer.slides()).map(cells => runs.of(cells))
}
