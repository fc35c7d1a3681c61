// Reads a grid's words as cells, and passes over a word's repeats 64 bytes at a time.
import masks
import cpu/simd512
import ./layer { Layer }
import ./numbers { blank }
import ./runs { Run }

// The readers take text that has only whole words, and then this many spaces.
pub const padding = 192

// A word isn't a cell, or there are too few or too many. The plain reader can say what's wrong.
pub data Damaged {}

// How many cells a reader found, and how much of the text it used.
pub data Progress { cells: Size, bytes: Size }

// A cell, and how many times in a row its word appears, each `period` bytes after the last.
pub data Repeat<T> { cell: T, count: Size, period: Size }

// Reads the word at `start`, which isn't blank, and up to `most` in all if it's repeated.
pub inline fn repeat_at<T: Plain>(
  text: [u8],
  start: Size,
  most: Size,
  no_data: F64,
  kind: Layer<T>,
) -> Repeat<T> {
  claim if succeeds { result.count <= most }

  size = text.size - padding
  (number, end) = numbers.read(text, start)
  cell = kind.cell(number, no_data) else fail Damaged {}
  var next = end + 1
  while next < size and blank.has(text[next]) { next += 1 }

  // The text repeats for as long as it matches itself, one word on.
  var matched: Size = 0
  period = next - start
  while next + matched < size {
    (earlier, later) = (text[start + matched..][..64], text[next + matched..][..64])
    differences = masks.bitmask_x64(k => earlier[k] != later[k])
    if differences != 0 or matched >= most * period {
      matched += differences.trailing_zeros()
      break
    }

    matched += 64
  }

  repeats = if matched < period { 0 } else if period == 2 { matched / 2 } else { matched / period }
  Repeat { cell, count: min(1 + repeats, most), period }
}

// Fills `out`, or as much of it as there are words for, one word at a time.
pub fn read_each<T: Plain>(text: [u8], no_data: F64, kind: Layer<T>, edit out: [T]) -> Progress {
  size = text.size - padding
  var at: Size = 0, cells: Size = 0
  while at < size and cells < out.size {
    if blank.has(text[at]) {
      at += 1
      continue
    }

    (number, end) = numbers.read(text, at)
    out[cells] = kind.cell(number, no_data) else fail Damaged {}
    (at, cells) = (end + 1, cells + 1)
  }

  Progress { cells, bytes: min(at, size) }
}

// Adds up to `wanted` cells to the runs.
pub simd fn read_runs<T: Plain + Equal>(
  text: [u8],
  wanted: Size,
  no_data: F64,
  kind: Layer<T>,
  edit found: List<Run<T>>,
) -> Progress {
  require text.size >= padding

  claim if succeeds and runs.cover(old found, runs.end(old found)) {
    result.cells <= wanted and runs.cover(found, runs.end(old found) + result.cells)
  }

  simd512.enable()
  size = text.size - padding
  var at: Size = 0, cells: Size = 0
  while at < size and cells < wanted {
    if blank.has(text[at]) {
      at += 1
      continue
    }

    repeat = repeat_at(text, at, wanted - cells, no_data, kind)
    runs.add(edit found, repeat.cell, repeat.count)
    (at, cells) = (at + repeat.count * repeat.period, cells + repeat.count)
  }

  Progress { cells, bytes: min(at, size) }
}
