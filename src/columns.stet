// Sums up each column of a few rows of cells, 16 columns at a time, and then joins columns.
import cpu/simd512
import ./terrain { Solved }
import ./threshold { Band, BandNumber, Threshold }

const lanes = 16

// A *key* is a cell's urgency, above its position in the strip. So the least is the first of the
// worst cells.
pub type Columns {
  keys: List<u64> = [],
  other_keys: List<u64> = [],  // under the other assumption
  bands: List<u32> = [],       // the most urgent in each column
  cells_in_band: List<u32> = [],
  unknown_cells: List<u32> = [],
}

pub fn Columns.new() -> Columns { Columns {} }

// The rows begin at the position `first`.
pub fn Columns.sum_up(
  edit self,
  chosen: Solved,
  other: Solved,
  first: Size,
  rows: Size,
  columns: Size,
) {
  size = columns.round_up(lanes)
  @keys.grow_to(size, 0)
  @other_keys.grow_to(size, 0)
  @bands.grow_to(size, 0)
  @cells_in_band.grow_to(size, 0)
  @unknown_cells.grow_to(size, 0)
  find_keys(chosen.cells, first, rows, columns, edit @keys)
  find_keys(other.cells, first, rows, columns, edit @other_keys)
  @count_bands(chosen.bands[first..], rows, columns)
}

// For the columns from `left` up to `right`, returns the position of the first worst cell under
// each assumption, and the numbers of cells that are in its band and that are unknown.
pub inline fn Columns.join(self, left: Size, right: Size) -> (Size, Size, Int, Int) {
  (keys, other_keys, bands) = (@keys[left..right], @other_keys[left..right], @bands[left..right])
  (in_band, unknown) = (@cells_in_band[left..right], @unknown_cells[left..right])
  var key = u64.max_value(), other_key = u64.max_value(), band = u32.max_value()
  var cells_in_band = 0, unknown_cells = 0
  for i in 0..keys.size {
    (key, other_key) = (min(key, keys[i]), min(other_key, other_keys[i]))
    cells_in_band = if bands[i] < band { 0 } else { cells_in_band }
    band = min(band, bands[i])
    cells_in_band += if bands[i] == band { Int(in_band[i]) } else { 0 }
    unknown_cells += unknown[i]
  }

  (u32.wrap(key), u32.wrap(other_key), cells_in_band, unknown_cells)
}

// Sorts as `Threshold.urgency` does. A float's bits do that, once NaN and infinity change places.
inline fn urgency(rain: F32) -> u32 {
  bits = rain.abs().bits()
  if bits < F32.infinity().bits() {
    bits
  } else {
    bits ^ (F32.nan().bits() ^ F32.infinity().bits())
  }
}

simd fn find_keys(cells: [Threshold], first: Size, rows: Size, columns: Size, edit keys: [u64]) {
  require cells.size < 1 << 32

  simd512.enable()
  for left in 0..columns by lanes {
    var least = [u32.max_value(); lanes], starts = [u32(0); lanes], at = first + left
    for _ in 0..rows {
      group = cells[at..at + lanes]
      var urgencies = [u32(0); lanes]
      for k in 0..lanes { urgencies[k] = urgency(group[k].rain) }
      for k in 0..lanes {
        starts[k] = if urgencies[k] < least[k] { u32(at) } else { starts[k] }
        least[k] = min(least[k], urgencies[k])
      }

      at += columns
    }

    var found = [u64(0); lanes]
    for k in 0..lanes { found[k] = (u64(least[k]) << 32) + u64(starts[k]) + u64(k) }
    keys[left..left + lanes].copy_from(found)
  }
}

simd fn Columns.count_bands(edit self, bands: [BandNumber], rows: Size, columns: Size) {
  require bands.size < 1 << 32

  simd512.enable()
  for left in 0..columns by lanes {
    var worst = [u32.max_value(); lanes], in_band = [u32(0); lanes], unknown = [u32(0); lanes]
    var at = left
    for _ in 0..rows {
      group = bands[at..at + lanes]
      var row = [u32(0); lanes]
      for k in 0..lanes { row[k] = group[k] }
      for k in 0..lanes {
        in_band[k] = if row[k] < worst[k] { 0 } else { in_band[k] }
        worst[k] = min(worst[k], row[k])
        in_band[k] = in_band[k] +% u32(Int(row[k] == worst[k]))
        unknown[k] = unknown[k] +% u32(Int(row[k] == Band.unknown.number()))
      }

      at += columns
    }

    @bands[left..left + lanes].copy_from(worst)
    @cells_in_band[left..left + lanes].copy_from(in_band)
    @unknown_cells[left..left + lanes].copy_from(unknown)
  }
}
