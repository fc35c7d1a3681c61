// Sums up each column of a few rows of cells, 16 columns at a time, and then joins columns.
import cpu/simd512
import ./frame { Side }
import ./terrain { Solved }
import ./threshold { Band, BandNumber, Threshold }

const lanes = 16

// Some of a strip's rows, which begin at the position `first`.
pub data Stripe { first: Size, rows: Side, columns: Size }

pub spec fn Stripe.at(self, row: Int, column: Int) -> Int { @first + row * @columns + column }

pub spec fn cell_at(cells: [Threshold], at: Int) -> Threshold {
  cells.get(at) else threshold.unknown
}

// Whether the cell at `worst` is in these columns, and none of their cells is more urgent.
pub spec fn Stripe.has_worst(self, cells: [Threshold], left: Int, right: Int, worst: Int) -> Bool {
  (any column in left..right {
    any row in 0..@rows { worst == @at(row, column) }
  })
    and every column in left..right {
      every row in 0..@rows {
        cell_at(cells, worst).urgency() <= cell_at(cells, @at(row, column)).urgency()
      }
    }
}

// The number of unknown cells in the first rows of a column.
pub spec fn Stripe.unknown_in(self, bands: [BandNumber], column: Int, rows: Int) -> Int {
  range_list(0, rows).count(row => bands.get(@at(row, column)) == some(Band.unknown.number()))
}

pub spec fn Stripe.unknown_between(self, bands: [BandNumber], left: Int, right: Int) -> Int {
  range_list(left, right).sum(column => @unknown_in(bands, column, @rows))
}

// Whether `least` is the least urgency in the first rows of a column, and is the cell's at `at`.
spec fn Stripe.has_least(
  self,
  cells: [Threshold],
  column: Int,
  rows: Int,
  least: Int,
  at: Int,
) -> Bool {
  least == urgency(cell_at(cells, at).rain)
    and (any row in 0..rows { at == @at(row, column) })
    and every row in 0..rows { least <= urgency(cell_at(cells, @at(row, column)).rain) }
}

spec fn Stripe.has_key(self, cells: [Threshold], column: Int, key: u64) -> Bool {
  @has_least(cells, column, @rows, key / (1 << 32), key % (1 << 32))
}

// A *key* is a cell's urgency, above its position in the strip. So the least is the first of the
// worst cells.
pub type Columns {
  keys: List<u64> = [],
  other_keys: List<u64> = [],  // under the other assumption
  bands: List<u32> = [],       // the most urgent in each column
  cells_in_band: List<u32> = [],
  unknown_cells: List<u32> = [],
}

pub fn Columns.new() -> Columns { Columns {} }

// Whether these are the sums of this stripe's columns.
pub spec fn Columns.are_of(self, stripe: Stripe, mapped: Solved, other: Solved) -> Bool {
  stripe.columns <= min(min(@keys.size, @other_keys.size), @unknown_cells.size)
    and every column in 0..stripe.columns {
      stripe.has_key(mapped.cells, column, @keys[column])
        and stripe.has_key(other.cells, column, @other_keys[column])
        and @unknown_cells[column] == stripe.unknown_in(mapped.bands, column, stripe.rows)
    }
}

pub fn Columns.sum_up(edit self, stripe: Stripe, mapped: Solved, other: Solved) {
  claim @are_of(stripe, mapped, other)

  size = stripe.columns.round_up(lanes)
  @keys.grow_to(size, 0)
  @other_keys.grow_to(size, 0)
  @bands.grow_to(size, 0)
  @cells_in_band.grow_to(size, 0)
  @unknown_cells.grow_to(size, 0)
  find_keys(mapped.cells, stripe, edit @keys)
  find_keys(other.cells, stripe, edit @other_keys)
  @count_bands(mapped.bands, stripe)
}

// For the columns from `left` up to `right`, returns the position of the first worst cell under
// each assumption, and the numbers of cells that are in its band and that are unknown.
pub inline fn Columns.join(self, left: Size, right: Size) -> (Size, Size, Int, Int) {
  require left < right

  claim every stripe: Stripe, mapped: Solved, other: Solved {
    if @are_of(stripe, mapped, other) and right <= stripe.columns {
      stripe.has_worst(mapped.cells, left, right, result.0)
        and stripe.has_worst(other.cells, left, right, result.1)
        and result.3 == stripe.unknown_between(mapped.bands, left, right)
    }
  }

  (keys, other_keys, bands) = (@keys[left..right], @other_keys[left..right], @bands[left..right])
  (in_band, unknown) = (@cells_in_band[left..right], @unknown_cells[left..right])
  var key = u64.max_value(), other_key = u64.max_value(), band = u32.max_value()
  var cells_in_band = 0, unknown_cells = 0
  for i in 0..keys.size {
    invariant i == 0
      or (is_least(@keys, left, left + i, key) and is_least(@other_keys, left, left + i, other_key))
    invariant i > 0 or (key == u64.max_value() and other_key == u64.max_value())
    invariant unknown_cells
      == range_list(left, left + i).sum(column => Int(@unknown_cells.get(column) else 0))

    (key, other_key) = (min(key, keys[i]), min(other_key, other_keys[i]))
    cells_in_band = if bands[i] < band { 0 } else { cells_in_band }
    band = min(band, bands[i])
    cells_in_band += if bands[i] == band { Int(in_band[i]) } else { 0 }
    unknown_cells += unknown[i]
  }

  prove every stripe: Stripe, mapped: Solved, other: Solved {
    if @are_of(stripe, mapped, other) and right <= stripe.columns {
      stripe.has_worst(mapped.cells, left, right, u32.wrap(key))
        and stripe.has_worst(other.cells, left, right, u32.wrap(other_key))
        and unknown_cells == stripe.unknown_between(mapped.bands, left, right)
    }
  } by {
    least_key_is_worst(stripe, mapped.cells, @keys, left, right, key)
    least_key_is_worst(stripe, other.cells, @other_keys, left, right, other_key)
  }

  (u32.wrap(key), u32.wrap(other_key), cells_in_band, unknown_cells)
}

spec fn is_least(keys: [u64], left: Int, right: Int, key: u64) -> Bool {
  0 <= left
    and right <= keys.size
    and (any column in left..right { key == keys[column] })
    and every column in left..right { key <= keys[column] }
}

proof fn least_key_is_worst(
  stripe: Stripe,
  cells: [Threshold],
  keys: [u64],
  left: Int,
  right: Int,
  key: u64,
) {
  require is_least(keys, left, right, key)
  require every column in left..right { stripe.has_key(cells, column, keys[column]) }

  claim stripe.has_worst(cells, left, right, u32.wrap(key))

  worst = cell_at(cells, u32.wrap(key))
  prove every column in left..right {
    every row in 0..stripe.rows {
      worst.urgency() <= cell_at(cells, stripe.at(row, column)).urgency()
    }
  } by {
    keys_sort_by_urgency(worst, cell_at(cells, stripe.at(row, column)))
  }
}

// Sorts as `Threshold.urgency` does. A float's bits do that, once NaN and infinity change places.
inline fn urgency(rain: F32) -> u32 {
  claim result < u32.max_value()

  bits = if rain <= 0.0 { 0 } else { rain.bits() }
  if bits < F32.infinity().bits() {
    bits
  } else {
    bits ^ (F32.nan().bits() ^ F32.infinity().bits())
  }
}

proof fn keys_sort_by_urgency(first: Threshold, second: Threshold) {
  claim (urgency(first.rain) <= urgency(second.rain)) == (first.urgency() <= second.urgency())

  threshold.bits_follow_the_rain(second.rain, first.rain)

  threshold.order_follows_the_classes(first, second)
  threshold.order_follows_the_classes(second, first)
}

simd fn find_keys(cells: [Threshold], stripe: Stripe, edit keys: [u64]) {
  require cells.size < 1 << 32, stripe.columns <= keys.size

  claim every column in 0..stripe.columns { stripe.has_key(cells, column, keys[column]) }

  Stripe { first, rows, columns } = stripe
  simd512.enable()
  for left in 0..columns by lanes {
    invariant every column in 0..min(left, columns) { stripe.has_key(cells, column, keys[column]) }

    var least = [u32.max_value(); lanes], starts = [u32(0); lanes], at = first + left
    for row in 0..rows {
      invariant at == stripe.at(row, left)
      invariant every k in 0..lanes {
        if row == 0 {
          least[k] == u32.max_value()
        } else {
          starts[k] + k < 1 << 32
            and stripe.has_least(cells, left + k, row, least[k], starts[k] + k)
        }
      }

      group = cells[at..at + lanes]
      var urgencies = [u32(0); lanes]
      for k in 0..lanes { urgencies[k] = urgency(group[k].rain) }
      for k in 0..lanes {
        starts[k] = if urgencies[k] < least[k] { u32(at) } else { starts[k] }
        least[k] = min(least[k], urgencies[k])
      }

      at += columns
    }

    var found = [u64(0); lanes]
    for k in 0..lanes { found[k] = (u64(least[k]) << 32) + u64(starts[k]) + u64(k) }
    keys[left..left + lanes].copy_from(found)
  }
}

simd fn Columns.count_bands(edit self, bands: [BandNumber], stripe: Stripe) {
  require bands.size < 1 << 32, stripe.columns <= @unknown_cells.size

  claim @unknown_cells.size == old @unknown_cells.size
  claim every column in 0..stripe.columns {
    @unknown_cells[column] == stripe.unknown_in(bands, column, stripe.rows)
  }

  Stripe { first, rows, columns } = stripe
  simd512.enable()
  for left in 0..columns by lanes {
    var worst = [u32.max_value(); lanes], in_band = [u32(0); lanes], unknown = [u32(0); lanes]
    var at = first + left
    for done in 0..rows {
      invariant at == stripe.at(done, left)
      invariant every k in 0..lanes { unknown[k] == stripe.unknown_in(bands, left + k, done) }

      group = bands[at..at + lanes]
      var row = [u32(0); lanes]
      for k in 0..lanes { row[k] = group[k] }
      for k in 0..lanes {
        in_band[k] = if row[k] < worst[k] { 0 } else { in_band[k] }
        worst[k] = min(worst[k], row[k])
        in_band[k] = in_band[k] +% u32(Int(row[k] == worst[k]))
        unknown[k] = unknown[k] +% u32(Int(row[k] == Band.unknown.number()))
      }

      at += columns
    }

    @bands[left..left + lanes].copy_from(worst)
    @cells_in_band[left..left + lanes].copy_from(in_band)
    @unknown_cells[left..left + lanes].copy_from(unknown)
  }
}
