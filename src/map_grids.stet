// Writes the map as Esri ASCII grids, for a GIS.
import io
import masks
import parallel
import cpu/simd512
import ./frame { Frame }
import ./rain_text { Speller }
import ./threshold { Band, BandNumber, Threshold }

pub type Quantity = band | rain

const no_data = "-9999"
const no_data_run: List<u8> = copy "{no_data} ".repeat(32).bytes
const cells_per_job = 1 << 15
const jobs_per_batch = 64

table band_code(band: Band) -> Str {
  :always_unstable => "1"
  :up_to_10        => "2"
  :up_to_25        => "3"
  :up_to_50        => "4"
  :up_to_100       => "5"
  :up_to_200       => "6"
  :over_200        => "7"
  :always_stable   => "8"
  :unknown         => no_data
}

pub fn write(quantity: Quantity, whole: Frame, solved: [Threshold], add: fn([u8]) fails io.Error) {
  add(whole.header(no_data))
  job_count = solved.size.ceil_div(cells_per_job)
  for first_job in 0..job_count by jobs_per_batch {
    pieces = parallel.filled_by(min(jobs_per_batch, job_count - first_job), job => {
      first = (first_job + job) * cells_per_job
      piece(
        quantity,
        solved[first..].first_items(cells_per_job),
        first % whole.columns,
        whole.columns,
      )
    })

    for text in pieces { add(text) }
  }
}

fn piece(quantity: Quantity, cells: [Threshold], first_column: Int, columns: Int) -> List<u8> {
  var text = List.filled(cells.size * rain_text.max_cell_bytes, u8(0))
  size = match quantity {
    :band => {
      var bands = List.filled(cells.size, Band.unknown.number())
      threshold.find_bands(cells, edit bands)
      in_rows(cells.size, first_column, columns, edit text, (from, to, edit out, at) => {
        write_bands(bands[from..to], edit out, at)
      })
    }
    :rain => {
      var speller = Speller()
      in_rows(cells.size, first_column, columns, edit text, (from, to, edit out, at) => {
        speller.write(cells[from..to], edit out, at)
      })
    }
  }

  copy text[..size]
}

// Has `write_cells` write each row's cells, with a space after each, and turns the space at the end
// of a row into a newline. Returns the size of the text.
fn in_rows(
  count: Size,
  first_column: Int,
  columns: Int,
  edit text: [u8],
  write_cells: fn(Size, Size, edit [u8], Size) -> Size,
) -> Size {
  var from: Size = 0, row_end = columns - first_column, size: Size = 0
  while from < count {
    to = min(row_end, count)
    size = write_cells(from, to, edit text, size)
    if to == row_end { text[size - 1] = '\n' }
    (from, row_end) = (to, row_end + columns)
  }

  size
}

// Writes each band's code and a space, from `start` on, and returns where they end. It writes 32
// codes at a time, and keeps those before the first unknown cell.
simd fn write_bands(bands: [BandNumber], edit out: [u8], start: Size) -> Size {
  simd512.enable()
  var at = start, first: Size = 0
  while first + 32 <= bands.size {
    group = bands[first..first + 32]
    var codes = [u16(0); 32]
    for k in 0..32 { codes[k] = spaced_code(group[k]) }
    edit room = out[at..][..64]
    for k in 0..32 { room.store_le16(2 * k, codes[k]) }
    unknown = masks.bitmask_x32(k => group[k] == Band.unknown.number())
    if unknown == 0 {
      (at, first) = (at + 64, first + 32)
      continue
    }

    known = unknown.trailing_zeros()
    missing = (~(unknown >> known)).trailing_zeros()
    at += 2 * known
    edit gap = out[at..][..no_data_run.size]
    for k in 0..no_data_run.size { gap[k] = no_data_run[k] }
    (at, first) = (at + (no_data.size + 1) * missing, first + known + missing)
  }

  for band in bands[first..] {
    code = band_code(Band.all[band])
    out[at..][..code.size].copy_from(code)
    out[at + code.size] = ' '
    at += code.size + 1
  }

  at
}

// A known band's code and a space. Codes count from 1, and stable ground takes unknown's place.
inline fn spaced_code(band: BandNumber) -> u16 {
  (u16(' ') << 8) | u16('1' + min(band, Band.unknown.number()))
}
