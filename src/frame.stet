// Where a grid lies on the ground, and the header of an Esri ASCII grid, which says so.
import ./invalid { Invalid }
import ./numbers { blank }

// The format keeps its counts of rows and columns in 32 bits.
pub type Side = Int where 1 <= it < 1 << 31

// Cells are numbered row by row from the north-west corner. Lengths are in metres.
pub data Frame { columns: Side, rows: Side, west: F64, south: F64, cell_width: F64 }

pub data Header { frame: Frame, no_data: F64, size: Size }

type Key = ncols | nrows | xllcorner | xllcenter | yllcorner | yllcenter | cellsize | nodata_value

pub fn Frame.cell_count(self) -> Int { @columns * @rows }

pub fn Frame.east(self) -> F64 { @west + F64(@columns) * @cell_width }
pub fn Frame.north(self) -> F64 { @south + F64(@rows) * @cell_width }

pub fn Frame.row_and_column(self, cell: Int) -> (Int, Int) { (cell / @columns, cell % @columns) }

// The easting and northing of the middle of a cell, which may be beyond the grid's edges.
pub fn Frame.center(self, row_and_column: (Int, Int)) -> (F64, F64) {
  (row, column) = row_and_column
  (@west + (F64(column) + 0.5) * @cell_width, @north() - (F64(row) + 0.5) * @cell_width)
}

// Programs round coordinates differently, so edges may differ by a hundredth of a cell.
pub fn Frame.lines_up_with(self, other: Frame) -> Bool {
  slack = @cell_width / 100.0
  @columns == other.columns
    and @rows == other.rows
    and @west.is_near(other.west, slack)
    and @east().is_near(other.east(), slack)
    and @south.is_near(other.south, slack)
    and @north().is_near(other.north(), slack)
}

pub fn Frame.describe(self) -> Text {
  "{@columns} x {@rows} cells of {@cell_width} m from ({@west}, {@south})"
}

pub fn Frame.header(self, no_data: Str) -> Text {
  "ncols {@columns}\nnrows {@rows}\nxllcorner {@west}\nyllcorner {@south}\n"
    + "cellsize {@cell_width}\nNODATA_value {no_data}\n"
}

// Reads the header at the start of a file. It ends at the first word that isn't one of its keys.
pub fn parse_header(text: [u8]) -> Header {
  var values = Map<Key, F64>(), size: Size = if text.starts_with("\u{feff}") { 3 } else { 0 }
  loop {
    (name, after_name) = next_word(text, size)
    key = Key.from_name(name.lower_ascii().utf8_lossy()) else break
    if values.has(key) { fail Invalid { message: "its header has {key.name} twice" } }
    (word, after_word) = next_word(text, after_name)
    values[key] = numbers.parse(word) else fail Invalid { message: "its {key.name} isn't a number" }
    size = after_word
  }

  (columns, rows) = (side(values, :ncols), side(values, :nrows))
  cell_width = required(values, :cellsize)

  // A grid in degrees has cells of about 0.0003, and would give rainfalls that mean nothing.
  if not (0.01 <= cell_width <= 1e6) {
    fail Invalid { message: "its cellsize of {cell_width} isn't in metres: project it to UTM" }
  }

  west = edge(values, :xllcorner, :xllcenter, cell_width)
  south = edge(values, :yllcorner, :yllcenter, cell_width)
  no_data = values.get(:nodata_value) else -9999.0  // This is the format's default.
  Header { frame: Frame { columns, rows, west, south, cell_width }, no_data, size }
}

// Returns the first word from `from` on, and where it ends.
fn next_word(text: [u8], from: Size) -> ([u8], Size) {
  require from <= text.size

  start = text.skip(from, blank)
  end = start + text[start..].find_in_or_end(blank)
  (text[start..end], end)
}

fn required(values: Map<Key, F64>, key: Key) -> F64 {
  value = values.get(key)
    else fail Invalid { message: "expected an Esri ASCII grid, but its header has no {key.name}" }

  if not value.is_finite() { fail Invalid { message: "its {key.name} isn't a number" } }
  value
}

fn side(values: Map<Key, F64>, key: Key) -> Side {
  value = required(values, key)
  if value.to_int() is some(whole) and F64(whole) == value and Side.of(whole) is some(count) {
    return count
  }

  fail Invalid { message: "its {key.name} must be a whole number from 1 to 2147483647" }
}

fn edge(values: Map<Key, F64>, corner: Key, center: Key, cell_width: F64) -> F64 {
  if not values.has(center) { return required(values, corner) }
  if values.has(corner) {
    fail Invalid { message: "its header has both {corner.name} and {center.name}" }
  }

  required(values, center) - cell_width / 2.0
}
