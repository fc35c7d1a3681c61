// The map's picture is made of square tiles. A small grid has one cell in each, and a large one has
// many. A tile shows its most urgent cell, so shrinking the map hides no danger and no missing data
// behind stable ground.
import cpu/simd512
import ./frame { Frame, Side }
import ./layer { Code, Survey }
import ./runs { Run }
import ./strips { Strip, each_square }
import ./threshold { Band, BandNumber }

pub const max_tiles = 1200

const band_bits: u8 = 0x0f
const slide_bit: u8 = 0x10
const path_bit: u8 = 0x20

pub type Tile { bits: u8 }

pub fn Tile.band(self) -> BandNumber { @bits & band_bits }
pub fn Tile.has_slide(self) -> Bool { (@bits & slide_bit) != 0 }
pub fn Tile.has_path(self) -> Bool { (@bits & path_bit) != 0 }

pub type Tiles {
  pub readonly side: Side,  // in cells
  pub readonly across: Size,
  pub readonly down: Size,
  tiles: List<Tile>,
}

pub fn Tiles.new(whole: Frame) -> Tiles {
  side = max(whole.columns, whole.rows).ceil_div(max_tiles)
  (across, down) = (whole.columns.ceil_div(side), whole.rows.ceil_div(side))
  stable = Tile { bits: Band.always_stable.number() }
  Tiles { side, across, down, tiles: List.filled(across * down, stable) }
}

pub fn Tiles.row(self, y: Int) -> [Tile] { @tiles.chunk(y, @across) }

pub fn Tiles.add(
  edit self,
  strip: Strip,
  bands: [BandNumber],
  slides: [Run<Survey>],
  paths: [Run<Code>],
) {
  each_square(strip.top, strip.top + strip.rows, @side, (y, top, bottom) => {
    rows = bands[(top - strip.top) * strip.columns..(bottom - strip.top) * strip.columns]
    @add_bands(y, strip.left, worst_in_columns(rows, strip.columns))
  })

  strip.each_stretch(
    slides,
    survey => survey is :slide,
    (row, left, right) => { @mark(row, left, right, slide_bit) },
  )

  strip.each_stretch(paths, layer.is_path, (row, left, right) => @mark(row, left, right, path_bit))
}

fn Tiles.add_bands(edit self, y: Int, left: Int, bands: [u8]) {
  edit row = @tiles.chunk(y, @across)
  each_square(left, left + bands.size, @side, (x, start, end) => {
    var worst = row[x].bits & band_bits
    for band in bands[start - left..end - left] { worst = min(worst, band) }
    row[x].bits = (row[x].bits & ~band_bits) | worst
  })
}

inline fn Tiles.mark(edit self, row: Int, left: Int, right: Int, bit: u8) {
  edit tiles = @tiles.chunk(row / @side, @across)
  each_square(left, right, @side, (x, _, _) => { tiles[x].bits |= bit })
}

simd fn worst_in_columns(rows: [BandNumber], columns: Size) -> List<u8> {
  simd512.enable()
  var worst = List.filled(columns, u8.max_value())
  for row in rows.chunks(columns) {
    for i, band in row { worst[i] = min(worst[i], band) }
  }

  worst
}
